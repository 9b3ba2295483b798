// Whether the page fits each screen, and the paper.
import test_tabs { css, open_tab }
import ./driving { cell, cell_target, fill, key_in, select_cell, store }
import ./starters
import ./units { Thousandths }
import ./worksheet { Worksheet }

with test_tabs

test "the page fits a phone and a tablet, with as many piles as it takes" {
  tab = open_tab("/")
  for _ in 0..3 { tab.click("Add a pile") }
  expect tab.is_disabled("Add a pile")
  fill(tab, "Name of pile 1", "Crushed limestone from the north face, second bench")
  for width in [360, 800, 1024] {
    tab.resize(width, 800)
    expect not tab.overflows_horizontally(css("html"))
    expect not tab.overflows_horizontally(css(".answer"))
  }
}

// What's left of A4's width by the usual margins, in pixels.
const paper_width = 718

test "a printout has every pile's column, and the whole of a price" {
  var sheet = starters.example()
  for id in 1..=5 { sheet.rename(id, "Crushed limestone, bench {id}") }
  sheet.set_price(1, 125_000)
  tab = open_tab("/")
  store(tab, sheet)
  tab.resize(paper_width, 1000)
  tab.set_printing(true)
  expect not tab.overflows_horizontally(css("html"))
  expect not tab.overflows_horizontally("Price of Crushed limestone, bench 1")
}

fn widest_worksheet() -> Worksheet {
  var sheet = starters.example()
  sheet.order = 1_000_000
  sheet.allowance = 10
  sheet.drift = 10
  for _ in 0..3 { sheet.add_pile() }
  for id in 1..=8 {
    sheet.rename(id, "Crushed limestone from the north face, bench {id}")
    sheet.set_price(id, 10_000_000)
    sheet.set_stock(id, 1_000_000)
    sheet.set_most(id, 100)
    if id <= 3 { continue }
    sheet.set_least(id, 100)
    sheet.weigh(id, :start, 1_000_000)
    sheet.weigh(id, :pan, 1_000_000)
    for it in copy sheet.sieves { sheet.weigh(id, :sieve(it.opening), 1_000_000) }
  }

  sheet
}

test "no figure or column's name is cut off, on any screen or on paper" {
  set_time_limit(120s)
  tab = open_tab("/")
  store(tab, widest_worksheet())
  for (width, is_printing) in [(360, false), (1024, false), (1280, false), (paper_width, true)] {
    tab.resize(width, 1000)
    tab.set_printing(is_printing)
    for part in ["html", ".answer", ".inline-field input", "td, td *", "th, th *"] {
      expect (width, part, tab.overflows_horizontally(css(part))) == (width, part, false)
    }
  }

  // Paper can't be scrolled, and nor can a field on it.
  expect not tab.overflows_horizontally(css(".part, .figures, .piles li *"))
  expect tab.has_text(css(".piles"), "Crushed limestone from the north face, bench 8")
}

test "the tallest stack shows every sieve, and typing stays in view" {
  var sheet = starters.example()
  for size in 40..58 { sheet.add_sieve(Thousandths(size)) }
  tab = open_tab("/")
  store(tab, sheet)
  expect tab.count(css("[data-cell^='Stone passing']")) == 30

  select_cell(tab, "Stone", "Whole sample")
  for _ in 0..29 { tab.press("down") }
  key_in(tab, "11")
  expect cell(tab, "Stone", "0.15 mm") == "11.0"
  expect 56.0 < tab.bounding_box(cell_target("Stone", "0.075 mm")).y < 790.0

  tab.click("Change sieves")
  fill(tab, "New sieve, in mm", "63")
  expect tab.is_visible("The stack is full, at 30 sieves.")
}
