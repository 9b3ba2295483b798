import json
import test_tabs { BrowserTab, css, open_blank_tab, open_tab }
import ./starters
import ./units { Hundredths, Tenths, Thousandths }
import ./worksheet { Worksheet }
import ./driving {
  answer, cell, cell_target, enter, example_answer, fill, key_in, saved, select_cell, store,
  store_text,
}

with test_tabs

test "a whole job, from a blank worksheet to a blend" {
  tab = open_tab("/")
  tab.click("New")
  tab.click("Blank worksheet")
  expect tab.is_visible("Pile 1 isn't used. 14 weights still to type.")
  fill(tab, "Job or customer", "Farm track")
  tab.click("Add a pile")

  // These pass 10% and 90% of the 4.75 mm sieve.
  for (name, price, caught) in [("Pile 1", 20, 900), ("Pile 2", 10, 100)] {
    fill(tab, "Price of {name}", "{price}")
    select_cell(tab, name, "Whole sample")
    tab.paste(css(":focus"), "1000\n{"0\n".repeat(5)}{caught}\n{"0\n".repeat(6)}{1000 - caught}")
  }

  expect tab.is_visible("Type the customer's limits for at least one sieve.")
  tab.click("Limits")
  enter(tab, "Most", "4.75 mm", "42")
  tab.reload()
  expect answer(tab) == "Cheapest blend that fits 60% 40% 16.00"
  expect tab.value("Job or customer") == "Farm track"
}

test "a price, the allowed loss, the order and a new sieve take a decimal comma" {
  set_time_limit(120s)
  tab = open_tab("/")
  for (name, typed, kept) in [
    ("Price of Stone", "19,50", "19.50"),
    ("Price of Stone", "1,850", "1850.00"),
    ("Price of Stone", "18.505", "1850.00"),
    ("Allowed loss, in percent", "0,5%", "0.50"),
    ("Order, in tonnes", "12,5", "12.5"),
    ("Order, in tonnes", "1,200", "1200.0"),
  ] {
    fill(tab, name, typed)
    tab.reload()
    expect tab.value(name) == kept
  }

  tab.click("Change sieves")
  for typed in ["0,063", "1,700"] { fill(tab, "New sieve, in mm", typed) }
  expect tab.texts(css(".sieves li"))[7..]
    == ["1.7 mm", "1.18 mm", "0.6 mm", "0.3 mm", "0.15 mm", "0.075 mm", "0.063 mm"]
}

// Every place that takes a decimal, with the range and the decimal places that it wants.
table Input | range: Str           | places: Str {
  weight    | "0 to 1,000,000 g"   | "one decimal place"
  limit     | "0 to 100%"          | "one decimal place"
  price     | "0 to 10,000,000"    | "two decimal places"
  allowance | "0 to 10%"           | "two decimal places"
  order     | "0.1 to 1,000,000 t" | "one decimal place"
  stock     | "0 to 1,000,000 t"   | "one decimal place"
  sieve     | "0.001 to 500 mm"    | "three decimal places"
}

fn give(tab: BrowserTab, input: Input, typed: Str) {
  match input {
    :weight => enter(tab, "Stone", "Pan", typed)
    :limit => enter(tab, "Least", "25 mm", typed)
    :price => fill(tab, "Price of Stone", typed)
    :allowance => fill(tab, "Allowed loss, in percent", typed)
    :order => fill(tab, "Order, in tonnes", typed)
    :stock => fill(tab, "Stock of Stone", typed)
    :sieve => fill(tab, "New sieve, in mm", typed)
  }
}

fn example_with(input: Input, number: Tenths) -> Worksheet {
  var sheet = starters.example()
  match input {
    :weight => sheet.weigh(1, :pan, number)
    :limit => sheet.set_limits(25, number, none)
    :price => sheet.set_price(1, Hundredths.units(number.units * 10))
    :allowance => sheet.allowance = Hundredths.units(number.units * 10)
    :order => sheet.order = number
    :stock => sheet.set_stock(1, number)
    :sieve => sheet.add_sieve(Thousandths.units(number.units * 100))
  }

  sheet
}

test "wherever a number goes, either mark gives the same worksheet, in any language" {
  set_time_limit(120s)
  tab = open_blank_tab()
  tab.set_language(each("en", "de"))
  tab.visit("/")
  for input in Input.all {
    if input == :sieve { tab.click("Change sieves") }
    for (typed, number) in [("7.3", Tenths(7.3)), ("8,1", 8.1)] {
      store(tab, starters.example())
      give(tab, input, typed)
      expect (input, typed, saved(tab) == example_with(input, number)) == (input, typed, true)
    }
  }
}

test "wherever a number is refused, nothing changes, and the page says what's wanted" {
  set_time_limit(120s)
  input = each(Input.all)
  tab = open_tab("/")
  for typed in ["many", "20000000", "1.2345"] {
    tab.reload()
    if input == :sieve { tab.click("Change sieves") }
    give(tab, input, typed)
    expect tab.has_text(css("body"), "from {input.range}, with at most {input.places}")
    expect tab.is_disabled("Undo") and saved(tab) is none
  }
}

test "whatever was thrown away can be had back" {
  tab = open_tab("/")
  tab.click("Remove Stone")
  tab.click("Clear the limits")
  expect answer(tab) == "No blend yet"
  tab.click("New")
  tab.click("Blank worksheet")
  for _ in 0..3 { tab.click("Undo") }
  expect answer(tab) == example_answer and tab.is_disabled("Undo")
  tab.click("Redo")
  expect tab.count(css(".piles li")) == 4
}

test "the keys undo and redo in the grid" {
  tab = open_tab("/")
  enter(tab, "Stone", "25 mm", "5")
  tab.press("ctrl+z")
  expect cell(tab, "Stone", "25 mm") == "1230.0"
  tab.press("ctrl+shift+z")
  expect cell(tab, "Stone", "25 mm") == "5.0"
}

test "Undo can't erase another tab's work" {
  (first, second) = (open_tab("/"), open_tab("/"))
  first.click("Blend Stone")
  expect first.is_enabled("Undo")
  second.click("Remove Pit run")
  expect first.is_disabled("Undo") and first.count(css(".piles li")) == 4
}

test "Undo can't erase work that this tab slept through" {
  tab = open_tab("/")
  tab.click("Blend Stone")
  var sheet = starters.example()
  sheet.job = "Mill Lane"
  store(tab, sheet, is_heard: false)
  tab.click("Undo")
  expect tab.value("Job or customer") == "Mill Lane" and tab.is_disabled("Undo")
}

test "a saved worksheet that's damaged is reported" {
  tab = open_tab("/")
  store_text(tab, `{"sieves":[],"piles":[]}`, area: each(:unsent, :local))
  tab.reload()
  expect tab.has_text(css(".alert"), "couldn't be read") and answer(tab) == example_answer
  tab.click("Remove Pit run")
  expect tab.count(css(".alert")) == 0
}

test "a worksheet that an earlier version saved is carried on with" {
  var sheet = starters.example()
  sheet.job = "Mill Lane"
  tab = open_blank_tab()
  store_text(tab, json.encode(sheet), area: :local)
  tab.visit("/")
  tab.click("Remove Pit run")
  tab.reload()
  expect tab.value("Job or customer") == "Mill Lane" and tab.count(css(".piles li")) == 4
}

test "work goes on when the browser can't save it" {
  tab = open_tab("/")
  tab.set_storage_full(true)
  enter(tab, "Stone", "25 mm", "5")
  enter(tab, "Stone", "19 mm", "6")
  expect cell(tab, "Stone", "25 mm") == "5.0" and cell(tab, "Stone", "19 mm") == "6.0"
}

test "a pile can be removed while one of its cells has a refused entry" {
  tab = open_tab("/")
  enter(tab, "Stone", "25 mm", "oops")
  tab.click("Remove Stone")
  enter(tab, "Pea gravel", "19 mm", "1")
  expect cell(tab, "Pea gravel", "19 mm") == "1.0" and cell(tab, "Pea gravel", "25 mm") == "0.0"
}

test "random use doesn't break the page" {
  set_time_limit(120s)
  open_tab("/").run_random_steps(80)
}

test "the page fits a phone and a tablet, with as many piles as it takes" {
  tab = open_tab("/")
  for _ in 0..3 { tab.click("Add a pile") }
  expect tab.is_disabled("Add a pile")
  fill(tab, "Name of pile 1", "Crushed limestone from the north face, second bench")
  for width in [360, 800, 1024] {
    tab.resize(width, 800)
    expect not tab.overflows_horizontally(css("html"))
    expect not tab.overflows_horizontally(css(".answer"))
  }
}

test "a printout has the job's name and no buttons" {
  tab = open_tab("/")
  expect tab.is_visible("Add a pile")
  tab.set_printing(true)
  expect tab.is_visible("Example: road base") and not tab.is_visible("Add a pile")
}

test "a printout says how the percentages passing are counted, and has no other hint" {
  tab = open_tab("/")
  tab.set_printing(true)
  [hint] = tab.texts(css(".hint")) else panic("one hint is printed")
  expect hint.contains("what was lost counts as passing") and hint.contains("its recovered weight")
}

test "a printout has every row, and no notice of a paste or a Delete" {
  set_time_limit(120s)
  tab = open_tab("/")
  tab.resize(1400, 900)
  for (name, row, pasted) in [
    ("Least", "9.5 mm", "50\t65"), ("Most", "0.6 mm", ""), ("Stone", "25 mm", "1231"),
  ] {
    select_cell(tab, name, row)
    if pasted.is_empty() { tab.press("delete") } else { tab.paste(css(":focus"), pasted) }
    expect tab.screen().contains("Changed 1 cell")

    tab.set_printing(true)
    expect not tab.screen().contains("Changed 1 cell")
    expect ["#weights", "#passing", "#limits"].map(it => tab.count(css("{it} tbody tr")))
      == [17, 12, 12]
    if name == "Least" { expect answer(tab).contains(" 33% 28% 39% ") }
    tab.set_printing(false)
  }
}

// What's left of A4's width by the usual margins, in pixels.
const paper_width = 718

test "a printout has every pile's column, and the whole of a price" {
  var sheet = starters.example()
  for id in 1..=5 { sheet.rename(id, "Crushed limestone, bench {id}") }
  sheet.set_price(1, 125_000)
  tab = open_tab("/")
  store(tab, sheet)
  tab.resize(paper_width, 1000)
  tab.set_printing(true)
  expect not tab.overflows_horizontally(css("html"))
  expect not tab.overflows_horizontally("Price of Crushed limestone, bench 1")
}

fn widest_worksheet() -> Worksheet {
  var sheet = starters.example()
  sheet.order = 1_000_000
  sheet.allowance = 10
  sheet.drift = 10
  for _ in 0..3 { sheet.add_pile() }
  for id in 1..=8 {
    sheet.rename(id, "Crushed limestone from the north face, bench {id}")
    sheet.set_price(id, 10_000_000)
    sheet.set_stock(id, 1_000_000)
    sheet.set_most(id, 100)
    if id <= 3 { continue }
    sheet.set_least(id, 100)
    sheet.weigh(id, :start, 1_000_000)
    sheet.weigh(id, :pan, 1_000_000)
    for it in copy sheet.sieves { sheet.weigh(id, :sieve(it.opening), 1_000_000) }
  }

  sheet
}

test "no figure or column's name is cut off, on any screen or on paper" {
  set_time_limit(120s)
  tab = open_tab("/")
  store(tab, widest_worksheet())
  for (width, is_printing) in [(360, false), (1024, false), (1280, false), (paper_width, true)] {
    tab.resize(width, 1000)
    tab.set_printing(is_printing)
    for part in ["html", ".answer", ".inline-field input", "td, td *", "th, th *"] {
      expect (width, part, tab.overflows_horizontally(css(part))) == (width, part, false)
    }
  }

  // Paper can't be scrolled, and nor can a field on it.
  expect not tab.overflows_horizontally(css(".part, .figures, .piles li *"))
  expect tab.has_text(css(".piles"), "Crushed limestone from the north face, bench 8")
}

test "the tallest stack shows every sieve, and typing stays in view" {
  var sheet = starters.example()
  for size in 40..58 { sheet.add_sieve(Thousandths(size)) }
  tab = open_tab("/")
  store(tab, sheet)
  expect tab.count(css("[data-cell^='Stone passing']")) == 30

  select_cell(tab, "Stone", "Whole sample")
  for _ in 0..29 { tab.press("down") }
  key_in(tab, "11")
  expect cell(tab, "Stone", "0.15 mm") == "11.0"
  expect 56.0 < tab.bounding_box(cell_target("Stone", "0.075 mm")).y < 790.0

  tab.click("Change sieves")
  fill(tab, "New sieve, in mm", "63")
  expect tab.is_visible("The stack is full, at 30 sieves.")
}

test "a weight that's still being typed outlasts a reload" {
  tab = open_tab("/")
  select_cell(tab, "Stone", "Pan")
  tab.press("7")
  tab.reload()
  expect cell(tab, "Stone", "Pan") == "7.0"
}

test "a printout's blend is for the price that's on it, even if that's still being typed" {
  tab = open_tab("/")
  tab.type("Price of Stone", "19.5")
  tab.set_printing(true)
  expect answer(tab) == "Cheapest blend that fits 26% 35% 39% 13.19"
}

test "every kind of field keeps an entry that's under way when the page is left" {
  set_time_limit(120s)
  tab = open_tab("/")
  names = [
    "Job or customer",
    "Order, in tonnes",
    "Name of pile 5",
    "Price of Stone",
    "Allowed loss, in percent",
    "Stock of Stone",
    "Least share of Stone",
    "Most share of Stone",
    "Feed drift, in points",
  ]

  for name in names {
    tab.type(name, "7")
    tab.reload()
  }

  expect names.map(name => tab.value(name))
    == ["7", "7.0", "7", "7.00", "7.00", "7.0", "7", "7", "7"]
  for (column, row) in [("Stone", "19 mm"), ("Least", "25 mm")] {
    select_cell(tab, column, row)
    tab.press("7")
    tab.reload()
    expect cell(tab, column, row) == "7.0"
  }
}
