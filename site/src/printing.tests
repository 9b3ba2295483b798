// What a printout has and leaves out. Whether it fits the paper is in layout.tests.
import test_tabs { css, open_tab }
import ./driving { answer, select_cell }

with test_tabs

test "a printout has the job's name and no buttons" {
  tab = open_tab("/")
  expect tab.is_visible("Add a pile")
  tab.set_printing(true)
  expect tab.is_visible("Example: road base") and not tab.is_visible("Add a pile")
}

test "a printout says how the percentages passing are counted, and has no other hint" {
  tab = open_tab("/")
  tab.set_printing(true)
  [hint] = tab.texts(css(".hint")) else panic("one hint is printed")
  expect hint.contains("what was lost counts as passing") and hint.contains("its recovered weight")
}

test "a printout has every row, and no notice of a paste or a Delete" {
  set_time_limit(120s)
  tab = open_tab("/")
  tab.resize(1400, 900)
  for (name, row, pasted) in [
    ("Least", "9.5 mm", "50\t65"), ("Most", "0.6 mm", ""), ("Stone", "25 mm", "1231"),
  ] {
    select_cell(tab, name, row)
    if pasted.is_empty() { tab.press("delete") } else { tab.paste(css(":focus"), pasted) }
    expect tab.screen().contains("Changed 1 cell")

    tab.set_printing(true)
    expect not tab.screen().contains("Changed 1 cell")
    expect ["#weights", "#passing", "#limits"].map(it => tab.count(css("{it} tbody tr")))
      == [17, 12, 12]
    if name == "Least" { expect answer(tab).contains(" 33% 28% 39% ") }
    tab.set_printing(false)
  }
}

test "a printout's blend is for the price that's on it, even if that's still being typed" {
  tab = open_tab("/")
  tab.type("Price of Stone", "19.5")
  tab.set_printing(true)
  expect answer(tab) == "Cheapest blend that fits 26% 35% 39% 13.19"
}
