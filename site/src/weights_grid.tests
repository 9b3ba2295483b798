import test_tabs { css, open_blank_tab, open_tab, wait }
import ./driving { cell, cell_target, cells, enter, fill, key_in, select_cell, type_keys }

with test_tabs

test "each column is added up, and a loss over the allowance is marked" {
  tab = open_tab("/")
  expect cell(tab, "Stone", "Recovered") == "7988.0"
  expect cell(tab, "Stone", "Lost") == "12.0" and cell(tab, "Stone", "May lose") == "24.0"
  expect tab.texts(css("#weights .wrong")) == ["62.0"]
  fill(tab, "Allowed loss, in percent", "0.14")
  expect tab.texts(css("#weights .wrong")) == ["12.0", "1.5", "62.0"]
}

test "the allowed loss can't be left blank" {
  tab = open_tab("/")
  fill(tab, "Allowed loss, in percent", "")
  expect tab.value("Allowed loss, in percent") == "0.30"
    and tab.has_text(css(".toasts"), "0 to 10%")
}

test "Enter goes down the stack, and the weights outlast a reload" {
  set_time_limit(120s)
  tab = open_tab("/")
  enter(tab, "Pit run", "0.075 mm", "120.5")
  key_in(tab, "200")
  enter(tab, "Pit run", "Whole sample", "4990")
  tab.reload()
  expect cell(tab, "Pit run", "0.075 mm") == "120.5" and cell(tab, "Pit run", "Pan") == "200.0"
  expect cell(tab, "Pit run", "Lost") == "4.5"
  expect tab.count(css("#weights .wrong")) == 0
}

test "an arrow ends a weight, and goes on to the next" {
  set_time_limit(120s)
  tab = open_tab("/")
  select_cell(tab, "Stone", "25 mm")
  type_keys(tab, "1000")
  tab.press("down")
  type_keys(tab, "2640")
  tab.press("enter")
  expect cell(tab, "Stone", "25 mm") == "1000.0" and cell(tab, "Stone", "19 mm") == "2640.0"
  expect tab.texts(css(".piles .pile-1 .status")) == ["Weights add up"]
}

test "an arrow ends a weight at the edge of the grid, and above the sums" {
  set_time_limit(120s)
  tab = open_tab("/")
  select_cell(tab, "Pit run", "Whole sample")
  type_keys(tab, "4950")
  tab.press("up")
  expect cell(tab, "Pit run", "Whole sample") == "4950.0"
  expect tab.texts(css(".piles .pile-5 .status")) == ["Weights add up"]

  type_keys(tab, "4940")
  tab.press("right")
  expect cells(tab, "Pit run")[..2] == ["4940.0", "210.0"]

  select_cell(tab, "Stone", "Pan")
  for key in ["2", "3", "down", "5", "5"] { tab.press(key) }
  expect cell(tab, "Stone", "Pan") == "23.0" and cell(tab, "Stone", "Recovered") == "7989.0"
  expect tab.count(css(".toast")) == 1 and tab.has_text(css(".toast"), "That cell can't be edited")
}

test "in a cell that was opened to amend its weight, the left arrow moves within it" {
  set_time_limit(120s)
  tab = open_tab("/")
  select_cell(tab, "Stone", "25 mm")
  for key in ["enter", "left", "left", "backspace", "5", "enter"] { tab.press(key) }
  expect cell(tab, "Stone", "25 mm") == "1235.0"
}

test "what isn't a weight is refused, and Escape brings back the old one" {
  set_time_limit(120s)
  tab = open_tab("/")
  for typed in ["-4", "12g", "1.25", "1000001"] {
    enter(tab, "Stone", "25 mm", typed)
    expect tab.has_text(css("#weights"), "Stone: ")
    tab.press("escape")
    expect cell(tab, "Stone", "25 mm") == "1230.0"
  }
}

test "a weight may end in a second decimal of 0, and a refusal says what a weight may be" {
  set_time_limit(120s)
  tab = open_tab("/")
  for typed in ["12.55", "1,230", "1.200", "12%"] {
    enter(tab, "Stone", "25 mm", typed)
    expect tab.has_text(css("#weights"), "from 0 to 1,000,000 g, with at most one decimal place")
    tab.press("escape")
    expect cell(tab, "Stone", "25 mm") == "1230.0" and tab.is_disabled("Undo")
  }

  enter(tab, "Stone", "25 mm", each("1229.50", "1229,50"))
  expect cell(tab, "Stone", "25 mm") == "1229.5"
}

test "a column with a blank isn't added up" {
  tab = open_tab("/")
  select_cell(tab, "Stone", "Pan")
  tab.press("delete")
  expect cell(tab, "Stone", "Pan") == "…" and cell(tab, "Stone", "Lost") == "–"
}

test "a block from a spreadsheet is pasted from the current cell" {
  tab = open_tab("/")
  select_cell(tab, "Pea gravel", "19 mm")
  tab.paste(css(":focus"), "1\t2\n3\t4.5\n")
  expect cell(tab, "Pea gravel", "19 mm") == "1.0" and cell(tab, "Rock dust", "19 mm") == "2.0"
  expect cell(tab, "Pea gravel", "12.5 mm") == "3.0" and cell(tab, "Rock dust", "12.5 mm") == "4.5"
  expect cell(tab, "Stone", "19 mm") == "2410.0"
}

test "two tabs that type in one row at the same time keep both weights" {
  set_time_limit(120s)
  (first, second) = (open_tab("/"), open_tab("/"))
  select_cell(first, "Stone", "Pan")
  first.press("7")
  enter(second, "Pit run", "Pan", "9")
  first.press("enter")
  for tab in [first, second] {
    expect cell(tab, "Stone", "Pan") == "7.0" and cell(tab, "Pit run", "Pan") == "9.0"
  }
}

test "a refused entry doesn't put back a weight that another tab has changed" {
  set_time_limit(120s)
  (first, second) = (open_tab("/"), open_tab("/"))
  enter(first, "Stone", "Pan", "1,245")
  enter(second, "Stone", "Pan", "9")
  first.click("Allowed loss, in percent")
  expect first.is_focused("Allowed loss, in percent")
  for tab in [first, second] { expect cell(tab, "Stone", "Pan") == "9.0" }
}

test "a pile can be removed while one of its cells has a refused entry" {
  tab = open_tab("/")
  enter(tab, "Stone", "25 mm", "oops")
  tab.click("Remove Stone")
  enter(tab, "Pea gravel", "19 mm", "1")
  expect cell(tab, "Pea gravel", "19 mm") == "1.0" and cell(tab, "Pea gravel", "25 mm") == "0.0"
}

test "a weight is kept by leaving its cell, but not after Escape" {
  tab = open_tab("/")
  select_cell(tab, "Stone", "25 mm")
  tab.press("7")
  tab.click("Allowed loss, in percent")
  select_cell(tab, "Stone", "19 mm")
  tab.press("8")
  tab.press("escape")
  expect cell(tab, "Stone", "25 mm") == "7.0" and cell(tab, "Stone", "19 mm") == "2410.0"
}

test "one tap opens a cell, and keeps what was typed in the last" {
  tab = open_blank_tab()
  tab.add_touch_screen()
  tab.visit("/")
  tab.tap(cell_target("Stone", "25 mm"))
  wait(100ms)
  tab.press("7")
  tab.tap(cell_target("Stone", "19 mm"))
  expect cell(tab, "Stone", "25 mm") == "7.0"
  expect tab.value(css("td input")) == "2410.0" and tab.is_focused(css("td input"))
}

test "a weight can be typed on a number pad that has only a comma" {
  tab = open_blank_tab()
  tab.set_language("fr")
  tab.visit("/")
  fill(tab, "Price of Stone", "19,5")
  expect tab.texts(css(".cost strong")) == ["13.19"]
  enter(tab, "Stone", "Pan", "22,5")
  expect cell(tab, "Stone", "Pan") == "22.5"
}

test "the sums are copied along with the weights" {
  tab = open_tab("/")
  select_cell(tab, "Stone", "Pan")
  for _ in 0..3 { tab.press("shift+down") }
  tab.press("ctrl+c")
  expect tab.copied() == "22.0\r\n7988.0\r\n12.0\r\n24.0\r\n"
}
