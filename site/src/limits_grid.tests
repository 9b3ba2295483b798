import test_tabs { css, open_tab }
import ./driving { answer, cell, column, enter, example_answer, select_cell, type_keys }

with test_tabs

test "limits are typed and cleared one at a time, and marked if they cross" {
  tab = open_tab("/")
  tab.click("Limits")
  enter(tab, "Least", "25 mm", "80.5")
  enter(tab, "Most", "19 mm", "")
  enter(tab, "Least", "4.75 mm", "60")
  expect column(tab, "Least") == "95.0 80.5 70.0 … 50.0 60.0 … … 12.0 … … 0.0"
  expect column(tab, "Most") == "100.0 … … … 70.0 55.0 … … 25.0 … … 8.0"
  expect tab.texts(css("#limits .wrong")) == ["60.0", "55.0"]

  enter(tab, "Most", "25 mm", "101")
  expect tab.has_text(css("#limits"), "from 0 to 100")
}

test "limits that are pasted with their sizes never land on other sieves" {
  tab = open_tab("/")
  tab.click(css("#limits td", text: "37.5 mm"))
  tab.paste(css(":focus"), "37.5\t90\t100\n19\t60\t85\n9.5\t45\t65\n")
  expect column(tab, "Least") == "95.0 … 70.0 … 50.0 35.0 … … 12.0 … … 0.0"
  expect tab.has_text(css(".toasts"), "“19” would land on the row for 25 mm")
}

test "limits are pasted as a spreadsheet gives percentages" {
  tab = open_tab("/")
  select_cell(tab, "Least", "19 mm")
  tab.paste(css(":focus"), "71%\t91.50%\r\n")
  expect cell(tab, "Least", "19 mm") == "71.0" and cell(tab, "Most", "19 mm") == "91.5"
}

test "a paste that has a refused cell changes nothing, and says what a limit may be" {
  tab = open_tab("/")
  select_cell(tab, "Least", "19 mm")
  tab.paste(css(":focus"), "71%\t{each("91.55%", "101%")}\r\n")
  expect cell(tab, "Least", "19 mm") == "70.0" and tab.is_disabled("Undo")
  expect tab.has_text(css("#limits"), "from 0 to 100%, with at most one decimal place")
}

test "an arrow ends a limit, and goes on to the next" {
  set_time_limit(120s)
  tab = open_tab("/")
  select_cell(tab, "Most", "0.075 mm")
  tab.press("delete")
  select_cell(tab, "Least", "0.075 mm")
  for key in ["0", "right", "8", "enter"] { tab.press(key) }
  expect cell(tab, "Least", "0.075 mm") == "0.0" and cell(tab, "Most", "0.075 mm") == "8.0"
  expect answer(tab) == example_answer
}

test "an arrow does as Enter does with a limit that's refused" {
  set_time_limit(120s)
  tab = open_tab("/")
  select_cell(tab, "Least", "9.5 mm")
  type_keys(tab, "55.25")
  tab.press(each("right", "enter"))
  expect tab.value(css("td input:focus")) == "55.25"
  expect tab.has_text(css("#limits"), "Least: must be from 0 to 100%")
  tab.press("escape")
  expect cell(tab, "Least", "9.5 mm") == "50.0" and cell(tab, "Most", "9.5 mm") == "70.0"
}
