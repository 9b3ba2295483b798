import test_tabs { css, open_tab }
import ./driving { figures, fill }

with test_tabs

const most = "Most share of Rock dust"

test "Ctrl+Z after Add a pile takes back the pile, and not the entry before it" {
  set_time_limit(120s)
  tab = open_tab("/")
  fill(tab, most, "30")
  tab.click("Add a pile")
  tab.press("ctrl+z")
  expect tab.count(css(".piles li")) == 5 and tab.value(most) == "30"
  tab.click(css("h1"))
  expect figures(tab).starts_with("23/47/30 at 13.31")

  if each(true, false) {
    tab.reload()
  } else {
    tab.press("ctrl+z")
    expect tab.value(most) == "" and figures(tab).starts_with("26/35/39 ")
    tab.press("ctrl+shift+z")
  }

  expect tab.count(css(".piles li")) == 5 and tab.value(most) == "30"
  expect figures(tab).starts_with("23/47/30 at 13.31")
}

test "Ctrl+Z in a field that was just entered brings back its old number" {
  set_time_limit(120s)
  tab = open_tab("/")
  fill(tab, "Price of Stone", "20")
  tab.press("ctrl+z")
  expect tab.value("Price of Stone") == "18.50" and figures(tab).starts_with("26/35/39 at 12.93")
}
