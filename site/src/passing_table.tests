import test_tabs { css, open_tab }
import ./driving { cell, column, enter }

with test_tabs

test "the percentages follow the weights" {
  tab = open_tab("/")

  // Of 998.5 g, 956.5 g pass 4.75 mm, and then 738.5, 548.5, 413.5, 315.5, 243.5 and 192.5 g.
  expect column(tab, "Rock dust passing")
    == "100.0 100.0 100.0 100.0 100.0 95.8 74.0 54.9 41.4 31.6 24.4 19.3"

  // That makes 10,000 g of stone.
  enter(tab, "Stone", "37.5 mm", "2012")
  expect column(tab, "Stone passing").starts_with("79.9 67.6 43.5 17.6 ")
  expect tab.count(css("#passing .kept-out")) == 2 * 12

  enter(tab, "Stone", "Pan", "")
  expect cell(tab, "Stone passing", "19 mm") == "–"
}
