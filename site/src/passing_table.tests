import test_tabs { css, open_tab }
import ./driving { cell, column, enter }

with test_tabs

test "the percentages follow the weights" {
  tab = open_tab("/")

  // Of 1,000 g, 958 g pass 4.75 mm, and then 740, 550, 415, 317, 245 and 194 g.
  expect column(tab, "Rock dust passing")
    == "100.0 100.0 100.0 100.0 100.0 95.8 74.0 55.0 41.5 31.7 24.5 19.4"
  expect tab.texts(css("#passing [data-cell$=', 0.075 mm']"))
    == ["0.4", "0.5", "19.4", "1.8", "4.5"]
  expect tab.has_text(
    css("#passing"),
    "out of the whole sample, so what was lost counts as passing",
  )

  // That makes 10,000 g of stone.
  enter(tab, "Stone", "37.5 mm", "2012")
  expect column(tab, "Stone passing").starts_with("79.9 67.6 43.5 17.6 ")
  expect tab.count(css("#passing .kept-out")) == 2 * 12

  enter(tab, "Stone", "Pan", "")
  expect cell(tab, "Stone passing", "19 mm") == "–"
}
