import csv
import random
import test_tabs { BrowserTab, css, open_tab }
import ./driving { cell, enter, select_cell }

with test_tabs

const sizes: List<Text> = [
  "37.5", "25", "19", "12.5", "9.5", "4.75", "2.36", "1.18", "0.6", "0.3", "0.15", "0.075",
]

fn figures(tab: BrowserTab, column: Str) -> List<Text> {
  tab.texts(css("[data-cell^='{column}, ']"))
}

// A page is slow to open, so one tab takes all the tables, which are drawn from a seed.
test "a table that's pasted with its sizes goes on those sieves, or nowhere" {
  set_time_limit(120s)
  (grid, name, first_sieve) = each(("#weights", "Stone", 1), ("#limits", "Least", 0))
  tab = open_tab("/")
  var rng = random.new(1), expected = figures(tab, name)
  var accepted = 0
  for turn in 1..=16 {
    top = rng.below(9)
    rows = List.filled_by(3, i => if rng.below(4) == 0 { rng.below(12) } else { top + i })
    unit = ["", " mm", "MM"][rng.below(3)]
    tab.click(css("{grid} td", text: "{sizes[top]} mm"))
    tab.paste(css(":focus"), rows.map(row => "{sizes[row]}{unit}\t{turn + row}\r\n").join(""))

    if rows == [top, top + 1, top + 2] {
      for row in rows { expected[first_sieve + row] = "{turn + row}.0" }
      accepted += 1
    }

    expect figures(tab, name)[..first_sieve + 12] == expected[..first_sieve + 12]
  }

  expect 4 <= accepted <= 12
}

test "either decimal mark gives the same figure, and thousands are never taken for tenths" {
  set_time_limit(120s)
  (name, row) = each(("Stone", "Pan"), ("Least", "25 mm"))
  tab = open_tab("/")
  var rng = random.new(2)
  for mark in [",", ".", ",", "."] {
    (whole, tenth) = (rng.below(100), rng.below(10))
    enter(tab, name, row, "{whole}{mark}{tenth}")
    expect cell(tab, name, row) == "{whole}.{tenth}"

    select_cell(tab, name, row)
    tab.paste(css(":focus"), "{tenth}{mark}{whole % 10}")
    expect cell(tab, name, row) == "{tenth}.{whole % 10}"

    for refused in ["{whole}{mark}{tenth}00", "1{mark}000{mark}{tenth}", "{whole}{mark}25"] {
      tab.paste(css(":focus"), refused)
      expect cell(tab, name, row) == "{tenth}.{whole % 10}"
    }
  }
}

test "a grid copies just what it shows" {
  tab = open_tab("/")

  // One pile has a blank, and another has gained, with a sum that's more than any one weight may
  // be.
  enter(tab, "Sharp sand", "Pan", "")
  enter(tab, "Pit run", "Pan", "1000000")

  (grid, corner) = each(("#weights", "Whole sample"), ("#limits", "37.5 mm"))
  tab.click(css("{grid} td", text: corner))
  tab.press("ctrl+shift+end")
  tab.press("ctrl+c")
  shown = tab.texts(css("{grid} td")).map(it => it.replace("…", "").replace("–", ""))
  expect csv.rows(tab.copied() else "", '\t').flat_map(row => row) == shown
}
