import test_tabs { css, open_tab }
import ./driving { cell, select_cell }

with test_tabs

test "every field that's typed in is a TextField" {
  set_time_limit(120s)
  tab = open_tab("/")
  if each(true, false) {
    select_cell(tab, "Stone", "Pan")
    tab.press("enter")
  } else {
    tab.click("Change sieves")
  }

  typed_in = ":is(input, textarea):not([type=checkbox], [type=range], [type=file])"
  expect tab.count(css(typed_in)) > 0 and tab.count(css("{typed_in}:not([data-entered])")) == 0
}

test "a weight that's still being typed outlasts a reload" {
  tab = open_tab("/")
  select_cell(tab, "Stone", "Pan")
  tab.press("7")
  tab.reload()
  expect cell(tab, "Stone", "Pan") == "7.0"
}

test "every kind of field keeps an entry that's under way when the page is left" {
  set_time_limit(120s)
  tab = open_tab("/")
  names = [
    "Job or customer",
    "Order, in tonnes",
    "Name of pile 5",
    "Price of Stone",
    "Allowed loss, in percent",
    "Stock of Stone",
    "Least share of Stone",
    "Most share of Stone",
    "Feed drift, in points",
  ]

  for name in names {
    tab.type(name, "7")
    tab.reload()
  }

  expect names.map(name => tab.value(name))
    == ["7", "7.0", "7", "7.00", "7.00", "7.0", "7", "7", "7"]
  for (column, row) in [("Stone", "19 mm"), ("Least", "25 mm")] {
    select_cell(tab, column, row)
    tab.press("7")
    tab.reload()
    expect cell(tab, column, row) == "7.0"
  }
}
