import json
import test_tabs { BrowserTab, css, open_tab }
import ./driving { cell, enter, figures, fill, saved, select_cell, type_keys }
import ./worksheet { Worksheet }

with test_tabs

const most = "Most share of Rock dust"

test "Ctrl+Z after Add a pile takes back the pile, and not the entry before it" {
  set_time_limit(120s)
  tab = open_tab("/")
  fill(tab, most, "30")
  tab.click("Add a pile")
  tab.press("ctrl+z")
  expect tab.count(css(".piles li")) == 5 and tab.value(most) == "30"
  tab.click(css("h1"))
  expect figures(tab).starts_with("23/47/30 at 13.31")

  if each(true, false) {
    tab.reload()
  } else {
    tab.press("ctrl+z")
    expect tab.value(most) == "" and figures(tab).starts_with("26/35/39 ")
    tab.press("ctrl+shift+z")
  }

  expect tab.count(css(".piles li")) == 5 and tab.value(most) == "30"
  expect figures(tab).starts_with("23/47/30 at 13.31")
}

test "Ctrl+Z in a field that was just entered brings back its old number" {
  set_time_limit(120s)
  tab = open_tab("/")
  fill(tab, "Price of Stone", "20")
  tab.press("ctrl+z")
  expect tab.value("Price of Stone") == "18.50" and figures(tab).starts_with("26/35/39 at 12.93")
}

test "the keys undo and redo in the grid" {
  tab = open_tab("/")
  enter(tab, "Stone", "25 mm", "5")
  tab.press("ctrl+z")
  expect cell(tab, "Stone", "25 mm") == "1230.0"
  tab.press("ctrl+shift+z")
  expect cell(tab, "Stone", "25 mm") == "5.0"
}

// Each kind of field that's typed in, and the other places where the focus can be.
type Place =
  | job
  | name
  | price
  | order
  | cell
  | new_sieve
  | dialog
  | grid
  | tick
  | slider
  | menu
  | nowhere

fn go_to(tab: BrowserTab, place: Place) {
  match place {
    :job => tab.click("Job or customer")
    :name => tab.click("Name of pile 2")
    :price => tab.click("Price of Stone")
    :order => tab.click("Order, in tonnes")
    :cell | :grid => select_cell(tab, "Stone", "Pan")
    :new_sieve | :dialog => tab.click("Change sieves")
    :tick => tab.focus("Blend Stone")
    :slider => tab.focus("Share of Stone")
    :menu => tab.click("New")
    :nowhere => tab.click(css("h1"))
  }

  if place == :cell { tab.press("enter") }
  if place == :dialog { tab.focus("Done") }
}

// Makes changes in several fields, which the browser's own history would have too. It gives the
// worksheet after each, which is what Undo and Redo have to step through.
fn make_history(tab: BrowserTab) -> List<Worksheet?> {
  var versions = List<Worksheet?>()
  for name in ["Job or customer", "Name of pile 2", "Order, in tonnes", "Price of Stone"] {
    fill(tab, name, "20")
    versions.push(saved(tab))
  }

  enter(tab, "Stone", "Pan", "20")
  versions + [saved(tab)]
}

test "wherever the focus is, the keys step through the worksheet's changes" {
  set_time_limit(240s)
  tab = open_tab("/")
  versions = make_history(tab)
  for place in Place.all {
    go_to(tab, place)
    for (keys, version) in [("ctrl+z", 3), ("ctrl+z", 2), ("ctrl+shift+z", 3)] {
      tab.press(keys)
      expect (place, saved(tab) == versions[version]) == (place, true)
      expect tab.value("Price of Stone") == if version == 2 { "18.50" } else { "20.00" }
    }

    // Nothing is left in a field that would be entered later.
    tab.press("escape")
    tab.click(css("h1"))
    expect (place, saved(tab) == versions[3]) == (place, true)
    tab.click("Redo")
  }
}

// The example's weights have some already.
fn count_21s(sheet: Worksheet?) -> Int { json.encode(sheet).split_text("21").list().size - 1 }

test "while an entry is half typed, the keys touch that entry alone" {
  set_time_limit(240s)
  tab = open_tab("/")
  versions = make_history(tab)
  tab.click("Undo")
  for (place, before) in [
    (Place.job, "20"),
    (:name, "20"),
    (:price, "20.00"),
    (:order, "20.0"),
    (:cell, "22.0"),
    (:grid, "22.0"),
    (:new_sieve, ""),
  ] {
    go_to(tab, place)
    if place != :grid { tab.press("ctrl+a") }
    type_keys(tab, "21")
    for (keys, text) in [("ctrl+shift+z", "21"), ("ctrl+z", before), ("ctrl+shift+z", "21")] {
      tab.press(keys)
      expect (place, tab.value(css(":focus")), saved(tab) == versions[3]) == (place, text, true)
    }

    // What was brought back can be entered, and is then the last change.
    tab.press("enter")
    expect (place, count_21s(saved(tab))) == (place, count_21s(versions[3]) + 1)
    tab.press("ctrl+z")
    expect (place, saved(tab) == versions[3]) == (place, true)
  }
}

test "typing that was taken back is gone for good once a change is undone" {
  set_time_limit(120s)
  tab = open_tab("/")
  fill(tab, "Order, in tonnes", "100")
  tab.click("Stock of Stone")
  type_keys(tab, "20")
  for (keys, order) in [
    ("ctrl+z", "100.0"), ("ctrl+z", "250.0"), ("ctrl+shift+z", "100.0"), ("ctrl+shift+z", "100.0"),
  ] {
    tab.press(keys)
    expect tab.value("Stock of Stone") == "" and tab.value("Order, in tonnes") == order
  }

  tab.click(css("h1"))
  expect tab.value("Stock of Stone") == ""
}

test "typing goes on in a cell that was open for Ctrl+Z, or for a printout" {
  set_time_limit(120s)
  tab = open_tab("/")
  enter(tab, "Stone", "25 mm", "5")
  tab.press("enter")
  if each(true, false) {
    tab.press("ctrl+z")
  } else {
    for is_printing in [true, false] { tab.set_printing(is_printing) }
  }

  type_keys(tab, "64")
  tab.press("enter")
  expect cell(tab, "Stone", "19 mm") == "64.0"
}
