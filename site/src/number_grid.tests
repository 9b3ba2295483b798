import csv
import random
import test_tabs { BrowserTab, css, open_blank_tab, open_tab, wait }
import ./driving { answer, cell, cell_target, cells, enter, select_cell, type_keys }

with test_tabs

const sizes: List<Text> = [
  "37.5", "25", "19", "12.5", "9.5", "4.75", "2.36", "1.18", "0.6", "0.3", "0.15", "0.075",
]

// A page is slow to open, so one tab takes all the tables, which are drawn from a seed.
test "a table that's pasted with its sizes goes on those sieves, or nowhere" {
  set_time_limit(120s)
  (grid, name, first_sieve) = each(("#weights", "Stone", 1), ("#limits", "Least", 0))
  tab = open_tab("/")
  var rng = random.new(1), expected = cells(tab, name)
  var accepted = 0
  for turn in 1..=16 {
    top = rng.below(9)
    rows = List.filled_by(3, i => if rng.below(4) == 0 { rng.below(12) } else { top + i })
    unit = ["", " mm", "MM"][rng.below(3)]
    tab.click(css("{grid} td", text: "{sizes[top]} mm"))
    tab.paste(css(":focus"), rows.map(row => "{sizes[row]}{unit}\t{turn + row}\r\n").join(""))

    if rows == [top, top + 1, top + 2] {
      for row in rows { expected[first_sieve + row] = "{turn + row}.0" }
      accepted += 1
    }

    expect cells(tab, name)[..first_sieve + 12] == expected[..first_sieve + 12]
  }

  expect 4 <= accepted <= 12
}

test "either decimal mark gives the same figure, and thousands are never taken for tenths" {
  set_time_limit(120s)
  (name, row) = each(("Stone", "Pan"), ("Least", "25 mm"))
  tab = open_tab("/")
  var rng = random.new(2)
  for mark in [",", ".", ",", "."] {
    (whole, tenth) = (rng.below(100), rng.below(10))
    enter(tab, name, row, "{whole}{mark}{tenth}")
    expect cell(tab, name, row) == "{whole}.{tenth}"

    select_cell(tab, name, row)
    tab.paste(css(":focus"), "{tenth}{mark}{whole % 10}")
    expect cell(tab, name, row) == "{tenth}.{whole % 10}"

    for refused in ["{whole}{mark}{tenth}00", "1{mark}000{mark}{tenth}", "{whole}{mark}25"] {
      tab.paste(css(":focus"), refused)
      expect cell(tab, name, row) == "{tenth}.{whole % 10}"
    }
  }
}

test "a grid copies just what it shows" {
  tab = open_tab("/")

  // One pile has a blank, and another has gained, with a sum that's more than any one weight may
  // be.
  enter(tab, "Sharp sand", "Pan", "")
  enter(tab, "Pit run", "Pan", "1000000")

  (grid, corner) = each(("#weights", "Whole sample"), ("#limits", "37.5 mm"))
  tab.click(css("{grid} td", text: corner))
  tab.press("ctrl+shift+end")
  tab.press("ctrl+c")
  shown = tab.texts(css("{grid} td")).map(it => it.replace("…", "").replace("–", ""))
  expect csv.rows(tab.copied() else "", '\t').flat_map(row => row) == shown
}

const limit_rule = "must be from 0 to 100%, with at most one decimal place"
const weight_rule = "must be from 0 to 1,000,000 g, with at most one decimal place"

fn open_narrow(is_touch: Bool) -> BrowserTab {
  tab = open_blank_tab()
  if is_touch { tab.add_touch_screen() }
  tab.resize(390, 844)
  tab.visit("/")
  tab
}

fn point(tab: BrowserTab, is_touch: Bool, target: Str) {
  if is_touch { tab.tap(target) } else { tab.click(target) }
  wait(100ms)
}

// Whether a message has all of these, and is wholly within the window.
fn is_told(tab: BrowserTab, parts: [Text]) -> Bool {
  messages = css(".toast, .figures + :not(:empty)")
  if tab.count(messages) == 0 { return false }
  boxes = tab.bounding_boxes(messages)
  for i, text in tab.texts(messages) {
    box = boxes[i]
    is_in_view =
      0.0 <= box.x and box.x + box.width <= 390.0 and 0.0 <= box.y and box.y + box.height <= 844.5
    if is_in_view and parts.all(it => text.contains(it)) { return true }
  }

  false
}

test "a refused entry that's left for the next cell is named, with what's wanted" {
  set_time_limit(120s)
  is_touch = each(true, false)
  tab = open_narrow(is_touch)
  point(tab, is_touch, cell_target("Most", "9.5 mm"))
  type_keys(tab, "65.25")
  point(tab, is_touch, cell_target("Most", "4.75 mm"))
  expect cell(tab, "Most", "9.5 mm") == "70.0"
  expect is_told(tab, ["“65.25” was refused", "Most", "9.5 mm", "A limit {limit_rule}"])

  point(tab, is_touch, cell_target("Most", "9.5 mm"))
  type_keys(tab, "65.2")
  tab.press("enter")
  expect answer(tab) == "Cheapest blend that fits 32% 29% 39% 13.20"

  point(tab, is_touch, cell_target("Stone", "25 mm"))
  type_keys(tab, "1,245")
  point(tab, is_touch, cell_target("Stone", "19 mm"))
  expect cell(tab, "Stone", "25 mm") == "1230.0"
  expect is_told(tab, ["“1,245” was refused", "Stone", "25 mm", "A weight {weight_rule}"])
}

type Exit =
  | next_cell
  | other_grid
  | column_name
  | field
  | far_title
  | enter_key
  | tab_key
  | printing

fn leave(tab: BrowserTab, is_touch: Bool, exit: Exit, column: Str) {
  match exit {
    :next_cell => point(tab, is_touch, cell_target(column, "0.6 mm"))
    :other_grid =>
      point(tab, is_touch, cell_target(if column == "Most" { "Stone" } else { "Most" }, "0.6 mm"))
    :column_name => point(tab, is_touch, css(":is(#weights, #limits) th", text: column))
    :field => point(tab, is_touch, "Allowed loss, in percent")
    :far_title => point(tab, is_touch, css("h1"))
    :enter_key => tab.press("enter")
    :tab_key => tab.press("tab")
    :printing => for is_printing in [true, false] { tab.set_printing(is_printing) }
  }
}

test "however a cell is left, its entry is kept, or a message in view says why not" {
  set_time_limit(240s)
  is_touch = each(true, false)
  (column, rule) = each(("Most", limit_rule), ("Pit run", weight_rule))
  tab = open_narrow(is_touch)
  for turn, exit in Exit.all {
    (sound, unsound) = ("9{turn}.5", "9{turn}.25")
    for typed in [sound, unsound] {
      point(tab, is_touch, cell_target(column, "19 mm"))
      type_keys(tab, typed)
      leave(tab, is_touch, exit, column)

      // A refused entry may stay open to be mended. Otherwise the message has to quote it.
      is_open = tab.count(css("td input:focus[aria-invalid='true']")) == 1
      told = is_told(tab, if is_open { [column, rule] } else { [column, rule, "19 mm", typed] })
      expect (exit, typed, told) == (exit, typed, typed == unsound)

      tab.press("escape")
      expect (exit, cell(tab, column, "19 mm")) == (exit, sound)
      if tab.count(css(".toast")) > 0 { tab.click("Dismiss") }
    }
  }
}

test "a number that's typed on a cell that can't take one gets a message" {
  (column, row) = each(("Blend", "9.5 mm"), ("Stone", "Recovered"))
  tab = open_narrow(false)
  select_cell(tab, column, row)
  type_keys(tab, "125")
  expect is_told(tab, ["can't be edited"]) and tab.count(css(".toast")) == 1
  expect tab.is_disabled("Undo")
}

table Ending | rows: Int | columns: Int {
  up         | -1        | 0
  down       | 1         | 0
  left       | 0         | -1
  right      | 0         | 1
  enter      | 1         | 0
  tab        | 0         | 1
}

// The model is a sheet of numbers, in which each entry lands where the last one's key led.
test "numbers that are typed one after another land as they would in a spreadsheet" {
  set_time_limit(240s)
  is_touch = each(true, false)
  (left, right, first_sieve) = each(("Stone", "Pea gravel", 1), ("Least", "Most", 0))
  names: List<Text> = [left, right]
  tab = open_narrow(is_touch)
  var rng = random.new(3), expected = names.map(name => cells(tab, name))
  var row = 5, column = 0, used = Set<Ending>()
  for turn in 0..24 {
    // A tap opens its cell with the old number selected, and a click just makes it the current one.
    if turn % 3 == 0 {
      point(tab, is_touch, cell_target(names[column], "{sizes[row]} mm"))
    }

    endings = Ending.all.filter(it => 0 <= row + it.rows < 12 and 0 <= column + it.columns < 2)
    ending = endings.first_where(it => not used.has(it)) else endings[rng.below(endings.size)]
    number = rng.below(100)
    type_keys(tab, "{number}")
    tab.press(ending.name)

    expected[column][first_sieve + row] = "{number}.0"
    for i, name in names {
      expect cells(tab, name)[..first_sieve + 12] == expected[i][..first_sieve + 12]
    }

    (row, column) = (row + ending.rows, column + ending.columns)
    used.add(ending)
  }

  expect used.size == Ending.all.size
}

test "however a number is opened to be amended, only the up and down arrows end it" {
  set_time_limit(120s)
  opener = each("enter", "f2", "double click", "tap")
  tab = open_narrow(opener == "tap")
  target = cell_target("Stone", "25 mm")
  if opener == "double click" {
    tab.double_click(target)
  } else {
    point(tab, opener == "tap", target)
  }

  if opener is "enter" | "f2" { tab.press(opener) }
  for key in [
    "right", "left", "left", "backspace", "5", "left", "left", "backspace", "4", "up", "7", "enter",
  ] {
    tab.press(key)
  }

  expect cells(tab, "Stone")[1..4] == ["7.0", "1435.0", "2410.0"]
}
