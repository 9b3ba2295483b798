import test_tabs { BrowserTab, css, open_blank_tab, open_tab }
import ./driving { cautions, cell, cells, enter, fill, select_cell }

with test_tabs

test "each pile says why it's kept out" {
  tab = open_tab("/")
  enter(tab, "Stone", "Pan", "60")
  enter(tab, "Pea gravel", "Pan", "")
  fill(tab, "Price of Rock dust", "")
  expect tab.texts(css(".piles .status")) == [
    "Kept out: gained 26.0 g, limit 24.0 g",
    "1 weight still to type",
    "Needs a price",
    "Weights add up",
    "Kept out: lost 62.0 g, limit 15.0 g",
  ]
}

test "a sample that weighs nothing has no percentages, and is kept out" {
  set_time_limit(120s)
  tab = open_tab("/")
  for button in ["New", "Blank worksheet"] { tab.click(button) }
  select_cell(tab, "Pile 1", "Whole sample")
  tab.paste(css(":focus"), "0\n".repeat(14))
  expect tab.texts(css(".piles .status")) == ["The sample weighs nothing"]
  expect cells(tab, "Pile 1 passing") == List.filled(12, "–")
  expect cautions(tab) == ["Pile 1 isn't used. The sample weighs nothing."]
}

test "a fourth pile can be ticked only after another is unticked" {
  tab = open_tab("/")
  expect tab.is_disabled("Blend Sharp sand")
  tab.click("Blend Stone")
  tab.click("Blend Sharp sand")
  expect tab.is_checked("Blend Sharp sand") and tab.is_disabled("Blend Stone")
}

test "a new pile has nothing of the one that was removed" {
  tab = open_tab("/")
  fill(tab, "Stock of Pea gravel", "5")
  tab.click("Remove Pea gravel")
  tab.click("Add a pile")
  expect tab.is_focused("Name of pile 2")
  fill(tab, "Name of pile 2", "Grit")
  expect cell(tab, "Grit", "Pan") == "…" and tab.value("Price of Grit") == ""
  expect tab.value("Stock of Grit") == ""
  enter(tab, "Grit", "Pan", "5")
  expect cell(tab, "Grit", "Pan") == "5.0" and cell(tab, "Rock dust", "Pan") == "192.5"
}

test "a price that isn't one is never saved" {
  tab = open_tab("/")
  fill(tab, "Price of Stone", "-3")
  fill(tab, "Price of Pit run", "cheap")
  tab.reload()
  expect tab.value("Price of Stone") == "18.50" and tab.value("Price of Pit run") == "6.50"
}

test "a price shows as it was read, and 1,850 is refused where it may be under 2" {
  (language, kept) = each(("en", "1850.00"), ("de", "18.50"))
  tab = open_blank_tab()
  tab.set_language(language)
  tab.visit("/")
  fill(tab, "Price of Stone", "1,850")
  expect tab.value("Price of Stone") == kept
  expect tab.has_text(css(".toasts"), "Price of Stone must be") == (language == "de")
}

test "with no piles, the page says what to do" {
  tab = open_tab("/")
  for name in ["Stone", "Pea gravel", "Rock dust", "Sharp sand", "Pit run"] {
    tab.click("Remove {name}")
  }

  expect tab.is_visible("There are no stockpiles yet. Add one for each sample.")
  expect tab.is_visible("No blend yet")
}

const plant_fields: List<Text> = [
  "Stock of Stone",
  "Least share of Stone",
  "Most share of Stone",
  "Feed drift, in points",
]

fn plant_entries(tab: BrowserTab) -> Text { plant_fields.map(it => tab.value(it)).join("|") }

test "a stock, the shares and the drift start unrestricted, and are undone, saved and printed" {
  tab = open_tab("/")
  expect plant_entries(tab) == "|||0"
  for i, typed in ["12,5", "35%", "60", "2"] { fill(tab, plant_fields[i], typed) }
  for left in ["12.5|35|60|0", "12.5|35||0", "12.5|||0", "|||0"] {
    tab.click("Undo")
    expect plant_entries(tab) == left
  }

  for _ in 0..4 { tab.click("Redo") }
  tab.reload()
  expect plant_entries(tab) == "12.5|35|60|2" and tab.value("Stock of Pea gravel") == ""
  tab.set_printing(true)
  expect plant_fields.all(it => tab.is_visible(it)) and not tab.is_visible("Stock of Pea gravel")
}

test "a stock or an order of 12.50 is 12.5 t, and a blank clears a stock or a share" {
  tab = open_tab("/")
  for name in ["Stock of Stone", "Order, in tonnes"] {
    fill(tab, name, "12.50")
    expect tab.value(name) == "12.5"
  }

  for name in plant_fields[..3] { fill(tab, name, "0") }
  expect plant_entries(tab) == "0.0|0|0|0"
  for name in plant_fields[..3] { fill(tab, name, "") }
  expect plant_entries(tab) == "|||0"
}

test "a stock, a share or a drift that's refused changes nothing, and is told what's wanted" {
  set_time_limit(120s)
  (name, wanted, refused) = each<(Text, Text, List<Text>)>(
    ("Stock of Stone", "from 0 to 1,000,000 t, with at most one decimal place", ["-1", "12.55"]),
    ("Least share of Stone", "a whole number from 0 to 100%", ["101", "12.5"]),
    ("Most share of Stone", "a whole number from 0 to 100%", ["101", "12.5"]),
    ("Feed drift, in points", "a whole number from 0 to 10 points", ["11", "0.5", ""]),
  )

  tab = open_tab("/")
  for typed in refused {
    tab.reload()
    fill(tab, name, typed)
    expect tab.has_text(css(".toasts"), "{name} must be {wanted}")
    expect plant_entries(tab) == "|||0" and tab.is_disabled("Undo")
  }
}

test "on a phone, a pile's stock and shares take one line, under the whole of its name" {
  tab = open_tab("/")
  tab.resize(360, 800)
  for i, typed in ["1250.5", "100", "100"] { fill(tab, plant_fields[i], typed) }
  (name, stock) = (tab.bounding_box("Name of pile 1"), tab.bounding_box("Stock of Stone"))
  expect stock.y >= name.y + name.height and tab.bounding_box("Most share of Stone").y == stock.y
  expect not tab.overflows_horizontally(css(".piles, .piles input"))
}
