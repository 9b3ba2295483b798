// Steps and questions that the page tests share.
import json
import test_tabs { BrowserTab, TabStorageArea, css }
import ./worksheet { Worksheet }

// Saves a worksheet as another tab would.
pub fn store(tab: BrowserTab, sheet: Worksheet, is_heard: Bool = true) {
  store_text(tab, json.encode(sheet), is_heard: is_heard)
}

// Earlier versions of the page saved in `:local`.
pub fn store_text(
  tab: BrowserTab,
  text: Str,
  area: TabStorageArea = :unsent,
  is_heard: Bool = true,
) {
  tab.store(area, "worksheet", text, is_heard: is_heard)
}

// It's none until the first change.
pub fn saved(tab: BrowserTab) -> Worksheet? {
  json.decode<Worksheet>(try tab.stored(:unsent, "worksheet"))
}

pub fn cell_target(column: Str, row: Str) -> Text { css("[data-cell='{column}, {row}']") }

pub fn cell(tab: BrowserTab, column: Str, row: Str) -> Text {
  tab.texts(cell_target(column, row)).join("|")
}

pub fn cells(tab: BrowserTab, column: Str) -> List<Text> {
  tab.texts(css("[data-cell^='{column}, ']"))
}

pub fn column(tab: BrowserTab, name: Str) -> Text { cells(tab, name).join(" ") }

pub fn select_cell(tab: BrowserTab, column: Str, row: Str) { tab.click(cell_target(column, row)) }

// Types into the current cell, and presses Enter.
pub fn key_in(tab: BrowserTab, text: Str) {
  tab.press("enter")
  tab.type(css("td input"), text)
  tab.press("enter")
}

// Presses a key for each character, wherever the focus is.
pub fn type_keys(tab: BrowserTab, text: Str) {
  for char in text.chars { tab.press("{char}") }
}

pub fn enter(tab: BrowserTab, column: Str, row: Str, text: Str) {
  select_cell(tab, column, row)
  key_in(tab, text)
}

pub fn fill(tab: BrowserTab, field: Str, text: Str) {
  tab.type(field, text)
  tab.press("enter")
}

// The verdict's heading, its shares and its cost.
pub fn answer(tab: BrowserTab) -> Text {
  [".verdict h2", ".portion strong", ".cost strong"]
    .flat_map(part => tab.texts(css(part)))
    .join(" ")
}

pub const example_answer = "Cheapest blend that fits 26% 35% 39% 12.93"

// The verdict's shares and cost, and whichever it gives of the leeway, the second count and the
// largest order.
pub fn figures(tab: BrowserTab) -> Text {
  parts: List<(Text, Text)> = [
    ("", ".portion strong"),
    (" at ", ".cost strong"),
    (", leeway ", ".leeway b"),
    (", count ", ".second-count span"),
    (", up to ", ".largest b"),
  ]

  var line = ""
  for (label, part) in parts {
    found = tab.texts(css(part))
    if not found.is_empty() { line.add(label + found.join("/").replace("%", "")) }
  }

  line
}

pub fn tonnes(tab: BrowserTab) -> List<Text> { tab.texts(css(".portion .muted")) }
pub fn cautions(tab: BrowserTab) -> List<Text> { tab.texts(css(".caution")) }
pub fn badge(tab: BrowserTab) -> Text { tab.texts(css("#map .badge")).join("|") }
pub fn has_tick(tab: BrowserTab) -> Bool { tab.count(css(".verdict header.suitable")) > 0 }

// The sieves that the rounded tonnes are said to miss, if there's a warning about them.
pub fn mix_misses(tab: BrowserTab) -> List<Text> {
  is_warned = cautions(tab).any(it => it.contains("rounded tonnes miss"))
  sieves = tab.texts(css(".mix .misses li"))
  expect is_warned == not sieves.is_empty()
  sieves
}

pub const map = css("#map svg")

pub fn pick_at(tab: BrowserTab, x: F64, y: F64) {
  tab.point_at(map, x, y)
  tab.pointer_down()
  tab.pointer_up()
}

pub fn marks(tab: BrowserTab, kind: Str, shade: Int) -> Text {
  tab.attribute(css("path.{kind}.shade-{shade}"), "d") else ""
}

pub fn count_marks(tab: BrowserTab, kind: Str) -> Int {
  [0, 1, 2, 3, 4].sum(shade => marks(tab, kind, shade).bytes.count(it => it == 'M'))
}
