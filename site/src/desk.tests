import json
import test_tabs { css, open_blank_tab, open_tab }
import ./driving { answer, cell, enter, example_answer, store, store_text }
import ./starters

with test_tabs

test "whatever was thrown away can be had back" {
  tab = open_tab("/")
  tab.click("Remove Stone")
  tab.click("Clear the limits")
  expect answer(tab) == "No blend yet"
  tab.click("New")
  tab.click("Blank worksheet")
  for _ in 0..3 { tab.click("Undo") }
  expect answer(tab) == example_answer and tab.is_disabled("Undo")
  tab.click("Redo")
  expect tab.count(css(".piles li")) == 4
}

test "Undo can't erase another tab's work" {
  (first, second) = (open_tab("/"), open_tab("/"))
  first.click("Blend Stone")
  expect first.is_enabled("Undo")
  second.click("Remove Pit run")
  expect first.is_disabled("Undo") and first.count(css(".piles li")) == 4
}

test "Undo can't erase work that this tab slept through" {
  tab = open_tab("/")
  tab.click("Blend Stone")
  var other = starters.example()
  other.job = "Mill Lane"
  store(tab, other, is_heard: false)
  tab.click("Undo")
  expect tab.value("Job or customer") == "Mill Lane" and tab.is_disabled("Undo")
}

test "a saved worksheet that's damaged is reported" {
  tab = open_tab("/")
  store_text(tab, `{"sieves":[],"piles":[]}`, area: each(:unsent, :local))
  tab.reload()
  expect tab.has_text(css(".alert"), "couldn't be read") and answer(tab) == example_answer
  tab.click("Remove Pit run")
  expect tab.count(css(".alert")) == 0
}

test "a worksheet that an earlier version saved is carried on with" {
  var other = starters.example()
  other.job = "Mill Lane"
  tab = open_blank_tab()
  store_text(tab, json.encode(other), area: :local)
  tab.visit("/")
  tab.click("Remove Pit run")
  tab.reload()
  expect tab.value("Job or customer") == "Mill Lane" and tab.count(css(".piles li")) == 4
}

test "work goes on when the browser can't save it" {
  tab = open_tab("/")
  tab.set_storage_full(true)
  enter(tab, "Stone", "25 mm", "5")
  enter(tab, "Stone", "19 mm", "6")
  expect cell(tab, "Stone", "25 mm") == "5.0" and cell(tab, "Stone", "19 mm") == "6.0"
}
