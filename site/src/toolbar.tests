import json
import test_tabs { BrowserTab, css, open_tab, role }
import ./driving { answer, enter, fill }
import ./starters

with test_tabs

fn choose_file(tab: BrowserTab, contents: [u8]) {
  tab.add_file("job.json", "application/json", contents)
  tab.type(css("input[type=file]"), "job.json")
}

fn start(tab: BrowserTab, item: Str) {
  tab.click("New")
  tab.click(item)
}

test "a saved file opens in another browser" {
  tab = open_tab("/")
  fill(tab, "Job or customer", "Mill Lane")
  for name in ["Pea gravel", "Sharp sand"] { tab.click("Blend {name}") }
  tab.click("Save")
  saved = tab.downloads()[0]
  expect saved.name == "Mill Lane.json"

  other = open_tab("/", browser: "phone")
  choose_file(other, saved.body)
  expect answer(other) == "Cheapest blend that fits 45% 38% 17% 13.33"
}

test "any other file changes nothing" {
  tab = open_tab("/")
  choose_file(tab, `{"name":"something else"}`)
  expect tab.has_text(css(".toasts"), "isn't a worksheet") and tab.is_disabled("Undo")
}

test "opening the worksheet that's already open leaves nothing to undo" {
  tab = open_tab("/")
  start(tab, "The example")
  expect tab.is_visible("That worksheet is already open.") and tab.is_disabled("Undo")
}

test "a job isn't lost when a second tab is opened to start another" {
  first = open_tab("/")
  fill(first, "Job or customer", "Mill Lane")
  fill(first, "Price of Stone", "19.5")

  second = open_tab("/")
  start(second, "Blank worksheet")
  second.close()

  expect first.value("Job or customer") == "" and first.is_disabled("Undo")
  start(first, "Bring back Mill Lane")
  expect answer(first) == "Cheapest blend that fits 26% 35% 39% 13.19"
}

type Replacement = blank | example | file
type Interruption = reload | other_tab

test "however a worksheet is replaced, all of it can be had back once Undo has gone" {
  tab = open_tab("/")
  fill(tab, "Job or customer", "Mill Lane")
  enter(tab, "Stone", "Pan", "23")
  tab.click("Save")

  match each(Replacement.blank, :example, :file) {
    :blank => start(tab, "Blank worksheet")
    :example => start(tab, "The example")
    :file => choose_file(tab, json.encode(starters.blank()))
  }

  expect tab.value("Job or customer") != "Mill Lane"
  match each(Interruption.reload, :other_tab) {
    :reload => tab.reload()
    :other_tab => open_tab("/").click("Add a pile")
  }

  expect tab.is_disabled("Undo")
  start(tab, "Bring back Mill Lane")
  tab.click("Save")
  expect tab.downloads()[1].body == tab.downloads()[0].body
}

test "New offers the latest first, but not the open worksheet or one that wasn't touched" {
  tab = open_tab("/")
  start(tab, "Blank worksheet")
  tab.click("Add a pile")
  start(tab, "Blank worksheet")
  fill(tab, "Job or customer", "Mill Lane")
  start(tab, "Blank worksheet")
  fill(tab, "Job or customer", "Farm track")
  start(tab, "Bring back Mill Lane")
  tab.click("New")
  expect tab.texts(role(:menuitem))[2..]
    == ["Bring back Farm track", "Bring back a worksheet with no name"]
}
