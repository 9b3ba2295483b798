import test_tabs { BrowserTab, css, open_tab }
import ./driving { answer, fill }

with test_tabs

fn choose_file(tab: BrowserTab, contents: [u8]) {
  tab.add_file("job.json", "application/json", contents)
  tab.type(css("input[type=file]"), "job.json")
}

test "a saved file opens in another browser" {
  tab = open_tab("/")
  fill(tab, "Job or customer", "Mill Lane")
  for name in ["Pea gravel", "Sharp sand"] { tab.click("Blend {name}") }
  tab.click("Save")
  saved = tab.downloads()[0]
  expect saved.name == "Mill Lane.json"

  other = open_tab("/", browser: "phone")
  choose_file(other, saved.body)
  expect answer(other) == "Cheapest blend that fits 44% 39% 17% 13.23"
}

test "any other file changes nothing" {
  tab = open_tab("/")
  choose_file(tab, `{"name":"something else"}`)
  expect tab.has_text(css(".toasts"), "isn't a worksheet") and tab.is_disabled("Undo")
}

test "a job isn't lost when a second tab is opened to start another" {
  first = open_tab("/")
  fill(first, "Job or customer", "Mill Lane")
  fill(first, "Price of Stone", "19.5")

  second = open_tab("/")
  second.click("New")
  second.click("Blank worksheet")
  second.close()

  expect first.value("Job or customer") == "" and first.is_disabled("Undo")
  first.click("New")
  first.click("Bring back Mill Lane")
  expect answer(first) == "Cheapest blend that fits 26% 34% 40% 13.13"
}
