import test_tabs { css, open_blank_tab, open_tab }
import ./driving { cell, enter, fill }

with test_tabs

test "each pile says why it's kept out" {
  tab = open_tab("/")
  enter(tab, "Stone", "Pan", "60")
  enter(tab, "Pea gravel", "Pan", "")
  fill(tab, "Price of Rock dust", "")
  expect tab.texts(css(".piles .status")) == [
    "Kept out: gained 26.0 g, limit 24.0 g",
    "1 weight still to type",
    "Needs a price",
    "Weights add up",
    "Kept out: lost 62.0 g, limit 15.0 g",
  ]
}

test "a fourth pile can be ticked only after another is unticked" {
  tab = open_tab("/")
  expect tab.is_disabled("Blend Sharp sand")
  tab.click("Blend Stone")
  tab.click("Blend Sharp sand")
  expect tab.is_checked("Blend Sharp sand") and tab.is_disabled("Blend Stone")
}

test "a new pile has nothing of the one that was removed" {
  tab = open_tab("/")
  tab.click("Remove Pea gravel")
  tab.click("Add a pile")
  expect tab.is_focused("Name of pile 2")
  fill(tab, "Name of pile 2", "Grit")
  expect cell(tab, "Grit", "Pan") == "…" and tab.value("Price of Grit") == ""
  enter(tab, "Grit", "Pan", "5")
  expect cell(tab, "Grit", "Pan") == "5.0" and cell(tab, "Rock dust", "Pan") == "192.5"
}

test "a price that isn't one is never saved" {
  tab = open_tab("/")
  fill(tab, "Price of Stone", "-3")
  fill(tab, "Price of Pit run", "cheap")
  tab.reload()
  expect tab.value("Price of Stone") == "18.50" and tab.value("Price of Pit run") == "6.50"
}

test "a price shows as it was read, and 1,850 is refused where it may be under 2" {
  (language, kept) = each(("en", "1850.00"), ("de", "18.50"))
  tab = open_blank_tab()
  tab.set_language(language)
  tab.visit("/")
  fill(tab, "Price of Stone", "1,850")
  expect tab.value("Price of Stone") == kept
  expect tab.has_text(css(".toasts"), "Price of Stone must be") == (language == "de")
}

test "with no piles, the page says what to do" {
  tab = open_tab("/")
  for name in ["Stone", "Pea gravel", "Rock dust", "Sharp sand", "Pit run"] {
    tab.click("Remove {name}")
  }

  expect tab.is_visible("There are no stockpiles yet. Add one for each sample.")
  expect tab.is_visible("No blend yet")
}
