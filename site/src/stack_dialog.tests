import test_tabs { css, open_tab, wait }
import ./driving { answer, cell, enter, example_answer, fill }

with test_tabs

// A field that's drawn in red, or will be once it has been left.
const marked = css("input:invalid, input[aria-invalid='true']")

test "what a sieve caught falls to the one below when it's taken out" {
  tab = open_tab("/")
  tab.click("Change sieves")
  tab.click("Take out 25 mm")
  tab.click("Done")
  expect cell(tab, "Stone", "19 mm") == "3640.0"
  expect answer(tab) == example_answer
}

test "a sieve stays, and the page says why, while its weight would fall onto a blank" {
  tab = open_tab("/")
  tab.click("Change sieves")
  fill(tab, "New sieve, in mm", "20")
  tab.click("Take out 25 mm")
  expect tab.texts(css(".stack [role=alert]")) == [
    "The 25 mm sieve wasn't taken out, since its weight for Stone would fall onto a blank. "
      + "Type the weight below it first, or clear this one.",
  ]
  expect cell(tab, "Stone", "25 mm") == "1230.0" and cell(tab, "Stone", "20 mm") == "…"

  for size in ["20 mm", "25 mm"] { tab.click("Take out {size}") }
  expect tab.count(css(".stack [role=alert]")) == 0 and cell(tab, "Stone", "19 mm") == "3640.0"

  // The refusal left no step to undo.
  tab.click("Done")
  for _ in 0..3 { tab.click("Undo") }
  expect tab.is_disabled("Undo")
}

test "a sieve stays, and the page says why, until both of its limits are cleared" {
  tab = open_tab("/")
  for limit in ["Most", "Least"] {
    tab.click("Change sieves")
    tab.click("Take out 0.075 mm")
    expect tab.texts(css(".stack [role=alert]")) == [
      "The 0.075 mm sieve wasn't taken out, since the customer has limits on it. "
        + "Clear its limits first.",
    ]

    tab.click("Done")
    expect cell(tab, "Stone", "0.075 mm") == "14.0" and cell(tab, "Least", "0.075 mm") == "0.0"
    expect tab.is_disabled("Undo") == (limit == "Most")
    enter(tab, limit, "0.075 mm", "")
  }

  tab.click("Change sieves")
  tab.click("Take out 0.075 mm")
  tab.click("Done")
  expect cell(tab, "Stone", "Pan") == "36.0"
  expect answer(tab) == "Cheapest blend that fits 30% 17% 53% 12.30"
  expect tab.is_visible("Blends that fit: 688 of 5,151")
}

test "a sieve stays if another tab has left no room for its weight" {
  (first, second) = (open_tab("/"), open_tab("/"))
  first.click("Change sieves")
  enter(second, "Pit run", "Pan", "999900")
  second.click("Clear the limits")
  first.click("Take out 0.075 mm")
  expect first.has_text(css(".stack"), "Pit run would make the one below more than 1,000,000 g.")
  expect cell(second, "Pit run", "0.075 mm") == "110.0"
  expect cell(second, "Pit run", "Pan") == "999900.0"
}

test "a new sieve goes in once, in its place, and waits for its weights" {
  tab = open_tab("/")
  tab.click("Change sieves")
  for typed in ["", "0", "wide", "31.5", "31.50"] { fill(tab, "New sieve, in mm", typed) }
  expect tab.is_visible("The stack already has a 31.5 mm sieve.")
  sizes = tab.texts(css(".sieves li"))
  expect sizes.size == 13 and sizes[..3] == ["37.5 mm", "31.5 mm", "25 mm"]
  tab.press("escape")
  expect tab.is_visible("Stone isn't used. 1 weight still to type.")
}

test "the New sieve field isn't marked as wrong once its sieve has been added" {
  tab = open_tab("/")
  tab.click("Change sieves")
  fill(tab, "New sieve, in mm", "20")
  tab.click("Take out 25 mm")
  expect tab.value("New sieve, in mm") == "" and tab.count(marked) == 0
}

test "a field is marked only while it holds something that was refused" {
  tab = open_tab("/")
  tab.click("Change sieves")
  expect tab.count(marked) == 0
  for (typed, is_refused) in [("wide", true), ("20", false), ("", false), ("20", true)] {
    tab.type("New sieve, in mm", typed)
    expect tab.count(marked) == 0
    tab.click("Add")
    tab.focus("Done")
    expect (tab.count(marked) == 1) == is_refused
  }
}

test "the last sieve can't be taken out" {
  tab = open_tab("/")
  tab.click("Clear the limits")
  enter(tab, "Least", "37.5 mm", "95")
  tab.click("Change sieves")
  for size in tab.texts(css(".sieves li"))[1..] { tab.click("Take out {size}") }
  expect tab.is_disabled("Take out 37.5 mm")
  tab.click("Done")
  expect answer(tab) == "Cheapest blend that fits 0% 0% 100% 8.25"
}

test "a second try at a sieve that has to stay doesn't take out another" {
  tab = open_tab("/")
  tab.click("Change sieves")
  fill(tab, "New sieve, in mm", "20")
  tab.click("Take out 25 mm")
  wait(2s)
  tab.pointer_down()
  tab.pointer_up()
  expect tab.count(css(".sieves li")) == 13
}

test "no sieve's button moves when the dialog's messages come and go" {
  (width, height) = each((1280, 800), (360, 740))
  tab = open_tab("/")
  tab.resize(width, height)
  tab.click("Change sieves")
  fill(tab, "New sieve, in mm", "20")
  places = tab.bounding_boxes(css(".sieves button"))

  tab.click("Take out 25 mm")
  expect tab.bounding_boxes(css(".sieves button")) == places
  fill(tab, "New sieve, in mm", "20")
  expect tab.count(css(".stack [role=alert]")) == 2
  expect tab.bounding_boxes(css(".sieves button")) == places

  tab.click("Take out 0.075 mm")
  expect tab.bounding_boxes(css(".sieves button")) == places

  // Taking out a sieve leaves the list a row shorter.
  tab.click("Take out 0.15 mm")
  expect tab.bounding_boxes(css(".sieves button")) == places[..12]
}
