import test_tabs { css, open_tab }
import ./driving { answer, cell, enter, fill, has_tick, select_cell, tonnes, type_keys }

with test_tabs

test "a whole job, from a blank worksheet to a blend" {
  tab = open_tab("/")
  tab.click("New")
  tab.click("Blank worksheet")
  expect tab.is_visible("Pile 1 isn't used. 14 weights still to type.")
  fill(tab, "Job or customer", "Farm track")
  tab.click("Add a pile")

  // These pass 10% and 90% of the 4.75 mm sieve.
  for (name, price, caught) in [("Pile 1", 20, 900), ("Pile 2", 10, 100)] {
    fill(tab, "Price of {name}", "{price}")
    select_cell(tab, name, "Whole sample")
    tab.paste(css(":focus"), "1000\n{"0\n".repeat(5)}{caught}\n{"0\n".repeat(6)}{1000 - caught}")
  }

  expect tab.is_visible("Type the customer's limits for at least one sieve.")
  tab.click("Limits")
  enter(tab, "Most", "4.75 mm", "42")
  tab.reload()
  expect answer(tab) == "Cheapest blend that fits 60% 40% 16.00"
  expect tab.value("Job or customer") == "Farm track"
}

test "the small job in README.md runs as it's shown" {
  set_time_limit(120s)
  tab = open_tab("/")
  for button in ["New", "Blank worksheet", "Add a pile"] { tab.click(button) }
  for (id, name, price, caught, pan) in [(1, "Stone", 20, 900, 100), (2, "Sand", 10, 100, 900)] {
    fill(tab, "Name of pile {id}", name)
    fill(tab, "Price of {name}", "{price}")
    select_cell(tab, name, "Whole sample")
    for weight in [1000, 0, 0, 0, 0, 0, caught, 0, 0, 0, 0, 0, 0, pan] {
      type_keys(tab, "{weight}")
      tab.press("enter")
    }
  }

  enter(tab, "Least", "4.75 mm", "30")
  enter(tab, "Most", "4.75 mm", "42")
  fill(tab, "Order, in tonnes", "25")
  expect answer(tab) == "Cheapest blend that fits 60% 40% 16.00" and has_tick(tab)
  expect tonnes(tab) == ["15 t", "10 t"] and tab.is_visible("costs 400.00")
  expect cell(tab, "Blend", "4.75 mm") == "42.0"
}

test "random use doesn't break the page" {
  set_time_limit(120s)
  open_tab("/").run_random_steps(80)
}
