import test_tabs { css, open_tab }
import ./driving { answer, enter, fill, select_cell }

with test_tabs

test "a whole job, from a blank worksheet to a blend" {
  tab = open_tab("/")
  tab.click("New")
  tab.click("Blank worksheet")
  expect tab.is_visible("Pile 1 isn't used. 14 weights still to type.")
  fill(tab, "Job or customer", "Farm track")
  tab.click("Add a pile")

  // These pass 10% and 90% of the 4.75 mm sieve.
  for (name, price, caught) in [("Pile 1", 20, 900), ("Pile 2", 10, 100)] {
    fill(tab, "Price of {name}", "{price}")
    select_cell(tab, name, "Whole sample")
    tab.paste(css(":focus"), "1000\n{"0\n".repeat(5)}{caught}\n{"0\n".repeat(6)}{1000 - caught}")
  }

  expect tab.is_visible("Type the customer's limits for at least one sieve.")
  tab.click("Limits")
  enter(tab, "Most", "4.75 mm", "42")
  tab.reload()
  expect answer(tab) == "Cheapest blend that fits 60% 40% 16.00"
  expect tab.value("Job or customer") == "Farm track"
}

test "random use doesn't break the page" {
  set_time_limit(120s)
  open_tab("/").run_random_steps(80)
}
