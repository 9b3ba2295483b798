// Entering a number, wherever on the page it goes.
import test_tabs { BrowserTab, css, open_blank_tab, open_tab }
import ./driving { cell, enter, fill, saved, store }
import ./starters
import ./units { Hundredths, Tenths, Thousandths }
import ./worksheet { Worksheet }

with test_tabs

test "a price, the allowed loss, the order and a new sieve take a decimal comma" {
  set_time_limit(120s)
  tab = open_tab("/")
  for (name, typed, kept) in [
    ("Price of Stone", "19,50", "19.50"),
    ("Price of Stone", "1,850", "1850.00"),
    ("Price of Stone", "18.505", "1850.00"),
    ("Allowed loss, in percent", "0,5%", "0.50"),
    ("Order, in tonnes", "12,5", "12.5"),
    ("Order, in tonnes", "1,200", "1200.0"),
  ] {
    fill(tab, name, typed)
    tab.reload()
    expect tab.value(name) == kept
  }

  tab.click("Change sieves")
  for typed in ["0,063", "1,700"] { fill(tab, "New sieve, in mm", typed) }
  expect tab.texts(css(".sieves li"))[7..]
    == ["1.7 mm", "1.18 mm", "0.6 mm", "0.3 mm", "0.15 mm", "0.075 mm", "0.063 mm"]
}

test "a price or an order may have decimals and an exponent, but a weight or a share may not" {
  set_time_limit(120s)
  tab = open_tab("/")
  for (name, typed, kept) in [
    ("Price of Stone", "1.5e1", "15.00"),
    ("Order, in tonnes", "1.5e2", "150.0"),
    ("Most share of Stone", "3.5e1", ""),
    ("Most share of Stone", "40.00%", "40"),
  ] {
    fill(tab, name, typed)
    expect tab.value(name) == kept
  }

  expect tab.count(css(".toast")) == 1 and tab.has_text(css(".toast"), "Most share of Stone must")
  enter(tab, "Stone", "Pan", "2e1")
  enter(tab, "Stone", "Pan", "1.5e1")
  expect tab.has_text(css("#weights"), "Stone: must be")
  tab.press("escape")
  expect cell(tab, "Stone", "Pan") == "20.0"
}

// Every place that takes a decimal, with the range and the decimal places that it wants.
table Input | range: Str           | places: Str {
  weight    | "0 to 1,000,000 g"   | "one decimal place"
  limit     | "0 to 100%"          | "one decimal place"
  price     | "0 to 10,000,000"    | "two decimal places"
  allowance | "0 to 10%"           | "two decimal places"
  order     | "0.1 to 1,000,000 t" | "one decimal place"
  stock     | "0 to 1,000,000 t"   | "one decimal place"
  sieve     | "0.001 to 500 mm"    | "three decimal places"
}

fn give(tab: BrowserTab, input: Input, typed: Str) {
  match input {
    :weight => enter(tab, "Stone", "Pan", typed)
    :limit => enter(tab, "Least", "25 mm", typed)
    :price => fill(tab, "Price of Stone", typed)
    :allowance => fill(tab, "Allowed loss, in percent", typed)
    :order => fill(tab, "Order, in tonnes", typed)
    :stock => fill(tab, "Stock of Stone", typed)
    :sieve => fill(tab, "New sieve, in mm", typed)
  }
}

fn example_with(input: Input, number: Tenths) -> Worksheet {
  var sheet = starters.example()
  match input {
    :weight => sheet.weigh(1, :pan, number)
    :limit => sheet.set_limits(25, number, none)
    :price => sheet.set_price(1, Hundredths.units(number.units * 10))
    :allowance => sheet.allowance = Hundredths.units(number.units * 10)
    :order => sheet.order = number
    :stock => sheet.set_stock(1, number)
    :sieve => sheet.add_sieve(Thousandths.units(number.units * 100))
  }

  sheet
}

test "wherever a number goes, either mark gives the same worksheet, in any language" {
  set_time_limit(120s)
  tab = open_blank_tab()
  tab.set_language(each("en", "de"))
  tab.visit("/")
  for input in Input.all {
    if input == :sieve { tab.click("Change sieves") }
    for (typed, number) in [("7.3", Tenths(7.3)), ("8,1", 8.1)] {
      store(tab, starters.example())
      give(tab, input, typed)
      expect (input, typed, saved(tab) == example_with(input, number)) == (input, typed, true)
    }
  }
}

test "wherever a number is refused, nothing changes, and the page says what's wanted" {
  set_time_limit(120s)
  input = each(Input.all)
  tab = open_tab("/")
  for typed in ["many", "20000000", "1.2345"] {
    tab.reload()
    if input == :sieve { tab.click("Change sieves") }
    give(tab, input, typed)
    expect tab.has_text(css("body"), "from {input.range}, with at most {input.places}")
    expect tab.is_disabled("Undo") and saved(tab) is none
  }
}
