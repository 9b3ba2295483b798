// A blend that's picked by hand: how long it lasts, and how it's judged.
import test_tabs { BrowserTab, css, open_tab }
import ./driving {
  answer, badge, cautions, count_marks, enter, example_answer, figures, fill, has_tick, map,
  mix_misses, pick_at, tonnes,
}

with test_tabs

test "a blend that's picked by hand doesn't come back with the old price" {
  tab = open_tab("/")
  tab.type("Share of Stone", "40")
  expect answer(tab) == "Your own blend fits 40% 28% 32% 13.96"
  fill(tab, "Price of Stone", "19.50")
  expect answer(tab) == "Cheapest blend that fits 26% 35% 39% 13.19"
  if each(true, false) { tab.click("Undo") } else { fill(tab, "Price of Stone", "18.50") }
  expect answer(tab) == example_answer
}

type Change =
  | price
  | weight
  | limit
  | tick
  | allowance
  | sieve
  | pile
  | worksheet
  | stock
  | least
  | most
  | drift

fn make(tab: BrowserTab, change: Change) {
  match change {
    :price => fill(tab, "Price of Rock dust", "9")
    :weight => enter(tab, "Stone", "25 mm", "1231")
    :limit => enter(tab, "Least", "9.5 mm", "71")
    :tick => tab.click("Blend Pea gravel")
    :allowance => fill(tab, "Allowed loss, in percent", "0.14")
    :sieve => {
      for button in ["Change sieves", "Take out 25 mm", "Done"] { tab.click(button) }
    }
    :stock => fill(tab, "Stock of Stone", "1000")
    :least => fill(tab, "Least share of Pea gravel", "0")
    :most => fill(tab, "Most share of Rock dust", "100")
    :drift => fill(tab, "Feed drift, in points", "1")
    :pile => tab.click("Remove Stone")
    :worksheet => {
      for button in ["New", "Blank worksheet"] { tab.click(button) }
    }
  }
}

test "whatever a pick gives way to, in this tab or another, undoing that doesn't bring it back" {
  set_time_limit(240s)
  tab = open_tab("/")
  editor = if each(true, false) { tab } else { open_tab("/") }
  for change in Change.all {
    tab.type("Share of Stone", "40")
    expect answer(tab).starts_with("Your own blend")
    if editor != tab { tab.hide() }
    make(editor, change)
    expect not answer(editor).starts_with("Your own blend")
    editor.click("Undo")
    tab.show()
    expect (change, answer(tab)) == (change, example_answer)
  }
}

test "a pick is kept when the press that makes it also finishes a price" {
  tab = open_tab("/")
  tab.type("Share of Stone", "40")
  tab.type("Price of Rock dust", "9")
  pick_at(tab, 230.0, 5.0)
  expect answer(tab) == "Your own blend doesn't fit 0% 0% 100% 9.00"
}

test "a blend that's picked by hand outlasts a new name or order, but not a reload" {
  tab = open_tab("/")
  tab.type("Share of Stone", "40")
  fill(tab, "Name of pile 1", "Granite")
  fill(tab, "Order, in tonnes", "10")
  expect answer(tab) == "Your own blend fits 40% 28% 32% 13.96"
  tab.reload()
  expect answer(tab) == example_answer
}

test "a pick that can't be made says why, and is judged afresh for a new order" {
  set_time_limit(120s)
  tab = open_tab("/")
  fill(tab, "Stock of Stone", "90")
  tab.type("Share of Stone", "40")
  expect answer(tab) == "Your own blend fits, but can't be made 40% 28% 32% 13.96"
  expect figures(tab) == "40/28/32 at 13.96, leeway 2 points, up to 225 t" and not has_tick(tab)
  expect cautions(tab) == ["It needs 100 t of Stone, and the stock is 90 t."]
  expect tab.texts(css("#map .badge.danger")) == ["Fits, but can't be made"]

  fill(tab, "Order, in tonnes", "225")
  fill(tab, "Stock of Sharp sand", "1")
  expect answer(tab) == "Your own blend fits 40% 28% 32% 13.96"
  expect has_tick(tab) and cautions(tab).is_empty()
  fill(tab, "Feed drift, in points", "1")
  expect figures(tab).starts_with("27/35/38 at 13.03")
}

test "a pick's tonnes are in tenths, and the warning about a stock has the same figure" {
  set_time_limit(120s)
  tab = open_tab("/")
  fill(tab, "Order, in tonnes", "128.2")
  fill(tab, "Stock of Stone", "45")
  tab.type("Share of Stone", "40")
  expect figures(tab) == "40/28/32 at 13.96, leeway 2 points, up to 112.5 t"
  expect tonnes(tab) == ["51.3 t", "35.9 t", "41 t"] and tab.is_visible("costs 1,789.67")
  expect cautions(tab) == ["It needs 51.3 t of Stone, and the stock is 45 t."]

  // The exact tonnes are 45.04, 31.528 and 36.032, so Stone gets the tenth that's left over.
  fill(tab, "Order, in tonnes", "112.6")
  expect tonnes(tab) == ["45.1 t", "31.5 t", "36 t"]
  expect cautions(tab) == ["It needs 45.1 t of Stone, and the stock is 45 t."]
}

test "a pick that's rounded down to its stock still can't be made, and needs just over it" {
  set_time_limit(120s)
  tab = open_tab("/")
  fill(tab, "Order, in tonnes", "112.3")
  fill(tab, "Stock of Stone", "44.9")
  tab.type("Share of Stone", "40")

  // The exact tonnes are 44.92, 31.444 and 35.936.
  expect answer(tab) == "Your own blend fits, but can't be made 40% 28% 32% 13.96"
  expect tonnes(tab) == ["44.9 t", "31.5 t", "35.9 t"]
  expect cautions(tab) == ["It needs just over 44.9 t of Stone, and the stock is 44.9 t."]
}

test "a pick gets the tick only if its shares fit, and its rounded tonnes do too" {
  set_time_limit(120s)
  tab = open_tab("/")
  fill(tab, "Order, in tonnes", "2.5")
  pick_at(tab, 206.0, 267.6)
  expect figures(tab).starts_with("40/28/32 ") and tonnes(tab) == ["1 t", "0.7 t", "0.8 t"]
  expect has_tick(tab) and cautions(tab).is_empty()

  pick_at(tab, 210.0, 274.5)
  expect figures(tab).starts_with("40/30/30 ") and tonnes(tab) == ["1 t", "0.8 t", "0.7 t"]
  expect not has_tick(tab) and mix_misses(tab) == ["4.75 mm: 1.07 under 35%"]
  expect tab.texts(css("#map .badge.warning")) == ["Fits, but its tonnes miss"]
  expect count_marks(tab, "suitable") == 310

  // These tonnes would fit.
  pick_at(tab, 190.0, 274.5)
  expect figures(tab).starts_with("45/25/30 ") and not has_tick(tab)
  expect tab.texts(css(".misses li")) == ["4.75 mm: 0.37 under 35%"] and cautions(tab).is_empty()
}

test "a pick that can't be made, and whose rounded tonnes miss, gets both warnings" {
  set_time_limit(120s)
  tab = open_tab("/")
  fill(tab, "Order, in tonnes", "2.5")
  fill(tab, "Most share of Stone", "30")
  pick_at(tab, 210.0, 274.5)
  expect answer(tab) == "Your own blend fits, but can't be made 40% 30% 30% 14.08"
  expect tonnes(tab) == ["1 t", "0.8 t", "0.7 t"]
  expect mix_misses(tab) == ["4.75 mm: 1.07 under 35%"]
  expect cautions(tab) == [
    "The shares fit, but the rounded tonnes miss the customer's limits.",
    "It has more of Stone than its most share, of 30%.",
  ]

  expect badge(tab) == "Fits, but can't be made"
}

test "a pick that's short of the drift gets a warning" {
  tab = open_tab("/")
  fill(tab, "Feed drift, in points", "3")
  tab.point_at(map, 206.0, 267.6)
  tab.pointer_down()
  expect answer(tab) == "Your own blend fits 40% 28% 32% 13.96"
  expect cautions(tab) == ["It's short of the drift of 3 points. Its leeway is only 2."]
  expect tab.texts(css("#map .badge.warning")) == ["Short of drift, at 13.96"]
}

test "any blend may be picked even when none can be made, and each pile gives its reason" {
  set_time_limit(120s)
  tab = open_tab("/")
  fill(tab, "Least share of Stone", "60")
  fill(tab, "Least share of Pea gravel", "41")
  fill(tab, "Most share of Rock dust", "70")
  expect tab.texts(css(".slider b")) == ["–", "–", "–"] and tab.count(css("#map circle")) == 0

  tab.type("Share of Rock dust", "80")
  expect answer(tab) == "Your own blend doesn't fit, and can't be made 10% 10% 80% 9.85"
  expect cautions(tab) == [
    "It has less of Stone than its least share, of 60%.",
    "It has less of Pea gravel than its least share, of 41%.",
    "It has more of Rock dust than its most share, of 70%.",
    "No blend can be made. The least shares total 101%, which is over 100%.",
  ]

  tab.click("Put this blend away")
  expect answer(tab) == "No blend can be made"
}
