// The expected blends were worked out apart from the page, in exact fractions.
import test_tabs { BrowserTab, css, open_tab }
import ./driving {
  answer, badge, cautions, cell, column, enter, example_answer, figures, fill, has_tick, map,
  mix_misses, store_text, tonnes,
}

with test_tabs

test "the example's cheapest blend, and what an order of it takes" {
  tab = open_tab("/")
  expect answer(tab) == example_answer
  expect tab.texts(css(".portion .title")) == ["Stone", "Pea gravel", "Rock dust"]
  expect tab.is_visible("Blends that fit: 310 of 5,151") and tab.is_visible("costs 3,231.88")
  expect tab.texts(css(".portion .muted")) == ["65 t", "87.5 t", "97.5 t"]

  bar = tab.bounding_box(css(".share-bar")).width
  widths = tab.bounding_boxes(css(".share-bar span")).map(it => (100.0 * it.width / bar).round())
  expect widths == [26.0, 35.0, 39.0]

  fill(tab, "Order, in tonnes", "12.5")
  expect tab.texts(css(".portion .muted")) == ["3.2 t", "4.4 t", "4.9 t"]
  expect tab.is_visible("costs 161.59")

  fill(tab, "Order, in tonnes", "")
  expect tab.count(css(".portion .muted, .order p")) == 0

  tab.click("Limits")
  expect column(tab, "Blend") == "100.0 96.0 88.2 78.6 69.4 44.7 30.8 22.5 16.9 12.9 10.0 7.9"
}

test "any blend that fits is given its leeway" {
  tab = open_tab("/")
  expect tab.texts(css(".leeway b")) == ["0 points"]
  tab.type("Share of Stone", "40")
  expect tab.texts(css(".leeway b")) == ["2 points"]
  tab.type("Share of Stone", "90")
  expect tab.count(css(".leeway")) == 0
}

test "when nothing fits, the closest blend's failing sieves are named" {
  tab = open_tab("/")
  tab.click("Blend Rock dust")
  expect answer(tab) == "Nothing fits. This comes closest 18% 82% 14.81"
  expect tab.texts(css(".misses li")) == ["4.75 mm: 18.84 under 35%", "0.6 mm: 10.67 under 12%"]

  tab.click("Blend Rock dust")
  tab.click("Blend Pea gravel")
  expect answer(tab) == "Nothing fits. This comes closest 55% 45% 13.89"
  expect tab.texts(css(".misses li")) == ["0.075 mm: 0.96 over 8%"]
  tab.click("Limits")
  expect tab.texts(css("#limits .wrong")) == ["9.0", "0.96 over 8%"]
}

test "a spilled sample is kept out, though it's ticked and cheap, until it's weighed again" {
  tab = open_tab("/")
  tab.click("Blend Pea gravel")
  tab.click("Blend Pit run")
  expect tab.texts(css(".portion .title")) == ["Stone", "Rock dust"]

  fill(tab, "Least share of Pit run", "90")
  expect answer(tab) == "Nothing fits. This comes closest 55% 45% 13.89"
  fill(tab, "Least share of Pit run", "")

  enter(tab, "Pit run", "Pan", "209.9")
  expect tab.texts(css(".left-out")) == ["Pit run isn't used. Kept out: lost 15.1 g, limit 15.0 g."]

  enter(tab, "Pit run", "Pan", "210")
  expect answer(tab) == "Cheapest blend that fits 0% 0% 100% 6.50"
  expect tab.count(css(".left-out")) == 0
}

test "a blend that shows as its limit fails if it's really past it" {
  tab = open_tab("/")
  for name in ["Pea gravel", "Rock dust"] { tab.click("Blend {name}") }

  // That makes 84.6025% of the stone pass 25 mm.
  enter(tab, "Stone", "25 mm", "1231.8")
  tab.click("Limits")
  enter(tab, "Most", "25 mm", "84.6")
  expect cell(tab, "Blend", "25 mm") == "84.6"
  expect cell(tab, "Result", "25 mm") == "<0.01 over 84.6%"
  enter(tab, "Most", "25 mm", "84.7")
  expect cell(tab, "Result", "25 mm") == "Within"
}

test "a blend that fits only if its samples' losses are left out doesn't fit" {
  tab = open_tab("/")
  tab.type("Share of Rock dust", "40")
  expect tab.texts(css(".portion strong")) == ["26%", "34%", "40%"]
  expect tab.texts(css(".misses li")) == ["0.075 mm: 0.05 over 8%"]
  expect answer(tab) == "Your own blend doesn't fit 26% 34% 40% 12.87"
}

const drift = "Feed drift, in points"
const order = "Order, in tonnes"

fn title(tab: BrowserTab) -> Text { tab.texts(css(".verdict h2")).join("|") }

test "each pile's tonnes are in tenths, on screen and on paper, and the cost goes by the shares" {
  set_time_limit(120s)
  tab = open_tab("/")
  fill(tab, order, "128")
  for is_printing in [true, false] {
    tab.set_printing(is_printing)
    expect figures(tab).starts_with("26/35/39 ") and tab.is_visible("costs 1,654.72")
    expect tonnes(tab) == ["33.3 t", "44.8 t", "49.9 t"]
  }

  fill(tab, drift, "2")
  expect figures(tab).starts_with("28/35/37 ") and tab.is_visible("costs 1,680.96")
  expect tonnes(tab) == ["35.8 t", "44.8 t", "47.4 t"]
}

test "a pile's tonnes have commas for thousands" {
  tab = open_tab("/")
  fill(tab, order, "12,348")
  expect tonnes(tab) == ["3,210.5 t", "4,321.8 t", "4,815.7 t"]
  expect tab.is_visible("costs 159,628.77")
  fill(tab, order, "1,000,000")
  expect tonnes(tab) == ["260,000 t", "350,000 t", "390,000 t"]
}

test "the closest blend's tonnes are in tenths too" {
  tab = open_tab("/")
  tab.click("Blend Stone")
  fill(tab, order, "128.2")
  expect answer(tab).starts_with("Nothing fits. This comes closest 74% 26% ")
  expect tab.texts(css(".portion .title")) == ["Pea gravel", "Rock dust"]
  expect tonnes(tab) == ["94.9 t", "33.3 t"] and tab.is_visible("costs 1,603.14")
}

test "a pile with no share gives 0 t" {
  tab = open_tab("/")
  fill(tab, order, "128")
  fill(tab, "Stock of Rock dust", "0")
  expect figures(tab).starts_with("18/82/0 ") and tab.is_visible("costs 1,895.68")
  expect tonnes(tab) == ["23 t", "105 t", "0 t"]
}

test "a blend whose rounded tonnes miss gets a warning and no tick, on screen and on paper" {
  set_time_limit(120s)
  tab = open_tab("/")
  fill(tab, order, "2.5")
  for is_printing in [true, false] {
    tab.set_printing(is_printing)
    expect figures(tab) == "26/35/39 at 12.93, leeway 0 points" and tab.is_visible("costs 32.32")
    expect tonnes(tab) == ["0.6 t", "0.9 t", "1 t"] and not has_tick(tab)
    expect mix_misses(tab) == ["9.5 mm: 0.98 over 70%", "0.075 mm: 0.05 over 8%"]
    expect tab.is_visible("Blends that fit: 310 of 5,151")
  }

  fill(tab, order, "4")
  expect mix_misses(tab) == ["9.5 mm: 0.28 over 70%", "0.075 mm: 0.05 over 8%"]
  fill(tab, order, "7.8")
  expect mix_misses(tab) == ["0.075 mm: <0.01 over 8%"] and not has_tick(tab)
  for size in ["5", "7.9", "12.5", "250", ""] {
    fill(tab, order, size)
    expect has_tick(tab) and cautions(tab).is_empty() and mix_misses(tab).is_empty()
  }
}

test "the rounded tonnes are held to the customer's limits, and not to a least or most share" {
  set_time_limit(120s)
  tab = open_tab("/")
  fill(tab, order, "12.5")
  fill(tab, "Least share of Stone", "26")
  fill(tab, "Most share of Rock dust", "39")
  expect figures(tab).starts_with("26/35/39 ") and tonnes(tab) == ["3.2 t", "4.4 t", "4.9 t"]
  expect has_tick(tab)

  enter(tab, "Most", "9.5 mm", "69.4")
  expect figures(tab).starts_with("26/35/39 ") and tonnes(tab) == ["3.2 t", "4.4 t", "4.9 t"]
  expect mix_misses(tab) == ["9.5 mm: 0.30 over 69.4%"] and not has_tick(tab)
  fill(tab, order, "250")
  expect has_tick(tab)
}

test "a drift asks for leeway, and past the most that there is, the page warns" {
  set_time_limit(120s)
  tab = open_tab("/")
  expect figures(tab) == "26/35/39 at 12.93, leeway 0 points"
  fill(tab, drift, "1")
  expect figures(tab) == "27/35/38 at 13.03, leeway 1 point, count 224"
  fill(tab, drift, "2")
  expect figures(tab) == "28/35/37 at 13.13, leeway 2 points, count 149"
  expect title(tab) == "Cheapest blend that fits and suits the plant"
  expect has_tick(tab) and cautions(tab).is_empty()

  fill(tab, drift, "6")
  expect figures(tab) == "31/35/34 at 13.44, leeway 5 points, count 0"
  expect title(tab) == "Blend that fits with the most leeway" and not has_tick(tab)
  expect cautions(tab) == ["It's short of the drift of 6 points. Its leeway is only 5."]
  expect tab.is_visible("Blends that fit: 310 of 5,151")
}

test "a blend that's short of the drift, and whose rounded tonnes miss, gets both warnings" {
  set_time_limit(120s)
  tab = open_tab("/")
  fill(tab, order, "0.4")
  fill(tab, drift, "6")
  expect answer(tab) == "Blend that fits with the most leeway 31% 35% 34% 13.44"
  expect tonnes(tab) == ["0.1 t", "0.2 t", "0.1 t"] and not has_tick(tab)
  expect mix_misses(tab) == ["4.75 mm: 0.86 under 35%", "0.6 mm: 0.69 under 12%"]
  expect cautions(tab) == [
    "The shares fit, but the rounded tonnes miss the customer's limits.",
    "It's short of the drift of 6 points. Its leeway is only 5.",
  ]

  expect badge(tab) == "Short of drift, at 13.44"
}

test "a stock holds its pile's share down, while there's an order" {
  set_time_limit(120s)
  tab = open_tab("/")
  fill(tab, "Stock of Rock dust", "90")
  expect figures(tab) == "25/39/36 at 13.06, leeway 0 points, count 224, up to 250 t"
  expect tab.texts(css(".portion .muted"))[2] == "90 t"
  fill(tab, "Stock of Rock dust", "89.9")
  expect figures(tab) == "24/41/35 at 13.07, leeway 0 points, count 196, up to 256.8 t"
  fill(tab, order, "")
  expect figures(tab) == "26/35/39 at 12.93, leeway 0 points, up to 230.5 t"
  fill(tab, order, "230.5")
  expect figures(tab) == "26/35/39 at 12.93, leeway 0 points, up to 230.5 t"
  fill(tab, order, "230.6")
  expect figures(tab).starts_with("25/37/38 at 12.94")
}

test "a stock of 0 holds its pile to a share of 0, while there's an order" {
  tab = open_tab("/")
  fill(tab, "Stock of Rock dust", "0")
  expect figures(tab) == "18/82/0 at 14.81, count 0"
  fill(tab, order, "")
  expect figures(tab) == "26/35/39 at 12.93, leeway 0 points, up to 0 t"
}

test "a blended pile's least and most are kept to, and another's are ignored" {
  set_time_limit(120s)
  tab = open_tab("/")
  fill(tab, "Least share of Stone", "35%")
  expect figures(tab) == "35/26/39 at 13.33, leeway 0 points, count 171"
  fill(tab, "Least share of Stone", "")
  fill(tab, "Most share of Pea gravel", "25")
  fill(tab, drift, "2")
  expect figures(tab) == "38/25/37 at 13.58, leeway 2 points, count 49"

  fill(tab, "Least share of Sharp sand", "50")
  tab.reload()
  expect figures(tab) == "38/25/37 at 13.58, leeway 2 points, count 49"
  expect tab.value("Least share of Sharp sand") == "50"
}

test "when the blends that fit can't be made, the closest that can is given" {
  tab = open_tab("/")
  fill(tab, "Stock of Rock dust", "50")
  expect answer(tab) == "Nothing that can be made fits. This comes closest 20% 60% 20% 13.75"
  expect tab.texts(css(".misses li")) == ["4.75 mm: 3.85 under 35%", "0.6 mm: 2.67 under 12%"]
  expect cautions(tab) == ["310 blends fit, but the stock or the shares rule them out."]
}

test "when the only blend that fits can't be made, the page says so" {
  set_time_limit(120s)
  tab = open_tab("/")
  tab.click("Blend Pea gravel")
  enter(tab, "Most", "0.075 mm", "9")
  expect answer(tab) == "Cheapest blend that fits 55% 45% 13.89" and has_tick(tab)
  expect tab.is_visible("Blends that fit: 1 of 101")

  fill(tab, "Most share of Stone", "50")
  expect answer(tab) == "Nothing that can be made fits. This comes closest 50% 50% 13.38"
  expect tab.texts(css(".misses li")) == ["0.075 mm: 0.91 over 9%"]
  expect cautions(tab) == ["1 blend fits, but the stock or the shares rule it out."]
}

test "when the stocks fall short, no blend is given, and the order can still be changed" {
  set_time_limit(120s)
  tab = open_tab("/")
  for (name, stock) in [("Stone", "83.4"), ("Pea gravel", "83.3"), ("Rock dust", "83.3")] {
    fill(tab, "Stock of {name}", stock)
  }

  expect answer(tab) == "No blend can be made" and cell(tab, "Blend", "9.5 mm") == "–"
  expect tab.texts(css(".impasse"))
    == ["In whole shares, the stocks and the most shares let the piles supply only 99%."]
  fill(tab, order, "240")
  expect figures(tab).starts_with("32/34/34 at 13.49, leeway 5 points")
  expect tab.texts(css(".largest b")) == ["245 t"] and tab.is_focused(order)
}

test "when the leasts can't be met, the page says which, with the figures" {
  set_time_limit(120s)
  tab = open_tab("/")
  fill(tab, "Least share of Stone", "60")
  fill(tab, "Least share of Pea gravel", "41")
  expect answer(tab) == "No blend can be made"
  expect tab.is_visible("The least shares total 101%, which is over 100%.")
  fill(tab, "Most share of Pea gravel", "40")
  expect tab.is_visible("Pea gravel has a least share of 41%, but a most of only 40%.")

  fill(tab, "Least share of Pea gravel", "")
  fill(tab, "Least share of Stone", "30")
  fill(tab, "Stock of Stone", "70")
  expect answer(tab) == "No blend can be made"
  expect tab.is_visible("Stone has a least share of 30%, but its stock allows only 28%.")
}

test "with no limits there's no search, and so no word of leasts that can't be met" {
  set_time_limit(120s)
  tab = open_tab("/")
  fill(tab, "Least share of Stone", "60")
  fill(tab, "Least share of Pea gravel", "41")
  expect answer(tab) == "No blend can be made" and badge(tab) == "No blend can be made"
  expect tab.count(map) == 1 and tab.is_visible(order) and tab.screen().contains("least shares")

  tab.click("Clear the limits")
  expect answer(tab) == "No blend yet" and badge(tab) == ""
  expect tab.count(map) == 0 and not tab.is_visible(order)
  expect not tab.screen().contains("least shares")
}

const coarse_and_fine = """
  \{"job":"","allowance":0.30,"drift":3,"sieves":[\{"opening":4.750,"low":40.0,"high":60.0}],"piles":[
  \{"id":1,"name":"Coarse","price":10.00,"is_chosen":true,
  "sample":\{"start":100.0,"caught":[100.0],"pan":0.0}},
  \{"id":2,"name":"Fine","price":20.00,"is_chosen":true,
  "sample":\{"start":100.0,"caught":[0.0],"pan":100.0}},
  \{"id":3,"name":"Mid","price":14.20,"is_chosen":false,
  "sample":\{"start":100.0,"caught":[59.0],"pan":41.0}}]}
  """

test "a pile that isn't fed doesn't drift" {
  tab = open_tab("/")
  store_text(tab, coarse_and_fine)
  expect figures(tab) == "57/43 at 14.30, leeway 3 points, count 15"
  expect tab.is_visible("Blends that fit: 21 of 101")
  tab.click("Blend Mid")
  expect figures(tab).starts_with("0/0/100 at 14.20, leeway 10 points")
  fill(tab, drift, "0")
  expect figures(tab) == "60/40/0 at 14.00, leeway 0 points"
}

const one_pile = """
  \{"job":"","allowance":0.30,"order":null,"sieves":[
  \{"opening":4.750,"low":null,"high":null},\{"opening":0.075,"low":null,"high":8.0}],"piles":[
  \{"id":1,"name":"Grit","price":10.00,"is_chosen":true,
  "sample":\{"start":1000.0,"caught":[400.0,520.0],"pan":77.0}}]}
  """

test "in a saved worksheet, a loss counts as passing, and a gain is out of what was recovered" {
  tab = open_tab("/")
  store_text(tab, one_pile)
  expect column(tab, "Grit passing") == "60.0 8.0"
  expect answer(tab) == "Cheapest blend that fits 100% 10.00"

  enter(tab, "Most", "0.075 mm", "7.9")
  expect tab.texts(css(".misses li")) == ["0.075 mm: 0.10 over 7.9%"]

  enter(tab, "Most", "0.075 mm", "8")
  enter(tab, "Grit", "Pan", "83")
  expect cell(tab, "Grit", "Lost") == "-3.0" and column(tab, "Grit passing") == "60.1 8.3"
  expect tab.texts(css(".misses li")) == ["0.075 mm: 0.28 over 8%"]
}

test "the page says what stands in the way of a search" {
  tab = open_tab("/")
  tab.click("Limits")
  enter(tab, "Least", "9.5 mm", "71")
  expect tab.is_visible("At 9.5 mm, the customer's least is above the most.")
  expect answer(tab) == "No blend yet" and cell(tab, "Blend", "9.5 mm") == "–"

  for name in ["Stone", "Pea gravel", "Rock dust"] { tab.click("Remove {name}") }
  expect tab.has_text(css(".verdict"), "Tick at least one stockpile")
}

test "the largest order at the highest prices is exact in a browser" {
  tab = open_tab("/")
  for name in ["Stone", "Pea gravel", "Rock dust"] { fill(tab, "Price of {name}", "9999999.99") }
  fill(tab, "Order, in tonnes", "999999.5")

  // It's 9,999,994,990,000.005 before it's rounded.
  expect tab.is_visible("costs 9,999,994,990,000.01")
}
