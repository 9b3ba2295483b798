import test_tabs { BrowserTab, css, open_tab }
import ./driving {
  answer, cautions, enter, example_answer, figures, fill, has_tick, load_misses, tonnes,
}

with test_tabs

const map = css("#map svg")
const names = css("#map svg [class^='pile-']")

fn marks(tab: BrowserTab, kind: Str, shade: Int) -> Text {
  tab.attribute(css("path.{kind}.shade-{shade}"), "d") else ""
}

fn count_marks(tab: BrowserTab, kind: Str) -> Int {
  [0, 1, 2, 3, 4].sum(shade => marks(tab, kind, shade).bytes.count(it => it == 'M'))
}

test "every blend has a mark, and the cheapest is ringed" {
  tab = open_tab("/")
  expect count_marks(tab, "fitting") == 310 and count_marks(tab, "missing") == 5151 - 310
  expect tab.texts(names) == ["Stone", "Pea gravel", "Rock dust"]
  expect tab.has_text(css(".key"), "from 12.93") and tab.has_text(css(".key"), "to 14.46")

  // 35% of the second pile and 39% of the third are 218 along and 135.1 up.
  expect marks(tab, "fitting", 0).contains("M248 243.3v")
  expect tab.count(css("#map circle[cx='248'][cy='243']")) == 2
}

fn count_in(tab: BrowserTab, path: Str) -> Int {
  (tab.attribute(css("path{path}"), "d") else "").bytes.count(it => it == 'M')
}

test "the map tells apart what suits the plant, what's short of the drift and what can't be made" {
  set_time_limit(120s)
  tab = open_tab("/")
  expect tab.count(css(".key li")) == 2
  fill(tab, "Feed drift, in points", "2")
  expect count_marks(tab, "fitting") == 149 and count_in(tab, ".short") == 310 - 149

  // A most of 25 rules out 75 + 74 + … + 1 blends.
  fill(tab, "Most share of Pea gravel", "25")
  (fitting, missing) = (count_in(tab, ".unmakeable.fits"), count_in(tab, ".unmakeable:not(.fits)"))
  expect count_marks(tab, "fitting") == 49 and fitting + missing == 2850
  expect count_in(tab, ".short") + fitting == 310 - 49
  expect count_marks(tab, "missing") + missing == 5151 - 310
  expect tab.texts(css(".key li"))[0]
    .starts_with("Fits, can be made and stands the drift, from 13.58")
  expect tab.texts(css(".key li"))[1..] == [
    "Fits, but is short of the drift",
    "Fits, but can't be made",
    "Misses, by a little or a lot",
    "Misses, and can't be made",
  ]
}

test "on a phone, the map stays under the finger while the verdict changes" {
  set_time_limit(120s)
  tab = open_tab("/")
  tab.resize(360, 800)
  fill(tab, "Stock of Stone", "90")
  fill(tab, "Feed drift, in points", "2")
  tab.point_at(map, 150.0, 160.0)
  top = tab.bounding_box(map).y
  tab.pointer_down()
  var badges = Set<Text>()
  for (x, y) in [(244.0, 250.2), (248.0, 243.3), (206.0, 267.6), (30.0, 378.0), (230.0, 5.0)] {
    tab.point_at(map, x, y)
    expect (tab.bounding_box(map).y - top).abs() < 1.0
    expect not tab.overflows_horizontally(css("#limits .figures"))
    badges.add(tab.texts(css("#map .badge"))[0])
  }

  expect badges.size == 5
}

test "a drag tries blends until it's let go, and the search's own can be had back" {
  tab = open_tab("/")
  tab.click("Map")
  tab.point_at(map, 230.0, 5.0)
  tab.pointer_down()
  expect answer(tab) == "Your own blend doesn't fit 0% 0% 100% 8.25"
  expect tab.texts(css("#map .badge")) == ["Doesn't fit"]
  tab.point_at(map, 206.0, 267.6)
  tab.pointer_up()
  tab.point_at(map, 100.0, 350.0)
  expect answer(tab) == "Your own blend fits 40% 28% 32% 13.96"
  expect tab.texts(css("#map .badge")) == ["Fits, at 13.96 a tonne"]
  tab.click("Back to the best blend")
  expect answer(tab) == example_answer
}

test "a slider takes from the other piles in proportion, until the worksheet changes" {
  tab = open_tab("/")
  for share in 27..=40 { tab.type("Share of Stone", "{share}") }
  expect answer(tab) == "Your own blend fits 40% 28% 32% 13.96"
  fill(tab, "Price of Stone", "19.5")
  expect answer(tab) == "Cheapest blend that fits 26% 35% 39% 13.19"

  tab.type("Share of Stone", "40")
  tab.click("Limits")
  enter(tab, "Least", "37.5 mm", "90")
  expect answer(tab) == "Cheapest blend that fits 26% 35% 39% 13.19"
}

test "a blend that's picked by hand doesn't come back with the old price" {
  tab = open_tab("/")
  tab.type("Share of Stone", "40")
  expect answer(tab) == "Your own blend fits 40% 28% 32% 13.96"
  fill(tab, "Price of Stone", "19.50")
  expect answer(tab) == "Cheapest blend that fits 26% 35% 39% 13.19"
  if each(true, false) { tab.click("Undo") } else { fill(tab, "Price of Stone", "18.50") }
  expect answer(tab) == example_answer
}

type Change =
  | price
  | weight
  | limit
  | tick
  | allowance
  | sieve
  | pile
  | worksheet
  | stock
  | least
  | most
  | drift

fn make(tab: BrowserTab, change: Change) {
  match change {
    :price => fill(tab, "Price of Rock dust", "9")
    :weight => enter(tab, "Stone", "25 mm", "1231")
    :limit => enter(tab, "Least", "9.5 mm", "71")
    :tick => tab.click("Blend Pea gravel")
    :allowance => fill(tab, "Allowed loss, in percent", "0.14")
    :sieve => {
      for button in ["Change sieves", "Take out 25 mm", "Done"] { tab.click(button) }
    }
    :stock => fill(tab, "Stock of Stone", "1000")
    :least => fill(tab, "Least share of Pea gravel", "0")
    :most => fill(tab, "Most share of Rock dust", "100")
    :drift => fill(tab, "Feed drift, in points", "1")
    :pile => tab.click("Remove Stone")
    :worksheet => {
      for button in ["New", "Blank worksheet"] { tab.click(button) }
    }
  }
}

test "whatever a pick gives way to, in this tab or another, undoing that doesn't bring it back" {
  set_time_limit(240s)
  tab = open_tab("/")
  editor = if each(true, false) { tab } else { open_tab("/") }
  for change in Change.all {
    tab.type("Share of Stone", "40")
    expect answer(tab).starts_with("Your own blend")
    if editor != tab { tab.hide() }
    make(editor, change)
    expect not answer(editor).starts_with("Your own blend")
    editor.click("Undo")
    tab.show()
    expect (change, answer(tab)) == (change, example_answer)
  }
}

test "a pick is kept when the press that makes it also finishes a price" {
  tab = open_tab("/")
  tab.type("Share of Stone", "40")
  tab.type("Price of Rock dust", "9")
  tab.point_at(map, 230.0, 5.0)
  tab.pointer_down()
  tab.pointer_up()
  expect answer(tab) == "Your own blend doesn't fit 0% 0% 100% 9.00"
}

test "a blend that's picked by hand outlasts a new name or order, but not a reload" {
  tab = open_tab("/")
  tab.type("Share of Stone", "40")
  fill(tab, "Name of pile 1", "Granite")
  fill(tab, "Order, in tonnes", "10")
  expect answer(tab) == "Your own blend fits 40% 28% 32% 13.96"
  tab.reload()
  expect answer(tab) == example_answer
}

test "a pick that can't be made says why, and is judged afresh for a new order" {
  set_time_limit(120s)
  tab = open_tab("/")
  fill(tab, "Stock of Stone", "90")
  tab.type("Share of Stone", "40")
  expect answer(tab) == "Your own blend fits, but can't be made 40% 28% 32% 13.96"
  expect figures(tab) == "40/28/32 at 13.96, leeway 2 points, up to 225 t" and not has_tick(tab)
  expect cautions(tab) == ["It needs 100 t of Stone, and the stock is 90 t."]
  expect tab.texts(css("#map .badge.danger")) == ["Fits, but can't be made"]

  fill(tab, "Order, in tonnes", "225")
  fill(tab, "Stock of Sharp sand", "1")
  expect answer(tab) == "Your own blend fits 40% 28% 32% 13.96"
  expect has_tick(tab) and cautions(tab).is_empty()
  fill(tab, "Feed drift, in points", "1")
  expect figures(tab).starts_with("27/35/38 at 13.03")
}

test "a pick's tonnes are in tenths, and the warning about a stock has the same figure" {
  set_time_limit(120s)
  tab = open_tab("/")
  fill(tab, "Order, in tonnes", "128.2")
  fill(tab, "Stock of Stone", "45")
  tab.type("Share of Stone", "40")
  expect figures(tab) == "40/28/32 at 13.96, leeway 2 points, up to 112.5 t"
  expect tonnes(tab) == ["51.3 t", "35.9 t", "41 t"] and tab.is_visible("costs 1,789.67")
  expect cautions(tab) == ["It needs 51.3 t of Stone, and the stock is 45 t."]

  // The exact tonnes are 45.04, 31.528 and 36.032, so Stone gets the tenth that's left over.
  fill(tab, "Order, in tonnes", "112.6")
  expect tonnes(tab) == ["45.1 t", "31.5 t", "36 t"]
  expect cautions(tab) == ["It needs 45.1 t of Stone, and the stock is 45 t."]
}

test "a pick that's rounded down to its stock still can't be made, and needs just over it" {
  set_time_limit(120s)
  tab = open_tab("/")
  fill(tab, "Order, in tonnes", "112.3")
  fill(tab, "Stock of Stone", "44.9")
  tab.type("Share of Stone", "40")

  // The exact tonnes are 44.92, 31.444 and 35.936.
  expect answer(tab) == "Your own blend fits, but can't be made 40% 28% 32% 13.96"
  expect tonnes(tab) == ["44.9 t", "31.5 t", "35.9 t"]
  expect cautions(tab) == ["It needs just over 44.9 t of Stone, and the stock is 44.9 t."]
}

fn pick_at(tab: BrowserTab, x: F64, y: F64) {
  tab.point_at(map, x, y)
  tab.pointer_down()
  tab.pointer_up()
}

test "a pick gets the tick only if its shares fit, and its rounded tonnes do too" {
  set_time_limit(120s)
  tab = open_tab("/")
  fill(tab, "Order, in tonnes", "2.5")
  pick_at(tab, 206.0, 267.6)
  expect figures(tab).starts_with("40/28/32 ") and tonnes(tab) == ["1 t", "0.7 t", "0.8 t"]
  expect has_tick(tab) and cautions(tab).is_empty()

  pick_at(tab, 210.0, 274.5)
  expect figures(tab).starts_with("40/30/30 ") and tonnes(tab) == ["1 t", "0.8 t", "0.7 t"]
  expect not has_tick(tab) and load_misses(tab) == ["4.75 mm: 1.07 under 35%"]
  expect tab.texts(css("#map .badge.warning")) == ["Fits, but its tonnes miss"]
  expect count_marks(tab, "fitting") == 310

  // These tonnes would fit.
  pick_at(tab, 190.0, 274.5)
  expect figures(tab).starts_with("45/25/30 ") and not has_tick(tab)
  expect tab.texts(css(".misses li")) == ["4.75 mm: 0.37 under 35%"] and cautions(tab).is_empty()
}

test "a pick that's short of the drift gets a warning" {
  tab = open_tab("/")
  fill(tab, "Feed drift, in points", "3")
  tab.point_at(map, 206.0, 267.6)
  tab.pointer_down()
  expect answer(tab) == "Your own blend fits 40% 28% 32% 13.96"
  expect cautions(tab) == ["It's short of the drift of 3 points. Its leeway is only 2."]
  expect tab.texts(css("#map .badge.warning")) == ["Short of drift, at 13.96"]
}

test "any blend may be picked even when none can be made, and each pile gives its reason" {
  set_time_limit(120s)
  tab = open_tab("/")
  fill(tab, "Least share of Stone", "60")
  fill(tab, "Least share of Pea gravel", "41")
  fill(tab, "Most share of Rock dust", "70")
  expect tab.texts(css(".slider b")) == ["–", "–", "–"] and tab.count(css("#map circle")) == 0

  tab.type("Share of Rock dust", "80")
  expect answer(tab) == "Your own blend doesn't fit, and can't be made 10% 10% 80% 9.85"
  expect cautions(tab) == [
    "It has less of Stone than its least share, of 60%.",
    "It has less of Pea gravel than its least share, of 41%.",
    "It has more of Rock dust than its most share, of 70%.",
    "No blend can be made. The least shares total 101%, which is over 100%.",
  ]

  tab.click("Put this blend away")
  expect answer(tab) == "No blend can be made"
}

test "two piles make a strip, and one makes no map" {
  tab = open_tab("/")
  tab.type("Share of Rock dust", "90")
  for name in ["Pea gravel", "Rock dust"] { tab.click("Blend {name}") }
  expect tab.count(map) == 0
  tab.click("Blend Sharp sand")
  expect count_marks(tab, "fitting") == 11 and count_marks(tab, "missing") == 90
  tab.type("Share of Sharp sand", "56")
  expect answer(tab) == "Your own blend doesn't fit 44% 56% 14.30"
}

fn expect_names_apart_and_on_the_map(tab: BrowserTab) {
  for width in [1280, 360] {
    tab.resize(width, 800)
    (frame, boxes) = (tab.bounding_box(map), tab.bounding_boxes(names))
    for i, box in boxes {
      expect not boxes[..i].any(it => it.overlaps(box))
      expect frame.x <= box.x and box.x + box.width <= frame.x + frame.width
      expect frame.y <= box.y and box.y + box.height <= frame.y + frame.height
    }
  }
}

test "two long names don't touch each other, or leave the map" {
  tab = open_tab("/")
  fill(tab, "Name of pile 1", "Crushed limestone 20 mm, north face, January")
  fill(tab, "Name of pile 2", "Washed pea gravel 10 mm from the river pit")
  expect_names_apart_and_on_the_map(tab)
}

test "no names touch or leave the map, whatever their letters, with three piles or two" {
  set_time_limit(480s)
  tab = open_tab("/")
  if each(true, false) { tab.click("Blend Rock dust") }
  for name in ["W".repeat(16), "W".repeat(200), "Washed gravel ".repeat(20), "砕石".repeat(40)] {
    for id in 1..=3 { fill(tab, "Name of pile {id}", name) }
    expect_names_apart_and_on_the_map(tab)
  }
}
