import test_tabs { BrowserTab, css, open_tab }
import ./driving { answer, count_marks, enter, example_answer, fill, map, marks }

with test_tabs

const names = css("#map svg [class^='pile-']")

test "every blend has a mark, and the cheapest is ringed" {
  tab = open_tab("/")
  expect count_marks(tab, "suitable") == 310 and count_marks(tab, "missing") == 5151 - 310
  expect tab.texts(names) == ["Stone", "Pea gravel", "Rock dust"]
  expect tab.has_text(css(".key"), "from 12.93") and tab.has_text(css(".key"), "to 14.46")

  // 35% of the second pile and 39% of the third are 218 along and 135.1 up.
  expect marks(tab, "suitable", 0).contains("M248 243.3v")
  expect tab.count(css("#map circle[cx='248'][cy='243']")) == 2
}

fn count_in(tab: BrowserTab, path: Str) -> Int {
  (tab.attribute(css("path{path}"), "d") else "").bytes.count(it => it == 'M')
}

test "the map tells apart what suits the plant, what's short of the drift and what can't be made" {
  set_time_limit(120s)
  tab = open_tab("/")
  expect tab.count(css(".key li")) == 2
  fill(tab, "Feed drift, in points", "2")
  expect count_marks(tab, "suitable") == 149 and count_in(tab, ".short") == 310 - 149

  // A most of 25 rules out 75 + 74 + … + 1 blends.
  fill(tab, "Most share of Pea gravel", "25")
  (fitting, missing) = (count_in(tab, ".unmakeable.fits"), count_in(tab, ".unmakeable:not(.fits)"))
  expect count_marks(tab, "suitable") == 49 and fitting + missing == 2850
  expect count_in(tab, ".short") + fitting == 310 - 49
  expect count_marks(tab, "missing") + missing == 5151 - 310
  expect tab.texts(css(".key li"))[0]
    .starts_with("Fits, can be made and stands the drift, from 13.58")
  expect tab.texts(css(".key li"))[1..] == [
    "Fits, but is short of the drift",
    "Fits, but can't be made",
    "Misses, by a little or a lot",
    "Misses, and can't be made",
  ]
}

test "on a phone, the map stays under the finger while the verdict changes" {
  set_time_limit(120s)
  tab = open_tab("/")
  tab.resize(360, 800)
  fill(tab, "Stock of Stone", "90")
  fill(tab, "Feed drift, in points", "2")
  tab.point_at(map, 150.0, 160.0)
  top = tab.bounding_box(map).y
  tab.pointer_down()
  var badges = Set<Text>()
  for (x, y) in [(244.0, 250.2), (248.0, 243.3), (206.0, 267.6), (30.0, 378.0), (230.0, 5.0)] {
    tab.point_at(map, x, y)
    expect (tab.bounding_box(map).y - top).abs() < 1.0
    expect not tab.overflows_horizontally(css("#limits .figures"))
    badges.add(tab.texts(css("#map .badge"))[0])
  }

  expect badges.size == 5
}

test "a drag tries blends until it's let go, and the search's own can be had back" {
  tab = open_tab("/")
  tab.click("Map")
  tab.point_at(map, 230.0, 5.0)
  tab.pointer_down()
  expect answer(tab) == "Your own blend doesn't fit 0% 0% 100% 8.25"
  expect tab.texts(css("#map .badge")) == ["Doesn't fit"]
  tab.point_at(map, 206.0, 267.6)
  tab.pointer_up()
  tab.point_at(map, 100.0, 350.0)
  expect answer(tab) == "Your own blend fits 40% 28% 32% 13.96"
  expect tab.texts(css("#map .badge")) == ["Fits, at 13.96 a tonne"]
  tab.click("Back to the best blend")
  expect answer(tab) == example_answer
}

test "a slider takes from the other piles in proportion, until the worksheet changes" {
  tab = open_tab("/")
  for share in 27..=40 { tab.type("Share of Stone", "{share}") }
  expect answer(tab) == "Your own blend fits 40% 28% 32% 13.96"
  fill(tab, "Price of Stone", "19.5")
  expect answer(tab) == "Cheapest blend that fits 26% 35% 39% 13.19"

  tab.type("Share of Stone", "40")
  tab.click("Limits")
  enter(tab, "Least", "37.5 mm", "90")
  expect answer(tab) == "Cheapest blend that fits 26% 35% 39% 13.19"
}

test "two piles make a strip, and one makes no map" {
  tab = open_tab("/")
  tab.type("Share of Rock dust", "90")
  for name in ["Pea gravel", "Rock dust"] { tab.click("Blend {name}") }
  expect tab.count(map) == 0
  tab.click("Blend Sharp sand")
  expect count_marks(tab, "suitable") == 11 and count_marks(tab, "missing") == 90
  tab.type("Share of Sharp sand", "56")
  expect answer(tab) == "Your own blend doesn't fit 44% 56% 14.30"
}

fn expect_names_apart_and_on_the_map(tab: BrowserTab) {
  for width in [1280, 360] {
    tab.resize(width, 800)
    (frame, boxes) = (tab.bounding_box(map), tab.bounding_boxes(names))
    for i, box in boxes {
      expect not boxes[..i].any(it => it.overlaps(box))
      expect frame.x <= box.x and box.x + box.width <= frame.x + frame.width
      expect frame.y <= box.y and box.y + box.height <= frame.y + frame.height
    }
  }
}

test "two long names don't touch each other, or leave the map" {
  tab = open_tab("/")
  fill(tab, "Name of pile 1", "Crushed limestone 20 mm, north face, January")
  fill(tab, "Name of pile 2", "Washed pea gravel 10 mm from the river pit")
  expect_names_apart_and_on_the_map(tab)
}

test "no names touch or leave the map, whatever their letters, with three piles or two" {
  set_time_limit(480s)
  tab = open_tab("/")
  if each(true, false) { tab.click("Blend Rock dust") }
  for name in ["W".repeat(16), "W".repeat(200), "Washed gravel ".repeat(20), "砕石".repeat(40)] {
    for id in 1..=3 { fill(tab, "Name of pile {id}", name) }
    expect_names_apart_and_on_the_map(tab)
  }
}
