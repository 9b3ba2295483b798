// On the chart, y is 325 less three times the percentage, and x goes from 580 for 37.5 mm to 50 for
// 0.075 mm, which is 59.1 for each halving.
import test_tabs { BrowserTab, css, open_tab }

with test_tabs

fn points(tab: BrowserTab, selector: Str) -> List<Text> {
  text = tab.attribute(css(selector), "points") else ""
  text.split(' ').list().map(point => Text(point))
}

test "the curves and the band are drawn from the worksheet" {
  tab = open_tab("/")
  expect points(tab, "polyline.pile-1")[..3] == ["580.0,25.0", "545.4,71.1", "522.0,161.5"]
  expect points(tab, "polyline.blend")[10..] == ["109.1,295.1", "50.0,301.4"]
  expect points(tab, ".band")[4..8] == ["227.3,250.0", "50.0,301.0", "50.0,325.0", "227.3,289.0"]
  expect tab.count(css(".post[d='M222.3 250.0 h10 h-5 V289.0 h-5 h10']")) == 1
  expect tab.count(css("polyline.line-blended")) == 3
  expect tab.count(css("polyline.pile-5.line-kept_out")) == 1
}

test "the axes are labeled where their figures are drawn" {
  tab = open_tab("/")
  expect tab.texts(css(".size")).join(" ")
    == "37.5 25 19 12.5 9.5 4.75 2.36 1.18 0.6 0.3 0.15 0.075"
  expect tab.attribute(css(".size", text: "0.075"), "x") == "50"
  expect tab.attribute(css(".chart text", text: "80"), "y") == "89"
}

test "a sieve that the blend misses is marked" {
  tab = open_tab("/")
  expect tab.count(css("circle.missed")) == 0
  tab.click("Blend Pea gravel")
  expect tab.attribute(css("circle.missed"), "cx") == "50"

  // The closest blend passes 8.964% there.
  expect tab.count(css("circle.missed[cy^='298.1']")) == 1
}

test "pointing at a sieve gives each curve's figure there" {
  tab = open_tab("/")
  tab.point_at(css(".chart svg"), 50.0, 100.0)
  expect tab.texts(css(".entry b")) == ["0.075 mm", "7.9%", "0.4%", "0.5%", "19.4%", "1.8%", "4.5%"]
}
