// The numbers in the grids' cells. A grid reads what's typed or pasted by the type of its cell,
// so this is where each grid's kind of number is named.
import ./entry
import ./units { Grams, Percent, Tenths }

// One that's read is in the range of Grams. A sum is never typed, and needn't be.
pub data Weight { value: Tenths }

pub Weight is Shown {
  fn text(self) -> Text { "{@value}" }
}

pub Weight is FromText {
  misfit = entry.weight.wanted

  fn read(text: Str) -> Weight? { Weight { value: try entry.weight.read(text) } }
}

pub data Bound { value: Percent }

pub Bound is Shown {
  fn text(self) -> Text { "{@value}" }
}

pub Bound is FromText {
  misfit = entry.limit.wanted

  fn read(text: Str) -> Bound? { Bound { value: try entry.limit.read(text) } }
}

pub fn weight(grams: Tenths?) -> Weight? { Weight { value: try grams } }
pub fn bound(limit: Percent?) -> Bound? { Bound { value: try limit } }

test "a figure is read back as it's shown, with either mark" (grams: Grams, percent: Percent) {
  mark = each(".", ",")
  expect Weight.read("{Weight { value: grams }}".replace(".", mark)) == weight(grams)
  expect Bound.read("{Bound { value: percent }}".replace(".", mark)) == bound(percent)
}
