// Where blends go on the map. Each corner is one pile alone: the first at the bottom left, the
// second at the bottom right and the third at the top. Blends of two piles are all on the base.
import ./blend { Cost }
import ./search { Trial }
import ./shares { Shares }
import ./units { Points }

pub const width = 460.0
pub const left = 30.0
pub const side = 400.0
pub const top = 32.0

const rise = side * 0.866

// Suitable blends have this many shades by cost, and those that miss as many by how far.
pub const shades = 5

pub fn base(count: Int) -> F64 {
  if count == 3 { top + rise } else { top }
}

pub fn place(split: Shares, count: Int) -> (F64, F64) {
  (along, up) = (F64(split.second) / 100.0, F64(split.third) / 100.0)
  (left + side * (along + up / 2.0), base(count) - rise * up)
}

// The blend at a point. A point outside the map gives one on its edge.
pub fn split_at(x: F64, y: F64, count: Int) -> Shares {
  up = 100.0 * (base(count) - y) / rise
  third = if count == 3 { up.round().to_int_clamped(0, 100) } else { 0 }
  along = 100.0 * (x - left) / side - F64(third) / 2.0
  Shares(along.round().to_int_clamped(0, 100 - third), third)
}

// The costs of the cheapest and the dearest of some blends.
pub fn cost_range(trials: [Trial]) -> (Cost, Cost)? {
  claim (result is none) == trials.is_empty()
  claim if result is some((cheapest, dearest)) {
    (every it in trials { cheapest <= it.cost <= dearest })
      and (any it in trials { it.cost == cheapest })
      and (any it in trials { it.cost == dearest })
  }

  costs = trials.map(it => it.cost)
  (try costs.min(), try costs.max())
}

// All the marks of one shade are a single path, since 5,151 elements would be slow to draw.
// The `suitable` blends fit, can be made and stand the drift, and `costs` is their range.
pub data Marks {
  suitable: List<Text> = List.filled(shades, ""),
  costs: (Cost, Cost)?,
  short: Text = "",
  missing: List<Text> = List.filled(shades, ""),
  unmakeable_fitting: Text = "",
  unmakeable_missing: Text = "",
}

pub fn marks(trials: [Trial], count: Int, drift: Points, can_make: fn(Shares) -> Bool) -> Marks {
  costs = cost_range(trials.filter(it => it.stands_drift(drift) and can_make(it.split)))
  (cheapest, dearest) = costs else (0, 0)
  worst = trials.map(it => it.miss).max() else 0
  var paths = Marks { costs }
  for it in trials {
    if not can_make(it.split) {
      edit path = if it.is_fit() { paths.unmakeable_fitting } else { paths.unmakeable_missing }
      path.add(slash(it.split, count))
    } else if it.stands_drift(drift) {
      shade = (it.cost - cheapest).units * shades / ((dearest - cheapest).units + 1)
      paths.suitable[shade].add(mark(it.split, count))
    } else if it.is_short_of(drift) {
      paths.short.add(mark(it.split, count))
    } else {
      // The root gives more of the shades to near misses.
      shade = ((F64(it.miss) / F64(worst)).sqrt() * F64(shades)).floor()
      paths.missing[shade.to_int_clamped(0, shades - 1)].add(mark(it.split, count))
    }
  }

  paths
}

// A line with round ends is a dot if it has no length. A single row has room for taller marks.
fn mark(split: Shares, count: Int) -> Text {
  (x, y) = place(split, count)
  reach = if count == 3 { 0.0 } else { 12.0 }
  "M{x.to_fixed(0)} {(y - reach).to_fixed(1)}v{2.0 * reach}"
}

// A slash reaches the next row, so neighbors join up into hatching.
fn slash(split: Shares, count: Int) -> Text {
  (x, y) = place(split, count)
  (across, up) = if count == 3 { (2.0, 3.5) } else { (6.0, 24.0) }
  "M{(x - across / 2.0).to_fixed(0)} {(y + up / 2.0).to_fixed(1)}l{across} {-up}"
}

test "every blend is found again at its own place" {
  count = each(2, 3)
  for split in shares.every_split(count) {
    (x, y) = place(split, count)
    expect split_at(x, y, count) == split
  }
}

test "any point gives a blend of the piles that there are" (x: i16, y: i16) {
  count = each(2, 3)
  expect split_at(F64(x), F64(y), count).suits(count)
}

test "a mark is at its blend's place, shaded by its cost if it fits, or else by its miss" {
  trials = [
    Trial { split: Shares(0, 0), cost: 10, miss: 0, off_center: 0, leeway: 0 },
    Trial { split: Shares(10, 0), cost: 15, miss: 0, off_center: 0, leeway: 0 },
    Trial { split: Shares(20, 0), cost: 20, miss: 0, off_center: 0, leeway: 0 },
    Trial { split: Shares(50, 0), cost: 5, miss: 1, off_center: 0 },
    Trial { split: Shares(100, 0), cost: 25, miss: 250, off_center: 0 },
    Trial { split: Shares(0, 100), cost: 15, miss: 1000, off_center: 0 },
  ]

  drawn = marks(trials, 3, 0, _ => true)
  expect drawn.suitable == ["M30 378.4v0", "", "M70 378.4v0", "", "M110 378.4v0"]
  expect drawn.missing == ["M230 378.4v0", "", "M430 378.4v0", "", "M230 32.0v0"]
}

test "a blend that's short of the drift, or can't be made, is marked apart, and isn't priced" {
  trials = [
    Trial { split: Shares(0, 0), cost: 10, miss: 0, off_center: 0, leeway: 1 },
    Trial { split: Shares(10, 0), cost: 15, miss: 0, off_center: 0, leeway: 2 },
    Trial { split: Shares(20, 0), cost: 20, miss: 0, off_center: 0, leeway: 3 },
    Trial { split: Shares(50, 0), cost: 5, miss: 1, off_center: 0 },
  ]

  drawn = marks(trials, 3, 2, split => split.second < 20)
  expect drawn.suitable.join("") == "M70 378.4v0" and drawn.costs == some((15, 15))
  expect drawn.short == "M30 378.4v0" and drawn.missing.join("") == ""
  expect drawn.unmakeable_fitting == "M109 380.1l2 -3.5"
  expect drawn.unmakeable_missing == "M229 380.1l2 -3.5"
}
