// Where things go on the grading chart. Sizes run along a logarithmic scale, finest on the left.
import ./band { Sieve }
import ./grading { Grading }

pub const width = 600.0
pub const height = 370.0
pub const left = 50.0
pub const right = 580.0
pub const top = 25.0
pub const bottom = 325.0

const label_width = 23.0

pub fn y(percent: F64) -> F64 { bottom - (bottom - top) * percent / 100.0 }

pub fn curve_y(curve: Grading, row: Size) -> F64 {
  y(100.0 * F64(curve.passing[row]) / F64(curve.whole))
}

// The x of each sieve.
pub fn xs(sieves: [Sieve]) -> List<F64> {
  logs = sieves.map(sieve => F64(sieve.opening).ln())
  if logs.size < 2 { return logs.map(_ => (left + right) / 2.0) }
  (coarsest, finest) = (logs[0], logs[logs.size - 1])
  logs.map(log => left + (right - left) * (log - finest) / (coarsest - finest))
}

// The rows whose labels have room, when sieves are close together.
pub fn labeled_rows(places: [F64]) -> List<Size> {
  var rows = List<Size>()
  for row, x in places {
    if rows.last() is some(last) and places[last] - x < label_width { continue }
    rows.push(row)
  }

  rows
}

pub fn nearest_row(places: [F64], x: F64) -> Size? {
  nearest = try places.min_by(place => (place - x).abs())
  places.find(nearest)
}

fn point(across: F64, down: F64) -> Text { "{across.to_fixed(1)},{down.to_fixed(1)}" }

pub fn curve_points(curve: Grading, places: [F64]) -> Text {
  List.filled_by(places.size, row => point(places[row], curve_y(curve, row))).join(" ")
}

// The band's outline goes out along the upper limits, and back along the lower ones.
pub fn band_points(sieves: [Sieve], places: [F64]) -> Text {
  var upper = List<Text>(), lower = List<Text>()
  for row, sieve in sieves {
    if not sieve.has_limits() { continue }
    upper.push(point(places[row], y(F64(sieve.highest()))))
    lower.push(point(places[row], y(F64(sieve.lowest()))))
  }

  (upper + lower.reversed()).join(" ")
}

expect labeled_rows([580.0, 570.0, 550.0, 50.0]) == [0, 2, 3]
expect xs([Sieve { opening: 5 }]) == [315.0]
