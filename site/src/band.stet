// The customer's band, and how a curve stands against it.
//
// A distance from a limit is exact. It's counted in tenths of a percentage point, multiplied by the
// curve's `whole`, so two distances can be compared only if their curves have the same `whole`.
import ./grading { Grading, max_whole }
import ./units { Hundredths, Opening, Percent, max_sieves }

// A sieve in the stack, with the least and the most that the customer allows to pass it.
pub data Sieve { opening: Opening, low: Percent? = none, high: Percent? = none }

pub type Standing = within | under(distance: i128) | over(distance: i128)

pub fn Sieve.has_limits(self) -> Bool { @low is not none or @high is not none }
pub fn Sieve.lowest(self) -> Percent { @low else 0 }
pub fn Sieve.highest(self) -> Percent { @high else 100 }

// Limits may cross while a band is being retyped, and nothing can meet them until that's mended.
pub fn Sieve.is_crossed(self) -> Bool { @lowest() > @highest() }

// Whether the fraction `parts / whole` is within a sieve's limits. A limit itself is within.
pub spec fn meets(sieve: Sieve, parts: Int, whole: Int) -> Bool {
  (if sieve.low is some(low) { parts * 1000 >= low.units * whole })
    and (if sieve.high is some(high) { parts * 1000 <= high.units * whole })
}

pub spec fn fits(curve: Grading, sieves: [Sieve]) -> Bool {
  curve.passing.size == sieves.size
    and every i, sieve in sieves { meets(sieve, curve.passing[i], curve.whole) }
}

// How far `parts / whole` is below the least that may pass, or 0 if it isn't.
spec fn shortfall(sieve: Sieve, parts: Int, whole: Int) -> Int {
  if sieve.low is some(low) { max(0, low.units * whole - parts * 1000) } else { 0 }
}

// How far it's above the most that may pass, or 0 if it isn't.
spec fn overshoot(sieve: Sieve, parts: Int, whole: Int) -> Int {
  if sieve.high is some(high) { max(0, parts * 1000 - high.units * whole) } else { 0 }
}

// Whether a standing gives the side on which a fraction misses, and by how much. Only crossed
// limits can be missed on both sides, and that counts as under.
pub spec fn describes(standing: Standing, sieve: Sieve, parts: Int, whole: Int) -> Bool {
  (under, over) = (shortfall(sieve, parts, whole), overshoot(sieve, parts, whole))
  match standing {
    :within => under == 0 and over == 0
    :under(distance) => distance == under and under > 0
    :over(distance) => distance == over and over > 0 and under == 0
  }
}

spec fn outside(sieve: Sieve, parts: Int, whole: Int) -> Int {
  under = shortfall(sieve, parts, whole)
  if under > 0 { under } else { overshoot(sieve, parts, whole) }
}

// The distances outside the limits, added up over the sieves.
pub spec fn total_outside(curve: Grading, sieves: [Sieve]) -> Int {
  require curve.passing.size == sieves.size

  range_list(0, sieves.size).sum(i => outside(sieves[i], curve.passing[i], curve.whole))
}

// Nothing is lost in the halving for a blend, whose `whole` is even.
spec fn from_middle(sieve: Sieve, parts: Int, whole: Int) -> Int {
  if sieve.low is none and sieve.high is none { return 0 }
  both_limits = (sieve.low?.units else 0) + (sieve.high?.units else 1000)
  twice = 2 * parts * 1000 - both_limits * whole
  max(twice, -twice) / 2
}

// The distances from halfway between the limits, added up over the sieves that have any.
pub spec fn total_from_middle(curve: Grading, sieves: [Sieve]) -> Int {
  require curve.passing.size == sieves.size

  range_list(0, sieves.size).sum(i => from_middle(sieves[i], curve.passing[i], curve.whole))
}

pub fn Sieve.judge(self, parts: i128, whole: i128) -> Standing {
  proved require 0 <= parts <= whole <= max_whole
  claim never panics
  claim describes(result, self, parts, whole)

  if @low is some(low) and parts * 1000 < whole * low.units {
    return :under(whole * low.units - parts * 1000)
  }

  if @high is some(high) and parts * 1000 > whole * high.units {
    return :over(parts * 1000 - whole * high.units)
  }

  :within
}

pub fn standings(curve: Grading, sieves: [Sieve]) -> List<Standing> {
  require curve.passing.size == sieves.size
  claim result.size == sieves.size
  claim every i, sieve in sieves { describes(result[i], sieve, curve.passing[i], curve.whole) }

  List.filled_by(sieves.size, i => sieves[i].judge(curve.passing[i], curve.whole))
}

// How far a curve is outside the band, added up over the sieves.
pub fn miss(curve: Grading, sieves: [Sieve]) -> i128 {
  require curve.passing.size == sieves.size
  proved require sieves.size <= max_sieves
  claim never panics
  claim result == total_outside(curve, sieves)
  claim result >= 0
  claim (result == 0) == fits(curve, sieves)

  var total: i128 = 0
  for i, sieve in sieves {
    invariant total <= i * 1000 * max_whole

    match sieve.judge(curve.passing[i], curve.whole) {
      :within => {}
      :under(distance) | :over(distance) => total += distance
    }
  }

  total
}

// How far a curve is from the middle of the band, added up over the sieves that have limits.
pub fn off_center(curve: Grading, sieves: [Sieve]) -> i128 {
  require curve.passing.size == sieves.size
  proved require sieves.size <= max_sieves
  claim never panics
  claim result == total_from_middle(curve, sieves)

  var total: i128 = 0
  for i, sieve in sieves {
    invariant 0 <= total <= i * 1000 * max_whole

    if not sieve.has_limits() { continue }
    both_limits = curve.whole * (sieve.lowest().units + sieve.highest().units)
    total += (curve.passing[i] * 2000 - both_limits).abs() / 2
  }

  total
}

// A distance in percentage points, to the nearest hundredth, for showing.
pub fn rounded_distance(distance: i128, curve: Grading) -> Hundredths {
  claim if distance >= 0 {
    -curve.whole < 2 * (result.units * curve.whole - 10 * distance) <= curve.whole
  }

  Hundredths.units(Int((distance * 20 + curve.whole) / (curve.whole * 2)))
}
