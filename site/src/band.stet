// The customer's band, and how a curve stands against it.
//
// A distance from a limit is exact. It's counted in tenths of a percentage point, multiplied by the
// curve's `whole`, so two distances can be compared only if their curves have the same `whole`.
import ./grading { Grading }
import ./units { Hundredths, Opening, Percent }

// A sieve in the stack, with the least and the most that the customer allows to pass it.
pub data Sieve { opening: Opening, low: Percent? = none, high: Percent? = none }

pub type Standing = within | under(distance: i128) | over(distance: i128)

pub fn Sieve.has_limits(self) -> Bool { @low is not none or @high is not none }
pub fn Sieve.lowest(self) -> Percent { @low else 0 }
pub fn Sieve.highest(self) -> Percent { @high else 100 }

// Limits may cross while a band is being retyped, and nothing can meet them until that's mended.
pub fn Sieve.is_crossed(self) -> Bool { @lowest() > @highest() }

// Whether the fraction `parts / whole` is within a sieve's limits. A limit itself is within.
pub spec fn meets(sieve: Sieve, parts: i128, whole: i128) -> Bool {
  (if sieve.low is some(low) { parts * 1000 >= low.units * whole })
    and (if sieve.high is some(high) { parts * 1000 <= high.units * whole })
}

pub spec fn fits(curve: Grading, sieves: [Sieve]) -> Bool {
  curve.passing.size == sieves.size
    and every i, sieve in sieves { meets(sieve, curve.passing[i], curve.whole) }
}

pub fn Sieve.judge(self, parts: i128, whole: i128) -> Standing {
  claim (result == :within) == meets(self, parts, whole)
  claim if result is :under(distance) { parts * 1000 + distance == @lowest().units * whole }
  claim if result is :over(distance) { parts * 1000 - distance == @highest().units * whole }

  if @low is some(low) and parts * 1000 < whole * low.units {
    return :under(whole * low.units - parts * 1000)
  }

  if @high is some(high) and parts * 1000 > whole * high.units {
    return :over(parts * 1000 - whole * high.units)
  }

  :within
}

pub fn standings(curve: Grading, sieves: [Sieve]) -> List<Standing> {
  require curve.passing.size == sieves.size
  claim result.size == sieves.size
  claim every i, sieve in sieves {
    (result[i] == :within) == meets(sieve, curve.passing[i], curve.whole)
  }

  List.filled_by(sieves.size, i => sieves[i].judge(curve.passing[i], curve.whole))
}

// How far a curve is outside the band, added up over the sieves.
pub fn miss(curve: Grading, sieves: [Sieve]) -> i128 {
  require curve.passing.size == sieves.size
  claim result >= 0
  claim (result == 0) == fits(curve, sieves)

  var total: i128 = 0
  for i, sieve in sieves {
    match sieve.judge(curve.passing[i], curve.whole) {
      :within => {}
      :under(distance) | :over(distance) => total += distance
    }
  }

  total
}

// How far a curve is from the middle of the band, added up over the sieves that have limits.
pub fn off_center(curve: Grading, sieves: [Sieve]) -> i128 {
  require curve.passing.size == sieves.size

  var total: i128 = 0
  for i, sieve in sieves {
    if not sieve.has_limits() { continue }
    both_limits = curve.whole * (sieve.lowest().units + sieve.highest().units)
    total += (curve.passing[i] * 2000 - both_limits).abs() / 2
  }

  total
}

// A distance in percentage points, to the nearest hundredth, for showing.
pub fn points(distance: i128, curve: Grading) -> Hundredths {
  Hundredths.units(Int((distance * 20 + curve.whole) / (curve.whole * 2)))
}
