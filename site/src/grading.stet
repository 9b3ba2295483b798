// A grading curve, kept as exact fractions.
import ./units { Tenths }

// A mixture's `whole` is the product of three samples' weights, times a hundred shares or an
// order's tenths of a tonne. That's under this.
pub const max_whole: i128 = 100_000_000_000_000_000_000_000_000_000

// Of `whole` parts of some material, `passing[i]` go through sieve i. The coarsest sieve is first.
pub type Grading { pub readonly passing: List<i128>, pub readonly whole: i128 }
  claim 0 < @whole <= max_whole
  claim every parts in @passing { 0 <= parts <= @whole }
  // The percentage passing never rises as the sieves get finer.
  claim every i in 1..@passing.size { @passing[i] <= @passing[i - 1] }

pub fn Grading.new(take passing: List<i128>, whole: i128) -> Grading {
  proved require 0 < whole <= max_whole
  proved require every parts in passing { 0 <= parts <= whole }
  proved require every i in 1..passing.size { passing[i] <= passing[i - 1] }

  Grading { passing, whole }
}

// The percentage passing a sieve, to the nearest tenth. This is for showing, and never for judging.
pub fn Grading.rounded(self, sieve: Size) -> Tenths {
  require sieve < @passing.size
  claim never panics
  claim 0 <= result <= 100
  claim -@whole < 2 * (result.units * @whole - 1000 * @passing[sieve]) <= @whole

  Tenths.units(Int((2000 * @passing[sieve] + @whole) / (2 * @whole)))
}

pub proof fn rounding_makes_no_rise(grading: Grading, sieve: Size) {
  require 1 <= sieve < grading.passing.size
  claim grading.rounded(sieve) <= grading.rounded(sieve - 1)
}
