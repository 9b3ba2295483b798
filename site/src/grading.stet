// A grading curve, kept as exact fractions.
import ./units { Tenths }

// Of `whole` parts of some material, `passing[i]` go through sieve i. The coarsest sieve is first.
pub type Grading { pub readonly passing: List<i128>, pub readonly whole: i128 }
  claim @whole > 0
  claim every parts in @passing { 0 <= parts <= @whole }
  // The percentage passing never rises as the sieves get finer.
  claim every i in 1..@passing.size { @passing[i] <= @passing[i - 1] }

pub fn Grading.new(take passing: List<i128>, whole: i128) -> Grading {
  proved require whole > 0
  proved require every parts in passing { 0 <= parts <= whole }
  proved require every i in 1..passing.size { passing[i] <= passing[i - 1] }

  Grading { passing, whole }
}

// The percentage passing a sieve, to the nearest tenth. This is for showing, and never for judging.
pub fn Grading.rounded(self, sieve: Size) -> Tenths {
  require sieve < @passing.size
  claim 0 <= result <= 100
  claim -@whole < 2 * (result.units * @whole - 1000 * @passing[sieve]) <= @whole

  Tenths.units(Int((2000 * @passing[sieve] + @whole) / (2 * @whole)))
}

pub proof fn rounding_makes_no_rise(grading: Grading, sieve: Size) {
  require 1 <= sieve < grading.passing.size
  claim grading.rounded(sieve) <= grading.rounded(sieve - 1)
}
