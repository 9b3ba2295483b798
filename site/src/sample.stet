// One sieve test: the weights that were typed, whether they add up, and the curve that they give.
import ./grading { Grading }
import ./units { Allowance, Grams, Tenths, max_sieves }

// The weights as far as they've been typed. A blank isn't a zero, since it may be a sieve that
// hasn't been weighed yet.
pub data Sample { start: Grams? = none, caught: List<Grams?>, pan: Grams? = none }

// A sample that has all of its weights.
pub data Weighed { start: Grams, caught: List<Grams>, pan: Grams } where caught.size <= max_sieves

pub type Balance = sound | lost_too_much | gained_too_much

// Why what a sieve caught can't be added to the weight below it.
pub type Snag = blank_below | too_heavy

pub fn Sample.blanks(self) -> Int {
  @caught.count(weight => weight is none) + [@start, @pan].count(weight => weight is none)
}

// The weight on a sieve. The row after the last sieve is the pan.
spec fn Sample.at(self, row: Int) -> Grams? {
  if 0 <= row < @caught.size { @caught[row] } else { @pan }
}

spec fn typed_units(weight: Grams?) -> Int { weight?.units else 0 }

// All the weight that has been typed for the sieves and the pan, in tenths of a gram.
pub spec fn Sample.typed_total(self) -> Int { @caught.sum(typed_units) + typed_units(@pan) }

// Whether a sieve has no weight on it, or else there's a weight below that has room for it.
pub spec fn Sample.can_fall(self, row: Int) -> Bool {
  (fallen, below) = (typed_units(@at(row)), @at(row + 1))
  fallen == 0 or (below is not none and fallen + typed_units(below) <= 10_000_000)
}

// Whether a sieve has gone, the row below has gained its weight, and nothing else has changed.
pub spec fn has_fallen(before: Sample, after: Sample, row: Int) -> Bool {
  after.start == before.start
    and after.caught.size == before.caught.size - 1
    and (every i in 0..row { after.at(i) == before.at(i) })
    and typed_units(after.at(row)) == typed_units(before.at(row)) + typed_units(before.at(row + 1))
    and (after.at(row) is none) == (before.at(row + 1) is none)
    and (every i in row + 1..=after.caught.size { after.at(i) == before.at(i + 1) })
}

// Whether a blank has been put in at a row, and nothing else has changed.
pub spec fn has_new_blank(before: Sample, after: Sample, row: Int) -> Bool {
  0 <= row < after.caught.size
    and after.caught[row] is none
    and after.caught.without(row) == before.caught
    and (after.start, after.pan) == (before.start, before.pan)
}

// A blank isn't a zero, so nothing can be added to one. A sieve that's blank or empty has nothing
// to add.
pub fn Sample.snag(self, row: Size) -> Snag? {
  require row < @caught.size
  claim (result is none) == @can_fall(row)
  claim if result is some(snag) { (snag == :blank_below) == (@at(row + 1) is none) }

  fallen = try @caught[row]
  if fallen == 0 { return none }
  below = if row + 1 < @caught.size { @caught[row + 1] } else { @pan }
  weight = below else return :blank_below
  if Grams.of(weight + fallen) is none { :too_heavy } else { none }
}

// What a sieve caught would have fallen to the one below it, so its weight is moved there.
pub fn Sample.remove_sieve(edit self, row: Size) {
  require row < @caught.size
  proved require @can_fall(row)
  claim never panics
  claim has_fallen(old self, self, row)
  claim @typed_total() == old @typed_total()

  fallen = @caught.remove(row) else return
  edit below = if row < @caught.size { @caught[row] } else { @pan }
  if below is some(weight) { below = weight + fallen }
}

pub fn Sample.weighed(self) -> Weighed? {
  require @caught.size <= max_sieves
  claim (result is none) == (@start is none or @pan is none or @caught.any(it => it is none))
  claim if result is some(all) {
    @start == all.start
      and @pan == all.pan
      and all.caught.size == @caught.size
      and every i, weight in all.caught { @caught[i] == weight }
  }

  var caught = List<Grams>()
  for weight in @caught { caught.push(try weight) }
  Weighed { start: try @start, caught, pan: try @pan }
}

// What came back out of the stack, in tenths of a gram.
fn Weighed.recovered_units(self) -> Int { @caught.sum(weight => weight.units) + @pan.units }

pub fn Weighed.recovered(self) -> Tenths { Tenths.units(@recovered_units()) }

// This is negative if the weights add up to more than went in.
pub fn Weighed.lost(self) -> Tenths {
  claim result.units == loss(self)

  @start - @recovered()
}

// The most that may be lost. Weights are whole tenths, so rounding this down changes no verdict.
pub fn Weighed.allowed(self, allowance: Allowance) -> Tenths {
  claim 0 <= @start.units * allowance.units - result.units * 10_000 < 10_000

  Tenths.units(@start.units * allowance.units / 10_000)
}

// What went in, less what came back out, in tenths of a gram.
pub spec fn loss(sample: Weighed) -> Int {
  sample.start.units - sample.caught.sum(weight => weight.units) - sample.pan.units
}

// Whether the weights add up to within `allowance` percent of what went in, with no rounding.
pub spec fn adds_up(sample: Weighed, allowance: Allowance) -> Bool {
  limit = sample.start.units * allowance.units
  -limit <= loss(sample) * 10_000 <= limit
}

// Sieving can't make gravel, so a gain means a wrong weight, and is held to the same allowance.
pub fn Weighed.balance(self, allowance: Allowance) -> Balance {
  claim (result == :sound) == adds_up(self, allowance)

  if @lost() > @allowed(allowance) { return :lost_too_much }
  if -@lost() > @allowed(allowance) { return :gained_too_much }
  :sound
}

// What passes a sieve is the whole sample, less what it and the coarser ones caught, so what was
// lost counts as passing. A sample that gained is out of its recovered weight, since its sieves may
// hold more than went in. There's no curve if nothing was recovered.
pub fn Weighed.grading(self) -> Grading? {
  spec recovered = @caught.sum(weight => weight.units) + @pan.units
  spec total = if loss(self) >= 0 { @start.units } else { recovered }
  claim (result is none) == (recovered == 0)
  claim if result is some(curve) {
    curve.whole == total
      and curve.passing.size == @caught.size
      and every i, parts in curve.passing {
        parts == total - @caught[..i + 1].sum(weight => weight.units)
      }
  }

  // A laboratory that divides by the starting weight never finds more passing than the page did.
  claim if result is some(curve) {
    every i, parts in curve.passing {
      left = @start.units - @caught[..i + 1].sum(weight => weight.units)
      left * curve.whole <= parts * @start.units
    }
  }

  if @recovered_units() == 0 { return none }
  whole = max(@start.units, @recovered_units())

  var passing = List<i128>(), left = whole
  for weight in @caught {
    left -= weight.units
    passing.push(left)
  }

  Grading(passing, whole)
}
