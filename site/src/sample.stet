// One sieve test: the weights that were typed, whether they add up, and the curve that they give.
import ./grading { Grading }
import ./units { Allowance, Grams, Tenths }

// The weights as far as they've been typed. A blank isn't a zero, since it may be a sieve that
// hasn't been weighed yet.
pub data Sample { start: Grams? = none, caught: List<Grams?>, pan: Grams? = none }

// A sample that has all of its weights.
pub data Weighed { start: Grams, caught: List<Grams>, pan: Grams }

pub type Balance = sound | lost_too_much | gained_too_much

// Why what a sieve caught can't be added to the weight below it.
pub type Snag = blank_below | too_heavy

pub fn Sample.blanks(self) -> Int {
  @caught.count(weight => weight is none) + [@start, @pan].count(weight => weight is none)
}

// A blank isn't a zero, so nothing can be added to one. A sieve that's blank or empty has nothing to
// add.
pub fn Sample.snag(self, row: Size) -> Snag? {
  require row < @caught.size

  fallen = try @caught[row]
  if fallen == 0 { return none }
  below = if row + 1 < @caught.size { @caught[row + 1] } else { @pan }
  weight = below else return :blank_below
  if Grams.of(weight + fallen) is none { :too_heavy } else { none }
}

// What a sieve caught would have fallen to the one below it, so its weight is moved there.
pub fn Sample.remove_sieve(edit self, row: Size) {
  require row < @caught.size and @snag(row) is none

  fallen = @caught.remove(row) else return
  edit below = if row < @caught.size { @caught[row] } else { @pan }
  if below is some(weight) { below = weight + fallen }
}

pub fn Sample.weighed(self) -> Weighed? {
  claim (result is none) == (@start is none or @pan is none or @caught.any(it => it is none))
  claim if result is some(all) {
    @start == all.start
      and @pan == all.pan
      and all.caught.size == @caught.size
      and every i, weight in all.caught { @caught[i] == weight }
  }

  var caught = List<Grams>()
  for weight in @caught { caught.push(try weight) }
  Weighed { start: try @start, caught, pan: try @pan }
}

// What came back out of the stack, in tenths of a gram.
fn Weighed.recovered_units(self) -> Int { @caught.sum(weight => weight.units) + @pan.units }

pub fn Weighed.recovered(self) -> Tenths { Tenths.units(@recovered_units()) }

// This is negative if the weights add up to more than went in.
pub fn Weighed.lost(self) -> Tenths { @start - @recovered() }

// The most that may be lost. Weights are whole tenths, so rounding this down changes no verdict.
pub fn Weighed.allowed(self, allowance: Allowance) -> Tenths {
  Tenths.units(@start.units * allowance.units / 10_000)
}

// Whether the weights add up to within `allowance` percent of what went in, with no rounding.
pub spec fn adds_up(sample: Weighed, allowance: Allowance) -> Bool {
  lost = sample.start.units - sample.caught.sum(weight => weight.units) - sample.pan.units
  limit = sample.start.units * allowance.units
  -limit <= lost * 10_000 <= limit
}

// Sieving can't make gravel, so a gain means a wrong weight, and is held to the same allowance.
pub fn Weighed.balance(self, allowance: Allowance) -> Balance {
  claim (result == :sound) == adds_up(self, allowance)

  if @lost() > @allowed(allowance) { return :lost_too_much }
  if -@lost() > @allowed(allowance) { return :gained_too_much }
  :sound
}

// What passes a sieve is all that was recovered, less what it and the coarser ones caught. There's
// no curve if nothing was recovered.
pub fn Weighed.grading(self) -> Grading? {
  spec total = @caught.sum(weight => weight.units) + @pan.units
  claim (result is none) == (total == 0)
  claim if result is some(curve) {
    curve.whole == total
      and curve.passing.size == @caught.size
      and every i, parts in curve.passing {
        parts == total - @caught[..i + 1].sum(weight => weight.units)
      }
  }

  whole = @recovered_units()
  if whole == 0 { return none }

  var passing = List<i128>(), left = whole
  for weight in @caught {
    left -= weight.units
    passing.push(left)
  }

  Grading(passing, whole)
}
