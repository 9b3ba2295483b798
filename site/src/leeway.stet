// How far a blend's feeders may drift before it stops fitting.
import ./band { Sieve, fits }
import ./blend { Mixer }
import ./shares { Shares }
import ./units { Points, max_points }

// A share of 0 isn't fed, so it stays 0.
spec fn may_become(share: Int, moved: Int, points: Int) -> Bool {
  share - points <= moved <= share + points and (share > 0 or moved == 0)
}

// Whether feeders that are set to `split` could give `moved`, when each is off by up to `points`.
pub spec fn is_within(points: Int, split: Shares, moved: Shares) -> Bool {
  may_become(split.first, moved.first, points)
    and may_become(split.second, moved.second, points)
    and may_become(split.third, moved.third, points)
}

// Whether a blend still fits however its shares are off, by up to `points` each.
pub spec fn stands(points: Int, mixer: Mixer, sieves: [Sieve], split: Shares) -> Bool {
  every moved: Shares {
    if is_within(points, split, moved) { fits(mixer.grading(moved), sieves) }
  }
}

// Only a blend that fits has a leeway. Unless that's 10, one more point lets in a blend that fails.
pub spec fn is_leeway(found: Points?, mixer: Mixer, sieves: [Sieve], split: Shares) -> Bool {
  points = found else return not fits(mixer.grading(split), sieves)
  stands(points, mixer, sieves, split)
    and (points == 10 or not stands(points + 1, mixer, sieves, split))
}

// The blends that fit. Each is looked up for hundreds of its neighbors, so this is a flat table.
pub type Region { cells: List<Bool> }
  claim @cells.size == 101 * 101

fn cell(second: Int, third: Int) -> Int { third * 101 + second }

pub fn Region.has(self, split: Shares) -> Bool { @cells[cell(split.second, split.third)] }

pub fn Region.new(fitting: [Shares]) -> Region {
  claim every split: Shares { result.has(split) == fitting.has(split) }

  var cells = List.filled(101 * 101, false)
  for split in fitting { cells[cell(split.second, split.third)] = true }
  Region { cells }
}

// It's a point short of the nearest blend outside the region that the feeders could give.
pub fn Region.leeway(self, split: Shares) -> Points? {
  claim (result is none) == not @has(split)
  claim if result is some(points) {
    every moved: Shares {
      if is_within(points, split, moved) { @has(moved) }
    }
  }

  claim if result is some(points) and points < 10 {
    any moved: Shares { is_within(points + 1, split, moved) and not @has(moved) }
  }

  if not @has(split) { return none }
  var points: Points = max_points
  for third in lowest(split.third)..=highest(split.third) {
    from = max(lowest(split.second), 100 - third - highest(split.first))
    to = min(highest(split.second), 100 - third - lowest(split.first))
    for second in from..=to {
      invariant every moved: Shares {
        is_done = moved.third < third or (moved.third == third and moved.second < second)
        if is_done and is_within(points, split, moved) { @has(moved) }
      }

      if @cells[cell(second, third)] { continue }
      points = min(points, split.distance(Shares(second, third)) - 1)
    }
  }

  points
}

// Whether a region holds just those blends of a mixer that fit.
pub spec fn is_region_of(region: Region, mixer: Mixer, sieves: [Sieve]) -> Bool {
  every split: Shares {
    if split.suits(mixer.count) { region.has(split) == fits(mixer.grading(split), sieves) }
  }
}

pub proof fn leeway_is_exact(region: Region, mixer: Mixer, sieves: [Sieve], split: Shares) {
  require is_region_of(region, mixer, sieves) and split.suits(mixer.count)
  claim is_leeway(region.leeway(split), mixer, sieves, split)
}

// A blend stands any drift up to its leeway, and no other.
pub proof fn stands_up_to_leeway(
  found: Points?,
  drift: Points,
  mixer: Mixer,
  sieves: [Sieve],
  split: Shares,
) {
  require is_leeway(found, mixer, sieves, split)
  claim stands(drift, mixer, sieves, split) == (found is some(points) and points >= drift)
  claim fits(mixer.grading(split), sieves) == (found is not none)
}

fn lowest(share: Int) -> Int { max(0, share - max_points) }

fn highest(share: Int) -> Int {
  if share == 0 { 0 } else { min(100, share + max_points) }
}
