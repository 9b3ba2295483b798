// Tries every blend of the chosen piles, and picks the one to propose.
import ./band { Sieve, fits, total_from_middle, total_outside }
import ./blend { Cost, Mixer, batch_price }
import ./leeway { Region, is_leeway }
import ./shares { Shares, every_split }
import ./units { Points, max_sieves }

// How one blend did. `miss` and `off_center` are distances, as band.stet describes.
pub data Trial { split: Shares, cost: Cost, miss: i128, off_center: i128, leeway: Points? = none }

pub data Survey { trials: List<Trial>, best: Trial }

pub fn Trial.is_fit(self) -> Bool { @miss == 0 }

pub fn Survey.fitting(self) -> Size { @trials.count(it => it.is_fit()) }

pub fn Survey.trial_of(self, split: Shares) -> Trial? {
  @trials.first_where(it => it.split == split)
}

// Whether each figure in a trial is the right one for its blend.
spec fn is_accurate(tried: Trial, mixer: Mixer, sieves: [Sieve]) -> Bool {
  require mixer.sieve_count() == sieves.size

  curve = mixer.grading(tried.split)
  tried.cost.units == batch_price(mixer, tried.split)
    and tried.miss == total_outside(curve, sieves)
    and tried.off_center == total_from_middle(curve, sieves)
    and tried.is_fit() == fits(curve, sieves)
}

// The smaller miss wins, then the lower cost, and then the blend nearer the middle of the band.
spec fn beats(one: Trial, other: Trial) -> Bool {
  if one.miss != other.miss { return one.miss < other.miss }
  if one.cost != other.cost { return one.cost < other.cost }
  one.off_center < other.off_center
}

pub fn trial(mixer: Mixer, sieves: [Sieve], split: Shares) -> Trial {
  require mixer.sieve_count() == sieves.size
  proved require sieves.size <= max_sieves
  claim result.split == split
  claim if split.suits(mixer.count) { is_accurate(result, mixer, sieves) }

  curve = mixer.grading(split)
  Trial {
    split,
    cost: mixer.cost(split),
    miss: band.miss(curve, sieves),
    off_center: band.off_center(curve, sieves),
  }
}

// The best blend misses the band by the least, which is nothing if it fits. A tie goes to the
// cheapest, and then to the one nearest the middle of the band.
pub fn survey(mixer: Mixer, sieves: [Sieve]) -> Survey {
  require mixer.sieve_count() == sieves.size
  require sieves.size <= max_sieves
  claim never panics
  claim result.best.split.suits(mixer.count)
  claim result.best.cost == mixer.cost(result.best.split)
  claim result.best.is_fit() == fits(mixer.grading(result.best.split), sieves)

  // Nobody is told that nothing fits when something does, or pays more than they have to.
  claim every other: Shares {
    if other.suits(mixer.count) and fits(mixer.grading(other), sieves) {
      result.best.is_fit() and result.best.cost <= mixer.cost(other)
    }
  }

  // No blend comes closer.
  claim every other: Shares {
    if other.suits(mixer.count) {
      band.miss(mixer.grading(result.best.split), sieves) <= band.miss(mixer.grading(other), sieves)
    }
  }

  // The trials are all the blends of these piles, once each, with the right figures.
  claim every it in result.trials {
    it.split.suits(mixer.count) and is_accurate(it, mixer, sieves)
  }

  claim every it in result.trials { is_leeway(it.leeway, mixer, sieves, it.split) }

  claim result.trials.all_distinct(it => it.split)
  claim every split: Shares {
    if split.suits(mixer.count) {
      any it in result.trials { it.split == split }
    }
  }

  claim result.fitting()
    == every_split(mixer.count).count(split => fits(mixer.grading(split), sieves))

  // So no blend beats the best, even in a tie between two that don't fit.
  claim result.trials.has(result.best)
  claim every it in result.trials { not beats(it, result.best) }

  sieved = every_split(mixer.count).map(split => trial(mixer, sieves, split))
  region = Region(sieved.filter(it => it.is_fit()).map(it => it.split))
  trials = sieved.map(it => Trial { ..it, leeway: region.leeway(it.split) })
  best = trials.min_by(it => (it.miss, it.cost.units, it.off_center))
    else panic("the first pile alone is always a blend")
  Survey { best, trials }
}
