// Tries every blend of the chosen piles, and picks the one to propose.
import ./band { Sieve, fits }
import ./blend { Cost, Mixer }
import ./shares { Shares, every_split }

// How one blend did. `miss` and `off_center` are distances, as band.stet describes.
pub data Trial { split: Shares, cost: Cost, miss: i128, off_center: i128 }

pub data Survey { trials: List<Trial>, best: Trial }

pub fn Trial.is_fit(self) -> Bool { @miss == 0 }

pub fn trial(mixer: Mixer, sieves: [Sieve], split: Shares) -> Trial {
  require mixer.sieve_count() == sieves.size

  curve = mixer.grading(split)
  Trial {
    split,
    cost: mixer.cost(split),
    miss: band.miss(curve, sieves),
    off_center: band.off_center(curve, sieves),
  }
}

// The best blend misses the band by the least, which is nothing if it fits. A tie goes to the
// cheapest, and then to the one nearest the middle of the band.
pub fn survey(mixer: Mixer, sieves: [Sieve]) -> Survey {
  require mixer.sieve_count() == sieves.size
  claim result.best.split.suits(mixer.count)
  claim result.best.cost == mixer.cost(result.best.split)
  claim result.best.is_fit() == fits(mixer.grading(result.best.split), sieves)

  // Nobody is told that nothing fits when something does, or pays more than they have to.
  claim every other: Shares {
    if other.suits(mixer.count) and fits(mixer.grading(other), sieves) {
      result.best.is_fit() and result.best.cost <= mixer.cost(other)
    }
  }

  // No blend comes closer.
  claim every other: Shares {
    if other.suits(mixer.count) {
      band.miss(mixer.grading(result.best.split), sieves) <= band.miss(mixer.grading(other), sieves)
    }
  }

  trials = every_split(mixer.count).map(split => trial(mixer, sieves, split))
  best = trials.min_by(it => (it.miss, it.cost.units, it.off_center))
    else panic("the first pile alone is always a blend")
  Survey { best, trials }
}
