// Tries every blend of the chosen piles, and picks the one to propose.
import ./band { Sieve, fits, total_from_middle, total_outside }
import ./blend { Cost, Mixer, batch_price }
import ./leeway { Region, is_leeway, is_region_of, leeway_is_exact, stands, stands_up_to_leeway }
import ./plant { can_be_made, can_make }
import ./shares { Shares, every_split }
import ./supply { Supply }
import ./units { Points, Tonnes, max_sieves }

// How one blend did. `miss` and `off_center` are distances, as band.stet describes.
pub data Trial { split: Shares, cost: Cost, miss: i128, off_center: i128, leeway: Points? = none }

// Every blend of some piles, tried against a band. It doesn't depend on the order or the drift.
pub type Survey {
  pub readonly mixer: Mixer,
  pub readonly sieves: List<Sieve>,
  pub readonly trials: List<Trial>,
}
  claim @mixer.sieve_count() == @sieves.size and @sieves.size <= max_sieves
  // The trials are all the blends of these piles, once each, with the right figures.
  claim @trials.map(it => it.split) == every_split(@mixer.count)
  claim every it in @trials {
    it.split.suits(@mixer.count) and is_accurate(it, @mixer, @sieves)
  }
  claim every it in @trials { is_leeway(it.leeway, @mixer, @sieves, it.split) }

// What a blend is wanted for.
pub data Terms { order: Tonnes? = none, drift: Points = 0 }

pub fn Trial.is_fit(self) -> Bool { @miss == 0 }

pub fn Trial.stands_drift(self, drift: Points) -> Bool {
  @leeway is some(points) and points >= drift
}

pub fn Trial.is_short_of(self, drift: Points) -> Bool { @is_fit() and not @stands_drift(drift) }

// Whether each figure in a trial is the right one for its blend.
spec fn is_accurate(tried: Trial, mixer: Mixer, sieves: [Sieve]) -> Bool {
  require mixer.sieve_count() == sieves.size

  curve = mixer.grading(tried.split)
  tried.cost.units == batch_price(mixer, tried.split)
    and tried.miss == total_outside(curve, sieves)
    and tried.off_center == total_from_middle(curve, sieves)
    and tried.is_fit() == fits(curve, sieves)
}

// The smaller miss wins, then the greater leeway if either is short of the drift, then the lower
// cost, and then the blend nearer the middle of the band.
spec fn beats(one: Trial, other: Trial, drift: Points) -> Bool {
  if one.miss != other.miss { return one.miss < other.miss }
  if one.leeway is some(own)
      and other.leeway is some(rival)
      and own != rival
      and min(own, rival) < drift {
    return own > rival
  }

  if one.cost != other.cost { return one.cost < other.cost }
  one.off_center < other.off_center
}

pub fn trial(mixer: Mixer, sieves: [Sieve], split: Shares) -> Trial {
  require mixer.sieve_count() == sieves.size
  proved require sieves.size <= max_sieves
  claim result.split == split
  claim if split.suits(mixer.count) { is_accurate(result, mixer, sieves) }

  curve = mixer.grading(split)
  Trial {
    split,
    cost: mixer.cost(split),
    miss: band.miss(curve, sieves),
    off_center: band.off_center(curve, sieves),
  }
}

fn region_of(trials: [Trial]) -> Region {
  claim every split: Shares {
    result.has(split) == any it in trials { it.split == split and it.is_fit() }
  }

  Region(trials.filter(it => it.is_fit()).map(it => it.split))
}

pub fn survey(mixer: Mixer, sieves: [Sieve]) -> Survey {
  require mixer.sieve_count() == sieves.size
  require sieves.size <= max_sieves
  claim never panics
  claim result.mixer == mixer and result.sieves == sieves
  claim result.trials.all_distinct(it => it.split)
  claim every split: Shares {
    if split.suits(mixer.count) {
      any it in result.trials { it.split == split }
    }
  }

  sieved = every_split(mixer.count).map(split => trial(mixer, sieves, split))
  prove every it in sieved { it.is_fit() == fits(mixer.grading(it.split), sieves) }
  prove every split: Shares {
    if split.suits(mixer.count) {
      any it in sieved { it.split == split }
    }
  }

  region = region_of(sieved)
  prove is_region_of(region, mixer, sieves)
  prove every it in sieved { is_leeway(region.leeway(it.split), mixer, sieves, it.split) } by {
    leeway_is_exact(region, mixer, sieves, it.split)
  }

  trials = sieved.map(it => Trial { ..it, leeway: region.leeway(it.split) })
  Survey { mixer, sieves, trials }
}

pub fn Survey.trial_of(self, split: Shares) -> Trial {
  require split.suits(@mixer.count)
  claim result.split == split and @trials.has(result)
  claim is_leeway(result.leeway, @mixer, @sieves, split)

  @trials.first_where(it => it.split == split) else panic("every blend was tried")
}

pub fn Survey.fitting(self) -> Size {
  claim result == every_split(@mixer.count).count(split => fits(@mixer.grading(split), @sieves))

  @trials.count(it => it.is_fit())
}

// How many blends fit, and also can be made and stand the drift.
pub fn Survey.suitable(self, terms: Terms) -> Size {
  claim result == every_split(@mixer.count).count(
    split => can_be_made(@mixer, terms.order, split) and stands(terms.drift, @mixer, @sieves, split)
  )

  @trials.count(it => it.stands_drift(terms.drift) and can_make(@mixer, terms.order, it.split))
}

// Of the blends that can be made, the best misses the band by the least, which is nothing if it
// fits. A tie goes to the one that's least short of the drift, then to the cheapest, and then to
// the one nearest the middle of the band.
pub fn Survey.best(self, terms: Terms) -> Trial? {
  spec order = terms.order
  claim never panics
  claim (result is none) == not any split: Shares { can_be_made(@mixer, order, split) }

  // The plant is never asked for more than a pile's stock, or a share outside its least and most.
  claim if result is some(best) { can_be_made(@mixer, order, best.split) }

  claim if result is some(best) {
    @trials.has(best)
      and best.cost == @mixer.cost(best.split)
      and best.is_fit() == fits(@mixer.grading(best.split), @sieves)
  }

  // None beats it, even among those that are short of the drift or don't fit.
  claim every it in @trials {
    if result is some(best) and can_be_made(@mixer, order, it.split) {
      not beats(it, best, terms.drift)
    }
  }

  prove every it in @trials { it.is_fit() == (it.leeway is not none) }

  @trials
    .filter(it => can_make(@mixer, terms.order, it.split))
    .min_by(it => (it.miss, max(0, terms.drift - (it.leeway else 0)), it.cost.units, it.off_center))
}

// What the choice means for someone who would rather have had another blend that can be made.
pub proof fn no_blend_is_better(found: Survey, terms: Terms, best: Trial, other: Shares) {
  spec mixer = found.mixer
  spec sieves = found.sieves

  require found.best(terms) == best and can_be_made(mixer, terms.order, other)

  // Nobody is told that nothing fits when something does, and nothing comes closer.
  claim if fits(mixer.grading(other), sieves) { fits(mixer.grading(best.split), sieves) }
  claim band.miss(mixer.grading(best.split), sieves) <= band.miss(mixer.grading(other), sieves)

  // Nobody is given a blend that the drift can spoil when there's one that it can't, or pays more
  // than they have to.
  claim if stands(terms.drift, mixer, sieves, other) {
    stands(terms.drift, mixer, sieves, best.split) and best.cost <= mixer.cost(other)
  }

  // With no drift, that goes for every blend that fits.
  claim if terms.drift == 0 and fits(mixer.grading(other), sieves) {
    best.cost <= mixer.cost(other)
  }

  prove every_split(mixer.count).has(other)
  prove any it in found.trials { it.split == other }
  rival = found.trials.first_where(it => it.split == other) else return
  prove not beats(rival, best, terms.drift)
  stands_up_to_leeway(best.leeway, terms.drift, mixer, sieves, best.split)
  prove rival.miss == band.miss(mixer.grading(other), sieves)
  prove best.miss == band.miss(mixer.grading(best.split), sieves)
}

// With no stocks, shares or drift, the plant plays no part, even in a tie.
pub proof fn blanks_restrict_nothing(found: Survey, order: Tonnes?) {
  require every it in found.mixer.ingredients() { it.supply == Supply {} }
  claim found.best(Terms { order })
    == found.trials.min_by(it => (it.miss, it.cost.units, it.off_center))

  prove every it in found.trials { can_make(found.mixer, order, it.split) }
  prove found.trials.filter(it => can_make(found.mixer, order, it.split)) == found.trials
}
