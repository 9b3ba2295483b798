// One blend as the page reports it: what goes in, what it costs and how it stands at each sieve.
import ./band { Sieve, Standing, describes, fits }
import ./blend { Cost, Mixer }
import ./grading { Grading }
import ./loads { rounding_error }
import ./shares { Share, Shares }
import ./units { Hundredths, Tenths, Tonnes }

pub data Portion { key pile_id: Int, share: Share }

pub type Recipe {
  pub readonly split: Shares,
  pub readonly portions: List<Portion>,
  pub readonly cost: Cost,
  pub readonly curve: Grading,
  pub readonly standings: List<Standing>,
}
  claim @portions.sum(it => Int(it.share)) == 100
  claim @split.suits(@portions.size)
  claim every i, portion in @portions { portion.share == @split.listed()[i] }

pub fn Recipe.new(mixer: Mixer, sieves: [Sieve], split: Shares) -> Recipe {
  require split.suits(mixer.count) and mixer.sieve_count() == sieves.size
  claim never panics
  claim result.curve == mixer.grading(split) and result.cost == mixer.cost(split)
  claim result.split == split and result.portions.size == mixer.count
  claim every i, portion in result.portions {
    portion.pile_id == mixer.ingredients()[i].pile_id and portion.share == split.listed()[i]
  }

  claim result.is_fit() == fits(result.curve, sieves)

  // Each miss that's reported is on the right side, and of the right size.
  claim result.standings.size == sieves.size and every i, sieve in sieves {
    describes(result.standings[i], sieve, result.curve.passing[i], result.curve.whole)
  }

  var portions: List<Portion> = [Portion { pile_id: mixer.first.pile_id, share: split.first }]
  if mixer.count >= 2 {
    portions.push(Portion { pile_id: mixer.second.pile_id, share: split.second })
  }

  if mixer.count >= 3 {
    portions.push(Portion { pile_id: mixer.third.pile_id, share: split.third })
  }

  curve = mixer.grading(split)
  Recipe {
    split,
    portions,
    cost: mixer.cost(split),
    standings: band.standings(curve, sieves),
    curve,
  }
}

pub fn Recipe.is_fit(self) -> Bool { @standings.all(it => it == :within) }

// The cost of an order, rounded once, at the end.
pub fn cost_of(order: Tonnes, per_tonne: Cost) -> Hundredths {
  // It's the nearest hundredth, and a half goes up.
  claim if per_tonne >= 0 {
    -500 < result.units * 1000 - per_tonne.units * order.units <= 500
  }

  Hundredths.units((per_tonne.units * order.units + 500) / 1000)
}

// What the loader is to weigh out for each portion.
pub fn Recipe.tonnes(self, order: Tonnes) -> List<Tenths> {
  claim never panics
  claim result.size == @portions.size and result.sum(it => it.units) == order.units
  claim every i, portion in @portions {
    result[i] == loads.divide(order, @split)[i]
      and -100 < rounding_error(result[i], portion.share, order) < 100
  }

  loads.divide(order, @split)[..@portions.size]
}
