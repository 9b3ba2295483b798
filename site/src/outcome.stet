// All that there is to say of one blend, and whether it gets the green tick.
import ./band { Sieve, Standing, describes, fits, meets }
import ./blend { Mixer, fraction }
import ./grading { Grading }
import ./leeway { is_leeway, stands }
import ./loads
import ./plant { Refusal, can_be_made }
import ./recipe { Recipe }
import ./search { Survey, Terms }
import ./shares { Shares }
import ./units { Points, Tenths, Tonnes }

// The worst that can be said of a blend, from the best case down. Only `suitable` gets the tick. A
// blend is `misloaded` if its shares fit but its rounded tonnes don't, and `short` if it fits but
// doesn't stand the drift.
pub type Outcome = suitable | misloaded | short | missing | unmakeable_fitting | unmakeable_missing

// The exact mix of a blend's rounded tonnes, and how it stands at each sieve.
pub data LoadedMix { curve: Grading, standings: List<Standing> }

// A blend may have several faults at once. Each is given here, and `outcome` is the worst.
pub data Judgment {
  recipe: Recipe,
  leeway: Points?,
  largest_order: Tenths?,
  refusals: List<Refusal>,
  is_short: Bool,
  missed_mix: LoadedMix?,
  outcome: Outcome,
}

// Whether these tonnes of the piles, tipped together, are within every limit.
spec fn mix_fits(mixer: Mixer, tonnes: [Tenths], sieves: [Sieve]) -> Bool {
  require mixer.sieve_count() == sieves.size

  every i, sieve in sieves {
    (parts, whole) = fraction(mixer, tonnes.map(it => it.units), i)
    meets(sieve, parts, whole)
  }
}

pub fn judge(found: Survey, terms: Terms, split: Shares) -> Judgment {
  spec mixer = found.mixer
  spec sieves = found.sieves

  require split.suits(found.mixer.count)
  spec shown = Recipe(mixer, sieves, split)
  spec is_accepted = fits(shown.curve, sieves)
    and if terms.order is some(order) { mix_fits(mixer, shown.tonnes(order), sieves) }
  claim never panics
  claim result.recipe == shown and is_leeway(result.leeway, mixer, sieves, split)
  claim result.largest_order == plant.largest_order(mixer, split)
  claim result.refusals == plant.refusals(mixer, terms.order, split)
  claim result.missed_mix == find_missed_mix(mixer, sieves, shown, terms.order)
  claim result.is_short
    == (fits(shown.curve, sieves) and not stands(terms.drift, mixer, sieves, split))

  // The customer can't reject a blend that has the tick, by its shares or by the tonnes shown.
  claim if result.outcome == :suitable { is_accepted }

  // Only the plant or the drift keeps the tick from such a blend.
  claim if is_accepted {
    (result.outcome == :suitable)
      == (can_be_made(mixer, terms.order, split) and not result.is_short)
  }

  recipe = Recipe(found.mixer, found.sieves, split)
  tried = found.trial_of(split)
  refusals = plant.refusals(found.mixer, terms.order, split)
  is_short = tried.is_short_of(terms.drift)
  missed_mix = find_missed_mix(found.mixer, found.sieves, recipe, terms.order)
  Judgment {
    outcome: worst(refusals.is_empty(), recipe.is_fit(), is_short, missed_mix is not none),
    recipe,
    leeway: tried.leeway,
    largest_order: plant.largest_order(found.mixer, split),
    refusals,
    is_short,
    missed_mix,
  }
}

table worst(is_makeable: Bool, is_fit: Bool, is_short: Bool, is_misloaded: Bool) -> Outcome {
  false | false | _     | _     => :unmakeable_missing
  false | true  | _     | _     => :unmakeable_fitting
  true  | false | _     | _     => :missing
  true  | true  | true  | _     => :short
  true  | true  | false | true  => :misloaded
  true  | true  | false | false => :suitable
}

// The loaded mix, if it misses a limit that the shares give no warning of.
fn find_missed_mix(mixer: Mixer, sieves: [Sieve], shown: Recipe, order: Tonnes?) -> LoadedMix? {
  proved require shown.split.suits(mixer.count) and mixer.sieve_count() == sieves.size
  proved require shown == Recipe(mixer, sieves, shown.split)
  claim never panics
  claim (result is not none)
    == (fits(shown.curve, sieves)
      and order is some(ordered)
      and not mix_fits(mixer, shown.tonnes(ordered), sieves))

  // Each miss that's reported is the tonnes' own, on the right side and of the right size.
  claim if result is some(mix) and order is some(ordered) {
    mix.curve.passing.size == sieves.size
      and mix.standings.size == sieves.size
      and every i, sieve in sieves {
        (parts, whole) = (mix.curve.passing[i], mix.curve.whole)
        (parts, whole) == fraction(mixer, shown.tonnes(ordered).map(it => it.units), i)
          and describes(mix.standings[i], sieve, parts, whole)
      }
  }

  tonnes = loads.divide(try order, shown.split)
  if not shown.is_fit() { return none }
  curve = mixer.mixture(tonnes[0].units, tonnes[1].units, tonnes[2].units)
  standings = band.standings(curve, sieves)
  if standings.all(it => it == :within) { none } else { LoadedMix { curve, standings } }
}
