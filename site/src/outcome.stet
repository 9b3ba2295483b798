// The worst that can be said of a blend, which decides whether it gets the green tick.
import ./band { Sieve, Standing, describes, fits, meets }
import ./blend { Mixer, fraction }
import ./grading { Grading }
import ./loads
import ./plant { can_be_made }
import ./recipe { Recipe }
import ./shares { Shares }
import ./units { Tenths, Tonnes }

// A blend is `misloaded` if its shares fit, but its rounded tonnes don't.
pub type Outcome = suitable | misloaded | short | unmakeable | missing

// Whether these tonnes of the piles, tipped together, are within every limit.
spec fn mix_fits(mixer: Mixer, tonnes: [Tenths], sieves: [Sieve]) -> Bool {
  require mixer.sieve_count() == sieves.size

  every i, sieve in sieves {
    (parts, whole) = fraction(mixer, tonnes.map(it => it.units), i)
    meets(sieve, parts, whole)
  }
}

// The exact mix of a blend's rounded tonnes, and how it stands at each sieve.
pub data LoadedMix { curve: Grading, standings: List<Standing> }

// The loaded mix, if it misses a limit that the shares give no warning of.
pub fn find_missed_mix(mixer: Mixer, sieves: [Sieve], split: Shares, order: Tonnes?) -> LoadedMix? {
  require split.suits(mixer.count) and mixer.sieve_count() == sieves.size
  spec shown = Recipe(mixer, sieves, split)
  claim never panics
  claim (result is not none)
    == (fits(shown.curve, sieves)
      and order is some(ordered)
      and not mix_fits(mixer, shown.tonnes(ordered), sieves))

  // Each miss that's reported is the tonnes' own, on the right side and of the right size.
  claim if result is some(mix) and order is some(ordered) {
    mix.curve.passing.size == sieves.size
      and mix.standings.size == sieves.size
      and every i, sieve in sieves {
        (parts, whole) = (mix.curve.passing[i], mix.curve.whole)
        (parts, whole) == fraction(mixer, shown.tonnes(ordered).map(it => it.units), i)
          and describes(mix.standings[i], sieve, parts, whole)
      }
  }

  tonnes = loads.divide(try order, split)
  if not Recipe(mixer, sieves, split).is_fit() { return none }
  curve = mixer.mixture(tonnes[0].units, tonnes[1].units, tonnes[2].units)
  standings = band.standings(curve, sieves)
  if standings.all(it => it == :within) { none } else { LoadedMix { curve, standings } }
}

pub fn judge(
  mixer: Mixer,
  sieves: [Sieve],
  split: Shares,
  order: Tonnes?,
  is_short: Bool,
) -> Outcome {
  require split.suits(mixer.count) and mixer.sieve_count() == sieves.size
  spec shown = Recipe(mixer, sieves, split)
  spec is_accepted = fits(shown.curve, sieves)
    and if order is some(ordered) { mix_fits(mixer, shown.tonnes(ordered), sieves) }

  // The customer can't reject a blend that has the tick, by its shares or by the tonnes shown.
  claim if result == :suitable { is_accepted }

  // Only the plant or the drift keeps the tick from such a blend.
  claim if is_accepted {
    (result == :suitable) == (can_be_made(mixer, order, split) and not is_short)
  }

  if not plant.can_make(mixer, order, split) { return :unmakeable }
  if not Recipe(mixer, sieves, split).is_fit() { return :missing }
  if is_short { return :short }
  if find_missed_mix(mixer, sieves, split, order) is none { :suitable } else { :misloaded }
}
