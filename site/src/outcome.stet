// The worst that can be said of a blend, which decides whether it gets the green tick.
import ./band { Sieve, fits, meets }
import ./blend { Mixer }
import ./plant { can_be_made }
import ./recipe { Recipe }
import ./shares { Shares }
import ./units { Tenths, Tonnes }

pub type Outcome = suitable | short | unmakeable | missing

// Whether these tonnes of the piles, tipped together, are within every limit. The tonnes that pass
// and the tonnes in all have both been multiplied by the three samples' weights.
spec fn load_fits(mixer: Mixer, tonnes: [Tenths], sieves: [Sieve]) -> Bool {
  require mixer.sieve_count() == sieves.size

  (a, b, c) = (mixer.first.grading, mixer.second.grading, mixer.third.grading)
  of_a = tonnes.get(0)?.units else 0
  of_b = tonnes.get(1)?.units else 0
  of_c = tonnes.get(2)?.units else 0
  every i, sieve in sieves {
    meets(
      sieve,
      of_a * a.passing[i] * b.whole * c.whole
        + of_b * a.whole * b.passing[i] * c.whole
        + of_c * a.whole * b.whole * c.passing[i],
      (of_a + of_b + of_c) * a.whole * b.whole * c.whole,
    )
  }
}

pub fn judge(
  mixer: Mixer,
  sieves: [Sieve],
  split: Shares,
  order: Tonnes?,
  is_short: Bool,
) -> Outcome {
  require split.suits(mixer.count) and mixer.sieve_count() == sieves.size
  spec shown = Recipe(mixer, sieves, split)
  spec is_accepted = fits(shown.curve, sieves)
    and if order is some(ordered) { load_fits(mixer, shown.tonnes(ordered), sieves) }

  // The customer can't reject a blend that has the tick, by its shares or by the tonnes shown.
  claim if result == :suitable { is_accepted }

  // Only the plant or the drift keeps the tick from such a blend.
  claim if is_accepted {
    (result == :suitable) == (can_be_made(mixer, order, split) and not is_short)
  }

  if not plant.can_make(mixer, order, split) { return :unmakeable }
  if not Recipe(mixer, sieves, split).is_fit() { return :missing }
  if is_short { :short } else { :suitable }
}
