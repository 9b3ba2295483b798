// The search, which follows the worksheet, and the blend that the page shows.
import ./band { Sieve }
import ./blend { Mixer }
import ./desk
import ./outcome { LoadedMix, Outcome, judge, find_missed_mix }
import ./plant { Impasse, Refusal }
import ./recipe { Recipe }
import ./search { Survey, Terms }
import ./shares { Shares }
import ./units { Opening, Points, Tenths }

// Why there's nothing to search.
pub type Obstacle = no_piles | no_limits | crossed(Opening)

// The survey reads only these two, so it isn't run again for a change such as a pile's name.
pub live mixer = desk.sheet.mixer()
live sieves = desk.sheet.sieves

pub live obstacle = find_obstacle(@mixer, @sieves)

pub live survey: Survey? = if @obstacle is none and @mixer is some(mixer) {
  search.survey(mixer, @sieves)
} else {
  none
}

pub live terms = Terms { order: desk.sheet.order, drift: desk.sheet.drift }
pub live best: Shares? = @survey?.best(@terms)?.split
pub live fitting = @survey?.fitting() else 0
pub live suitable = @survey?.suitable(@terms) else 0

// Whether the plant rules out any of the blends that fit.
pub live is_narrowed = @suitable != @fitting

pub live impasse: Impasse? = if @survey is some(survey) {
  plant.impasse(survey.mixer, @terms.order)
} else {
  none
}

// A blend that was picked by hand. It's shown only for the piles, the band and the drift that it
// was picked for. A pile's stock and shares are in the mixer.
data Pick { mixer: Mixer?, sieves: List<Sieve>, drift: Points, split: Shares }

var pick: Pick? = none

live is_outdated =
  @pick is some(own) and (own.mixer != @mixer or own.sieves != @sieves or own.drift != @terms.drift)

// A pick that has given way is gone for good, even if the worksheet is changed back.
task forget_pick {
  run while @is_outdated

  show_best()
}

pub live split: Shares? = match @pick {
  some(own) if not @is_outdated => own.split
  else => @best
}

pub live is_own = @split != @best

pub live shown: Recipe? = if @mixer is some(mixer) and @split is some(split) {
  Recipe(mixer, @sieves, split)
} else {
  none
}

pub live leeway: Points? = if @split is some(split) { @survey?.leeway(split) } else { none }

pub live is_short = @leeway is some(points) and points < @terms.drift

pub live refusals: List<Refusal> = if @mixer is some(mixer) and @split is some(split) {
  plant.refusals(mixer, @terms.order, split)
} else {
  []
}

pub live missed_mix: LoadedMix? = if @mixer is some(mixer) and @split is some(split) {
  find_missed_mix(mixer, @sieves, split, @terms.order)
} else {
  none
}

pub live outcome: Outcome = if @mixer is some(mixer) and @split is some(split) {
  judge(mixer, @sieves, split, @terms.order, @is_short)
} else {
  :unmakeable
}

pub live largest_order: Tenths? = if @mixer is some(mixer) and @split is some(split) {
  plant.largest_order(mixer, split)
} else {
  none
}

pub fn try_out(picked: Shares) {
  @pick = Pick { mixer: @mixer, sieves: @sieves, drift: @terms.drift, split: picked }
}

pub fn show_best() { @pick = none }

fn find_obstacle(piles: Mixer?, stack: [Sieve]) -> Obstacle? {
  if piles is none { return :no_piles }
  if not stack.any(it => it.has_limits()) { return :no_limits }
  crossed = try stack.first_where(it => it.is_crossed())
  :crossed(crossed.opening)
}
