// The search, which follows the worksheet, and the blend that the page shows.
import ./band { Sieve }
import ./blend { Mixer }
import ./desk
import ./outcome { Judgment, judge }
import ./plant { Impasse }
import ./recipe { Recipe }
import ./search { Survey, Terms }
import ./shares { Shares }
import ./units { Opening, Points }

// Why there's nothing to search.
pub type Obstacle = no_piles | no_limits | crossed(Opening)

// The survey reads only these two, so it isn't run again for a change such as a pile's name.
pub live mixer = desk.sheet.mixer()
live sieves = desk.sheet.sieves

pub live obstacle = find_obstacle(@mixer, @sieves)

pub live survey: Survey? = if @obstacle is none and @mixer is some(mixer) {
  search.survey(mixer, @sieves)
} else {
  none
}

pub live terms = Terms { order: desk.sheet.order, drift: desk.sheet.drift }
pub live best: Shares? = @survey?.best(@terms)?.split
pub live fitting = @survey?.fitting() else 0
pub live suitable = @survey?.suitable(@terms) else 0

// Whether the plant rules out any of the blends that fit.
pub live is_narrowed = @suitable != @fitting

pub live impasse: Impasse? = if @survey is some(survey) {
  plant.impasse(survey.mixer, @terms.order)
} else {
  none
}

// A blend that was picked by hand. It's shown only for the piles, the band and the drift that it
// was picked for. A pile's stock and shares are in the mixer.
data Pick { mixer: Mixer?, sieves: List<Sieve>, drift: Points, split: Shares }

var pick: Pick? = none

live is_outdated =
  @pick is some(own) and (own.mixer != @mixer or own.sieves != @sieves or own.drift != @terms.drift)

// A pick that has given way is gone for good, even if the worksheet is changed back.
task forget_pick {
  run while @is_outdated

  show_best()
}

pub live split: Shares? = match @pick {
  some(own) if not @is_outdated => own.split
  else => @best
}

pub live is_own = @split != @best

pub live judgment: Judgment? = if @survey is some(found) and @split is some(split) {
  judge(found, @terms, split)
} else {
  none
}

// The chart and the limits read only this, so they aren't drawn again for a change of order.
pub live shown: Recipe? = @judgment?.recipe

pub fn try_out(picked: Shares) {
  @pick = Pick { mixer: @mixer, sieves: @sieves, drift: @terms.drift, split: picked }
}

pub fn show_best() { @pick = none }

fn find_obstacle(piles: Mixer?, stack: [Sieve]) -> Obstacle? {
  if piles is none { return :no_piles }
  if not stack.any(it => it.has_limits()) { return :no_limits }
  crossed = try stack.first_where(it => it.is_crossed())
  :crossed(crossed.opening)
}
