// The search, which follows the worksheet, and the blend that the page shows.
import ./band { Sieve }
import ./blend { Mixer }
import ./desk
import ./recipe { Recipe }
import ./search { Survey }
import ./units { Opening }

// Why there's nothing to search.
pub type Obstacle = no_piles | no_limits | crossed(Opening)

// The search reads only these two, so it isn't run again for a change such as a pile's name.
pub live mixer = desk.sheet.mixer()
live sieves = desk.sheet.sieves

pub live obstacle = find_obstacle(@mixer, @sieves)

pub live survey: Survey? = if @obstacle is none and @mixer is some(mixer) {
  search.survey(mixer, @sieves)
} else {
  none
}

pub live shown: Recipe? = if @mixer is some(mixer) and @survey is some(survey) {
  Recipe(mixer, @sieves, survey.best.split)
} else {
  none
}

fn find_obstacle(piles: Mixer?, stack: [Sieve]) -> Obstacle? {
  if piles is none { return :no_piles }
  if not stack.any(it => it.has_limits()) { return :no_limits }
  crossed = try stack.first_where(it => it.is_crossed())
  :crossed(crossed.opening)
}
