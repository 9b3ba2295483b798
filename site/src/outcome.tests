import ./fixtures { ingredient }
import ./model { Job, Margin }

type SmallOrder = Int where 1 <= it <= 60

test "the cheapest blend gets the tick just when the model's mix of its tonnes fits" (
  drawn: Job,
  margin: Margin,
  tenths: SmallOrder,
) {
  set_time_limit(120s)
  (job, order) = (drawn.narrowed(margin), Tenths.units(tenths))
  sheet = job.worksheet()
  mixer = sheet.mixer() else panic("a job has a sound pile")
  surveyed = search.survey(mixer, sheet.sieves)
  best = surveyed.best(Terms { order }) else panic("nothing restricts it")
  loaded = job.batch(Recipe(mixer, sheet.sieves, best.split).tonnes(order).map(it => it.units))

  found = judge(surveyed, Terms { order }, best.split).outcome
  if not best.is_fit() {
    expect found == :missing
  } else if loaded.missed() > 0 {
    expect found == :misloaded
  } else {
    expect found == :suitable
  }
}

test "the largest order of the heaviest samples is judged exactly" {
  coarse = ingredient(1, [1_000_000], 0)
  mixer = Mixer([ingredient(1, [0], 1_000_000), coarse, coarse])
  found = search.survey(mixer, [Sieve { opening: 4.75, low: 26, high: 26 }])
  expect judge(found, Terms { order: 1_000_000 }, Shares(35, 39)).outcome == :suitable
  expect judge(found, Terms { order: 999_999.9 }, Shares(35, 39)).outcome == :misloaded
}
