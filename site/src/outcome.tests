import ./fixtures { ingredient }
import ./model { Job, Margin }
import ./search { Terms }

type SmallOrder = Int where 1 <= it <= 60

test "the cheapest blend gets the tick just when the model's mix of its tonnes fits" (
  drawn: Job,
  margin: Margin,
  tenths: SmallOrder,
) {
  set_time_limit(120s)
  (job, order) = (drawn.narrowed(margin), Tenths.units(tenths))
  sheet = job.worksheet()
  mixer = sheet.mixer() else panic("a job has a sound pile")
  best = search.survey(mixer, sheet.sieves).best(Terms { order }) else panic("nothing restricts it")
  loaded = job.batch(Recipe(mixer, sheet.sieves, best.split).tonnes(order).map(it => it.units))

  found = judge(mixer, sheet.sieves, best.split, order, false)
  if not best.is_fit() {
    expect found == :missing
  } else if loaded.missed() > 0 {
    expect found == :misloaded
  } else {
    expect found == :suitable
  }
}

test "the largest order of the heaviest samples is judged exactly" {
  coarse = ingredient(1, [1_000_000], 0)
  mixer = Mixer([ingredient(1, [0], 1_000_000), coarse, coarse])
  sieves: List<Sieve> = [Sieve { opening: 4.75, low: 26, high: 26 }]
  expect judge(mixer, sieves, Shares(35, 39), 1_000_000, false) == :suitable
  expect judge(mixer, sieves, Shares(35, 39), 999_999.9, false) == :misloaded
}
