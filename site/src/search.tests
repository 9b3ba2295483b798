import ./fixtures { ingredient }
import ./model { Job, Margin, Plant }
import ./pile { Ingredient }
import ./units { Grams, Percent, Price }

// These pass 10% and 90% of the one sieve.
fn stone_and_sand(stone_price: Price, sand_price: Price) -> Mixer {
  Mixer([ingredient(stone_price, [90], 10), ingredient(sand_price, [10], 90)])
}

fn proposed(found: Survey) -> Trial { found.best(Terms {}) else panic("nothing is restricted") }

fn between(low: Percent, high: Percent) -> List<Sieve> { [Sieve { opening: 4.75, low, high }] }

test "the cheapest blend has as much of the cheaper pile as the band allows" {
  found = survey(stone_and_sand(20, 10), between(30, 50))
  expect proposed(found).split == Shares(50, 0) and proposed(found).cost == 15
  expect found.fitting() == 26
  expect proposed(survey(stone_and_sand(10, 20), between(30, 50))).split == Shares(25, 0)
}

test "at equal prices, the blend is in the middle of the band" {
  expect proposed(survey(stone_and_sand(10, 10), between(30, 54))).split == Shares(40, 0)
}

test "a band that falls between two whole percentages isn't met" {
  // 25% of sand passes 30.0%, and 26% passes 30.8%.
  best = proposed(survey(stone_and_sand(20, 10), between(30.1, 30.5)))
  expect not best.is_fit() and best.split == Shares(25, 0)
}

test "a tie between the closest blends goes to the cheaper" {
  // 25% of sand is 0.3 under, and 26% is 0.3 over.
  expect proposed(survey(stone_and_sand(20, 10), between(30.3, 30.5))).split == Shares(26, 0)
  expect proposed(survey(stone_and_sand(10, 20), between(30.3, 30.5))).split == Shares(25, 0)
}

test "a pile that doesn't help gets no share" {
  mixer = Mixer([ingredient(99, [50], 50), ingredient(20, [90], 10), ingredient(10, [10], 90)])
  expect proposed(survey(mixer, between(30, 50))).split == Shares(50, 50)
}

type Small = Int where 1 <= it <= 40
data Drawn { price: Small, coarse: Small, fine: Small, pan: Small }

fn Drawn.total(self) -> Int { @coarse + @fine + @pan }

fn Drawn.tested(self) -> Ingredient {
  ingredient(Price(@price), [Grams(@coarse), Grams(@fine)], Grams(@pan))
}

// The model weighs out a real batch, large enough for every amount to be whole, and sieves that.
fn batch_fits(piles: [Drawn], percents: [Int], low: Int, high: Int) -> Bool {
  batch = 100 * piles[0].total() * piles[1].total() * piles[2].total()
  var fine = 0, pan = 0
  for i, it in piles {
    samples = batch / 100 * percents[i] / it.total()
    fine += samples * it.fine
    pan += samples * it.pan
  }

  (fine + pan) * 100 >= low * batch and pan * 100 <= high * batch
}

test "the search agrees with sieving every batch" (piles: [Drawn; 3], above: Small, high: Small) {
  set_time_limit(120s)
  low = 45 + above
  var costs = List<Int>()
  for a in 0..=100 {
    for b in 0..=100 - a {
      if batch_fits(piles, [a, b, 100 - a - b], low, high) {
        costs.push(a * piles[0].price + b * piles[1].price + (100 - a - b) * piles[2].price)
      }
    }
  }

  sieves = [Sieve { opening: 9.5, low: Percent(low) }, Sieve { opening: 1, high: Percent(high) }]
  found = survey(Mixer(piles.map(it => it.tested())), sieves)
  expect found.trials.count(it => it.is_fit()) == costs.size
  expect proposed(found).is_fit() == not costs.is_empty()
  if costs.min() is some(least) { expect proposed(found).cost.units == least * 100 }
}

test "each trial, and the choice among them, agree with the model" (job: Job) {
  set_time_limit(120s)
  sheet = job.worksheet()
  mixer = sheet.mixer() else panic("a job has a sound pile")
  expect mixer.count == job.heaps.size

  (found, batches) = (survey(mixer, sheet.sieves), job.batches())
  expect found.trials.size == batches.size
  expect found.fitting() == batches.count(it => it.missed() == 0)

  whole = mixer.grading(proposed(found).split).whole
  for it in found.trials {
    batch = job.batch(it.split.listed()[..job.heaps.size])
    expect it.cost.units == batch.price
    expect it.miss * batch.grams == whole * batch.missed() * 1000
  }

  // With an expect for each case, `stet test` says so if the drawn jobs never reach one of them.
  chosen = job.batch(proposed(found).split.listed()[..job.heaps.size])
  if proposed(found).is_fit() {
    expect chosen.rank() == batches.filter(it => it.missed() == 0).map(it => it.rank()).min()
  } else {
    expect chosen.rank() == batches.map(it => it.rank()).min()
  }
}

test "with no stocks, shares or drift, the plant plays no part, even in a full tie" (job: Job) {
  set_time_limit(120s)
  sheet = job.worksheet()
  found = survey(sheet.mixer() else panic("a job has a sound pile"), sheet.sieves)
  expect found.best(Terms { order: 250 })
    == found.trials.min_by(it => (it.miss, it.cost.units, it.off_center))
  expect found.suitable(Terms { order: 250 }) == found.fitting()
}

test "each leeway, and the choice for a plant, agree with the model" (
  drawn: Job,
  margin: Margin,
  works: Plant,
) {
  set_time_limit(120s)
  job = each(drawn, drawn.narrowed(margin))
  sheet = works.worksheet(job)
  mixer = sheet.mixer() else panic("a job has a sound pile")
  (found, runs) = (survey(mixer, sheet.sieves), works.runs(job.batches()))
  terms = Terms { order: sheet.order, drift: sheet.drift }

  leeways = Map.of(runs, it => (it.batch.shares, it.leeway))
  for it in found.trials {
    modeled = leeways.get(it.split.listed()[..mixer.count])
    expect can_make(mixer, terms.order, it.split) == (modeled is not none)
    if modeled is some(leeway) { expect it.leeway.map(points => Int(points)) == leeway }
  }

  expect found.suitable(terms) == works.standing(runs).size
  expect (plant.impasse(mixer, terms.order) is none) == not runs.is_empty()

  // Here too, each of the search's four cases has an expect of its own.
  chosen = found.best(terms)?.split
  is_winner = chosen is some(split)
    and works.winners(runs).any(it => it.batch.shares == split.listed()[..mixer.count])
  if not works.standing(runs).is_empty() {
    expect is_winner
  } else if runs.any(it => it.leeway is not none) {
    expect is_winner
  } else if not runs.is_empty() {
    expect is_winner
  } else {
    expect chosen is none
  }
}
