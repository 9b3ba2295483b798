// Compares the verdict that the page shows with model.tests, on drawn jobs.
import test_tabs { BrowserTab, css, open_tab }
import ./driving { answer, has_tick, mix_misses, store, tonnes }
import ./model { Batch, Job, Plant }
import ./units { Tenths }

with test_tabs

fn two_places(hundredths: Int) -> Text { "{hundredths / 100}.{(hundredths % 100).zero_pad(2)}" }

fn expected_misses(job: Job, batch: Batch) -> List<Text> {
  var lines = List<Text>()
  for row, grams in batch.surplus {
    if grams == 0 { continue }
    gap = (grams.abs() * 10_000 + batch.grams / 2) / batch.grams
    by = if gap == 0 { "<0.01" } else { two_places(gap) }
    side = if grams < 0 { "under" } else { "over" }
    limit = if grams < 0 { job.band[row].low else 0 } else { job.band[row].high else 1000 }
    percent = if limit % 10 == 0 { "{limit / 10}" } else { "{limit / 10}.{limit % 10}" }
    lines.push("{["19", "9.5", "4.75", "0.6"][row]} mm: {by} {side} {percent}%")
  }

  lines
}

fn shown_shares(tab: BrowserTab) -> List<Int> {
  tab.texts(css(".portion strong")).filter_map(it => it.replace("%", "").to_int())
}

fn expect_verdict_for_plant(tab: BrowserTab, job: Job, works: Plant, batches: [Batch]) {
  (runs, shares) = (works.runs(batches), shown_shares(tab))
  (fitting, standing) = (batches.count(it => it.missed() == 0), works.standing(runs).size)
  expect tab.texts(css(".second-count span")).join("")
    == if standing == fitting { "" } else { standing.with_commas() }
  if runs.is_empty() {
    expect answer(tab) == "No blend can be made" and not has_tick(tab)
    return
  }

  chosen = works.winners(runs).first_where(it => it.batch.shares == shares)
    else panic("the page's blend isn't one that the model would propose")
  expect tab.texts(css(".leeway b")).join("").cut(' ').0.to_int() == chosen.leeway

  tenths = tonnes(tab).map(it => Tenths.read(it.replace(" t", ""))?.units else panic("{it}"))
  expect_tonnes_fill_order(tenths, works, shares)
  var missed = List<Text>()
  if chosen.batch.missed() == 0 and works.order is not none {
    missed = expected_misses(job, job.batch(tenths))
  }

  expect mix_misses(tab) == missed and has_tick(tab) == (standing > 0 and missed.is_empty())
}

fn expect_tonnes_fill_order(tenths: [Int], works: Plant, shares: [Int]) {
  expect tenths.sum() == (works.order else 0)
  ordered = works.order else return
  for i, share in shares {
    expect (100 * tenths[i] - share * ordered).abs() < 100
    if works.bins[i].stock is some(stock) { expect tenths[i] <= stock }
  }
}

test "the page's verdict on a drawn job is the model's, and then for a plant" (
  job: Job,
  works: Plant,
) {
  set_time_limit(120s)
  tab = open_tab("/")
  store(tab, job.worksheet())
  if job.band.all(it => it.low is none and it.high is none) {
    expect answer(tab) == "No blend yet"
    return
  }

  expect tab.texts(css(".portion .title")) == List.filled_by(job.heaps.size, i => "Pile {i + 2}")
  shares = shown_shares(tab)
  (chosen, batches) = (job.batch(shares), job.batches())
  expect shares.sum() == 100 and chosen.rank() == batches.map(it => it.rank()).min()
  expect tab.texts(css(".cost strong")) == [two_places((chosen.price + 50) / 100)]
  expect tab.texts(css(".misses li")) == expected_misses(job, chosen)

  fitting = batches.count(it => it.missed() == 0)
  expect tab.is_visible("Blends that fit: {fitting.with_commas()} of {batches.size.with_commas()}")
  if fitting > 0 {
    expect tab.texts(css(".verdict h2")) == ["Cheapest blend that fits"]
  } else {
    expect tab.texts(css(".verdict h2")) == ["Nothing fits. This comes closest"]
  }

  store(tab, works.worksheet(job))
  expect_verdict_for_plant(tab, job, works, batches)
}
