// A plain model of a whole job, which weighs out a real batch of each blend and sieves it. It's
// written from README.md, and shares no arithmetic with the code that it checks.
import ./units { Grams, Hundredths, Opening, Percent, Points, Tenths }
import ./worksheet { Worksheet }

// There are few prices, so that ties are common.
type Cents = Int where 1000 <= it <= 1003
type Caught = Int where 0 <= it <= 40
type Fines = Int where 1 <= it <= 40

// What went missing, as a percentage of what came back. Both ends are within an allowance of 10%.
type Spill = Int where -9 <= it <= 11
type PerMille = Int where 0 <= it <= 1000

const openings: List<Opening> = [19, 9.5, 4.75, 0.6]

pub data Heap { price: Cents, caught: [Caught; 4], pan: Fines, spill: Spill }

pub data Limits { low: PerMille?, high: PerMille? } where (low else 0) <= (high else 1000)

pub type Heaps = List<Heap> where 1 <= it.size <= 3
pub type Band = List<Limits> where 1 <= it.size <= 4

pub data Job { heaps: Heaps, band: Band }

// `surplus` is how many of its `grams` too many passed each sieve, and is negative where too few
// did. `price` is in cents, for a hundred tonnes.
pub data Batch { shares: List<Int>, grams: Int, price: Int, surplus: List<Int>, from_middle: Int }

pub fn Batch.missed(self) -> Int { @surplus.sum(grams => grams.abs()) }

// The lowest is the best.
pub fn Batch.rank(self) -> (Int, Int, Int) { (@missed(), @price, @from_middle) }

// What this many sieves caught, from the top of the stack.
fn Heap.held(self, sieves: Size) -> Int { @caught[..sieves].sum(grams => Int(grams)) }

fn Job.recovered(self, heap: Heap) -> Int { heap.held(@band.size) + heap.pan }

fn Job.start(self, heap: Heap) -> Int { @recovered(heap) + @recovered(heap) * heap.spill / 100 }

// The weight that a sample's percentages are out of.
fn Job.whole(self, heap: Heap) -> Int {
  if heap.spill < 0 { @recovered(heap) } else { @start(heap) }
}

// A scoop is large enough for every amount in it to be whole.
fn Job.scoop_grams(self) -> Int {
  var grams = 2000
  for heap in @heaps { grams *= @whole(heap) }
  grams
}

// There's a scoop for each point of a share, or for each tenth of a tonne that's loaded.
pub fn Job.batch(self, shares: [Int]) -> Batch {
  scoop = @scoop_grams()
  grams = scoop * shares.sum()
  var made = Batch { shares, grams, price: 0, surplus: [], from_middle: 0 }
  for i, heap in @heaps { made.price += shares[i] * heap.price }
  for row, limits in @band {
    var passed = 0
    for i, heap in @heaps {
      samples = scoop * shares[i] / @whole(heap)
      passed += samples * (@whole(heap) - heap.held(row + 1))
    }

    least = grams / 1000 * (limits.low else 0)
    most = grams / 1000 * (limits.high else 1000)
    made.surplus.push(passed - passed.clamp(least, most))
    if limits.low is not none or limits.high is not none {
      made.from_middle += (passed - (least + most) / 2).abs()
    }
  }

  made
}

pub fn Job.batches(self) -> List<Batch> {
  var all = List<Batch>()
  for a in 0..=100 {
    for b in 0..=100 - a {
      shares = [a, b, 100 - a - b]
      if shares[..@heaps.size].sum() == 100 { all.push(@batch(shares[..@heaps.size])) }
    }
  }

  all
}

pub type Margin = Int where 1 <= it <= 50

// The same heaps, with a narrow band around an even blend of them. In a drawn band, the blends that
// fit are usually none or so many that one has a leeway of 10.
pub fn Job.narrowed(self, margin: Margin) -> Job {
  var band = List<Limits>()
  for row in 0..@band.size {
    even = @heaps.sum(heap => 1000 - 1000 * heap.held(row + 1) / @whole(heap)) / @heaps.size
    band.push(Limits { low: max(0, even - margin), high: min(1000, even + margin) })
  }

  Job { ..self, band }
}

// Types the job in. The first pile is free, and mustn't be used: it's unticked if three others
// are, and otherwise it's ticked but spilled.
pub fn Job.worksheet(self) -> Worksheet {
  var sheet = Worksheet(openings[0])
  sheet.allowance = 10
  for row, limits in @band {
    sheet.add_sieve(openings[row])
    sheet.set_limits(openings[row], limits.low.map(percent), limits.high.map(percent))
  }

  @type_in(edit sheet, @heaps[0])
  sheet.set_price(1, 0)
  if @heaps.size == 3 { sheet.choose(1, false) } else { sheet.weigh(1, :start, 1000) }
  for heap in @heaps { @type_in(edit sheet, heap) }
  sheet
}

fn percent(limit: PerMille) -> Percent { Tenths.units(limit) }

fn Job.type_in(self, edit sheet: Worksheet, heap: Heap) {
  sheet.add_pile()
  id = sheet.piles.size
  sheet.set_price(id, Hundredths.units(heap.price))
  sheet.weigh(id, :start, Grams(@start(heap)))
  for row in 0..@band.size {
    sheet.weigh(id, :sieve(openings[row]), Grams(heap.caught[row]))
  }

  sheet.weigh(id, :pan, Grams(heap.pan))
}

// These are in tenths of a tonne, and close enough to each other for a stock to matter.
type InStock = Int where 0 <= it <= 200
type OnOrder = Int where 1 <= it <= 250

type Least = Int where 0 <= it <= 55
type Most = Int where 20 <= it <= 100

pub data Bin { stock: InStock?, least: Least?, most: Most? }

// What a job's heaps are fed from.
pub data Plant { bins: [Bin; 3], order: OnOrder?, drift: Points }

pub fn Plant.can_make(self, shares: [Int]) -> Bool {
  for i, share in shares {
    bin = @bins[i]
    if share < (bin.least else 0) or share > (bin.most else 100) { return false }
    if bin.stock is some(stock) and @order is some(order) and order * share > stock * 100 {
      return false
    }
  }

  true
}

// A batch's leeway, found by feeding every blend that's one more point off until one fails.
// `fits[a][b]` is for the blend that has a of the first heap and b of the second.
fn leeway_of(batch: Batch, fits: [List<Bool>]) -> Int? {
  if batch.missed() > 0 { return none }
  [a, b, c] = [0, 1, 2].map(i => batch.shares.get(i) else 0) else panic("there are three")
  for points in 1..=10 {
    for new_a in max(0, a - points)..=a + points {
      for new_b in max(0, b - points)..=b + points {
        new_c = 100 - new_a - new_b
        if new_c < 0 or (new_c - c).abs() > points { continue }
        if (a == 0 and new_a > 0) or (b == 0 and new_b > 0) or (c == 0 and new_c > 0) { continue }
        if not fits[new_a][new_b] { return points - 1 }
      }
    }
  }

  10
}

pub data Run { batch: Batch, leeway: Int? }

// The batches that the plant can make.
pub fn Plant.runs(self, batches: [Batch]) -> List<Run> {
  var fits = List.filled(101, List.filled(101, false))
  for it in batches {
    fits[it.shares[0]][it.shares.get(1) else 0] = it.missed() == 0
  }

  batches
    .filter(it => @can_make(it.shares))
    .map(batch => Run { batch, leeway: leeway_of(batch, fits) })
}

pub fn Plant.standing(self, runs: [Run]) -> List<Run> {
  runs.filter(it => it.leeway is some(points) and points >= @drift)
}

// The runs that may be proposed. There's more than one only if they tie in every way.
pub fn Plant.winners(self, runs: [Run]) -> List<Run> {
  var finalists = @standing(runs)
  if finalists.is_empty() {
    // When none of them fits, none has a leeway, and they all stay in.
    most = runs.filter_map(it => it.leeway).max()
    finalists = runs.filter(it => it.leeway == most)
  }

  lowest = finalists.map(it => it.batch.rank()).min()
  finalists.filter(it => it.batch.rank() == lowest)
}

// Types the plant in too. The pile that mustn't be used gets a least that would spoil any blend.
pub fn Plant.worksheet(self, job: Job) -> Worksheet {
  var sheet = job.worksheet()
  sheet.drift = @drift
  if @order is some(order) { sheet.order = Tenths.units(order) }
  sheet.set_least(1, 100)
  for i, bin in @bins[..job.heaps.size] {
    if bin.stock is some(stock) { sheet.set_stock(i + 2, Tenths.units(stock)) }
    if bin.least is some(least) { sheet.set_least(i + 2, least) }
    if bin.most is some(most) { sheet.set_most(i + 2, most) }
  }

  sheet
}
