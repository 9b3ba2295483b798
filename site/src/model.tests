// A plain model of a whole job, which weighs out a real batch of each blend and sieves it. It's
// written from README.md, and shares no arithmetic with the code that it checks.
import ./units { Grams, Hundredths, Opening, Percent, Tenths }
import ./worksheet { Worksheet }

// There are few prices, so that ties are common.
type Cents = Int where 1000 <= it <= 1003
type Caught = Int where 0 <= it <= 40
type Fines = Int where 1 <= it <= 40

// What went missing, as a percentage of what came back. Both ends are within an allowance of 10%.
type Spill = Int where -9 <= it <= 11
type PerMille = Int where 0 <= it <= 1000

const openings: List<Opening> = [19, 9.5, 4.75, 0.6]

pub data Heap { price: Cents, caught: [Caught; 4], pan: Fines, spill: Spill }

pub data Limits { low: PerMille?, high: PerMille? } where (low else 0) <= (high else 1000)

pub type Heaps = List<Heap> where 1 <= it.size <= 3
pub type Band = List<Limits> where 1 <= it.size <= 4

pub data Job { heaps: Heaps, band: Band }

// `surplus` is how many grams too many passed each sieve, and is negative where too few did.
// `price` is in cents, for a hundred tonnes.
pub data Batch { shares: List<Int>, price: Int, surplus: List<Int>, from_middle: Int }

pub fn Batch.missed(self) -> Int { @surplus.sum(grams => grams.abs()) }

// The lowest is the best.
pub fn Batch.rank(self) -> (Int, Int, Int) { (@missed(), @price, @from_middle) }

// What this many sieves caught, from the top of the stack.
fn Heap.held(self, sieves: Size) -> Int { @caught[..sieves].sum(grams => Int(grams)) }

fn Job.recovered(self, heap: Heap) -> Int { heap.held(@band.size) + heap.pan }

fn Job.start(self, heap: Heap) -> Int { @recovered(heap) + @recovered(heap) * heap.spill / 100 }

// The weight that a sample's percentages are out of.
fn Job.whole(self, heap: Heap) -> Int {
  if heap.spill < 0 { @recovered(heap) } else { @start(heap) }
}

// A batch is large enough for every amount in it to be whole.
pub fn Job.batch_grams(self) -> Int {
  var grams = 2000
  for heap in @heaps { grams *= @whole(heap) }
  grams
}

pub fn Job.batch(self, shares: [Int]) -> Batch {
  grams = @batch_grams()
  var made = Batch { shares, price: 0, surplus: [], from_middle: 0 }
  for i, heap in @heaps { made.price += shares[i] * heap.price }
  for row, limits in @band {
    var passed = 0
    for i, heap in @heaps {
      samples = grams / 100 * shares[i] / @whole(heap)
      passed += samples * (@whole(heap) - heap.held(row + 1))
    }

    least = grams / 1000 * (limits.low else 0)
    most = grams / 1000 * (limits.high else 1000)
    made.surplus.push(passed - passed.clamp(least, most))
    if limits.low is not none or limits.high is not none {
      made.from_middle += (passed - (least + most) / 2).abs()
    }
  }

  made
}

pub fn Job.batches(self) -> List<Batch> {
  var all = List<Batch>()
  for a in 0..=100 {
    for b in 0..=100 - a {
      shares = [a, b, 100 - a - b]
      if shares[..@heaps.size].sum() == 100 { all.push(@batch(shares[..@heaps.size])) }
    }
  }

  all
}

// Types the job in. The first pile is free, and mustn't be used: it's unticked if three others
// are, and otherwise it's ticked but spilled.
pub fn Job.worksheet(self) -> Worksheet {
  var sheet = Worksheet(openings[0])
  sheet.allowance = 10
  for row, limits in @band {
    sheet.add_sieve(openings[row])
    sheet.set_limits(openings[row], limits.low.map(percent), limits.high.map(percent))
  }

  @type_in(edit sheet, @heaps[0])
  sheet.set_price(1, 0)
  if @heaps.size == 3 { sheet.choose(1, false) } else { sheet.weigh(1, :start, 1000) }
  for heap in @heaps { @type_in(edit sheet, heap) }
  sheet
}

fn percent(limit: PerMille) -> Percent { Tenths.units(limit) }

fn Job.type_in(self, edit sheet: Worksheet, heap: Heap) {
  sheet.add_pile()
  id = sheet.piles.size
  sheet.set_price(id, Hundredths.units(heap.price))
  sheet.weigh(id, :start, Grams(@start(heap)))
  for row in 0..@band.size {
    sheet.weigh(id, :sieve(openings[row]), Grams(heap.caught[row]))
  }

  sheet.weigh(id, :pan, Grams(heap.pan))
}
