import ./search { Terms }
import ./starters { example }
import ./units { Thousandths }

fn Worksheet.blended_ids(self) -> List<Int> { @ingredients().map(it => it.pile_id) }

test "a fourth pile can't be chosen" {
  var sheet = example()
  sheet.choose(4, true)
  expect sheet.blended_ids() == [1, 2, 3]
}

test "a chosen pile that lost too much is kept out until the allowance covers it" {
  var sheet = example()
  sheet.choose(2, false)
  sheet.choose(5, true)
  expect sheet.blended_ids() == [1, 3]

  // It lost 62 g of 5,000.
  sheet.allowance = 1.23
  expect sheet.blended_ids() == [1, 3]
  sheet.allowance = 1.24
  expect sheet.blended_ids() == [1, 3, 5]
}

test "a new sieve goes in by its size, once, and has to be weighed" {
  var sheet = example()
  sheet.add_sieve(16)
  sheet.add_sieve(16)
  expect sheet.row_of(16) == 3 and sheet.sieves.size == 13
  expect sheet.blended_ids().is_empty()
  sheet.weigh(3, :sieve(16), 0)
  expect sheet.blended_ids() == [3]
  sheet.remove_sieve(16)
  expect sheet == example()
}

test "removing a sieve changes nothing that passes the others" {
  row = each(0..12)
  before = example()
  var after = example()
  after.clear_limits()
  after.remove_sieve(before.sieves[row].opening)
  for column, it in before.piles {
    var expected = it.grading()?.passing else panic("the example is fully weighed")
    _ = expected.remove(row)
    expect after.piles[column].grading()?.passing == expected
  }
}

// Takes a sieve out from over another sieve, or the pan, and gives the weight that's there.
fn after_fall(fallen: Grams?, below: Grams?, place: Place) -> Grams? {
  var sheet = Worksheet(20)
  sheet.add_sieve(10)
  if place is :sieve(opening) { sheet.add_sieve(opening) }
  sheet.add_pile()
  sheet.weigh(1, :sieve(10), fallen)
  sheet.weigh(1, place, below)
  sheet.remove_sieve(10)
  weights = sheet.piles[0].sample
  if place == :pan { weights.pan } else { weights.caught[1] }
}

test "a sieve's weight is added to the one below, or else the sieve stays" {
  place = each(Place.sieve(5), Place.pan)
  expect after_fall(7, 5, place) == 12
  expect after_fall(none, 5, place) == 5
  expect after_fall(none, none, place) is none
  expect after_fall(0, none, place) is none
  expect after_fall(0.1, none, place) fails Stuck { hold: :weight(1, :blank_below), .. }
  expect after_fall(600_000, 400_000, place) == 1_000_000
  expect after_fall(600_000, 400_000.1, place) fails Stuck { hold: :weight(1, :too_heavy), .. }
}

test "one pile keeps a sieve in for all of them, even if it isn't chosen" {
  var sheet = example()
  sheet.weigh(5, :sieve(19), none)
  before = sheet
  expect sheet.remove_sieve(25) fails Stuck { hold: :weight(5, :blank_below), .. }
  expect sheet == before
}

test "either limit holds a sieve in, even one that anything meets, and is blamed before a weight" {
  (low, high) = each<(Percent?, Percent?)>((0, none), (none, 100))
  var sheet = example()
  sheet.set_limits(25, low, high)
  sheet.weigh(5, :sieve(19), none)
  before = sheet
  expect sheet.remove_sieve(25) fails Stuck { hold: :limits, .. }
  expect sheet == before
}

test "what was on a blank sieve counts as lost once that's taken out" {
  var sheet = example()
  sheet.weigh(1, :sieve(25), none)
  sheet.remove_sieve(25)
  expect sheet.piles[0].fault(sheet.allowance) == :lost(1242, 24)
  expect sheet.blended_ids() == [2, 3]
}

test "a new pile takes the first color that's free" {
  var sheet = example()
  sheet.remove_pile(2)
  for _ in 0..9 { sheet.add_pile() }
  expect sheet.piles.map(it => it.id) == [1, 3, 4, 5, 2, 6, 7, 8]
}

test "a saved worksheet is read back, unless it breaks a rule" {
  saved = json.encode(example())
  expect json.try_decode<Worksheet>(saved) == example()

  (good, bad) = each(
    (`"opening":25.000`, `"opening":2.000`),
    (`"is_chosen":false`, `"is_chosen":true`),
    (`1230.0,`, ""),
    (`1230.0`, `-1230.0`),
    (`"id":2`, `"id":1`),
    (`"drift":0`, `"drift":11`),
    (`"supply":{}`, `"supply":{"stock":-1.0}`),
    (`"supply":{}`, `"supply":{"least":101}`),
  )

  expect json.try_decode<Worksheet>(saved.replace(good, bad)) is none
}

test "the largest worksheet doesn't overflow" {
  var sheet = Worksheet(500)
  for size in 1..max_sieves { sheet.add_sieve(Thousandths(size)) }
  for id in 1..=3 {
    sheet.add_pile()
    sheet.set_price(id, 10_000_000)
    sheet.weigh(id, :start, 1_000_000)
    sheet.weigh(id, :pan, 1_000_000)
    for it in copy sheet.sieves {
      sheet.weigh(id, :sieve(it.opening), 3333.3)
      sheet.set_limits(it.opening, 0, 0)
    }
  }

  sheet.allowance = 10
  mixer = sheet.mixer() else panic("each gained just under 10%")
  best = search.survey(mixer, sheet.sieves).best(Terms {}) else panic("nothing is restricted")
  expect mixer.count == 3 and not best.is_fit() and best.cost == 10_000_000
}

const saved_file = """
  \{"job":"Mill Lane","allowance":0.30,"order":12.5,"sieves":[
  \{"opening":19.000,"low":70.0,"high":92.0},\{"opening":4.750,"low":null,"high":55.0}],"piles":[
  \{"id":3,"name":"Stone","price":18.50,"is_chosen":true,
  "sample":\{"start":1000.0,"caught":[400.0,590.0],"pan":8.5}},
  \{"id":8,"name":"Sand","price":9.00,"is_chosen":true,
  "sample":\{"start":500.0,"caught":[0.0,50.0],"pan":450.0}}]}
  """

fn best_shares(sheet: Worksheet) -> (Int, Int)? {
  best = try search.survey(try sheet.mixer(), sheet.sieves).best(Terms {})?.split
  (best.first, best.second)
}

// Of the stone, 1% passes 4.75 mm, and of the sand 90%. So 60% of sand passes 54.4%, and 61%
// passes 55.3%.
expect json.try_decode<Worksheet>(saved_file).map(best_shares) == some((40, 60))

test "a worksheet from before there were stocks is unrestricted" {
  sheet = json.decode<Worksheet>(saved_file)
  expect sheet.drift == 0 and sheet.piles.map(it => it.supply) == [Supply {}, Supply {}]
}

test "a damaged file is refused, or else can be worked on" (at: u16, byte: u8) {
  var bytes = List<u8>()
  bytes.extend(saved_file)
  bytes[at % bytes.size] = "0123456789-.,e "[byte % 15]
  var sheet = json.try_decode<Worksheet>(bytes.utf8_lossy()) else return
  expect json.try_decode<Worksheet>(json.encode(sheet)) == sheet
  sheet.add_pile()
  expect (best_shares(sheet) is none) == sheet.blended_ids().is_empty()
}
