// Worksheets to start from.
import ./units { Grams, Opening, Percent, Price }
import ./worksheet { Worksheet }

const usual_stack: List<Opening> = [
  37.5, 25, 19, 12.5, 9.5, 4.75, 2.36, 1.18, 0.6, 0.3, 0.15, 0.075,
]

// The lines of the example's band, each of which is a sieve with its lowest and highest percentage.
const road_base: List<(Opening, Percent, Percent)> = [
  (37.5, 95, 100), (19, 70, 92), (9.5, 50, 70), (4.75, 35, 55), (0.6, 12, 25), (0.075, 0, 8),
]

table ExamplePile | title: Str   | price: Price | start: Grams | pan: Grams {
  stone           | "Stone"      | 18.5         | 8000         | 22
  pea_gravel      | "Pea gravel" | 14           | 3000         | 12
  rock_dust       | "Rock dust"  | 8.25         | 1000         | 192.5
  sharp_sand      | "Sharp sand" | 11           | 600          | 10.2
  pit_run         | "Pit run"    | 6.5          | 5000         | 163
}

table caught(tested: ExamplePile) -> List<Grams> {
  :stone      => [0, 1230, 2410, 2590, 985, 590, 85, 25, 15, 12, 10, 14]
  :pea_gravel => [0, 0, 0, 95, 520, 1810, 440, 70, 22, 12, 8, 7]
  :rock_dust  => [0, 0, 0, 0, 0, 42, 218, 190, 135, 98, 72, 51]
  :sharp_sand => [0, 0, 0, 0, 0, 14, 72, 118, 139, 142, 83, 21]
  :pit_run    => [210, 465, 430, 560, 380, 720, 540, 430, 390, 330, 210, 110]
}

fn with_no_piles() -> Worksheet {
  var sheet = Worksheet(usual_stack[0])
  for opening in usual_stack[1..] { sheet.add_sieve(opening) }
  sheet
}

pub fn blank() -> Worksheet {
  var sheet = with_no_piles()
  sheet.add_pile()
  sheet
}

// The first visit shows a finished job, in which one sample was spilled.
pub fn example() -> Worksheet {
  var sheet = with_no_piles()
  sheet.job = "Example: road base"
  sheet.order = 250
  for (opening, low, high) in road_base { sheet.set_limits(opening, low, high) }
  for tested in ExamplePile.all { add_tested(edit sheet, tested) }
  sheet
}

fn add_tested(edit sheet: Worksheet, tested: ExamplePile) {
  sheet.add_pile()
  id = sheet.piles.size
  sheet.rename(id, tested.title)
  sheet.set_price(id, tested.price)
  sheet.weigh(id, :start, tested.start)
  sheet.weigh(id, :pan, tested.pan)
  for row, weight in caught(tested) { sheet.weigh(id, :sieve(usual_stack[row]), weight) }
}
