import ./pile { Ingredient, Pile }
import ./sample { Sample }
import ./units { Grams, Price, Tenths }

// A pile whose sample lost nothing.
pub fn ingredient(price: Price, caught: [Grams], pan: Grams) -> Ingredient {
  start: Grams = caught.sum(weight => Tenths.units(weight.units)) + pan
  weights = Sample { start, caught: caught.map(weight => some(weight)), pan }
  Pile { id: 0, name: "", price, sample: weights }.ingredient(0) else panic("it weighs nothing")
}
