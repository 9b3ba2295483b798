// A stockpile, and whether its test is good enough for it to go in a blend.
import ./grading { Grading }
import ./sample { Sample }
import ./supply { Supply }
import ./units { Allowance, Price, Tenths, max_sieves }

pub data Pile {
  key id: Int,
  name: Text,
  price: Price? = none,
  sample: Sample,
  is_chosen: Bool = false,
  supply: Supply = Supply {},
}

// A pile that may be blended. Blends are made of nothing else, and only `Pile.assess` makes one.
pub type Ingredient {
  pub readonly pile_id: Int,
  pub readonly grading: Grading,
  pub readonly price: Price,
  pub readonly supply: Supply,
}
  // The heaviest sample with the largest gain that's allowed, in tenths of a gram.
  claim @grading.whole <= 11_000_000

pub type Fault =
  | unfinished(blanks: Int)
  | lost(weight: Tenths, allowed: Tenths)
  | gained(weight: Tenths, allowed: Tenths)
  | weightless
  | unpriced

pub type Assessment = ready(Ingredient) | kept_out(Fault)

pub fn Pile.title(self) -> Text {
  if @name.is_blank() { "Pile {@id}" } else { @name.trim() }
}

// A pile's curve can be shown even if the pile is kept out of blends.
pub fn Pile.grading(self) -> Grading? { (try @sample.weighed()).grading() }

pub spec fn passed_its_test(pile: Pile, allowance: Allowance) -> Bool {
  pile.sample.weighed() is some(weights) and sample.adds_up(weights, allowance)
}

// Whether a reason for keeping a pile out is true of it, figures and all.
spec fn has_fault(pile: Pile, fault: Fault, allowance: Allowance) -> Bool {
  match (fault, pile.sample.weighed()) {
    (:unfinished(blanks), none) => blanks == pile.sample.blanks() and blanks > 0
    (:lost(weight, allowed), some(weights)) =>
      weight == weights.lost() and allowed == weights.allowed(allowance) and weight > allowed
    (:gained(weight, allowed), some(weights)) => weight.units == -weights.lost().units
      and allowed == weights.allowed(allowance)
      and weight > allowed
    (:weightless, some(weights)) => weights.start == 0
    (:unpriced, _) => pile.price is none
    else => false
  }
}

pub fn Pile.assess(self, allowance: Allowance) -> Assessment {
  require @sample.caught.size <= max_sieves
  claim never panics
  claim (result is :ready(_))
    == (passed_its_test(self, allowance) and @grading() is not none and @price is not none)
  claim if result is :ready(it) {
    it.pile_id == @id and @grading() == it.grading and @price == it.price and @supply == it.supply
  }

  claim if result is :kept_out(fault) { has_fault(self, fault, allowance) }

  weights = @sample.weighed() else return :kept_out(:unfinished(@sample.blanks()))
  match weights.balance(allowance) {
    :lost_too_much => return :kept_out(:lost(weights.lost(), weights.allowed(allowance)))
    :gained_too_much => return :kept_out(:gained(-weights.lost(), weights.allowed(allowance)))
    :sound => {}
  }

  curve = weights.grading() else return :kept_out(:weightless)
  price = @price else return :kept_out(:unpriced)
  :ready(Ingredient { pile_id: @id, grading: curve, price, supply: @supply })
}

pub fn Pile.ingredient(self, allowance: Allowance) -> Ingredient? {
  require @sample.caught.size <= max_sieves

  :ready(ingredient) = @assess(allowance) else return none
  ingredient
}

pub fn Pile.fault(self, allowance: Allowance) -> Fault? {
  :kept_out(fault) = @assess(allowance) else return none
  fault
}
