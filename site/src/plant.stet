// Which blends the plant can make, from its stocks and its least and most shares.
import ./blend { Mixer }
import ./recipe { Recipe }
import ./shares { Share, Shares }
import ./supply { Objection, allows, is_fair }
import ./units { Tenths, Tonnes }
import ./worksheet { Worksheet }

pub spec fn can_be_made(mixer: Mixer, order: Tonnes?, split: Shares) -> Bool {
  split.suits(mixer.count)
    and every i, it in mixer.ingredients() { allows(it.supply, split.listed()[i], order) }
}

pub fn can_make(mixer: Mixer, order: Tonnes?, split: Shares) -> Bool {
  require split.suits(mixer.count)
  claim result == can_be_made(mixer, order, split)

  mixer.first.supply.can_give(split.first, order)
    and (mixer.count < 2 or mixer.second.supply.can_give(split.second, order))
    and (mixer.count < 3 or mixer.third.supply.can_give(split.third, order))
}

// The harm, in terms of what's typed and what's read off: no portion of a blend that can be made is
// more tonnes than its pile has in stock, before or after rounding, or a share outside that pile's
// least and most.
pub proof fn no_pile_is_overdrawn(sheet: Worksheet, mixer: Mixer, split: Shares) {
  require sheet.mixer() == mixer and can_be_made(mixer, sheet.order, split)

  spec blend = Recipe(mixer, sheet.sieves, split)
  claim every i, portion in blend.portions {
    any it in sheet.piles {
      it.id == portion.pile_id
        and (it.supply.least else 0) <= portion.share <= (it.supply.most else 100)
        and if it.supply.stock is some(stock) and sheet.order is some(order) {
          portion.share * order.units <= 100 * stock.units and blend.tonnes(order)[i] <= stock
        }
    }
  }
}

pub data Refusal { key pile_id: Int, objection: Objection }

// A reason for each pile that can't give its share.
pub fn refusals(mixer: Mixer, order: Tonnes?, split: Shares) -> List<Refusal> {
  require split.suits(mixer.count)
  claim never panics
  claim result.is_empty() == can_be_made(mixer, order, split)
  claim every i, it in mixer.ingredients() {
    allows(it.supply, split.listed()[i], order)
      or any given in result { given.pile_id == it.pile_id }
  }

  claim every given in result {
    any i, it in mixer.ingredients() {
      given.pile_id == it.pile_id and is_fair(given.objection, it.supply, split, i, order)
    }
  }

  var found = List<Refusal>()
  for i, it in mixer.ingredients() {
    if it.supply.objection(split, i, order) is some(objection) {
      found.push(Refusal { pile_id: it.pile_id, objection })
    }
  }

  found
}

// Why no blend at all can be made.
pub type Impasse =
  | least_over_most(pile_id: Int, least: Share, most: Share)
  | least_over_stock(pile_id: Int, least: Share, in_stock: Share)
  | leasts_too_high(total: Int)
  | supply_too_low(total: Int)

// Whether a reason is true, figures and all, and none that goes ahead of it is.
spec fn explains(found: Impasse, mixer: Mixer, order: Tonnes?) -> Bool {
  piles = mixer.ingredients()
  has_room = every it in piles { allows(it.supply, it.supply.least else 0, order) }
  leasts = piles.sum(it => Int(it.supply.least else 0))
  match found {
    :least_over_most(pile_id, least, most) => least > most and any it in piles {
      it.pile_id == pile_id and it.supply.least == least and it.supply.most == most
    }
    :least_over_stock(pile_id, least, in_stock) => least > in_stock and any it in piles {
      it.pile_id == pile_id
        and it.supply.least == least
        and it.supply.stock is some(stock)
        and order is some(tonnes)
        and in_stock * tonnes.units <= 100 * stock.units < (in_stock + 1) * tonnes.units
    }
    :leasts_too_high(total) => has_room and total == leasts and total > 100
    :supply_too_low(total) => has_room
      and leasts <= 100
      and total == piles.sum(it => Int(it.supply.highest(order)))
      and total < 100
  }
}

pub fn impasse(mixer: Mixer, order: Tonnes?) -> Impasse? {
  claim never panics
  claim (result is none) == any split: Shares { can_be_made(mixer, order, split) }
  claim if result is some(found) { explains(found, mixer, order) }

  piles = mixer.ingredients()
  for it in piles {
    (least, highest) = (it.supply.lowest(), it.supply.highest(order))
    if least <= highest { continue }
    if it.supply.most == highest { return :least_over_most(it.pile_id, least, highest) }
    return :least_over_stock(it.pile_id, least, highest)
  }

  leasts = piles.sum(it => Int(it.supply.lowest()))
  if leasts > 100 { return :leasts_too_high(leasts) }
  supplied = piles.sum(it => Int(it.supply.highest(order)))
  if supplied < 100 { return :supply_too_low(supplied) }
  proof some_blend_is_made(mixer, order)
  none
}

// Start each pile at its least, and top them up in turn, from the last.
proof fn some_blend_is_made(mixer: Mixer, order: Tonnes?) {
  require every it in mixer.ingredients() { it.supply.lowest() <= it.supply.highest(order) }
  require mixer.ingredients().sum(it => Int(it.supply.lowest())) <= 100
  require mixer.ingredients().sum(it => Int(it.supply.highest(order))) >= 100
  claim any split: Shares { can_be_made(mixer, order, split) }

  (a, b, c) = (mixer.first.supply, mixer.second.supply, mixer.third.supply)
  third = if mixer.count < 3 { 0 } else { min(c.highest(order), 100 - a.lowest() - b.lowest()) }
  second = if mixer.count < 2 { 0 } else { min(b.highest(order), 100 - a.lowest() - third) }
  prove can_be_made(mixer, order, Shares(second, third))
}

// Whether the stocks cover an order of this many tenths of a tonne.
spec fn covers(mixer: Mixer, split: Shares, tenths: Int) -> Bool {
  every i, it in mixer.ingredients() {
    if it.supply.stock is some(stock) { split.listed()[i] * tenths <= 100 * stock.units }
  }
}

// The largest order of a blend that the stocks allow, if any pile that it uses has a stock. It may
// be 0, or more than an order can be.
pub fn largest_order(mixer: Mixer, split: Shares) -> Tenths? {
  claim never panics
  claim (result is none)
    == every i, it in mixer.ingredients() { split.listed()[i] == 0 or it.supply.stock is none }
  claim if result is some(tonnes) {
    covers(mixer, split, tonnes.units) and not covers(mixer, split, tonnes.units + 1)
  }

  var allowed = List<Tenths>()
  for i, it in mixer.ingredients() {
    share = split.listed()[i]
    if share > 0 and it.supply.stock is some(stock) {
      allowed.push(Tenths.units(100 * stock.units / share))
    }
  }

  allowed.min()
}
