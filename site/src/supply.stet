// How much of one pile the plant can put in a blend.
import ./loads
import ./shares { Share, Shares }
import ./units { Stock, Tenths, Tonnes }

// A blank restricts nothing. The least may be above the most while they're being retyped.
pub data Supply { stock: Stock? = none, least: Share? = none, most: Share? = none }

// Why a pile can't give its share. What's needed is rounded, so it may be no more than the stock.
pub type Objection =
  | under_least(least: Share)
  | over_most(most: Share)
  | over_stock(needed: Tenths, stock: Stock)

// Whether a share is within the least and the most, and its exact tonnes are in stock.
pub spec fn allows(supply: Supply, share: Int, order: Tonnes?) -> Bool {
  (if supply.least is some(least) { share >= least })
    and (if supply.most is some(most) { share <= most })
    and (if supply.stock is some(stock) and order is some(tonnes) {
      share * tonnes.units <= 100 * stock.units
    })
}

// Whether an objection is true of a blend's pile i, figures and all.
pub spec fn is_fair(
  objection: Objection,
  supply: Supply,
  split: Shares,
  i: Int,
  order: Tonnes?,
) -> Bool {
  require 0 <= i < 3

  share = split.listed()[i]
  match objection {
    :under_least(least) => supply.least == least and share < least
    :over_most(most) => supply.most == most and share > most
    :over_stock(needed, stock) => order is some(tonnes)
      and needed == loads.divide(tonnes, split)[i]
      and supply.stock == stock
      and share * tonnes.units > 100 * stock.units
      and needed >= stock
  }
}

pub fn Supply.objection(self, split: Shares, i: Size, order: Tonnes?) -> Objection? {
  require i < 3
  claim (result is none) == allows(self, split.listed()[i], order)
  claim if result is some(objection) { is_fair(objection, self, split, i, order) }

  share = split.listed()[i]
  if @least is some(least) and share < least { return :under_least(least) }
  if @most is some(most) and share > most { return :over_most(most) }
  (stock, tonnes) = (try @stock, try order)
  if share * tonnes.units <= 100 * stock.units { return none }
  :over_stock(loads.divide(tonnes, split)[i], stock)
}

// The search asks this of every blend, and has no use for the reason.
pub fn Supply.can_give(self, share: Share, order: Tonnes?) -> Bool {
  claim result == allows(self, share, order)

  @lowest() <= share <= @highest(order)
}

pub fn Supply.lowest(self) -> Share { @least else 0 }

// The largest whole share that the most and the stock allow.
pub fn Supply.highest(self, order: Tonnes?) -> Share {
  claim every share: Share {
    (share <= result) == allows(Supply { ..self, least: none }, share, order)
  }

  most = @most else 100
  stock = @stock else return most
  tonnes = order else return most
  min(most, 100 * stock.units / tonnes.units)
}
