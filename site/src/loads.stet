// Divides an order among its piles, in the tenths of a tonne that the loader's scale can read.
import ./shares { Shares }
import ./units { Tenths, Tonnes }

// How far a pile's load is above its exact share of an order, in thousandths of a tonne.
pub spec fn rounding_error(load: Tenths, share: Int, order: Tonnes) -> Int {
  100 * load.units - share * order.units
}

// The piles' nearest tenths may not add up to the order. So they're all rounded down, and the
// tenths that are left over go to the piles that lost the most, or in a tie to the earlier.
pub fn divide(order: Tonnes, split: Shares) -> List<Tenths> {
  spec shares = split.listed()
  claim never panics
  claim result.size == 3

  // The customer gets just what was ordered.
  claim result.sum(load => load.units) == order.units

  // Each load is less than 0.1 t from its exact share, so one that's in whole tenths isn't changed.
  claim every i, load in result {
    load >= 0 and -100 < rounding_error(load, shares[i], order) < 100
  }

  // Each is its nearest tenth, with a half going up, whenever those total the order.
  spec nearest = shares.map(share => (share * order.units + 50) / 100)
  claim if nearest.sum() == order.units {
    every i, load in result { load.units == nearest[i] }
  }

  // Moving a tenth from one pile to another wouldn't bring the two closer to their exact shares. If
  // it would leave them as close, the earlier pile has it.
  claim every i in 0..3 {
    every j in 0..3 {
      lead =
        rounding_error(result[i], shares[i], order) - rounding_error(result[j], shares[j], order)
      lead < 100 or (lead == 100 and i < j)
    }
  }

  // These are in thousandths of a tonne.
  exact = split.listed().map(share => share * order.units)
  lost = exact.map(it => it % 100)

  left_over = lost.sum() / 100
  List.filled_by(3, i => {
    ahead = lost[..i].count(it => it >= lost[i]) + lost[i + 1..].count(it => it > lost[i])
    Tenths.units(exact[i] / 100 + if ahead < left_over { 1 } else { 0 })
  })
}
