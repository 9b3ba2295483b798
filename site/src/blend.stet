// The curve and the cost of a mixture of piles.
import ./grading { Grading }
import ./pile { Ingredient }
import ./shares { Shares, max_blended_piles }

// The exact cost of a tonne. A whole percentage of a price has four decimal places.
pub type Cost = Decimal(4)

// The piles that are being blended. If there are fewer than three, the first also stands in for
// those that are missing, which get no share.
pub type Mixer {
  pub readonly count: Int,
  pub readonly first: Ingredient,
  pub readonly second: Ingredient,
  pub readonly third: Ingredient,
}
  claim 1 <= @count <= max_blended_piles
  claim (@count >= 2 or @second == @first) and (@count >= 3 or @third == @first)
  claim @second.grading.passing.size == @first.grading.passing.size
  claim @third.grading.passing.size == @first.grading.passing.size

pub fn Mixer.new(piles: [Ingredient]) -> Mixer {
  require 1 <= piles.size <= max_blended_piles
  proved require every it in piles { it.grading.passing.size == piles[0].grading.passing.size }
  claim result.ingredients() == piles

  Mixer {
    count: piles.size,
    first: piles[0],
    second: piles.get(1) else piles[0],
    third: piles.get(2) else piles[0],
  }
}

pub fn Mixer.ingredients(self) -> List<Ingredient> { [@first, @second, @third][..@count] }

pub fn Mixer.sieve_count(self) -> Size { @first.grading.passing.size }

// What 100 tonnes of a blend cost, in hundredths, when each pile gives its share in tonnes.
pub spec fn batch_price(mixer: Mixer, split: Shares) -> Int {
  (piles, tonnes) = (mixer.ingredients(), split.listed())
  range_list(0, mixer.count).sum(i => tonnes[i] * piles[i].price.units)
}

pub fn Mixer.cost(self, split: Shares) -> Cost {
  // A tonne costs a hundredth of the batch, and a Cost has two more places than a price.
  claim if split.suits(@count) { result.units == batch_price(self, split) }

  // No blend is priced below its cheapest pile, or above its dearest.
  claim any it in @ingredients() { 100 * it.price.units <= result.units }
  claim any it in @ingredients() { 100 * it.price.units >= result.units }

  Cost.units(
    split.first * @first.price.units
      + split.second * @second.price.units
      + split.third * @third.price.units
  )
}

// How much of a pile goes into a mixture, in percent or in tenths of a tonne.
type Amount = Int where 0 <= it <= max_amount

const max_amount = 10_000_000

// Of a mixture of these amounts of the piles, the fraction that passes sieve i. Both of its terms
// have been multiplied by the three samples' weights.
pub spec fn fraction(mixer: Mixer, amounts: [Int], i: Int) -> (Int, Int) {
  require 0 <= i < mixer.sieve_count()

  (a, b, c) = (mixer.first.grading, mixer.second.grading, mixer.third.grading)
  (of_a, of_b, of_c) = (amounts.get(0) else 0, amounts.get(1) else 0, amounts.get(2) else 0)
  from_a = of_a * a.passing[i] * b.whole * c.whole
  from_b = of_b * a.whole * b.passing[i] * c.whole
  from_c = of_c * a.whole * b.whole * c.passing[i]
  (from_a + from_b + from_c, (of_a + of_b + of_c) * a.whole * b.whole * c.whole)
}

// The piles' curves, averaged by their shares. Every blend from one mixer has the same `whole`,
// which lets their distances from a band be compared.
pub fn Mixer.grading(self, split: Shares) -> Grading {
  claim result.passing.size == @sieve_count()
  claim result.whole == 100 * @first.grading.whole * @second.grading.whole * @third.grading.whole
  claim every i, parts in result.passing {
    (parts, result.whole) == fraction(self, split.listed(), i)
  }

  @mixture(split.first, split.second, split.third)
}

// The piles' curves, averaged by how much there is of each.
pub fn Mixer.mixture(self, first: Amount, second: Amount, third: Amount) -> Grading {
  spec total = first + second + third
  proved require 0 < first + second + third <= max_amount
  claim result.passing.size == @sieve_count()
  claim result.whole == total * @first.grading.whole * @second.grading.whole * @third.grading.whole
  claim every i, parts in result.passing {
    (parts, result.whole) == fraction(self, [first, second, third], i)
  }

  (a, b, c) = (@first.grading, @second.grading, @third.grading)
  scale_a = b.whole * c.whole * first
  scale_b = a.whole * c.whole * second
  scale_c = a.whole * b.whole * third
  spec largest_scale = max_amount * 11_000_000 * 11_000_000
  prove 0 <= scale_a <= largest_scale
  prove 0 <= scale_b <= largest_scale
  prove 0 <= scale_c <= largest_scale

  passing = List.filled_by(
    a.passing.size,
    i => scale_a * a.passing[i] + scale_b * b.passing[i] + scale_c * c.passing[i],
  )

  whole = scale_a * a.whole + scale_b * b.whole + scale_c * c.whole
  prove whole == total * a.whole * b.whole * c.whole
  Grading(passing, whole)
}
