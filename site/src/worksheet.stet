// All that the technician has typed for one job, and the ways in which it can change.
import json { Json }
import ./band { Sieve }
import ./blend { Mixer }
import ./pile { Ingredient, Pile, passed_its_test }
import ./sample { Sample, Snag, has_fallen, has_new_blank }
import ./shares { Share, max_blended_piles }
import ./supply { Supply }
import ./units { Allowance, Grams, Opening, Percent, Points, Price, Stock, Tonnes, max_sieves }

// A pile's id picks its color, and there are eight that can be told apart.
pub const max_listed_piles = 8

pub type Worksheet {
  pub job: Text = "",
  pub allowance: Allowance = 0.3,
  pub order: Tonnes? = none,
  pub drift: Points = 0,
  pub readonly sieves: List<Sieve>,
  pub readonly piles: List<Pile>,
}
  claim 1 <= @sieves.size <= max_sieves
  // Each sieve is finer than the one above it.
  claim every i in 1..@sieves.size { @sieves[i].opening < @sieves[i - 1].opening }
  claim every it in @piles {
    it.sample.caught.size == @sieves.size and 1 <= it.id <= max_listed_piles
  }
  // allow(slow-guard): There are only eight ids, so this stops by the ninth pile.
  claim every later in 0..@piles.size {
    every earlier in 0..later { @piles[earlier].id != @piles[later].id }
  }
  claim @piles.count(it => it.is_chosen) <= max_blended_piles

pub Worksheet is Json

// Where in a sample a weight goes.
pub type Place = start | sieve(Opening) | pan

// What holds a sieve in the stack: the customer's limits, or a pile's weight with nowhere to go.
pub type Hold = limits | weight(pile_id: Int, snag: Snag)

pub data Stuck { opening: Opening, hold: Hold }

pub fn Worksheet.new(opening: Opening) -> Worksheet {
  Worksheet { sieves: [Sieve { opening }], piles: [] }
}

// The piles that go into the search.
pub fn Worksheet.ingredients(self) -> List<Ingredient> {
  claim never panics
  claim result.size <= max_blended_piles

  // A sample that lost more than the allowed weight is kept out, even if its pile is chosen.
  claim every used in result {
    any it in @piles {
      it.id == used.pile_id
        and it.is_chosen
        and passed_its_test(it, @allowance)
        and it.grading() == used.grading
        and it.price == used.price
        and it.supply == used.supply
    }
  }

  claim every it in @piles {
    if it.is_chosen and it.assess(@allowance) is :ready(used) { result.has(used) }
  }

  claim every used in result { used.grading.passing.size == @sieves.size }

  // No pile is blended with itself.
  claim result.all_distinct(used => used.pile_id)

  var ready = List<Ingredient>()
  for column, it in @piles {
    invariant ready.size <= @piles[..column].count(earlier => earlier.is_chosen)
    invariant every used in ready {
      every later in column..@piles.size { used.pile_id != @piles[later].id }
    }

    if it.is_chosen and it.ingredient(@allowance) is some(used) { ready.push(used) }
  }

  ready
}

pub fn Worksheet.mixer(self) -> Mixer? {
  claim never panics
  claim (result is none) == @ingredients().is_empty()
  claim if result is some(mixer) { mixer.ingredients() == @ingredients() }
  claim if result is some(mixer) { mixer.sieve_count() == @sieves.size }

  ingredients = @ingredients()
  if ingredients.is_empty() { none } else { Mixer(ingredients) }
}

pub fn Worksheet.title_of(self, id: Int) -> Text {
  @piles.first_where(it => it.id == id)?.title() else ""
}

fn Worksheet.column_of(self, id: Int) -> Size? { @piles.find_where(it => it.id == id) }

pub fn Worksheet.row_of(self, opening: Opening) -> Size? {
  @sieves.find_where(it => it.opening == opening)
}

pub fn Worksheet.can_choose_more(self) -> Bool {
  @piles.count(it => it.is_chosen) < max_blended_piles
}

// A change to the allowance could let a spilled sample into a blend.
spec fn same_settings(before: Worksheet, after: Worksheet) -> Bool {
  (after.job, after.allowance, after.order) == (before.job, before.allowance, before.order)
    and after.drift == before.drift
}

// Whether the settings, the stack, its limits and all the other piles are as they were.
spec fn only_pile_differs(before: Worksheet, after: Worksheet, id: Int) -> Bool {
  same_settings(before, after)
    and after.sieves == before.sieves
    and after.piles.size == before.piles.size
    and every column, it in before.piles { it.id == id or after.piles[column] == it }
}

// A change does nothing if there's no room for it, or if its pile or its sieve has gone, as it may
// have in another tab.

pub fn Worksheet.add_pile(edit self) {
  claim same_settings(old self, self) and @sieves == old @sieves
  claim @piles == old @piles
    or (@piles.last() is some(added)
      and @piles == old @piles + [added]
      and added.price is none
      and added.supply == Supply {}
      and added.sample == Sample { caught: List.filled(@sieves.size, none) })

  for id in 1..=max_listed_piles {
    if @piles.any(it => it.id == id) { continue }
    blank = Sample { caught: List.filled(@sieves.size, none) }
    is_chosen = @can_choose_more()
    @piles.push(Pile { id, name: "", sample: blank, is_chosen })
    return
  }
}

pub fn Worksheet.remove_pile(edit self, id: Int) {
  claim same_settings(old self, self) and @sieves == old @sieves
  claim @piles == (old @piles).filter(it => it.id != id)

  column = @column_of(id) else return
  _ = @piles.remove(column)
}

pub fn Worksheet.rename(edit self, id: Int, name: Str) {
  claim only_pile_differs(old self, self, id)
  claim every column, it in old @piles {
    if it.id == id { @piles[column] == Pile { ..it, name } }
  }

  column = @column_of(id) else return
  @piles[column].name = name
}

pub fn Worksheet.set_price(edit self, id: Int, price: Price?) {
  claim only_pile_differs(old self, self, id)
  claim every column, it in old @piles {
    if it.id == id { @piles[column] == Pile { ..it, price } }
  }

  column = @column_of(id) else return
  @piles[column].price = price
}

pub fn Worksheet.set_stock(edit self, id: Int, stock: Stock?) {
  claim only_pile_differs(old self, self, id)
  claim every column, it in old @piles {
    if it.id == id {
      @piles[column] == Pile { ..it, supply: Supply { ..it.supply, stock } }
    }
  }

  column = @column_of(id) else return
  @piles[column].supply.stock = stock
}

pub fn Worksheet.set_least(edit self, id: Int, least: Share?) {
  claim only_pile_differs(old self, self, id)
  claim every column, it in old @piles {
    if it.id == id {
      @piles[column] == Pile { ..it, supply: Supply { ..it.supply, least } }
    }
  }

  column = @column_of(id) else return
  @piles[column].supply.least = least
}

pub fn Worksheet.set_most(edit self, id: Int, most: Share?) {
  claim only_pile_differs(old self, self, id)
  claim every column, it in old @piles {
    if it.id == id {
      @piles[column] == Pile { ..it, supply: Supply { ..it.supply, most } }
    }
  }

  column = @column_of(id) else return
  @piles[column].supply.most = most
}

pub fn Worksheet.choose(edit self, id: Int, is_chosen: Bool) {
  spec is_refused = is_chosen and (old @piles).count(it => it.is_chosen) == max_blended_piles
  claim only_pile_differs(old self, self, id)
  claim every column, it in old @piles {
    if it.id == id {
      @piles[column] == if is_refused { it } else { Pile { ..it, is_chosen } }
    }
  }

  column = @column_of(id) else return
  if is_chosen and not @can_choose_more() { return }
  @piles[column].is_chosen = is_chosen
}

pub fn Worksheet.weigh(edit self, id: Int, place: Place, weight: Grams?) {
  claim only_pile_differs(old self, self, id)
  claim every column, it in old @piles {
    (before, after) = (it.sample, @piles[column].sample)
    if it.id == id {
      @piles[column] == Pile { ..it, sample: after }
        and after.start == (if place == :start { weight } else { before.start })
        and after.pan == (if place == :pan { weight } else { before.pan })
        and every row, sieve in @sieves {
          after.caught[row]
            == if place == :sieve(sieve.opening) { weight } else { before.caught[row] }
        }
    }
  }

  column = @column_of(id) else return
  match place {
    :start => @piles[column].sample.start = weight
    :pan => @piles[column].sample.pan = weight
    :sieve(opening) => {
      row = @row_of(opening) else return
      @piles[column].sample.caught[row] = weight
    }
  }
}

pub fn Worksheet.set_limits(edit self, opening: Opening, low: Percent?, high: Percent?) {
  claim same_settings(old self, self) and @piles == old @piles
  claim @sieves == (old @sieves).map(it => if it.opening == opening {
    Sieve { opening, low, high }
  } else {
    it
  })

  row = @row_of(opening) else return
  @sieves[row].low = low
  @sieves[row].high = high
}

pub fn Worksheet.clear_limits(edit self) {
  claim same_settings(old self, self) and @piles == old @piles
  claim @sieves.size == old @sieves.size and every row, it in @sieves {
    it.opening == (old @sieves)[row].opening and it.low is none and it.high is none
  }

  @sieves = @sieves.map(it => Sieve { opening: it.opening })
}

// Nothing has been weighed on a new sieve, so every sample gets a blank there.
pub fn Worksheet.add_sieve(edit self, opening: Opening) {
  claim same_settings(old self, self)

  // Every weight and limit stays with the sieve that it was typed for.
  claim if old @sieves.size < max_sieves and old @row_of(opening) is none {
    @piles.size == old @piles.size and any row, added in @sieves {
      added == Sieve { opening }
        and @sieves.without(row) == old @sieves
        and every column, before in old @piles {
          @piles[column] == Pile { ..before, sample: @piles[column].sample }
            and has_new_blank(before.sample, @piles[column].sample, row)
        }
    }
  } else {
    self == old self
  }

  if @sieves.size == max_sieves or @row_of(opening) is not none { return }
  row = @sieves.find_where(it => it.opening < opening) else @sieves.size
  @sieves.insert(row, Sieve { opening })
  for edit it in @piles { it.sample.caught.insert(row, none) }
}

pub fn Worksheet.remove_sieve(edit self, opening: Opening) {
  claim same_settings(old self, self)

  // No weight that was typed is ever dropped, and none is made up.
  claim @piles.size == old @piles.size and every column, before in old @piles {
    @piles[column] == Pile { ..before, sample: @piles[column].sample }
      and @piles[column].sample.typed_total() == before.sample.typed_total()
  }

  // Nor is any limit, which could turn a blend that fails into one that fits.
  claim every it in old @sieves { (it.low is none and it.high is none) or @sieves.has(it) }

  claim never panics
  claim if fails { self == old self }

  // The reason is true, and limits are given ahead of weights.
  claim if fails stuck and @row_of(opening) is some(row) {
    stuck.opening == opening and match stuck.hold {
      :limits => @sieves[row] != Sieve { opening }
      :weight(pile_id, snag) => @sieves[row] == Sieve { opening }
        and any it in @piles { it.id == pile_id and it.sample.snag(row) == snag }
    }
  }

  claim if old @row_of(opening) is some(row) and old @sieves.size > 1 {
    is_bare = (old @sieves)[row] == Sieve { opening }
    succeeds == (is_bare and every it in old @piles { it.sample.can_fall(row) })
      and if succeeds {
        @sieves == (old @sieves).without(row) and every column, before in old @piles {
          has_fallen(before.sample, @piles[column].sample, row)
        }
      }
  } else {
    succeeds and self == old self
  }

  row = @row_of(opening) else return
  if @sieves.size == 1 { return }
  if @sieves[row].has_limits() { fail Stuck { opening, hold: :limits } }
  for it in @piles {
    if it.sample.snag(row) is some(snag) { fail Stuck { opening, hold: :weight(it.id, snag) } }
  }

  _ = @sieves.remove(row)
  for edit it in @piles { it.sample.remove_sieve(row) }
}
