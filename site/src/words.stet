// How the page writes its figures and its findings.
import ./band { Sieve, Standing }
import ./blend { Cost }
import ./recipe
import ./grading { Grading }
import ./pile { Fault }
import ./plant { Impasse }
import ./supply { Objection }
import ./units { Hundredths, Opening, Tenths }
import ./worksheet { Worksheet }

// Drops the zeros at the end of a decimal, as in 4.750 or 19.000.
pub fn trim_zeros(number: Str) -> Text {
  (whole, some(fraction)) = number.cut('.') else return number
  last = fraction.bytes.find_last_where(digit => digit != '0') else return whole
  "{whole}.{fraction.first_bytes(last + 1)}"
}

pub fn sieve_size(opening: Opening) -> Text { trim_zeros("{opening}") + " mm" }

expect [Opening(100), 37.5, 0.075].map(sieve_size) == ["100 mm", "37.5 mm", "0.075 mm"]

pub fn fault(found: Fault) -> Text {
  match found {
    :unfinished(blanks) => "{blanks.with_noun("weight", "weights")} still to type"
    :lost(weight, allowed) => "Kept out: lost {weight} g, limit {allowed} g"
    :gained(weight, allowed) => "Kept out: gained {weight} g, limit {allowed} g"
    :weightless => "The sample weighs nothing"
    :unpriced => "Needs a price"
  }
}

pub fn money(amount: Hundredths) -> Text {
  "{(amount.units / 100).with_commas()}.{(amount.units % 100).zero_pad(2)}"
}

pub fn per_tonne(cost: Cost) -> Text { money(recipe.cost_of(1, cost)) }

pub fn tonnes(amount: Tenths) -> Text {
  trim_zeros("{(amount.units / 10).with_commas()}.{amount.units % 10}") + " t"
}

expect [Tenths(0), 250, 1200.5].map(tonnes) == ["0 t", "250 t", "1,200.5 t"]

pub fn impasse(found: Impasse, sheet: Worksheet) -> Text {
  match found {
    :least_over_most(id, least, most) =>
      "{sheet.title_of(id)} has a least share of {least}%, but a most of only {most}%."
    :least_over_stock(id, least, in_stock) =>
      "{sheet.title_of(id)} has a least share of {least}%, but its stock allows only {in_stock}%."
    :leasts_too_high(total) => "The least shares total {total}%, which is over 100%."
    :supply_too_low(total) =>
      "In whole shares, the stocks and the most shares let the piles supply only {total}%."
  }
}

pub fn objection(found: Objection, title: Str) -> Text {
  match found {
    :under_least(least) => "It has less of {title} than its least share, of {least}%."
    :over_most(most) => "It has more of {title} than its most share, of {most}%."
    // What's needed has been rounded down to the stock.
    :over_stock(needed, stock) if needed == stock =>
      "It needs just over {tonnes(needed)} of {title}, and the stock is {tonnes(stock)}."
    :over_stock(needed, stock) =>
      "It needs {tonnes(needed)} of {title}, and the stock is {tonnes(stock)}."
  }
}

pub fn points(count: Int) -> Text { count.with_noun("point", "points") }

pub fn standing(found: Standing, sieve: Sieve, curve: Grading) -> Text {
  match found {
    :within => if sieve.has_limits() { "Within" } else { "" }
    :under(distance) => "{gap(distance, curve)} under {trim_zeros("{sieve.lowest()}")}%"
    :over(distance) => "{gap(distance, curve)} over {trim_zeros("{sieve.highest()}")}%"
  }
}

// A miss is never shown as nothing, however small it is.
fn gap(distance: i128, curve: Grading) -> Text {
  rounded = band.rounded_distance(distance, curve)
  if rounded == 0 { "<0.01" } else { "{rounded}" }
}

expect gap(1, Grading([], 1000)) == "<0.01"
