// How the page writes its figures and its findings.
import ./pile { Fault }
import ./units { Opening }

// Drops the zeros at the end of a decimal, as in 4.750 or 19.000.
pub fn short(number: Str) -> Text {
  (whole, some(fraction)) = number.cut('.') else return number
  last = fraction.bytes.find_last_where(digit => digit != '0') else return whole
  "{whole}.{fraction.first_bytes(last + 1)}"
}

pub fn sieve_size(opening: Opening) -> Text { short("{opening}") + " mm" }

expect [Opening(100), 37.5, 0.075].map(sieve_size) == ["100 mm", "37.5 mm", "0.075 mm"]

pub fn fault(found: Fault) -> Text {
  match found {
    :unfinished(blanks) => "{blanks.with_noun("weight", "weights")} still to type"
    :lost(weight, allowed) => "Kept out: lost {weight} g, limit {allowed}"
    :gained(weight, allowed) => "Kept out: gained {weight} g, limit {allowed}"
    :weightless => "The sample weighs nothing"
    :unpriced => "Needs a price"
  }
}
