// How a number that's typed or pasted is read. It's taken exactly or not at all, and each `wanted`
// goes after a field's name to say why.
import unicode
import ./shares { Share }
import ./units {
  Allowance, Grams, Hundredths, Opening, Percent, Points, Price, Stock, Tenths, Thousandths, Tonnes,
}

pub const weight_wanted = "must be from 0 to 1,000,000 g, with at most one decimal place "
  + "(or a second that's 0), and no mark for thousands"

pub fn weight(typed: Str) -> Grams? { Grams.of(try in_a_cell(typed)) }

pub const limit_wanted =
  "must be from 0 to 100%, with at most one decimal place (or a second that's 0)"

pub fn limit(typed: Str) -> Percent? { Percent.of(try in_a_cell(without_percent(typed))) }

pub const allowance_wanted = "must be from 0 to 10%, with at most two decimal places"

pub fn allowance(typed: Str) -> Allowance? {
  Allowance.of(try Hundredths.read(try up_to_places(2, without_percent(typed))))
}

pub const price_wanted = "must be from 0 to 10,000,000, with at most two decimal places"

// `local_mark` is the decimal mark of the browser's language.
pub fn price(typed: Str, local_mark: Str) -> Price? {
  Price.of(try Hundredths.read(try up_to_places(2, without_thousands(typed, local_mark))))
}

pub const order_wanted =
  "must be from 0.1 to 1,000,000 t, with at most one decimal place (or a second that's 0)"

pub fn order(typed: Str, local_mark: Str) -> Tonnes? { Tonnes.of(try in_tonnes(typed, local_mark)) }

pub const stock_wanted =
  "must be from 0 to 1,000,000 t, with at most one decimal place (or a second that's 0)"

pub fn stock(typed: Str, local_mark: Str) -> Stock? { Stock.of(try in_tonnes(typed, local_mark)) }

pub const share_wanted = "must be a whole number from 0 to 100%"

pub fn share(typed: Str) -> Share? { Share.of(try whole_number(without_percent(typed))) }

pub const drift_wanted = "must be a whole number from 0 to 10 points"

pub fn drift(typed: Str) -> Points? { Points.of(try whole_number(typed)) }

pub const opening_wanted = "must be from 0.001 to 500 mm, with at most three decimal places"

pub fn opening(typed: Str) -> Opening? { Opening.of(try Thousandths.read(with_point(typed))) }

// A spreadsheet gives 12.50. A third digit is refused even if it's 0, since 1,200 or 1.200 may be
// twelve hundred.
fn in_a_cell(typed: Str) -> Tenths? {
  spelled = with_point(typed)
  if spelled.cut('.').1 is some(decimals) and decimals.size > 2 { return none }
  Tenths.read(spelled)
}

fn in_tonnes(typed: Str, local_mark: Str) -> Tenths? {
  Tenths.read(try up_to_places(2, without_thousands(typed, local_mark)))
}

fn whole_number(typed: Str) -> Int? {
  number = try in_a_cell(typed)
  if number.units % 10 == 0 { number.units / 10 } else { none }
}

// Zeros count as decimal places here too, so that 1.850 isn't taken for 1.85.
fn up_to_places(places: Int, typed: Str) -> Text? {
  spelled = with_point(typed)
  if spelled.cut('.').1 is some(rest) and rest.bytes.skip(0, digits) > places { return none }
  spelled
}

const digits = ascii_set("0123456789")

fn with_point(typed: Str) -> Text { in_ascii(typed).replace(",", ".") }

// A phone's number pad may give the digits and the point of its own script.
fn in_ascii(typed: Str) -> Text {
  var spelled = ""
  for char in unicode.trim(typed).chars {
    if unicode.digit_value(char) is some(digit) {
      spelled.add("{digit}")
    } else {
      spelled.push_char(if char is '٫' | '．' { '.' } else { char })
    }
  }

  spelled
}

fn without_percent(typed: Str) -> Str { unicode.trim(typed).strip_suffix("%") else typed }

// Drops the commas from 1,850 or 1,234,567.5, and from India's 12,34,567. Where the decimal mark is
// a comma, 18,500 may be eighteen and a half, so it's left to be refused.
fn without_thousands(typed: Str, local_mark: Str) -> Text {
  spelled = in_ascii(typed)
  (whole, decimals) = (spelled.strip_prefix("+") else spelled).cut('.')
  groups = whole.split(',').list()
  [first, .., last] = groups else return spelled
  between = groups[1..groups.size - 1]

  is_grouped = local_mark != ","
    and groups.all(group => group.bytes.all(it => it.is_digit()))
    and 1 <= first.size <= 3
    and not first.starts_with("0")
    and (between.all(it => it.size == 3) or between.all(it => it.size == 2))
    and last.size == 3
    and not (decimals else "").has(',')
  if is_grouped { spelled.replace(",", "") } else { spelled }
}
