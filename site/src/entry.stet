// The kinds of number that are typed or pasted. Each is taken exactly or not at all.
import unicode
import ./shares { Share }
import ./units {
  Allowance, Grams, Hundredths, Opening, Percent, Points, Price, Stock, Tenths, Thousandths, Tonnes,
}

pub type Kind<T> {
  // This goes after a field's name, to say why an entry was refused.
  pub readonly wanted: Text,
  takes_percent: Bool = false,
  takes_thousands: Bool = false,
  after_mark: AfterMark,
  // This is given plain digits and a point, and refuses what's inexact or out of range.
  value: fn(Str) -> T?,
}

// What may follow the decimal mark. A spreadsheet gives 12.50, but a third digit is refused even if
// it's 0, since 1,200 or 1.200 may be twelve hundred. `two_characters` counts an exponent too, and
// so refuses 1.23E+03, which is how a spreadsheet's narrow column shows a weight of 1234.
type AfterMark = two_characters | two_digits | anything

pub const weight = Kind<Grams> {
  wanted: "must be from 0 to 1,000,000 g, with at most one decimal place "
    + "(or a second that's 0), and no mark for thousands",
  after_mark: :two_characters,
  value: tenths(_, Grams.of),
}

pub const limit = Kind<Percent> {
  wanted: "must be from 0 to 100%, with at most one decimal place (or a second that's 0)",
  takes_percent: true,
  after_mark: :two_characters,
  value: tenths(_, Percent.of),
}

pub const allowance = Kind<Allowance> {
  wanted: "must be from 0 to 10%, with at most two decimal places",
  takes_percent: true,
  after_mark: :two_digits,
  value: hundredths(_, Allowance.of),
}

pub const price = Kind<Price> {
  wanted: "must be from 0 to 10,000,000, with at most two decimal places",
  takes_thousands: true,
  after_mark: :two_digits,
  value: hundredths(_, Price.of),
}

pub const order = Kind<Tonnes> {
  wanted: "must be from 0.1 to 1,000,000 t, with at most one decimal place (or a second that's 0)",
  takes_thousands: true,
  after_mark: :two_digits,
  value: tenths(_, Tonnes.of),
}

pub const stock = Kind<Stock> {
  wanted: "must be from 0 to 1,000,000 t, with at most one decimal place (or a second that's 0)",
  takes_thousands: true,
  after_mark: :two_digits,
  value: tenths(_, Stock.of),
}

pub const share = Kind<Share> {
  wanted: "must be a whole number from 0 to 100%",
  takes_percent: true,
  after_mark: :two_characters,
  value: whole_number(_, Share.of),
}

pub const drift = Kind<Points> {
  wanted: "must be a whole number from 0 to 10 points",
  after_mark: :two_characters,
  value: whole_number(_, Points.of),
}

pub const opening = Kind<Opening> {
  wanted: "must be from 0.001 to 500 mm, with at most three decimal places",
  after_mark: :anything,
  value: thousandths(_, Opening.of),
}

// `local_mark` is the decimal mark of the browser's language. Unless that's known to be a point,
// 18,500 may be eighteen and a half, so commas for thousands are left to be refused.
pub fn Kind.read<T: Owned>(self, typed: Str, local_mark: Str? = none) -> T? {
  var spelled = in_ascii(if @takes_percent { without_percent(typed) } else { typed })
  if @takes_thousands and local_mark == "." { spelled = without_thousands(spelled) }
  spelled = spelled.replace(",", ".")
  if spelled.cut('.').1 is some(rest) and not may_follow(@after_mark, rest) { return none }
  @value(spelled)
}

fn may_follow(allowed: AfterMark, rest: Str) -> Bool {
  match allowed {
    :two_characters => rest.size <= 2
    :two_digits => rest.bytes.skip(0, digits) <= 2
    :anything => true
  }
}

const digits = ascii_set("0123456789")

fn whole_number<T>(spelled: Str, in_range: fn(Int) -> T?) -> T? {
  number = try Tenths.read(spelled)
  if number.units % 10 == 0 { in_range(number.units / 10) } else { none }
}

fn tenths<T>(spelled: Str, in_range: fn(Tenths) -> T?) -> T? { in_range(try Tenths.read(spelled)) }

fn hundredths<T>(spelled: Str, in_range: fn(Hundredths) -> T?) -> T? {
  in_range(try Hundredths.read(spelled))
}

fn thousandths<T>(spelled: Str, in_range: fn(Thousandths) -> T?) -> T? {
  in_range(try Thousandths.read(spelled))
}

// A phone's number pad may give the digits and the point of its own script.
fn in_ascii(typed: Str) -> Text {
  var spelled = ""
  for char in unicode.trim(typed).chars {
    if unicode.digit_value(char) is some(digit) {
      spelled.add("{digit}")
    } else {
      spelled.push_char(if char is '٫' | '．' { '.' } else { char })
    }
  }

  spelled
}

fn without_percent(typed: Str) -> Str { unicode.trim(typed).strip_suffix("%") else typed }

// Drops the commas from 1,850 or 1,234,567.5, and from India's 12,34,567.
fn without_thousands(spelled: Str) -> Text {
  (whole, decimals) = (spelled.strip_prefix("+") else spelled).cut('.')
  groups = whole.split(',').list()
  [first, .., last] = groups else return spelled
  between = groups[1..groups.size - 1]

  is_grouped = groups.all(group => group.bytes.all(it => it.is_digit()))
    and 1 <= first.size <= 3
    and not first.starts_with("0")
    and (between.all(it => it.size == 3) or between.all(it => it.size == 2))
    and last.size == 3
    and not (decimals else "").has(',')
  if is_grouped { spelled.replace(",", "") } else { spelled }
}
