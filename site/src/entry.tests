type Whole = Int where 0 <= it <= 11_000_000
type Digit = Int where 0 <= it <= 9
type Decimals = List<Digit> where it.size <= 4

// A number as it's written, whose value is worked out without reading any text.
data Written { whole: Whole, decimals: Decimals, has_comma: Bool, has_percent: Bool }

fn Written.typed(self) -> Text {
  mark = if @decimals.is_empty() { "" } else if @has_comma { "," } else { "." }
  "{@whole}{mark}{@decimals.map(it => "{it}").join("")}{if @has_percent { "%" } else { "" }}"
}

// Its value in units of the last of `places`, if that's exact, and from `least` to `most`.
fn Written.units(self, places: Int, least: Int, most: Int) -> Int? {
  var digits_alone: Int = @whole
  for digit in @decimals { digits_alone = digits_alone * 10 + digit }
  (scaled, divisor) = (digits_alone * 10.pow(places), 10.pow(@decimals.size))
  if scaled % divisor == 0 and least <= scaled / divisor <= most { scaled / divisor } else { none }
}

fn only_if(is_allowed: Bool, units: Int?) -> Int? {
  if is_allowed { units } else { none }
}

test "a number is taken at just its value, or else is refused" (drawn: Written) {
  // Most whole parts are out of the smaller ranges, and few numbers end in 0.
  number = Written {
    ..drawn,
    whole: drawn.whole % each(12, 102, 1002, 11_000_000),
    decimals: if each(true, false) { drawn.decimals } else { drawn.decimals.map(it => it / 9) },
  }

  (typed, places, is_bare) = (number.typed(), number.decimals.size, not number.has_percent)
  expect weight.read(typed)?.units
    == only_if(is_bare and places <= 2, number.units(1, 0, 10_000_000))
  expect limit.read(typed)?.units == only_if(places <= 2, number.units(1, 0, 1000))
  expect allowance.read(typed)?.units == only_if(places <= 2, number.units(2, 0, 1000))
  expect opening.read(typed)?.units == only_if(is_bare, number.units(3, 1, 500_000))
  expect share.read(typed) == only_if(places <= 2, number.units(0, 0, 100))
  expect drift.read(typed) == only_if(is_bare and places <= 2, number.units(0, 0, 10))

  mark = each(".", ",")
  if is_bare and mark == "." and number.has_comma and places == 3 and 1 <= number.whole <= 999 {
    expect price.read(typed, local_mark: mark)?.units
      == number.units(3, 0, 999_999).map(it => it * 100)
    expect order.read(typed, local_mark: mark)?.units
      == number.units(3, 0, 999_999).map(it => it * 10)
    expect stock.read(typed, local_mark: mark)?.units
      == number.units(3, 0, 999_999).map(it => it * 10)
  } else {
    expect price.read(typed, local_mark: mark)?.units
      == only_if(is_bare and places <= 2, number.units(2, 0, 1_000_000_000))
    expect order.read(typed, local_mark: mark)?.units
      == only_if(is_bare and places <= 2, number.units(1, 1, 10_000_000))
    expect stock.read(typed, local_mark: mark)?.units
      == only_if(is_bare and places <= 2, number.units(1, 0, 10_000_000))
  }
}

test "a price with commas for thousands is read as the page writes it" (whole: Whole, cents: u8) {
  typed = "{whole.with_commas()}.{(cents % 100).zero_pad(2)}"
  units = whole * 100 + cents % 100
  expect price.read(typed, local_mark: ".")?.units == only_if(units <= 1_000_000_000, units)
}

test "a comma that's neither a decimal mark nor for thousands is refused" {
  typed = each(
    "0,500",
    "01,850",
    "1850,000",
    "1,8500",
    "1.850,5",
    "1,850,5",
    "1,850.5,0",
    "1,,850",
    ",850",
    "12,345,67",
    "1,2,345",
    "1.000.000",
  )

  expect price.read(typed, local_mark: ".") is none
    and order.read(typed, local_mark: ".") is none
    and stock.read(typed, local_mark: ".") is none
}

test "what isn't one number is refused everywhere" {
  typed = each("", " ", "%", ",", "5%%", "%5", "-1", "1 5", "5 g", "1,2.3", "²", "9e999")
  expect weight.read(typed) is none and limit.read(typed) is none and allowance.read(typed) is none
  expect price.read(typed, local_mark: ".") is none
    and order.read(typed, local_mark: ".") is none
    and opening.read(typed) is none
  expect stock.read(typed, local_mark: ".") is none
    and share.read(typed) is none
    and drift.read(typed) is none
}

test "each range has its ends, and nothing past them" {
  expect weight.read("0") == 0
    and weight.read("1000000,00") == 1_000_000
    and weight.read("1000000.1") is none
  expect limit.read("0%") == 0 and limit.read("100.00%") == 100 and limit.read("100,1") is none
  expect allowance.read("0") == 0
    and allowance.read("10%") == 10
    and allowance.read("10.01") is none
  expect price.read("10,000,000", local_mark: ".") == 10_000_000
    and price.read("10000000.01", local_mark: ".") is none
  expect order.read("0", local_mark: ".") is none and order.read("0,1", local_mark: ".") == 0.1
  expect order.read("1,000,000", local_mark: ".") == 1_000_000
    and order.read("1,000,000.1", local_mark: ".") is none
  expect opening.read("0") is none and opening.read("0,001") == 0.001
  expect opening.read("500") == 500 and opening.read("500,001") is none
  expect stock.read("0", local_mark: ".") == 0
    and stock.read("1,000,000.00", local_mark: ".") == 1_000_000
  expect stock.read("1,000,000.1", local_mark: ".") is none
  expect share.read("0") == 0 and share.read("100%") == 100 and share.read("101") is none
  expect drift.read("0") == 0 and drift.read("10") == 10 and drift.read("11") is none
}

test "tonnes take a second place that's 0, and shares and the drift are whole" {
  expect stock.read("12,5", local_mark: ".") == 12.5
    and stock.read("12.50", local_mark: ".") == 12.5
    and order.read("12.50", local_mark: ".") == 12.5
  expect stock.read("12.55", local_mark: ".") is none
    and order.read("12.55", local_mark: ".") is none
  expect share.read("12.5") is none and drift.read("0.5") is none
}

test "other usual spellings" {
  expect price.read("12,34,567", local_mark: ".") == 1_234_567
    and price.read("+1,850", local_mark: ".") == 1850
  expect price.read("١٩٫٥", local_mark: ".") == 19.5
    and price.read("１９．５", local_mark: ".") == 19.5
  expect price.read("1.5e3", local_mark: ".") == 1500 and weight.read("1e3") == 1000
  expect weight.read(",5") == 0.5 and weight.read(" 5. ") == 5

  // A French spreadsheet puts a space that doesn't break before the sign.
  expect limit.read("91,50\u{202f}%") == 91.5

  // This is how a spreadsheet's narrow column shows 1234.
  expect weight.read("1.23E+03") is none
}
