type Whole = Int where 0 <= it <= 11_000_000
type Digit = Int where 0 <= it <= 9
type Decimals = List<Digit> where it.size <= 4

// A number as it's written, whose value is worked out without reading any text.
data Written { whole: Whole, decimals: Decimals, has_comma: Bool, has_percent: Bool }

fn Written.typed(self) -> Text {
  mark = if @decimals.is_empty() { "" } else if @has_comma { "," } else { "." }
  "{@whole}{mark}{@decimals.map(it => "{it}").join("")}{if @has_percent { "%" } else { "" }}"
}

// Its value in units of the last of `places`, if that's exact, and from `least` to `most`.
fn Written.units(self, places: Int, least: Int, most: Int) -> Int? {
  var digits_alone: Int = @whole
  for digit in @decimals { digits_alone = digits_alone * 10 + digit }
  (scaled, divisor) = (digits_alone * 10.pow(places), 10.pow(@decimals.size))
  if scaled % divisor == 0 and least <= scaled / divisor <= most { scaled / divisor } else { none }
}

fn only_if(is_allowed: Bool, units: Int?) -> Int? {
  if is_allowed { units } else { none }
}

test "a number is taken at just its value, or else is refused" (drawn: Written) {
  // Most whole parts are out of the smaller ranges, and few numbers end in 0.
  number = Written {
    ..drawn,
    whole: drawn.whole % each(12, 102, 1002, 11_000_000),
    decimals: if each(true, false) { drawn.decimals } else { drawn.decimals.map(it => it / 9) },
  }

  (typed, places, is_bare) = (number.typed(), number.decimals.size, not number.has_percent)
  expect weight(typed)?.units == only_if(is_bare and places <= 2, number.units(1, 0, 10_000_000))
  expect limit(typed)?.units == only_if(places <= 2, number.units(1, 0, 1000))
  expect allowance(typed)?.units == only_if(places <= 2, number.units(2, 0, 1000))
  expect opening(typed)?.units == only_if(is_bare, number.units(3, 1, 500_000))
  expect share(typed) == only_if(places <= 2, number.units(0, 0, 100))
  expect drift(typed) == only_if(is_bare and places <= 2, number.units(0, 0, 10))

  mark = each(".", ",")
  if is_bare and mark == "." and number.has_comma and places == 3 and 1 <= number.whole <= 999 {
    expect price(typed, mark)?.units == number.units(3, 0, 999_999).map(it => it * 100)
    expect order(typed, mark)?.units == number.units(3, 0, 999_999).map(it => it * 10)
    expect stock(typed, mark)?.units == number.units(3, 0, 999_999).map(it => it * 10)
  } else {
    expect price(typed, mark)?.units
      == only_if(is_bare and places <= 2, number.units(2, 0, 1_000_000_000))
    expect order(typed, mark)?.units
      == only_if(is_bare and places <= 2, number.units(1, 1, 10_000_000))
    expect stock(typed, mark)?.units
      == only_if(is_bare and places <= 2, number.units(1, 0, 10_000_000))
  }
}

test "a price with commas for thousands is read as the page writes it" (whole: Whole, cents: u8) {
  typed = "{whole.with_commas()}.{(cents % 100).zero_pad(2)}"
  units = whole * 100 + cents % 100
  expect price(typed, ".")?.units == only_if(units <= 1_000_000_000, units)
}

test "a comma that's neither a decimal mark nor for thousands is refused" {
  typed = each(
    "0,500",
    "01,850",
    "1850,000",
    "1,8500",
    "1.850,5",
    "1,850,5",
    "1,850.5,0",
    "1,,850",
    ",850",
    "12,345,67",
    "1,2,345",
    "1.000.000",
  )

  expect price(typed, ".") is none and order(typed, ".") is none and stock(typed, ".") is none
}

test "what isn't one number is refused everywhere" {
  typed = each("", " ", "%", ",", "5%%", "%5", "-1", "1 5", "5 g", "1,2.3", "²", "9e999")
  expect weight(typed) is none and limit(typed) is none and allowance(typed) is none
  expect price(typed, ".") is none and order(typed, ".") is none and opening(typed) is none
  expect stock(typed, ".") is none and share(typed) is none and drift(typed) is none
}

test "each range has its ends, and nothing past them" {
  expect weight("0") == 0 and weight("1000000,00") == 1_000_000 and weight("1000000.1") is none
  expect limit("0%") == 0 and limit("100.00%") == 100 and limit("100,1") is none
  expect allowance("0") == 0 and allowance("10%") == 10 and allowance("10.01") is none
  expect price("10,000,000", ".") == 10_000_000 and price("10000000.01", ".") is none
  expect order("0", ".") is none and order("0,1", ".") == 0.1
  expect order("1,000,000", ".") == 1_000_000 and order("1,000,000.1", ".") is none
  expect opening("0") is none and opening("0,001") == 0.001
  expect opening("500") == 500 and opening("500,001") is none
  expect stock("0", ".") == 0 and stock("1,000,000.00", ".") == 1_000_000
  expect stock("1,000,000.1", ".") is none
  expect share("0") == 0 and share("100%") == 100 and share("101") is none
  expect drift("0") == 0 and drift("10") == 10 and drift("11") is none
}

test "tonnes take a second place that's 0, and shares and the drift are whole" {
  expect stock("12,5", ".") == 12.5 and stock("12.50", ".") == 12.5 and order("12.50", ".") == 12.5
  expect stock("12.55", ".") is none and order("12.55", ".") is none
  expect share("12.5") is none and drift("0.5") is none
}

test "other usual spellings" {
  expect price("12,34,567", ".") == 1_234_567 and price("+1,850", ".") == 1850
  expect price("١٩٫٥", ".") == 19.5 and price("１９．５", ".") == 19.5
  expect price("1.5e3", ".") == 1500 and weight("1e3") == 1000
  expect weight(",5") == 0.5 and weight(" 5. ") == 5

  // A French spreadsheet puts a space that doesn't break before the sign.
  expect limit("91,50\u{202f}%") == 91.5

  // This is how a spreadsheet's narrow column shows 1234.
  expect weight("1.23E+03") is none
}
