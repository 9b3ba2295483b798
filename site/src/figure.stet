// A number in a grid's cell. The grid's own decimals take only a point, which the number pad of
// many a phone hasn't got.
import ./units { Tenths }

pub data Figure { value: Tenths }

pub Figure is Shown {
  fn text(self) -> Text { "{@value}" }
}

pub Figure is FromText {
  misfit = "must be a number with at most one decimal place"

  fn read(text: Str) -> Figure? {
    spelled = text.trim().replace(",", ".")

    // Zeros count too, since 1,200 or 1.200 may be twelve hundred.
    if spelled.cut('.').1 is some(decimals) and decimals.size > 1 { return none }
    Figure { value: try Tenths.read(spelled) }
  }
}

pub fn of(number: Tenths?) -> Figure? { Figure { value: try number } }

test "a figure is read back as it's shown, with either mark" (value: Tenths) {
  shown = "{Figure { value }}"
  expect Figure.read(shown) == Figure { value }
  expect Figure.read(shown.replace(".", ",")) == Figure { value }
}
