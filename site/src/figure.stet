// A number in a grid's cell. The grid's own decimals take only a point, which the number pad of
// many a phone hasn't got.
import ./units { Tenths }

// A sum is worked out by the page and never typed, so it needn't be in its column's range.
pub data Figure { value: Tenths, is_sum: Bool = false }

pub Figure is Shown {
  fn text(self) -> Text { "{@value}" }
}

pub Figure is FromText {
  misfit = "must be a number with at most one decimal place"

  fn read(text: Str) -> Figure? {
    spelled = text.trim().replace(",", ".")

    // Zeros count too, since 1,200 or 1.200 may be twelve hundred.
    if spelled.cut('.').1 is some(decimals) and decimals.size > 1 { return none }
    Figure { value: try Tenths.read(spelled) }
  }
}

pub fn of(number: Tenths?, is_sum: Bool = false) -> Figure? { Figure { value: try number, is_sum } }

test "a figure is read back as it's shown, with either mark" (value: Tenths) {
  shown = "{Figure { value }}"
  expect Figure.read(shown) == Figure { value }
  expect Figure.read(shown.replace(".", ",")) == Figure { value }
}
