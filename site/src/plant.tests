import ./starters { example }
import ./supply { Supply }

// The example's Stone, Pea gravel and Rock dust, or the first of them.
fn supplied(supplies: [Supply]) -> Mixer {
  var sheet = example()
  for id in supplies.size + 1..=3 { sheet.choose(id, false) }
  for i, it in supplies {
    sheet.set_stock(i + 1, it.stock)
    sheet.set_least(i + 1, it.least)
    sheet.set_most(i + 1, it.most)
  }

  sheet.mixer() else panic("the example's piles are sound")
}

const free = Supply {}

test "a stock may be used up exactly, and restricts nothing when there's no order" {
  mixer = supplied([free, free, Supply { stock: 90 }])
  expect can_make(mixer, 250, Shares(39, 36)) and not can_make(mixer, 250.1, Shares(39, 36))
  expect can_make(mixer, none, Shares(0, 100))
}

test "the first pile's entries don't count again for a pile that's missing" {
  expect can_make(supplied([Supply { least: 60 }]), 250, Shares(0, 0))
  expect impasse(supplied([Supply { least: 60 }, free]), 250) is none
  expect impasse(supplied([Supply { most: 60 }]), 250) == :supply_too_low(60)
}

test "each pile that can't give its share has a reason" {
  mixer = supplied([Supply { stock: 90 }, Supply { least: 29 }, Supply { most: 31 }])
  expect refusals(mixer, 250, Shares(28, 32)).map(it => (it.pile_id, it.objection))
    == [(1, :over_stock(100, 90)), (2, :under_least(29)), (3, :over_most(31))]
  expect refusals(mixer, 225, Shares(29, 31)).is_empty()
}

test "a pile's own entries are blamed first, then the leasts, and then the supply" {
  (high, tight) = (Supply { least: 90 }, Supply { least: 30, stock: 70 })
  expect impasse(supplied([high, high, tight]), 250) == :least_over_stock(3, 30, 28)
  expect impasse(supplied([high, Supply { least: 30, most: 29 }]), 250)
    == :least_over_most(2, 30, 29)
  expect impasse(supplied([high, tight]), none) == :leasts_too_high(120)

  third = Supply { stock: 83.3 }
  expect impasse(supplied([Supply { stock: 83.4 }, third, third]), 250) == :supply_too_low(99)
  expect impasse(supplied([Supply { stock: 85 }, third, third]), 250) is none
}

test "the largest order is rounded down, and only the piles that are used count" {
  mixer = supplied([Supply { stock: 0 }, Supply { stock: 1_000_000 }, Supply { stock: 89.9 }])
  expect largest_order(mixer, Shares(65, 35)) == 256.8
  expect largest_order(mixer, Shares(64, 35)) == 0
  expect largest_order(supplied([free, Supply { stock: 1_000_000 }]), Shares(1, 0)) == 100_000_000
  expect largest_order(supplied([free, Supply { stock: 5 }]), Shares(0, 0)) is none
}
