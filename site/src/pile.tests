import ./units { Grams }

fn fault_of(start: Grams?, caught: Grams?, pan: Grams?, price: Price? = 10) -> Fault? {
  Pile { id: 1, name: "Sand", price, sample: Sample { start, caught: [caught], pan } }.fault(0.3)
}

test "each reason for keeping a pile out of blends" {
  expect fault_of(1000, 900, 97) is none
  expect fault_of(1000, 900, 96.9) == :lost(3.1, 3)
  expect fault_of(1000, 900, 104) == :gained(4, 3)
  expect fault_of(1000, 0, 0) == :lost(1000, 3)
  expect fault_of(0, 900, 100) == :gained(1000, 0)
  expect fault_of(0, 0, 0) == :weightless
  expect fault_of(none, 900, none) == :unfinished(2)
  expect fault_of(1000, 900, 100, price: none) == :unpriced
}

test "a pile that's free has a price" { expect fault_of(1000, 900, 100, price: 0) is none }
