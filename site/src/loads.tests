import ./shares { Share }

test "each pile gets its nearest tenth, when those total the order" {
  expect divide(128, Shares(35, 39)) == [33.3, 44.8, 49.9]
  expect divide(128.2, Shares(26, 0)) == [94.9, 33.3, 0]
  expect divide(1_000_000, Shares(35, 39)) == [260_000, 350_000, 390_000]
}

test "otherwise one pile takes its other tenth" {
  // The nearest to 3.25, 4.375 and 4.875 would total 12.6.
  expect divide(12.5, Shares(35, 39)) == [3.2, 4.4, 4.9]

  // The nearest to 3.333, 3.333 and 3.434 would total 10.
  expect divide(10.1, Shares(33, 34)) == [3.3, 3.3, 3.5]
}

test "a tie goes to the earlier pile, and never to one that has no share" {
  expect divide(0.1, Shares(50, 0)) == [0.1, 0, 0]
  expect divide(0.1, Shares(50, 50)) == [0, 0.1, 0]
  expect divide(0.2, Shares(33, 34)) == [0.1, 0, 0.1]
}

// A plain model, which loads a tenth at a time from whichever pile is furthest behind its share.
fn scooped(tenths: Int, shares: [Share]) -> List<Int> {
  var loaded = List.filled(shares.size, 0)
  for _ in 0..tenths {
    behind = List.filled_by(shares.size, i => shares[i] * tenths - 100 * loaded[i])
    loaded[behind.find(behind.max() else panic("no piles")) else panic("it's in the list")] += 1
  }

  loaded
}

// Only an order's last two digits affect the rounding.
type SmallOrder = Int where 1 <= it <= 300

test "the loads are the model's" (tenths: SmallOrder, second: Share, third: Share) {
  split = Shares(second, third % (101 - second))
  expect divide(Tenths.units(tenths), split).map(it => it.units) == scooped(tenths, split.listed())
}
