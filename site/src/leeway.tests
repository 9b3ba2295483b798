import ./shares { every_split }

fn all_but(missing: Shares) -> Region { Region(every_split(3).filter(it => it != missing)) }

test "a blend's leeway stops a point short of one that fails, whichever share is furthest off" {
  split = Shares(30, 30)
  expect all_but(split).leeway(split) is none
  expect all_but(Shares(31, 30)).leeway(split) == 0
  expect all_but(Shares(32, 32)).leeway(split) == 3
  expect all_but(Shares(25, 32)).leeway(split) == 4
  expect all_but(Shares(27, 40)).leeway(split) == 9
  expect all_but(Shares(27, 41)).leeway(split) == 10
}

test "a share of 0 stays 0, but a small one may fall to 0" {
  expect all_but(Shares(50, 1)).leeway(Shares(50, 0)) == 10
  expect all_but(Shares(1, 50)).leeway(Shares(0, 50)) == 10
  expect all_but(Shares(50, 49)).leeway(Shares(50, 50)) == 10
  expect all_but(Shares(50, 0)).leeway(Shares(50, 2)) == 1
}

test "one pile alone can't drift" {
  split = each(Shares(0, 0), Shares(100, 0), Shares(0, 100))
  expect Region([split]).leeway(split) == 10
}
