const sieve = Sieve { opening: 4.75, low: 35, high: 55 }

test "a limit itself is within the band" {
  expect sieve.judge(35, 100) == :within
  expect sieve.judge(11, 20) == :within
}

test "limits that are equal aren't crossed" {
  expect not Sieve { ..sieve, low: 55 }.is_crossed()
  expect Sieve { ..sieve, low: 55.1 }.is_crossed()
}

test "a figure that only rounds to the limit is outside" {
  just_under = Grading([34_960], 100_000)
  expect just_under.rounded(0) == 35
  expect standings(just_under, [sieve]) is [:under(_)]
  expect rounded_distance(miss(just_under, [sieve]), just_under) == 0.04

  just_over = Grading([55_000_001], 100_000_000)
  expect just_over.rounded(0) == 55
  expect standings(just_over, [sieve]) is [:over(_)]
}

test "misses on both sides add up, and a blank limit allows anything" {
  sieves = [Sieve { opening: 19, low: 90 }, Sieve { opening: 9.5 }, sieve]
  curve = Grading([87, 70, 59], 100)
  expect standings(curve, sieves) is [:under(_), :within, :over(_)]
  expect rounded_distance(miss(curve, sieves), curve) == 7

  // The middles are 95 and 45.
  expect rounded_distance(off_center(curve, sieves), curve) == 22
}
