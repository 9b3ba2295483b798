fn percentages(sample: Weighed) -> List<Text>? {
  curve = try sample.grading()
  List.filled_by(sample.caught.size, i => "{curve.rounded(i)}")
}

test "passing is what the coarser sieves didn't catch, out of the whole sample" {
  sample = Weighed { start: 802, caught: [0, 200, 0, 450], pan: 150 }
  expect percentages(sample) == ["100.0", "75.1", "75.1", "19.0"]
}

test "a sample that gained is out of what was recovered, even if its sieves hold more than went in" {
  sample = Weighed { start: each(Grams(798), 600, 0), caught: [0, 200, 0, 450], pan: 150 }
  expect percentages(sample) == ["100.0", "75.0", "75.0", "18.8"]
}

test "a loss or a gain of exactly the allowance is sound, and a tenth of a gram more isn't" {
  expect Weighed { start: 1000, caught: [900], pan: 97 }.balance(0.3) == :sound
  expect Weighed { start: 1000, caught: [900], pan: 96.9 }.balance(0.3) == :lost_too_much
  expect Weighed { start: 1000, caught: [900], pan: 103 }.balance(0.3) == :sound
  expect Weighed { start: 1000, caught: [900], pan: 103.1 }.balance(0.3) == :gained_too_much
}

test "the allowed weight isn't rounded up" {
  // 0.3% of 999.9 g is 2.9997 g.
  sample = Weighed { start: 999.9, caught: [900], pan: 96.9 }
  expect sample.lost() == 3 and sample.allowed(0.3) == 2.9
  expect sample.balance(0.3) == :lost_too_much
}

test "a blank isn't taken for a zero" {
  sample = Sample { start: 100, caught: [none, 100] }
  expect sample.blanks() == 2
  expect sample.weighed() is none
}

expect Weighed { start: 0, caught: [0], pan: 0 }.grading() is none
expect Weighed { start: 1000, caught: [0], pan: 0 }.grading() is none
