expect [1, 2, 3].map(count => every_split(count).size) == [1, 101, 5151]

test "whichever share is moved, the others keep their proportion" {
  split = Shares(30, 10)
  expect split.adjusted(0, 20, 3) == Shares(60, 20)
  expect split.adjusted(1, 65, 3) == Shares(65, 5)
  expect split.adjusted(2, 40, 3) == Shares(20, 40)
  expect Shares(0, 0).adjusted(0, 50, 3) == Shares(25, 25)
  expect Shares(30, 0).adjusted(0, 25, 2) == Shares(75, 0)
}
