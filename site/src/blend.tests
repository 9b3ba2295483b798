import ./fixtures { ingredient }

test "a pile counts by its share, however large its sample was" {
  // These pass 50% and 10%, 100% and 40%, and 100% and 90%.
  mixer = Mixer([
    ingredient(20, [5000, 4000], 1000),
    ingredient(10, [0, 300], 200),
    ingredient(5.55, [0, 2], 18),
  ])

  curve = mixer.grading(Shares(30, 11))
  expect curve.rounded(0) == 70.5 and curve.rounded(1) == 27.8
  expect mixer.cost(Shares(30, 11)) == 15.4105
}

test "one pile alone keeps its curve and its price" {
  mixer = Mixer([ingredient(12.5, [1], 2)])
  expect mixer.grading(Shares(0, 0)).rounded(0) == 66.7
  expect mixer.cost(Shares(0, 0)) == 12.5
}
