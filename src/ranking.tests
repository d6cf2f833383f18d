fn winners(costs: [Int]) -> List<Size> {
  var offers = List<Offer>()
  for function, cost in costs { offers.push(Offer { function, cost }) }
  cheapest(offers).map(offer => offer.function)
}

test "the lowest cost wins, wherever it stands" {
  expect winners([1, 2, 3]) == [0]
  expect winners([3, 2, 1]) == [2]
  expect winners([]).is_empty()
}

test "a tie counts only for first place" {
  expect winners([1, 2, 1]) == [0, 2]
  expect winners([2, 2, 1]) == [2]
}
