test "a payout is rounded up to the shilling" {
  expect earnings(100, 51) == 5100
  expect earnings(100.5, 51) == 5126
  expect earnings(0.01, 0.01) == 1
  expect earnings(0, 51) == 0
}

test "the best rate goes by the total weight" {
  expect best_rate(weigh([600, 400]), 50_005) == 50
  expect best_rate(weigh([1, 1, 1]), 100) == 33.33  // They get 34 each.
}

test "there's no rate without money or leaf" {
  expect best_rate(weigh([10]), each(0, -5)) == 0
  expect best_rate(weigh([]), 100) == 0
  expect best_rate(weigh([0, 0]), 100) == 0
}

test "the largest budget can go to the least leaf, or the most" {
  expect best_rate(weigh([0.01]), max_budget) == 20_000_000_000_000_000
  expect best_rate(weigh([100_000_000_000_000]), max_budget) == 2
}

test "the highest rate on the heaviest weights is just unpayable" {
  heaviest: Kg = 100_000_000_000_000
  expect not can_pay(weigh(List.filled(2000, heaviest)), PerKg.units(Int.max_value()), max_budget)
}
