import json
import ./samples { sample_season, sample_with }

test "every record is kept" {
  given = sample_season()
  records = Records.new(given)
  expect records.deliveries.values() == given.deliveries
  expect records.sales.values() == given.sales
  expect records.costs.values() == given.costs
  expect records.pool_of("B3") == "standard"
}

test "an id can't be used twice" {
  expect Records.new(sample_with(`"standard"`, `"fine"`)) fails :repeated(:pool, "fine")
  expect Records.new(sample_with(`"id": "B2"`, `"id": "B1"`)) fails :repeated(:batch, "B1")
  expect Records.new(sample_with("D2", "D1")) fails :repeated(:delivery, "D1")
  expect Records.new(sample_with("S2", "S1")) fails :repeated(:sale, "S1")
  expect Records.new(sample_with("storage", "factory")) fails :repeated(:cost, "factory")
}

test "a record that can't be traced to a pool is refused" {
  expect Records.new(sample_with(`"id": "fine"`, `"id": "x"`)) fails :unknown(:pool, "fine")
  expect Records.new(sample_with(`"batch": "B2"`, `"batch": "x"`)) fails :unknown(:batch, "x")
  expect Records.new(sample_with(`"B3": 400`, `"x": 400`)) fails :unknown(:batch, "x")
  expect Records.new(sample_with(`"standard"}`, `"x"}`)) fails :unknown(:pool, "x")
}

test "values are checked as they're read" {
  expect sample_with("799.5", each("-1", "0.001", "1e15")) fails json.Error {
    path: "deliveries[2].kg",
    ..,
  }

  expect sample_with("27000", each("-1", "0.5", "100000000000001")) fails json.Error {
    path: "costs[0].amount",
    ..,
  }

  expect sample_with("achieng", " ") fails json.Error { path: "deliveries[0].grower", .. }
  expect sample_with(`"B3": 400`, "") fails json.Error { path: "sales[3].tea", .. }
  expect sample_with("80000", `5, "unpaid": 6`) fails json.Error { path: "sales[3]", .. }
}
