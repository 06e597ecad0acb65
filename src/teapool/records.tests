import json
import ./samples { sample_season, sample_with }

test "every record is kept" {
  given = sample_season()
  records = Records.new(given)
  expect records.deliveries.values() == given.deliveries
  expect records.sales.values() == given.sales
  expect records.costs.values() == given.costs
  expect records.pool_of("B3") == "standard"
}

test "an id can't be used twice" {
  expect Records.new(sample_with(`"standard"`, `"fine"`)) fails :repeated(:pool, "fine")
  expect Records.new(sample_with(`"id": "B2"`, `"id": "B1"`)) fails :repeated(:batch, "B1")
  expect Records.new(sample_with("D2", "D1")) fails :repeated(:delivery, "D1")
  expect Records.new(sample_with("S2", "S1")) fails :repeated(:sale, "S1")
  expect Records.new(sample_with("storage", "factory")) fails :repeated(:cost, "factory")
}

test "a record that can't be traced to a pool is refused" {
  expect Records.new(sample_with(`"id": "fine"`, `"id": "x"`)) fails :unknown(:pool, "fine")
  expect Records.new(sample_with(`"batch": "B2"`, `"batch": "x"`)) fails :unknown(:batch, "x")
  expect Records.new(sample_with(`"B3": 400`, `"x": 400`)) fails :unknown(:batch, "x")
  expect Records.new(sample_with(`"standard"}`, `"x"}`)) fails :unknown(:pool, "x")
}

test "values are checked as they're read" {
  expect sample_with("799.5", each("-1", "0.001", "1e15")) fails json.Error {
    path: "deliveries[2].kg",
    ..,
  }

  expect sample_with("27000", each("-1", "0.5", "100000000000001")) fails json.Error {
    path: "costs[0].amount",
    ..,
  }

  expect sample_with("achieng", " ") fails json.Error { path: "deliveries[0].grower", .. }
  expect sample_with(`"B3": 400`, "") fails json.Error { path: "sales[3].tea", .. }
  expect sample_with("80000", `5, "unpaid": 6`) fails json.Error { path: "sales[3]", .. }
}

// The sample's records after a change, and the pools that it reached.
fn changed(change_json: Str) -> (Records, List<Text>) {
  var records = Records.new(sample_season())
  reached = records.apply(json.decode_strict<Change>(change_json))
  (records, reached)
}

fn Records.unpaid(self) -> List<Int> { @sales.map((_, sale) => sale.unpaid) }
fn Records.weights(self) -> List<Kg> { @deliveries.map((_, delivery) => delivery.kg) }

test "a default is spread over the buyer's lots, and a later notice replaces it" {
  var (records, reached) =
    changed(`{"type": "buyer_default", "buyer": "Nile Packers", "paid": 101}`)
  expect records.unpaid() == [0, 29_949, 29_950, 0]
  expect reached == ["fine", "standard"]

  reached = records.apply(:buyer_default(BuyerDefault {
    buyer: "Nile Packers",
    paid: 30_000,
    sales: ["S2", "S2"],
  }))

  expect records.unpaid() == [0, 0, 29_950, 0]
  expect reached == ["fine"]
}

test "a default has to match the sales" {
  expect changed(`{"type": "buyer_default", "buyer": "x", "paid": 0}`) fails :unknown(:buyer, "x")
  expect changed(
    `{"type": "buyer_default", "buyer": "Nile Packers", "paid": 60001}`
  ) fails :overpaid("Nile Packers")
  expect changed(
    `{"type": "buyer_default", "buyer": "Nile Packers", "paid": 0, "sales": ["S1"]}`
  ) fails :not_bought("Nile Packers", "S1")
}

fn scaled(fields: Str) -> (Records, List<Text>) {
  changed(`{"type": "correct_center", "center": "Litein", ` + fields + "}")
}

test "a center's weights are scaled to the nearest 10 grams, on the days given" {
  expect scaled(`"factor": 0.97`).0.weights() == [600, 388, 775.52, 1200.5]
  expect scaled(`"factor": 2, "from": "2026-05-12"`).0.weights() == [600, 400, 1599, 1200.5]
  expect scaled(`"factor": 2, "through": "2026-04-09"`).0.weights() == [600, 800, 799.5, 1200.5]
  expect scaled(`"factor": 2, "through": "2026-04-09"`).1 == ["fine"]
  expect scaled(`"factor": 2, "from": "2026-05-13"`) fails :nothing_weighed("Litein")
  expect scaled(each(`"factor": 1e12`, `"factor": 9e14`)) fails :too_large(:delivery, "D2")
}

test "a delivery can get another weight, grower or batch" {
  (records, reached) =
    changed(`{"type": "correct_delivery", "delivery": "D1", "grower": "dalia", "batch": "B3"}`)
  expect records.deliveries["D1"]
    == Delivery { ..sample_season().deliveries[0], grower: "dalia", batch: "B3" }
  expect reached == ["fine", "standard"]
  expect changed(`{"type": "correct_delivery", "delivery": "D1", "kg": 0}`).0.weights()
    == [0, 400, 799.5, 1200.5]
  expect changed(`{"type": "correct_delivery", "delivery": "x"}`) fails :unknown(:delivery, "x")
  expect changed(`{"type": "correct_delivery", "delivery": "D1", "batch": "x"}`) fails :unknown(
    :batch,
    "x",
  )
}

test "new records are checked and traced like the first ones" {
  expect changed(`{"type": "add_cost", "id": "x", "amount": 5}`).1 == ["fine", "standard"]
  expect changed(`{"type": "add_cost", "id": "x", "amount": 5, "pool": "fine"}`).1 == ["fine"]
  expect changed(`{"type": "add_cost", "id": "factory", "amount": 5}`) fails :repeated(
    :cost,
    "factory",
  )
  expect changed(`{"type": "add_sale", "id": "x", "buyer": "y", "tea": {"B3": 1}, "price": 5}`).1
    == ["standard"]
}
