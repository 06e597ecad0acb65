import ./samples { sample_season, sample_with }
import ./season { Cost, Season }

fn traced(given: Season) -> Map<Text, Totals> {
  var by_pool = Map<Text, Totals>()
  for at, totals in totals_by_pool(Records.new(given)) { by_pool[given.pools[at].id] = totals }
  by_pool
}

test "a blend's price and a shared cost are split by made tea" {
  by_pool = traced(sample_season())
  expect by_pool.map((id, totals) => "{id}: {totals.income} - {totals.costs}")
    == ["fine: 70000 - 10000", "standard: 100000 - 20000"]
}

test "an odd shilling goes to the larger remainder" {
  expect traced(sample_with("27000", "27001")).values().map(totals => totals.costs)
    == [10_000, 20_001]
}

fn fine_and_standard_costs(given: Season) -> (Int, Int) {
  by_pool = traced(given)
  (by_pool["fine"].costs, by_pool["standard"].costs)
}

test "on a tie, a shared cost's odd shilling goes to the pool whose batch is listed first" {
  var given = Season { ..sample_season(), costs: [Cost { id: "factory", amount: 27_001 }] }
  given.batches[2].made_kg = 250
  if each(false, true) { given.pools.reverse() }
  expect fine_and_standard_costs(given) == (13_501, 13_500)

  given.batches.reverse()
  expect fine_and_standard_costs(given) == (13_500, 13_501)
}

test "a grower's leaf is added up in each pool apart" {
  by_pool = traced(sample_with("achieng", "baraka"))
  expect by_pool["fine"].leaf.values() == [1000]
  expect by_pool["standard"].leaf["baraka"] == 799.5
}

test "a shared cost needs a batch to fall on" {
  idle = Season { ..sample_season(), batches: [], deliveries: [], sales: [] }
  expect traced(idle) fails :no_tea_to_bear("factory")
}

test "totals that are too large to count are refused" {
  expect traced(sample_with("30000", "100000000000000")) fails :too_large(:sale, "S2")
  expect traced(sample_with(`"amount": 2000`, `"amount": 100000000000000`)) fails :too_large(
    :cost,
    "storage",
  )
  expect traced(sample_with("150", "100000000000000")) fails :too_large(:batch, "B2")

  var heavy = sample_with("achieng", "baraka")
  heavy.deliveries[0].kg = 100_000_000_000_000
  expect traced(heavy) fails :too_large(:delivery, "D2")
}
