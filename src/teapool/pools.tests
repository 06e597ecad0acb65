const fine = Pool { id: "fine", advance_rate: 25, reserve: 4000, minimum_reserve: 2000 }
const usual = Policy { retain_percent: 10, draw_percent: 50 }

// A pool with 1,000 kg of leaf, unless Ann's weight is given.
fn earning(income: Shillings, ann: Kg = 600) -> Totals {
  var leaf = Map<Text, Kg>()
  leaf["ann"] = ann
  leaf["ben"] = 400
  Totals { income, costs: 10_000, leaf }
}

fn Settlement.outcome(self) -> Text {
  "rate {@rate}, reserve {@closing_reserve()}, deficit {@deficit}"
}

test "a declaration pays out what's left after costs and retention" {
  declared = declare(fine, usual, earning(70_000))
  expect declared.outcome() == "rate 54.00, reserve 10000, deficit 0"
  expect declared.payout_to("ann") == 32_400
  expect declared.payout_to("nobody") == 0
}

test "less than a cent a kilogram stays in the reserve" {
  expect declare(fine, usual, earning(70_009)).outcome() == "rate 54.00, reserve 10009, deficit 0"
}

test "a poor season pays the advance from the retention, then the reserve, then a deficit" {
  expect declare(fine, usual, earning(36_000)).outcome() == "rate 25.00, reserve 5000, deficit 0"
  expect declare(fine, usual, earning(32_000)).outcome() == "rate 25.00, reserve 1000, deficit 0"
  expect declare(fine, usual, earning(0)).outcome() == "rate 25.00, reserve 0, deficit 31000"
}

fn declared_at(rate: Rate) -> Settlement {
  declare(Pool { ..fine, declared_rate: rate }, usual, earning(70_000))
}

test "a rate that the cooperative declared is used, if the pool can pay it" {
  expect declared_at(50).outcome() == "rate 50.00, reserve 14000, deficit 0"
  expect declared_at(64).outcome() == "rate 64.00, reserve 0, deficit 0"
  expect declared_at(64.01) fails :unfunded
  expect declared_at(24.99) fails :below_advance
}

test "a pool with no leaf keeps its income in the reserve" {
  empty = Totals { income: 500, costs: 0, leaf: Map() }
  expect declare(fine, usual, empty).outcome() == "rate 25.00, reserve 4500, deficit 0"
}

test "a guarantee that's too large to count is refused" {
  expect declare(fine, usual, earning(0, ann: 100_000_000_000_000)) fails :too_large
}
