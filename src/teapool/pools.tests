import ./samples { figures }

const fine = Pool { id: "fine", advance_rate: 25, reserve: 4000, minimum_reserve: 2000 }
const usual = Policy { retain_percent: 10, draw_percent: 50 }

// A pool with 1,000 kg of leaf, unless Ann's weight is given.
fn earning(income: Shillings, ann: Kg = 600) -> Totals {
  var leaf = Map<Text, Kg>()
  leaf["ann"] = ann
  leaf["ben"] = 400
  Totals { income, costs: 10_000, leaf }
}

test "a declaration pays out what's left after costs and retention" {
  declared = declare(fine, usual, earning(70_000))
  expect figures(declared) == "54.00 pays 54000, costs 10000, moved 6000, reserve 10000, deficit 0"
  expect declared.payout_to("ann") == 32_400
  expect declared.payout_to("nobody") == 0
}

test "less than a cent a kilogram stays in the reserve" {
  expect figures(declare(fine, usual, earning(70_009)))
    == "54.00 pays 54000, costs 10000, moved 6009, reserve 10009, deficit 0"
}

test "a poor season pays the advance from the retention, then the reserve, then a deficit" {
  expect figures(declare(fine, usual, earning(36_000)))
    == "25.00 pays 25000, costs 10000, moved 1000, reserve 5000, deficit 0"
  expect figures(declare(fine, usual, earning(32_000)))
    == "25.00 pays 25000, costs 10000, moved -3000, reserve 1000, deficit 0"
  expect figures(declare(fine, usual, earning(0)))
    == "25.00 pays 25000, costs 10000, moved -4000, reserve 0, deficit 31000"
}

fn declared_at(rate: Rate) -> Settlement {
  declare(Pool { ..fine, declared_rate: rate }, usual, earning(70_000))
}

test "a rate that the cooperative declared is used, if the pool can pay it" {
  expect figures(declared_at(50))
    == "50.00 pays 50000, costs 10000, moved 10000, reserve 14000, deficit 0"
  expect figures(declared_at(64))
    == "64.00 pays 64000, costs 10000, moved -4000, reserve 0, deficit 0"
  expect declared_at(64.01) fails :unfunded
  expect declared_at(24.99) fails :below_advance
}

test "a pool with no leaf keeps its income in the reserve" {
  empty = Totals { income: 500, costs: 0, leaf: Map() }
  expect figures(declare(fine, usual, empty))
    == "25.00 pays 0, costs 0, moved 500, reserve 4500, deficit 0"
}

test "a guarantee that's too large to count is refused" {
  expect declare(fine, usual, earning(0, ann: 100_000_000_000_000)) fails :too_large
}

test "a pool may have more leaf than any one grower could" {
  heaviest: Kg = 100_000_000_000_000
  leaf = Map.of(List.filled_by(2000, n => n), n => ("grower {n}", heaviest))
  declared =
    declare(Pool { ..fine, advance_rate: 0 }, usual, Totals { income: 500, costs: 0, leaf })
  expect figures(revise(declared, usual, Totals { income: 900, costs: 0, leaf }))
    == "0.00 pays 0, costs 0, moved 900, reserve 4900, deficit 0"
}

// The declaration pays 54.00 and leaves 10,000 in the reserve, of which revisions may draw 4,000.
fn revised(totals: Totals) -> Text {
  figures(revise(declare(fine, usual, earning(70_000)), usual, totals))
}

test "the reserve holds the declared rate as far as the policy allows" {
  expect revised(earning(70_000))
    == "54.00 pays 54000, costs 10000, moved 6000, reserve 10000, deficit 0"
  expect revised(earning(69_000))
    == "54.00 pays 54000, costs 10000, moved 5000, reserve 9000, deficit 0"
  expect revised(earning(66_000))
    == "54.00 pays 54000, costs 10000, moved 2000, reserve 6000, deficit 0"
  expect revised(earning(65_999))
    == "53.99 pays 53990, costs 10000, moved 2009, reserve 6009, deficit 0"
  expect revised(earning(50_000))
    == "38.00 pays 38000, costs 10000, moved 2000, reserve 6000, deficit 0"
}

test "the guarantee takes the rest of the reserve, and then makes a deficit" {
  expect revised(earning(32_000))
    == "25.00 pays 25000, costs 10000, moved -3000, reserve 1000, deficit 0"
  expect revised(earning(30_000))
    == "25.00 pays 25000, costs 10000, moved -4000, reserve 0, deficit 1000"
}

test "a gain raises the rate, after retention" {
  expect revised(earning(80_000))
    == "63.00 pays 63000, costs 10000, moved 7000, reserve 11000, deficit 0"
}

test "less leaf raises the rate, and more leaf draws on the reserve" {
  expect revised(earning(70_000, ann: 500))
    == "60.00 pays 54000, costs 10000, moved 6000, reserve 10000, deficit 0"
  expect revised(earning(70_000, ann: 650))
    == "54.00 pays 56700, costs 10000, moved 3300, reserve 7300, deficit 0"
}

test "a reserve that's below its minimum gives nothing" {
  declared = declare(Pool { ..fine, minimum_reserve: 20_000 }, usual, earning(70_000))
  expect figures(revise(declared, usual, earning(69_000)))
    == "53.00 pays 53000, costs 10000, moved 6000, reserve 10000, deficit 0"
}

test "a gain doesn't overflow the highest rate that can be declared on no leaf" {
  pool = Pool { ..fine, declared_rate: amounts.PerKg.units(Int.max_value()) }
  declared = declare(pool, usual, Totals { ..earning(10_000), leaf: Map() })
  expect figures(revise(declared, usual, earning(70_000)))
    == "61.00 pays 61000, costs 10000, moved -1000, reserve 3000, deficit 0"
}

test "a gain leaves what a cautious declaration held back, and repays what a generous one drew" {
  expect figures(revise(declared_at(50), usual, earning(71_000)))
    == "51.00 pays 51000, costs 10000, moved 10000, reserve 14000, deficit 0"
  expect figures(revise(declared_at(64), usual, earning(71_000)))
    == "64.00 pays 64000, costs 10000, moved -3000, reserve 1000, deficit 0"
}
