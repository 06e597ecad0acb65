import ./amounts { Shillings }
import ./pools { Totals }
import ./season { Policy, Pool }

// Describes what a revision from the first totals to the second does, with no reserve to soften it.
fn adjusted(declared: Totals, corrected: Totals) -> List<Text> {
  policy = Policy { retain_percent: 0, draw_percent: 0 }
  before = pools.declare(Pool { id: "fine", advance_rate: 25 }, policy, declared)
  between(before, pools.revise(before, policy, corrected))
    .map(each => "{each.grower}: weight {each.for_weight}, rate {each.for_rate}")
}

fn totals(income: Shillings, leaf: [(Text, Kg)]) -> Totals {
  Totals { income, costs: 0, leaf: Map.of_pairs(leaf) }
}

const at_fifty = totals(50_000, [("ann", 600), ("ben", 400)])

test "removed weight is charged at the old rate, though the rate rises to 62.50" {
  expect adjusted(at_fifty, totals(50_000, [("ann", 400), ("ben", 400)]))
    == ["ann: weight -10000, rate 5000", "ben: weight 0, rate 5000"]
}

test "a cut to 40.00 isn't charged on weight that's removed too" {
  expect adjusted(at_fifty, totals(32_000, [("ann", 400), ("ben", 400)]))
    == ["ann: weight -10000, rate -4000", "ben: weight 0, rate -4000"]
}

test "growers who leave or join are adjusted, and one whose payout stands isn't" {
  expect adjusted(at_fifty, totals(50_000, [("ben", 400), ("cal", 600)]))
    == ["ann: weight -30000, rate 0", "cal: weight 30000, rate 0"]
}

test "added weight is paid at the new rate" {
  expect adjusted(at_fifty, totals(50_000, [("ann", 850), ("ben", 400)]))
    == ["ann: weight 10000, rate -6000", "ben: weight 0, rate -4000"]
}
