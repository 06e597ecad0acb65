// Proves that taking weight off the records never lowers a pool's rate. If it could, the grower who
// lost the weight would pay for it twice: once as weight, and again through the rate.
part of pools

// Whether a rate was cut only for a reason: the pool has less money, or no leaf, or one more cent
// would cost more than it paid before.
pub spec fn has_no_idle_cut(before: Settlement, after: Settlement) -> Bool {
  weights = after.totals.leaf.values()
  after.rate >= before.rate
    or after.totals.net() < before.totals.net()
    or not weights.any(kg => kg > 0)
    or bill(weights, after.rate.units + 1) > before.payouts
}

// `before` may be the declaration itself, or what any earlier revision left.
pub proof fn revisions_make_no_idle_cut(
  declared: Settlement,
  policy: Policy,
  before: Settlement,
  after: Settlement,
) {
  require keeps_policy(before, declared, policy), keeps_policy(after, declared, policy)
  require pays_full_rise(after, declared, policy)
  claim has_no_idle_cut(before, after)

  (was, now) = (max(before.totals.net(), 0), max(after.totals.net(), 0))
  prove if now >= was {
    (now - was) * policy.retain_percent.units <= (now - was) * 10_000
  }
}

// The pool has as much money as before, and no grower has more leaf in it.
pub spec fn is_only_lighter(before: Settlement, after: Settlement) -> Bool {
  after.totals.net() >= before.totals.net()
    and nobody_has_more(after.totals.leaf, before.totals.leaf)
}

pub proof fn less_leaf_keeps_rate(before: Settlement, after: Settlement) {
  require has_no_idle_cut(before, after)
  claim if is_only_lighter(before, after) and after.totals.leaf.values().any(kg => kg > 0) {
    after.rate >= before.rate
  }

  if is_only_lighter(before, after) {
    weighing.less_leaf_costs_less(after.totals.leaf, before.totals.leaf, before.rate.units)

    // The old rate costs no more than it did, and nor would a cent more on any lower one.
    bill_grows(after.totals.leaf.values(), after.rate.units + 1, before.rate.units)
  }
}

proof fn bill_grows(weights: [Kg], low: Int, high: Int) {
  claim if 0 <= low <= high { bill(weights, low) <= bill(weights, high) }

  if weights.size > 0 { bill_grows(weights[..weights.size - 1], low, high) }
}
