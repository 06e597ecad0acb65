// Proves that taking weight off a grower's record never lowers a pool's rate, whoever it goes to.
// If it could, that grower would pay for it twice: once as weight, and again through the rate.
part of pools

// The pool has as much money as before, and no more leaf in all, though some growers may have more.
pub spec fn is_no_worse_off(before: Settlement, after: Settlement) -> Bool {
  after.totals.net() >= before.totals.net() and after.totals.weight() <= before.totals.weight()
}

// `before` may be the declaration itself, or what any earlier revision left.
pub proof fn less_leaf_keeps_rate(
  declared: Settlement,
  policy: Policy,
  before: Settlement,
  after: Settlement,
) {
  require keeps_policy(before, declared, policy), keeps_policy(after, declared, policy)
  require after.rate == before.rate or pays_full_rise(after, declared, policy)
  claim if is_no_worse_off(before, after) and after.totals.weight() > 0 {
    after.rate >= before.rate
  }

  if is_no_worse_off(before, after) and after.rate < before.rate {
    // One more cent would cost no more than the old rate did, so the policy would allow it.
    prove earned(after.totals.weight(), after.rate.units + 1)
      <= earned(before.totals.weight(), before.rate.units)

    gain = max(after.totals.net(), 0) - max(before.totals.net(), 0)
    prove gain * policy.retain_percent.units <= gain * 10_000
  }
}
