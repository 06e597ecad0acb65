// Proves that taking weight off the records never lowers a pool's rate. If it could, the grower who
// lost the weight would pay for it twice: once as weight, and again through the rate.
part of pools

// The same growers, none with more leaf than before, and some with a little left.
spec fn is_lighter(now: [Kg], was: [Kg]) -> Bool {
  now.size == was.size and now.any(kg => kg > 0) and every i in 0..now.size { now[i] <= was[i] }
}

// In a first revision, less leaf never takes the rate below the declared one.
pub proof fn less_leaf_keeps_declared_rate(declared: Settlement, policy: Policy, now: Totals) {
  require now.net() >= declared.totals.net()
  require is_lighter(now.leaf.values(), declared.totals.leaf.values())
  claim revised_rate(declared, policy, now) >= declared.rate

  bill_grows(
    now.leaf.values(),
    revised_rate(declared, policy, now).units + 1,
    declared.totals.leaf.values(),
    declared.rate.units,
  )
}

// Nor does it lower the rate that an earlier revision set.
pub proof fn less_leaf_keeps_revised_rate(
  declared: Settlement,
  policy: Policy,
  was: Totals,
  now: Totals,
) {
  require now.net() == was.net()
  require is_lighter(now.leaf.values(), was.leaf.values())
  claim revised_rate(declared, policy, now) >= revised_rate(declared, policy, was)

  (light, heavy) = (now.leaf.values(), was.leaf.values())
  prove every budget: Int {
    if budget <= rates.max_budget { best_rate(light, budget) >= best_rate(heavy, budget) }
  } by {
    budget_goes_further(light, heavy, budget)
  }
}

proof fn budget_goes_further(light: List<Kg>, heavy: List<Kg>, budget: Int) {
  require is_lighter(light, heavy),
    heavy.size <= Size.max_items(),
    Int.min_value() <= budget <= rates.max_budget
  claim best_rate(light, budget) >= best_rate(heavy, budget)
}

proof fn bill_grows(light: [Kg], low: Int, heavy: [Kg], high: Int) {
  require light.size == heavy.size, every i in 0..light.size { light[i] <= heavy[i] }
  claim if 0 <= low <= high { bill(light, low) <= bill(heavy, high) }

  if light.size > 0 {
    bill_grows(light[..light.size - 1], low, heavy[..heavy.size - 1], high)
  }
}
