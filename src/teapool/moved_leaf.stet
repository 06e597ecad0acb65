// Bounds what growers can lose when weight moves among them. Each payout is rounded up by itself,
// so the same leaf in other hands can cost a few shillings more. A pool with none to spare then has
// to cut its rate, which goes by whole cents.
part of pools

// The pool has as much money as before, and no more leaf in all, though some growers may have more.
pub spec fn is_no_heavier(before: Settlement, after: Settlement) -> Bool {
  after.totals.net() >= before.totals.net()
    and total_weight(after.totals.leaf.values()) <= total_weight(before.totals.leaf.values())
}

// The most that such a cut may cost a grower: a cent on each kilogram that they now have, and a
// shilling for each reweighed grower after the first two.
pub spec fn rounding_limit(before: Settlement, after: Settlement, grower: Str) -> Int {
  earned(after.kg_of(grower).units, 1)
    + max(reweighed_count(after.totals.leaf, before.totals.leaf) - 2, 0)
}

// Whether a pool has growers, and they have at least 100 kg each on average.
pub spec fn has_ample_leaf(now: Settlement) -> Bool {
  now.totals.leaf.size > 0
    and total_weight(now.totals.leaf.values()) >= 10_000 * now.totals.leaf.size
}

pub proof fn moved_leaf_costs_only_rounding(before: Settlement, after: Settlement) {
  require has_no_idle_cut(before, after)
  claim every grower: Text {
    if is_no_heavier(before, after) {
      lost_to_cut(before, after, grower) <= rounding_limit(before, after, grower)
    }
  } by {
    grower_loses_only_rounding(before, after, grower)
  }
}

spec fn lost_to_cut(before: Settlement, after: Settlement, grower: Str) -> Int {
  weight = after.kg_of(grower).units
  earned(weight, before.rate.units) - earned(weight, after.rate.units)
}

proof fn grower_loses_only_rounding(before: Settlement, after: Settlement, grower: Text) {
  spec weight = after.kg_of(grower).units

  require has_no_idle_cut(before, after), is_no_heavier(before, after)

  claim lost_to_cut(before, after, grower) <= rounding_limit(before, after, grower)

  if after.rate < before.rate and weight > 0 {
    weights = after.totals.leaf.values()

    // All but the last cent of the cut saved less than the rounding added.
    prove bill(weights, after.rate.units + 1) > before.payouts
    weighing.moved_leaf_costs_little_more(after.totals.leaf, before.totals.leaf, before.rate.units)
    one_loses_no_more_than_all(
      weights,
      after.kg_of(grower),
      after.rate.units + 1,
      before.rate.units,
    )
  }
}

// However many growers are reweighed, a cent on that much leaf pays for all of their rounding.
pub proof fn ample_leaf_loses_a_cent_at_most(before: Settlement, after: Settlement) {
  require has_no_idle_cut(before, after)
  claim if is_no_heavier(before, after) and has_ample_leaf(after) {
    after.rate.units >= before.rate.units - 1
  }

  if is_no_heavier(before, after)
      and has_ample_leaf(after)
      and after.rate.units + 2 <= before.rate.units {
    (now, was) = (after.totals.leaf.values(), before.totals.leaf.values())
    bill_is_near_value(now, after.rate.units + 1)
    bill_is_near_value(was, before.rate.units)
    prove total_weight(now) * (after.rate.units + 2) <= total_weight(was) * before.rate.units
  }
}

proof fn one_loses_no_more_than_all(weights: [Kg], kg: Kg, low: Int, high: Int) {
  require weights.has(kg), 0 <= low <= high
  claim earned(kg.units, high) - earned(kg.units, low) <= bill(weights, high) - bill(weights, low)
}

proof fn bill_is_near_value(weights: [Kg], rate: Int) {
  require rate >= 0
  claim 0
    <= bill(weights, rate) * per_shilling - total_weight(weights) * rate
    <= per_shilling * weights.size

  if weights.size > 0 { bill_is_near_value(weights[..weights.size - 1], rate) }
}
