// Each grower's weight in one pool, and what proofs need to compare it before and after a revision.
import ./amounts { Kg }
import ./rates { bill, earned, per_shilling }

pub type Leaf = Map<Text, Kg>

// In a weight's units.
pub spec fn weight_in(leaf: Leaf, grower: Str) -> Int {
  if leaf.get(grower) is some(kg) { kg.units } else { 0 }
}

pub spec fn nobody_has_more(now: Leaf, was: Leaf) -> Bool {
  every grower: Text { weight_in(now, grower) <= weight_in(was, grower) }
}

pub spec fn total_weight(weights: [Kg]) -> Int { weights.sum(kg => kg.units) }

// How many growers have a different weight, whether more or less.
pub spec fn reweighed_count(now: Leaf, was: Leaf) -> Int {
  growers_in(now, was).count(grower => weight_in(now, grower) != weight_in(was, grower))
}

pub proof fn less_leaf_costs_less(now: Leaf, was: Leaf, rate: Int) {
  require nobody_has_more(now, was), rate >= 0
  claim bill(now.values(), rate) <= bill(was.values(), rate)

  growers = growers_in(now, was)
  bill_by_grower(now, growers, rate)
  bill_by_grower(was, growers, rate)
  sum_le(
    growers,
    grower => earned(weight_in(now, grower), rate),
    grower => earned(weight_in(was, grower), rate),
  )
}

// Where the whole weighs no more, rounding adds less than a shilling for each reweighed grower.
pub proof fn moved_leaf_costs_little_more(now: Leaf, was: Leaf, rate: Int) {
  require total_weight(now.values()) <= total_weight(was.values()), rate >= 0
  claim bill(now.values(), rate) - bill(was.values(), rate) <= max(reweighed_count(now, was) - 1, 0)

  growers = growers_in(now, was)
  bill_by_grower(now, growers, rate)
  bill_by_grower(was, growers, rate)
  weight_by_grower(now, growers)
  weight_by_grower(was, growers)  // Both bills and both weights are now sums over one list.
  rounding_adds_up(now, was, growers, rate)
}

proof fn rounding_adds_up(now: Leaf, was: Leaf, growers: [Text], rate: Int) {
  require rate >= 0
  claim rounding_in(now, growers, rate) - rounding_in(was, growers, rate)
    <= (per_shilling - 1)
      * growers.count(grower => weight_in(now, grower) != weight_in(was, grower))

  if growers.size > 0 {
    rounding_adds_up(now, was, growers[..growers.size - 1], rate)
  }
}

// What rounding up adds to these growers' payouts, in ten-thousandths of a shilling.
spec fn rounding_in(leaf: Leaf, growers: [Text], rate: Int) -> Int {
  per_shilling * growers.sum(grower => earned(weight_in(leaf, grower), rate))
    - growers.sum(grower => weight_in(leaf, grower)) * rate
}

// A revision can add, drop and reorder a pool's growers, so two bills are compared over this list.
spec fn growers_in(now: Leaf, was: Leaf) -> List<Text> {
  claim result.all_distinct(grower => grower)
  claim every grower, _ in now { result.has(grower) }
  claim every grower, _ in was { result.has(grower) }

  was.keys() + now.keys().filter(grower => not was.has(grower))
}

proof fn weight_by_grower(leaf: Leaf, growers: [Text]) {
  require growers.all_distinct(grower => grower), every grower, _ in leaf { growers.has(grower) }
  claim total_weight(leaf.values()) == growers.sum(grower => weight_in(leaf, grower))

  // At this rate, each unit of weight earns just one shilling.
  bill_by_grower(leaf, growers, per_shilling)
}

proof fn bill_by_grower(leaf: Leaf, growers: [Text], rate: Int) {
  require growers.all_distinct(grower => grower), every grower, _ in leaf { growers.has(grower) }
  claim bill(leaf.values(), rate) == growers.sum(grower => earned(weight_in(leaf, grower), rate))

  entries = leaf.entry_list()

  sum_by_rows_or_columns(
    growers,
    entries,
    (grower, entry) => paid_to(grower, entry, rate),
    grower => earned(weight_in(leaf, grower), rate),
    entry => earned(entry.value.units, rate),
  )
}

spec fn paid_to(grower: Str, entry: MapEntry<Text, Kg>, rate: Int) -> Int {
  if entry.key == grower { earned(entry.value.units, rate) } else { 0 }
}
