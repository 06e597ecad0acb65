// Each grower's weight in one pool, and what proofs need to compare it before and after a revision.
import ./amounts { Kg }
import ./rates { total_weight }

pub type Leaf = Map<Text, Kg>

// In a weight's units.
pub spec fn weight_in(leaf: Leaf, grower: Str) -> Int {
  if leaf.get(grower) is some(kg) { kg.units } else { 0 }
}

pub spec fn nobody_has_more(now: Leaf, was: Leaf) -> Bool {
  every grower: Text { weight_in(now, grower) <= weight_in(was, grower) }
}

pub proof fn less_leaf_weighs_less(now: Leaf, was: Leaf) {
  require nobody_has_more(now, was)
  claim total_weight(now.values()) <= total_weight(was.values())

  growers = growers_in(now, was)
  weight_by_grower(now, growers)
  weight_by_grower(was, growers)
  sum_le(growers, grower => weight_in(now, grower), grower => weight_in(was, grower))
}

// A revision can add, drop and reorder a pool's growers, so two totals are compared over this list.
spec fn growers_in(now: Leaf, was: Leaf) -> List<Text> {
  claim result.all_distinct(grower => grower)
  claim every grower, _ in now { result.has(grower) }
  claim every grower, _ in was { result.has(grower) }

  was.keys() + now.keys().filter(grower => not was.has(grower))
}

proof fn weight_by_grower(leaf: Leaf, growers: [Text]) {
  require growers.all_distinct(grower => grower), every grower, _ in leaf { growers.has(grower) }
  claim total_weight(leaf.values()) == growers.sum(grower => weight_in(leaf, grower))

  sum_by_rows_or_columns(
    growers,
    leaf.entry_list(),
    (grower, entry) => weight_for(grower, entry),
    grower => weight_in(leaf, grower),
    entry => entry.value.units,
  )
}

spec fn weight_for(grower: Str, entry: MapEntry<Text, Kg>) -> Int {
  if entry.key == grower { entry.value.units } else { 0 }
}
