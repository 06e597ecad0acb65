// Says which changes only remove weight, and proves that they leave no grower with more leaf.
part of records

// `first` is the deliveries as they were before the revision that this change is part of.
pub spec fn Change.only_removes_weight(self, first: Deliveries) -> Bool {
  match self {
    :correct_center(correction) => correction.factor <= 1
    :correct_delivery(correction) => first.get(correction.delivery) is some(was)
      and (correction.kg else was.kg) <= was.kg
      and (correction.grower else was.grower) == was.grower
      and (correction.batch else was.batch) == was.batch
    :buyer_default(_) | :add_delivery(_) | :add_sale(_) | :add_cost(_) => false
  }
}

// The same deliveries, by the same growers and in the same batches, with none heavier than it was.
pub spec fn are_no_heavier(now: Deliveries, first: Deliveries) -> Bool {
  now.size == first.size
    and every at in 0..now.size { is_no_heavier(now.entry_list()[at], first.entry_list()[at]) }
}

spec fn is_no_heavier(now: MapEntry<Text, Delivery>, was: MapEntry<Text, Delivery>) -> Bool {
  now.key == was.key
    and now.value.grower == was.value.grower
    and now.value.batch == was.value.batch
    and now.value.kg <= was.value.kg
}

pub proof fn removal_makes_none_heavier(
  change: Change,
  first: Deliveries,
  was: Deliveries,
  now: Deliveries,
) {
  require change.turns_all(was, now)
  claim if change.only_removes_weight(first) and are_no_heavier(was, first) {
    are_no_heavier(now, first)
  }
}

pub proof fn lighter_deliveries_add_up_to_less(
  now: Records,
  first: Records,
  pool: Text,
  grower: Text,
) {
  require are_no_heavier(now.deliveries, first.deliveries), identical(now.batches, first.batches)
  claim now.delivered(pool, grower) <= first.delivered(pool, grower)
}
