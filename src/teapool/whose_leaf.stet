// Proves that no rate depends on whose leaf it is, now or when it was declared. Each lemma compares
// two pools that have the same money and total weight, however their leaf is divided, and whatever
// later handovers have added to their reserves.
part of pools

pub proof fn declared_rate_ignores_growers(one: Settlement, other: Settlement, policy: Policy) {
  require one.pool == other.pool, one.totals.has_same_sums(other.totals)
  require has_due_rate(one, policy), has_due_rate(other, policy)
  claim one.rate == other.rate
}

pub proof fn revised_rate_ignores_growers(
  declared: Settlement,
  totals: Totals,
  other_declared: Settlement,
  other_totals: Totals,
  policy: Policy,
) {
  require declared.pool == other_declared.pool, declared.stands_as(other_declared)
  require totals.has_same_sums(other_totals)
  claim revised_rate(declared, policy, totals) == revised_rate(other_declared, policy, other_totals)
}
