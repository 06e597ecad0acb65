// Proves two things that follow from reserve_rules.stet.
part of pools

// The draw limit on the figures that are shown. Unless it's for the guarantee, a pool passes it by
// less than a shilling for each grower who has leaf, counting any deficit.
pub proof fn only_rounding_passes_limit(now: Settlement, declared: Settlement, policy: Policy) {
  require keeps_policy(now, declared, policy), now.rate > now.pool.advance_rate
  claim is_within_limit(
    now.reserve_movement - now.deficit + now.totals.most_odd_shillings(),
    declared,
    policy,
  )
}

// Whatever came between, a pool whose money and weight are back as declared pays its declared rate.
pub proof fn same_sums_restore_rate(now: Settlement, declared: Settlement, policy: Policy) {
  require keeps_policy(now, declared, policy), has_due_rate(declared, policy)
  require now.totals.has_same_sums(declared.totals), now.totals.weight() > 0
  claim now.rate == declared.rate
}
