// Proves that a gain reaches growers whose leaf was recorded after their pool's rate was chosen.
part of books

// The chosen rate rises by the gain on each kilogram, as far as the policy's retention allows.
pub proof fn gain_reaches_late_leaf(book: Book, at: Size) {
  require at < book.current.size

  spec first = book.declared[at]
  spec now = book.current[at]

  require first.pool.declared_rate is not none, first.totals.weight() == 0, now.totals.weight() > 0

  spec gain = now.totals.net() - first.totals.net()
  spec retained = max(now.totals.net(), 0) * book.policy.retain_percent.units / 10_000
  spec raised = min(
    first.rate.units + gain * per_shilling / now.totals.weight(),
    (now.totals.net() - retained) * per_shilling / now.totals.weight(),
  )

  claim if raised > first.rate.units { now.rate.units == raised } else { now.rate <= first.rate }

  prove keeps_policy(now, first, book.policy) and pays_full_rise(now, first, book.policy)
  if now.rate.units < raised and raised > first.rate.units {
    // The gain would pay for one more cent, and leave the reserve all that it was declared with.
    prove gain > 0
    prove now.totals.weight() * (now.rate.units + 1 - first.rate.units) <= gain * per_shilling
    prove earned(now.totals.weight(), now.rate.units + 1) <= now.totals.net() - retained
    prove max(first.totals.net(), 0) * book.policy.retain_percent.units / 10_000 <= retained
  }
}
