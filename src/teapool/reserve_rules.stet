// What the reserve policy demands of a pool's rate. Only claims use these rules. They check the
// code in reserve_policy.stet, so don't merge them with it.
part of pools

// Whether a pool pays the rate that the cooperative chose. If it chose none, that's the highest
// rate that leaves the policy's retention, or else the advance.
pub spec fn has_due_rate(first: Settlement, policy: Policy) -> Bool {
  if first.pool.declared_rate is some(given) { return first.rate == given }
  if first.totals.weight() == 0 { return first.rate == first.pool.advance_rate }

  (totals, rate) = (first.totals, first.rate.units)
  retained = max(totals.net(), 0) * policy.retain_percent.units / 10_000
  (first.rate == first.pool.advance_rate or totals.left_at(rate) >= retained)
    and totals.left_at(rate + 1) < retained
}

// Whether a pool stands where the reserve policy lets revisions take it from its declaration.
pub spec fn keeps_policy(now: Settlement, declared: Settlement, policy: Policy) -> Bool {
  (totals, rate) = (now.totals, now.rate.units)

  // Apart from the odd shillings, only the guarantee draws more than the policy allows.
  is_draw_allowed = now.rate == declared.pool.advance_rate
    or is_within_limit(totals.left_at(rate), declared, policy)

  // Growers lose no more than they must: one more cent on a cut rate would draw too much.
  is_cut_too_deep = now.rate < declared.rate
    and totals.weight() > 0
    and is_within_limit(totals.left_at(rate + 1), declared, policy)

  // The reserve never pays for a rate above the declared one, again apart from the odd shillings.
  is_rise_allowed = now.rate <= declared.rate or allows_rise(totals, rate, declared, policy)

  now.pool == declared.pool and is_draw_allowed and not is_cut_too_deep and is_rise_allowed
}

// Whether a pool that has leaf pays as much of a rise as the policy allows.
pub spec fn pays_full_rise(now: Settlement, declared: Settlement, policy: Policy) -> Bool {
  not (now.totals.weight() > 0 and allows_rise(now.totals, now.rate.units + 1, declared, policy))
}

// What a declaration gave the reserve to keep. If the pool had no leaf, the growers' share went
// there too, but only to wait for their deliveries.
spec fn set_aside(declared: Settlement, policy: Policy) -> Int {
  claim -declared.pool.reserve <= result <= declared_movement(declared)

  net = declared.totals.net()
  if net <= 0 or declared.totals.weight() > 0 {
    declared_movement(declared)
  } else {
    net * policy.retain_percent.units / 10_000
  }
}

// Whether a season's reserve movement is within the draw limit of what was set aside.
spec fn is_within_limit(movement: Int, declared: Settlement, policy: Policy) -> Bool {
  kept = set_aside(declared, policy)
  spare = max(declared.pool.reserve + kept - declared.pool.minimum_reserve, 0)
  (kept - movement) * 10_000 <= spare * policy.draw_percent.units
}

// Whether a rate leaves the reserve both what was declared and what the policy retains. To pass a
// rate that the cooperative chose, the pool also needs more money or less leaf than it had then. If
// it had no leaf, its gain has to pay for the whole rise.
spec fn allows_rise(totals: Totals, rate: Int, declared: Settlement, policy: Policy) -> Bool {
  (movement, net) = (totals.left_at(rate), totals.net())
  (gain, rise) = (net - declared.totals.net(), rate - declared.rate.units)
  is_better_off = gain > 0 or totals.weight() < declared.totals.weight()
  is_paid_for = declared.totals.weight() > 0 or totals.weight() * rise <= gain * per_shilling
  respects_choice = rise <= 0 or (is_better_off and is_paid_for)

  movement >= set_aside(declared, policy)
    and (declared.pool.declared_rate is none or respects_choice)
    and (movement + 1) * 10_000 > max(net, 0) * policy.retain_percent.units
}
