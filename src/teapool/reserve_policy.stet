// The reserve policy, which works out a pool's rate. reserve_rules.stet says what it has to meet.
part of pools

// What a pool's declaration fixes for all of its revisions.
type Baseline {
  kept: Int,  // what it gave the reserve, which is negative if it took from it
  rises: RiseRule,
}

// When a pool that can afford more than its declared rate may pay it.
type RiseRule =
  | freely         // The policy set the rate, and goes on setting it.
  | if_better_off  // The cooperative chose it. A rise takes more money or less leaf than it had.
  | by_its_gain    // The cooperative chose it with no leaf. Only new money pays for a rise.

// The rate that a pool declares, which is step 2 of README.md.
fn first_rate(pool: Pool, policy: Policy, weight: PoolWeight, net: Int) -> Rate {
  pool.declared_rate else max(pool.advance_rate, best_rate(weight, net - retention(policy, net)))
}

// The rate that a pool pays on corrected totals, which is steps 3 and 4 of README.md.
pub fn revised_rate(declared: Settlement, policy: Policy, totals: Totals) -> Rate {
  spec left = totals.left_at(result.units)
  spec left_at_next_cent = totals.left_at(result.units + 1)

  claim result >= declared.pool.advance_rate
  claim if result > declared.pool.advance_rate {
    left >= -declared.pool.reserve and is_within_limit(left, declared, policy)
  }

  claim if result > declared.rate { allows_rise(totals, result.units, declared, policy) }
  claim if result < declared.rate and totals.weight() > 0 {
    not is_within_limit(left_at_next_cent, declared, policy)
  }

  claim if totals.weight() > 0 { not allows_rise(totals, result.units + 1, declared, policy) }

  (weight, net) = (totals.weight(), totals.net())
  baseline = Baseline(declared, policy)

  // The reserve holds the declared rate up to the draw limit. Past that, the rate falls, and it
  // stops at the advance.
  with_full_draw =
    best_rate(weight, net - baseline.kept + baseline.draw_limit(declared.pool, policy))
  if with_full_draw < declared.rate { return max(with_full_draw, declared.pool.advance_rate) }

  // A gain restores the reserve before it raises the rate.
  with_reserve_restored = best_rate(weight, net - max(baseline.kept, retention(policy, net)))
  if with_reserve_restored <= declared.rate { return declared.rate }

  raised_rate(declared, totals, baseline.rises, with_reserve_restored)
}

// How far the rate rises toward the highest that the pool can afford.
fn raised_rate(declared: Settlement, totals: Totals, rule: RiseRule, affordable: Rate) -> Rate {
  gain = totals.net() - declared.totals.net()
  match rule {
    :freely => affordable
    :if_better_off if gain > 0 or totals.weight() < declared.totals.weight() => affordable
    // On very little leaf a few more cents cost nothing, so the rate could rise with no gain.
    :if_better_off => declared.rate
    :by_its_gain =>
      declared.rate + min(affordable - declared.rate, best_rate(totals.weight(), gain))
  }
}

fn Baseline.new(declared: Settlement, policy: Policy) -> Baseline {
  claim result.kept == set_aside(declared, policy)

  (moved, is_chosen) = (declared_movement(declared), declared.pool.declared_rate is not none)
  if declared.totals.weight() > 0 {
    return Baseline { kept: moved, rises: if is_chosen { :if_better_off } else { :freely } }
  }

  // A pool with no leaf had nobody to pay, so all of its money moved to the reserve. The reserve
  // keeps only the retention. The rest waits for the growers, and mustn't raise a chosen rate.
  Baseline {
    kept: min(moved, retention(policy, declared.totals.net())),
    rises: if is_chosen { :by_its_gain } else { :freely },
  }
}

// The most that all revisions together may take from the reserve to hold the declared rate.
fn Baseline.draw_limit(self, pool: Pool, policy: Policy) -> Int {
  above_minimum = max(pool.reserve + @kept - pool.minimum_reserve, 0)
  percent_of(above_minimum, policy.draw_percent)
}

// What a declaration moved to the reserve before its odd shillings. If they counted, whose leaf it
// was then would shift the draw limit, and so the later rates.
fn declared_movement(declared: Settlement) -> Int {
  claim result == max(declared.totals.left_at(declared.rate.units), -declared.pool.reserve)

  left = declared.totals.net() - Int(value_of(declared.totals.weight(), declared.rate))
  max(left, -declared.pool.reserve)
}

fn retention(policy: Policy, net: Int) -> Int { percent_of(max(net, 0), policy.retain_percent) }
