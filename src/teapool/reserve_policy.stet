// The reserve policy, which works out a pool's rate. reserve_rules.stet says what it has to meet.
part of pools

pub fn revised_rate(declared: Settlement, policy: Policy, totals: Totals) -> Rate {
  spec left = totals.left_at(result.units)
  spec left_at_next_cent = totals.left_at(result.units + 1)

  claim result >= declared.pool.advance_rate
  claim if result > declared.pool.advance_rate {
    left >= -declared.pool.reserve and is_within_limit(left, declared, policy)
  }

  claim if result > declared.rate { allows_rise(totals, result.units, declared, policy) }
  claim if result < declared.rate and totals.weight() > 0 {
    not is_within_limit(left_at_next_cent, declared, policy)
  }

  claim if totals.weight() > 0 { not allows_rise(totals, result.units + 1, declared, policy) }

  (weight, net) = (totals.weight(), totals.net())
  kept = declared_movement(declared) - share_awaiting_leaf(declared.totals, policy)
  prove kept == set_aside(declared, policy)
  spare = max(declared.pool.reserve + kept - declared.pool.minimum_reserve, 0)
  allowance = percent_of(spare, policy.draw_percent)

  var unaided = best_rate(weight, net - max(kept, retention(policy, net)))
  if declared.pool.declared_rate is not none and unaided > declared.rate {
    gain = net - declared.totals.net()
    if declared.totals.weight() == 0 {
      // The share that waited pays for a rate that the cooperative chose. Only a gain raises it.
      unaided = declared.rate + min(unaided - declared.rate, best_rate(weight, gain))
    } else if gain <= 0 and weight >= declared.totals.weight() {
      // On very little leaf a few more cents cost nothing, so it could rise with no gain.
      unaided = declared.rate
    }
  }

  with_reserve = best_rate(weight, net - kept + allowance)
  max(declared.pool.advance_rate, max(unaided, min(with_reserve, declared.rate)))
}

// What a declaration moved to the reserve before its odd shillings. If they counted, whose leaf it
// was then would shift the draw limit, and so the later rates.
fn declared_movement(declared: Settlement) -> Int {
  claim result == max(declared.totals.left_at(declared.rate.units), -declared.pool.reserve)

  left = declared.totals.net() - Int(value_of(declared.totals.weight(), declared.rate))
  max(left, -declared.pool.reserve)
}

// A pool that's declared with no leaf has nobody to pay, so its reserve holds the growers' share.
fn share_awaiting_leaf(totals: Totals, policy: Policy) -> Int {
  if totals.weight() > 0 { return 0 }
  max(totals.net(), 0) - retention(policy, totals.net())
}

fn retention(policy: Policy, net: Int) -> Int { percent_of(max(net, 0), policy.retain_percent) }
