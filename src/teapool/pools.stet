// Settles one quality pool: its rate, its growers' payouts, its reserve and any deficit.
import ./amounts { Kg, Percent, Rate, Shillings, max_amount, percent_of }
import ./rates { best_rate, bill, bill_within, can_pay, earned, earnings, per_shilling }
import ./season { Policy, Pool }
import ./weighing { Leaf, nobody_has_more, reweighed_count, total_weight, weight_in }

part less_leaf, moved_leaf

// All that the records say about one pool.
pub data Totals { income: Shillings, costs: Shillings, leaf: Leaf }

pub fn Totals.net(self) -> Int { @income - @costs }

// Whether the money and the total weight are the same, whoever has the leaf.
pub spec fn Totals.has_same_sums(self, other: Totals) -> Bool {
  @income == other.income
    and @costs == other.costs
    and total_weight(@leaf.values()) == total_weight(other.leaf.values())
}

pub table PoolProblem | message: Str {
  below_advance       | "its declared rate is below its guaranteed advance"
  unfunded            | "its income and reserve can't pay its declared rate"
  too_large           | "its payouts are too large to count"
}

pub type Settlement {
  pub readonly pool: Pool,
  pub readonly totals: Totals,
  pub readonly rate: Rate,  // the advance and the final share together
  pub readonly payouts: Shillings,
  pub readonly reserve_movement: Int,  // over the whole season, and negative for a draw
  pub readonly deficit: Int,
}
  // The pool balances to the shilling, and its payouts are what its growers get.
  claim @payouts + @totals.costs + @reserve_movement == @totals.income + @deficit
  claim @payouts == bill(@totals.leaf.values(), @rate.units)
  claim @rate >= @pool.advance_rate
  // The reserve is never overdrawn. A deficit is the last resort, and only pays what's guaranteed.
  claim @pool.reserve + @reserve_movement >= 0 and @deficit >= 0
  claim if @deficit > 0 {
    @pool.reserve + @reserve_movement == 0 and @rate == @pool.advance_rate
  }

pub fn Settlement.closing_reserve(self) -> Int { @pool.reserve + @reserve_movement }

pub fn Settlement.kg_of(self, grower: Str) -> Kg {
  claim result.units == weight_in(@totals.leaf, grower)

  @totals.leaf.get(grower) else 0
}

// A grower's payout for the season, which includes their advances.
pub fn Settlement.payout_to(self, grower: Str) -> Int {
  claim result == earned(@kg_of(grower).units, @rate.units)

  // Not even rounding takes a grower below the guarantee.
  claim result * per_shilling >= @kg_of(grower).units * @pool.advance_rate.units

  Int(earnings(@kg_of(grower), @rate))
}

// The part of that payout which the monthly advances guarantee. The rest is the final share.
pub fn Settlement.advance_to(self, grower: Str) -> Int {
  claim result == earned(@kg_of(grower).units, @pool.advance_rate.units)
  claim result <= earned(@kg_of(grower).units, @rate.units)

  Int(earnings(@kg_of(grower), @pool.advance_rate))
}

// Whether a pool pays the rate that the cooperative chose. If it chose none, that's the highest
// rate that leaves the policy's retention, or else the advance.
pub spec fn has_due_rate(first: Settlement, policy: Policy) -> Bool {
  if first.pool.declared_rate is some(given) { return first.rate == given }

  (weights, net) = (first.totals.leaf.values(), first.totals.net())
  retained = max(net, 0) * policy.retain_percent.units / 10_000
  (first.rate == first.pool.advance_rate or first.reserve_movement >= retained)
    and not (weights.any(kg => kg > 0) and net - bill(weights, first.rate.units + 1) >= retained)
}

// The season's first settlement: at the rate that was declared, or else the best that the policy
// allows.
pub fn declare(pool: Pool, policy: Policy, take totals: Totals) -> Settlement {
  claim if succeeds { result.pool == pool and identical(result.totals, old totals) }
  claim if succeeds { has_due_rate(result, policy) }

  weights = totals.leaf.values()
  net = totals.net()
  rate =
    pool.declared_rate else max(pool.advance_rate, best_rate(weights, net - retention(policy, net)))
  if rate < pool.advance_rate { fail PoolProblem.below_advance }
  if rate > pool.advance_rate and not can_pay(weights, rate, net + pool.reserve) {
    fail PoolProblem.unfunded
  }

  settle(pool, totals, rate)
}

// Whether a pool stands where the reserve policy lets revisions take it from its declaration.
pub spec fn keeps_policy(now: Settlement, declared: Settlement, policy: Policy) -> Bool {
  weights = now.totals.leaf.values()

  // Only the guarantee draws more from the reserve than the policy allows.
  is_draw_allowed = now.rate == declared.pool.advance_rate
    or is_within_limit(now.reserve_movement, declared, policy)

  // Growers lose no more than they must: one more cent on a cut rate would draw too much.
  is_cut_too_deep = now.rate < declared.rate
    and weights.any(kg => kg > 0)
    and is_within_limit(now.totals.net() - bill(weights, now.rate.units + 1), declared, policy)

  // The reserve never pays for a rate above the declared one.
  is_rise_funded = now.rate <= declared.rate
    or allows_rise(now.reserve_movement, now.totals.net(), declared, policy)

  now.pool == declared.pool and is_draw_allowed and not is_cut_too_deep and is_rise_funded
}

// What a declaration gave the reserve to keep. If the pool had no leaf, the growers' share went
// there too, but only to wait for their deliveries.
spec fn set_aside(declared: Settlement, policy: Policy) -> Int {
  claim -declared.pool.reserve <= result <= declared.reserve_movement

  net = declared.totals.net()
  if net <= 0 or declared.totals.leaf.values().any(kg => kg > 0) {
    declared.reserve_movement
  } else {
    net * policy.retain_percent.units / 10_000
  }
}

// Whether a season's reserve movement is within the draw limit of what was set aside.
spec fn is_within_limit(movement: Int, declared: Settlement, policy: Policy) -> Bool {
  kept = set_aside(declared, policy)
  spare = max(declared.pool.reserve + kept - declared.pool.minimum_reserve, 0)
  (kept - movement) * 10_000 <= spare * policy.draw_percent.units
}

// Whether the reserve gets both what was declared and what the policy retains of `net`.
spec fn allows_rise(movement: Int, net: Int, declared: Settlement, policy: Policy) -> Bool {
  movement >= set_aside(declared, policy)
    and (declared.pool.declared_rate is none or movement >= declared.reserve_movement)
    and (movement + 1) * 10_000 > max(net, 0) * policy.retain_percent.units
}

// Whether a pool that has leaf pays as much of a rise as the policy allows.
pub spec fn pays_full_rise(now: Settlement, declared: Settlement, policy: Policy) -> Bool {
  (weights, net) = (now.totals.leaf.values(), now.totals.net())
  not (weights.any(kg => kg > 0)
    and allows_rise(net - bill(weights, now.rate.units + 1), net, declared, policy))
}

// Settles a pool again, on corrected totals. It starts from the declaration and not from the last
// revision, so that a run of small losses can't draw more than one large loss would.
pub fn revise(declared: Settlement, policy: Policy, totals: Totals) -> Settlement {
  spec weights = totals.leaf.values()

  claim fails == (bill(weights, revised_rate(declared, policy, totals).units) > max_amount)
  claim if succeeds {
    keeps_policy(result, declared, policy) and identical(result.totals, totals)
  }

  claim if succeeds { pays_full_rise(result, declared, policy) }
  claim if succeeds { result.rate == revised_rate(declared, policy, totals) }

  settle(declared.pool, totals, revised_rate(declared, policy, totals))
}

fn revised_rate(declared: Settlement, policy: Policy, totals: Totals) -> Rate {
  spec left = totals.net() - bill(totals.leaf.values(), result.units)

  claim result >= declared.pool.advance_rate
  claim if result > declared.pool.advance_rate {
    left >= -declared.pool.reserve and is_within_limit(left, declared, policy)
  }

  claim if result > declared.rate { allows_rise(left, totals.net(), declared, policy) }
  claim if result < declared.rate and totals.leaf.values().any(kg => kg > 0) {
    not is_within_limit(
      totals.net() - bill(totals.leaf.values(), result.units + 1),
      declared,
      policy,
    )
  }

  claim if totals.leaf.values().any(kg => kg > 0) {
    not allows_rise(
      totals.net() - bill(totals.leaf.values(), result.units + 1),
      totals.net(),
      declared,
      policy,
    )
  }

  weights = totals.leaf.values()
  net = totals.net()
  kept = declared.reserve_movement - share_awaiting_leaf(declared.totals, policy)
  prove kept == set_aside(declared, policy)
  spare = max(declared.pool.reserve + kept - declared.pool.minimum_reserve, 0)
  allowance = percent_of(spare, policy.draw_percent)

  // The share that waited pays for a rate that the cooperative chose, but doesn't raise it.
  kept_in_rise = if declared.pool.declared_rate is none { kept } else { declared.reserve_movement }
  unaided = best_rate(weights, net - max(kept_in_rise, retention(policy, net)))
  with_reserve = best_rate(weights, net - kept + allowance)
  rate = max(declared.pool.advance_rate, max(unaided, min(with_reserve, declared.rate)))
  proof bill_grows(weights, with_reserve.units + 1, rate.units + 1)
  proof bill_grows(weights, unaided.units + 1, rate.units + 1)
  rate
}

// A pool that's declared with no leaf has nobody to pay, so its reserve holds the growers' share.
fn share_awaiting_leaf(totals: Totals, policy: Policy) -> Int {
  if totals.leaf.values().any(kg => kg > 0) { return 0 }
  max(totals.net(), 0) - retention(policy, totals.net())
}

fn retention(policy: Policy, net: Int) -> Int { percent_of(max(net, 0), policy.retain_percent) }

// Pays the rate. The reserve takes what's left over, or makes up as much as it can of what's short.
fn settle(pool: Pool, take totals: Totals, rate: Rate) -> Settlement {
  proved require rate >= pool.advance_rate
  proved require rate == pool.advance_rate
    or bill(totals.leaf.values(), rate.units) <= totals.net() + pool.reserve
  claim fails == (bill((old totals).leaf.values(), rate.units) > max_amount)

  payouts = bill_within(totals.leaf.values(), rate, max_amount) else fail PoolProblem.too_large
  left = totals.net() - payouts
  reserve_movement = max(left, -pool.reserve)
  Settlement { pool, totals, rate, payouts, reserve_movement, deficit: reserve_movement - left }
}
