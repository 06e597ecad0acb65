// Settles one quality pool: its rate, its growers' payouts, its reserve and any deficit.
import ./amounts { Kg, Percent, Rate, Shillings, max_amount, percent_of }
import ./rates { best_rate, bill, bill_within, can_pay, earned, earnings, per_shilling }
import ./season { Policy, Pool }

part less_leaf

// All that the records say about one pool.
pub data Totals {
  income: Shillings,
  costs: Shillings,
  leaf: Map<Text, Kg>,  // by grower
}

pub fn Totals.net(self) -> Int { @income - @costs }

pub table PoolProblem | message: Str {
  below_advance       | "its declared rate is below its guaranteed advance"
  unfunded            | "its income and reserve can't pay its declared rate"
  too_large           | "its payouts are too large to count"
}

pub type Settlement {
  pub readonly pool: Pool,
  pub readonly totals: Totals,
  pub readonly rate: Rate,  // the advance and the final share together
  pub readonly payouts: Shillings,
  pub readonly reserve_movement: Int,  // over the whole season, and negative for a draw
  pub readonly deficit: Int,
}
  // The pool balances to the shilling, and its payouts are what its growers get.
  claim @payouts + @totals.costs + @reserve_movement == @totals.income + @deficit
  claim @payouts == bill(@totals.leaf.values(), @rate.units)
  claim @rate >= @pool.advance_rate
  // The reserve is never overdrawn. A deficit is the last resort, and only pays what's guaranteed.
  claim @pool.reserve + @reserve_movement >= 0 and @deficit >= 0
  claim if @deficit > 0 {
    @pool.reserve + @reserve_movement == 0 and @rate == @pool.advance_rate
  }

pub fn Settlement.closing_reserve(self) -> Int { @pool.reserve + @reserve_movement }

pub fn Settlement.kg_of(self, grower: Str) -> Kg { @totals.leaf.get(grower) else 0 }

// A grower's payout for the season, which includes their advances.
pub fn Settlement.payout_to(self, grower: Str) -> Int {
  claim result == earned(@kg_of(grower).units, @rate.units)

  // Not even rounding takes a grower below the guarantee.
  claim result * per_shilling >= @kg_of(grower).units * @pool.advance_rate.units

  Int(earnings(@kg_of(grower), @rate))
}

// The part of that payout which the monthly advances guarantee. The rest is the final share.
pub fn Settlement.advance_to(self, grower: Str) -> Int {
  claim result <= earned(@kg_of(grower).units, @rate.units)

  Int(earnings(@kg_of(grower), @pool.advance_rate))
}

// The season's first settlement: at the rate that was declared, or else the best that the policy
// allows.
pub fn declare(pool: Pool, policy: Policy, take totals: Totals) -> Settlement {
  claim if succeeds { result.pool == pool and identical(result.totals, old totals) }
  claim if succeeds and pool.declared_rate is some(given) { result.rate == given }

  weights = totals.leaf.values()
  net = totals.net()
  rate =
    pool.declared_rate else max(pool.advance_rate, best_rate(weights, net - retention(policy, net)))
  if rate < pool.advance_rate { fail PoolProblem.below_advance }
  if rate > pool.advance_rate and not can_pay(weights, rate, net + pool.reserve) {
    fail PoolProblem.unfunded
  }

  settle(pool, totals, rate)
}

// Settles a pool again, on corrected totals. It starts from the declaration and not from the last
// revision, so that a run of small losses can't draw more than one large loss would.
pub fn revise(declared: Settlement, policy: Policy, totals: Totals) -> Settlement {
  spec spare = max(declared.closing_reserve() - declared.pool.minimum_reserve, 0)
  spec weights = totals.leaf.values()

  claim fails == (bill(weights, revised_rate(declared, policy, totals).units) > max_amount)
  claim if succeeds {
    result.pool == declared.pool and identical(result.totals, totals)
  }

  claim if succeeds { result.rate == revised_rate(declared, policy, totals) }

  // Only the guarantee draws more from the reserve than the policy allows.
  claim if succeeds and result.rate > declared.pool.advance_rate {
    is_within(declared.reserve_movement - result.reserve_movement, policy.draw_percent, spare)
  }

  // Growers lose no more than they must: one more cent on a cut rate would draw too much.
  claim if succeeds and result.rate < declared.rate and weights.any(kg => kg > 0) {
    not is_within(
      declared.reserve_movement + bill(weights, result.rate.units + 1) - totals.net(),
      policy.draw_percent,
      spare,
    )
  }

  // The reserve never pays for a rate above the declared one.
  claim if succeeds and result.rate > declared.rate {
    result.reserve_movement >= declared.reserve_movement
  }

  settle(declared.pool, totals, revised_rate(declared, policy, totals))
}

fn revised_rate(declared: Settlement, policy: Policy, totals: Totals) -> Rate {
  weights = totals.leaf.values()
  net = totals.net()
  spare = max(declared.closing_reserve() - declared.pool.minimum_reserve, 0)
  allowance = percent_of(spare, policy.draw_percent)

  unaided = best_rate(weights, net - max(declared.reserve_movement, retention(policy, net)))
  with_reserve = best_rate(weights, net - declared.reserve_movement + allowance)
  max(declared.pool.advance_rate, max(unaided, min(with_reserve, declared.rate)))
}

spec fn is_within(amount: Int, percent: Percent, whole: Int) -> Bool {
  amount * 10_000 <= whole * percent.units
}

fn retention(policy: Policy, net: Int) -> Int { percent_of(max(net, 0), policy.retain_percent) }

// Pays the rate. The reserve takes what's left over, or makes up as much as it can of what's short.
fn settle(pool: Pool, take totals: Totals, rate: Rate) -> Settlement {
  proved require rate >= pool.advance_rate
  proved require rate == pool.advance_rate
    or bill(totals.leaf.values(), rate.units) <= totals.net() + pool.reserve
  claim fails == (bill((old totals).leaf.values(), rate.units) > max_amount)

  payouts = bill_within(totals.leaf.values(), rate, max_amount) else fail PoolProblem.too_large
  left = totals.net() - payouts
  reserve_movement = max(left, -pool.reserve)
  Settlement { pool, totals, rate, payouts, reserve_movement, deficit: reserve_movement - left }
}
