// Settles one quality pool: its rate, its growers' payouts, its reserve and any deficit.
import ./amounts { Kg, Rate, Shillings, max_amount, percent_of }
import ./rates { best_rate, bill, can_pay, earned, earnings, per_shilling }
import ./season { Policy, Pool }

// All that the records say about one pool.
pub data Totals {
  income: Shillings,
  costs: Shillings,
  leaf: Map<Text, Kg>,  // by grower
}

pub fn Totals.net(self) -> Int { @income - @costs }

pub table PoolProblem | message: Str {
  below_advance       | "its declared rate is below its guaranteed advance"
  unfunded            | "its income and reserve can't pay its declared rate"
  too_large           | "its payouts are too large to count"
}

pub type Settlement {
  pub readonly pool: Pool,
  pub readonly totals: Totals,
  pub readonly rate: Rate,  // the advance and the final share together
  pub readonly payouts: Shillings,
  pub readonly reserve_movement: Int,  // over the whole season, and negative for a draw
  pub readonly deficit: Int,
}
  // The pool balances to the shilling, and its payouts are what its growers get.
  claim @payouts + @totals.costs + @reserve_movement == @totals.income + @deficit
  claim @payouts == bill(@totals.leaf.values(), @rate.units)
  claim @rate >= @pool.advance_rate
  // The reserve is never overdrawn. A deficit is the last resort, and only pays what's guaranteed.
  claim @pool.reserve + @reserve_movement >= 0 and @deficit >= 0
  claim if @deficit > 0 {
    @pool.reserve + @reserve_movement == 0 and @rate == @pool.advance_rate
  }

pub fn Settlement.closing_reserve(self) -> Int { @pool.reserve + @reserve_movement }

pub fn Settlement.kg_of(self, grower: Str) -> Kg { @totals.leaf.get(grower) else 0 }

// A grower's payout for the season, which includes their advances.
pub fn Settlement.payout_to(self, grower: Str) -> Int {
  claim result == earned(@kg_of(grower).units, @rate.units)

  // Not even rounding takes a grower below the guarantee.
  claim result * per_shilling >= @kg_of(grower).units * @pool.advance_rate.units

  Int(earnings(@kg_of(grower), @rate))
}

// The season's first settlement: at the rate that was declared, or else the best that the policy
// allows.
pub fn declare(pool: Pool, policy: Policy, take totals: Totals) -> Settlement {
  claim if succeeds { result.pool == pool and identical(result.totals, old totals) }
  claim if succeeds and pool.declared_rate is some(given) { result.rate == given }

  rate = pool.declared_rate else max(
    pool.advance_rate,
    best_rate(totals.leaf.values(), totals.net() - retention(policy, totals.net())),
  )
  if rate < pool.advance_rate { fail PoolProblem.below_advance }
  if rate > pool.advance_rate
      and not can_pay(totals.leaf.values(), rate, totals.net() + pool.reserve) {
    fail PoolProblem.unfunded
  }

  settle(pool, totals, rate)
}

fn retention(policy: Policy, net: Int) -> Int { percent_of(max(net, 0), policy.retain_percent) }

// Pays the rate. The reserve takes what's left over, or makes up as much as it can of what's short.
fn settle(pool: Pool, take totals: Totals, rate: Rate) -> Settlement {
  proved require rate >= pool.advance_rate
  proved require rate == pool.advance_rate
    or bill(totals.leaf.values(), rate.units) <= totals.net() + pool.reserve
  claim fails == (bill((old totals).leaf.values(), rate.units) > max_amount)

  payouts =
    Shillings.of(totals.leaf.values().sum(kg => earnings(kg, rate))) else fail PoolProblem.too_large
  left = totals.net() - payouts
  reserve_movement = max(left, -pool.reserve)
  Settlement { pool, totals, rate, payouts, reserve_movement, deficit: reserve_movement - left }
}
