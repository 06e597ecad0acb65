// Settles one quality pool: its rate, its growers' payouts, its reserve and any deficit. The
// policy that sets the rate is in reserve_policy.stet.
import ./amounts { Kg, Percent, Rate, Shillings, SignedShillings, max_amount, percent_of }
import ./rates {
  PoolWeight, best_rate, bill, bill_within, can_pay, earned, earnings, per_shilling, value_of,
  weigh,
}
import ./season { Policy, Pool }
import ./weighing { Leaf, weight_in }

part reserve_policy, reserve_rules, reserve_lemmas, less_leaf, whose_leaf

// All that the records and the handovers say about one pool.
pub data Totals {
  income: Shillings,
  costs: Shillings,
  leaf: Leaf,
  // What handovers have brought, apart from an opening reserve. If it's negative, it's in `costs`,
  // and otherwise it tops up the reserve. Being one sum, each kind first cancels the other.
  brought: SignedShillings = 0,
}

// The costs that are in this season's records.
pub fn Totals.own_costs(self) -> Int { @costs + min(@brought, 0) }

// What later handovers have added to the reserve. No rate or draw limit counts it.
pub fn Totals.top_up(self) -> Int { max(@brought, 0) }

pub fn Totals.net(self) -> Int { @income - @costs }

// A rate goes by this, and never by how the leaf is divided among growers.
internal fn Totals.weight(self) -> PoolWeight { weigh(@leaf.values()) }

// Whether the money and the total weight are the same, whoever has the leaf.
internal fn Totals.has_same_sums(self, other: Totals) -> Bool {
  @income == other.income and @costs == other.costs and @weight() == other.weight()
}

// What a rate would leave over if one grower had all the leaf. The reserve policy judges this.
spec fn Totals.left_at(self, rate: Int) -> Int { @net() - earned(@weight(), rate) }

// Less than a shilling for each grower who has leaf.
spec fn Totals.most_odd_shillings(self) -> Int { max(@leaf.values().count(kg => kg > 0) - 1, 0) }

pub table PoolProblem | message: Str {
  below_advance       | "its declared rate is below its guaranteed advance"
  unfunded            | "its income and reserve can't pay its declared rate"
  too_large           | "its payouts are too large to count"
}

pub type Settlement {
  pub readonly pool: Pool,
  pub readonly totals: Totals,
  pub readonly rate: Rate,  // the advance and the final share together
  pub readonly payouts: Shillings,
  pub readonly reserve_movement: Int,  // over the whole season, and negative for a draw
  pub readonly deficit: Int,
}
  // The pool balances to the shilling, and its payouts are what its growers get.
  claim @payouts + @totals.costs + @reserve_movement == @totals.income + @deficit
  claim @payouts == bill(@totals.leaf.values(), @rate.units)
  claim @rate >= @pool.advance_rate
  claim 0 <= odd_shillings(@totals, @rate) <= @totals.most_odd_shillings()
  // The reserve is never overdrawn. A deficit is the last resort, and only pays what's guaranteed
  // or the odd shillings.
  claim @pool.reserve + @totals.top_up() + @reserve_movement >= 0 and @deficit >= 0
  claim if @deficit > 0 { @pool.reserve + @totals.top_up() + @reserve_movement == 0 }
  claim if @rate > @pool.advance_rate { @deficit <= odd_shillings(@totals, @rate) }
  // No rate above the advance leans on a top-up, which a later handover could take back.
  claim if @rate > @pool.advance_rate { @totals.left_at(@rate.units) >= -@pool.reserve }

// What it adds to round up each grower's payout, and not just the whole pool's.
spec fn odd_shillings(totals: Totals, rate: Rate) -> Int {
  bill(totals.leaf.values(), rate.units) - earned(totals.weight(), rate.units)
}

pub fn Settlement.closing_reserve(self) -> Int {
  @pool.reserve + @totals.top_up() + @reserve_movement
}

// What the pool leaves for the next season.
pub fn Settlement.standing(self) -> Int {
  claim result == @pool.reserve + @totals.brought + @totals.income - @totals.own_costs() - @payouts

  @closing_reserve() - @deficit
}

// Whether a pool pays the same rate on the same sums, though its leaf may have changed hands.
pub spec fn Settlement.stands_as(self, earlier: Settlement) -> Bool {
  @rate == earlier.rate and @totals.has_same_sums(earlier.totals)
}

pub fn Settlement.kg_of(self, grower: Str) -> Kg {
  claim result.units == weight_in(@totals.leaf, grower)

  @totals.leaf.get(grower) else 0
}

// A grower's payout for the season, which includes their advances.
pub fn Settlement.payout_to(self, grower: Str) -> Int {
  claim result == earned(@kg_of(grower).units, @rate.units)

  // Not even rounding takes a grower below the guarantee.
  claim result * per_shilling >= @kg_of(grower).units * @pool.advance_rate.units

  Int(earnings(@kg_of(grower), @rate))
}

// The part of that payout which the monthly advances guarantee. The rest is the final share.
pub fn Settlement.advance_to(self, grower: Str) -> Int {
  claim result == earned(@kg_of(grower).units, @pool.advance_rate.units)
  claim result <= earned(@kg_of(grower).units, @rate.units)

  Int(earnings(@kg_of(grower), @pool.advance_rate))
}

// The season's first settlement: at the rate that was declared, or else the best that the policy
// allows.
pub fn declare(pool: Pool, policy: Policy, take totals: Totals) -> Settlement {
  claim if succeeds { result.pool == pool and identical(result.totals, old totals) }
  claim if succeeds { has_due_rate(result, policy) }

  // A chosen rate is never refused for the odd shillings.
  claim (fails PoolProblem.unfunded)
    == (pool.declared_rate is some(given)
      and given > pool.advance_rate
      and (old totals).left_at(given.units) < -pool.reserve)

  (weight, net) = (totals.weight(), totals.net())
  rate = first_rate(pool, policy, weight, net)
  if rate < pool.advance_rate { fail PoolProblem.below_advance }
  if rate > pool.advance_rate and not can_pay(weight, rate, net + pool.reserve) {
    fail PoolProblem.unfunded
  }

  settle(pool, totals, rate)
}

// Settles a pool again, on corrected totals. It starts from the declaration and not from the last
// revision, so that a run of small losses can't draw more than one large loss would.
pub fn revise(declared: Settlement, policy: Policy, totals: Totals) -> Settlement {
  spec weights = totals.leaf.values()

  claim fails == (bill(weights, revised_rate(declared, policy, totals).units) > max_amount)
  claim if succeeds {
    keeps_policy(result, declared, policy) and identical(result.totals, totals)
  }

  claim if succeeds { pays_full_rise(result, declared, policy) }
  claim if succeeds { result.rate == revised_rate(declared, policy, totals) }

  settle(declared.pool, totals, revised_rate(declared, policy, totals))
}

// Pays the same rate when leaf has only changed hands, or the reserve's top-up has changed. Working
// the rate out again would drop a chosen one to the advance, in a pool that still has no leaf.
pub fn keep_rate(before: Settlement, totals: Totals) -> Settlement {
  proved require totals.has_same_sums(before.totals)

  settle(before.pool, totals, before.rate)
}

// Pays the rate. The reserve takes what's left over, or makes up as much as it can of what's short.
fn settle(pool: Pool, take totals: Totals, rate: Rate) -> Settlement {
  proved require rate >= pool.advance_rate
  proved require rate == pool.advance_rate or totals.left_at(rate.units) >= -pool.reserve
  claim fails == (bill((old totals).leaf.values(), rate.units) > max_amount)

  payouts = bill_within(totals.leaf.values(), rate, max_amount) else fail PoolProblem.too_large
  proof rates.bill_is_near_value(totals.leaf.values(), rate.units)
  left = totals.net() - payouts
  reserve_movement = max(left, -pool.reserve - totals.top_up())
  Settlement { pool, totals, rate, payouts, reserve_movement, deficit: reserve_movement - left }
}
