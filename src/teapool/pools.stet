// Settles one quality pool: its rate, its growers' payouts, its reserve and any deficit.
import ./amounts { Kg, Percent, Rate, Shillings, SignedShillings, max_amount, percent_of }
import ./rates {
  PoolWeight, best_rate, bill, bill_within, can_pay, earned, earnings, per_shilling, value_of,
  weigh,
}
import ./season { Policy, Pool }
import ./weighing { Leaf, weight_in }

part less_leaf, whose_leaf

// All that the records and the handovers say about one pool.
pub data Totals {
  income: Shillings,
  costs: Shillings,
  leaf: Leaf,
  // What handovers have brought, apart from an opening reserve. If it's negative, it's in `costs`,
  // and otherwise it tops up the reserve. Being one sum, each kind first cancels the other.
  brought: SignedShillings = 0,
}

// The costs that are in this season's records.
pub fn Totals.own_costs(self) -> Int { @costs + min(@brought, 0) }

// What later handovers have added to the reserve. No rate or draw limit counts it.
pub fn Totals.top_up(self) -> Int { max(@brought, 0) }

pub fn Totals.net(self) -> Int { @income - @costs }

// A rate goes by this, and never by how the leaf is divided among growers.
internal fn Totals.weight(self) -> PoolWeight { weigh(@leaf.values()) }

// Whether the money and the total weight are the same, whoever has the leaf.
internal fn Totals.has_same_sums(self, other: Totals) -> Bool {
  @income == other.income and @costs == other.costs and @weight() == other.weight()
}

// What a rate would leave over if one grower had all the leaf. The reserve policy judges this.
spec fn Totals.left_at(self, rate: Int) -> Int { @net() - earned(@weight(), rate) }

// Less than a shilling for each grower who has leaf.
spec fn Totals.most_odd_shillings(self) -> Int { max(@leaf.values().count(kg => kg > 0) - 1, 0) }

pub table PoolProblem | message: Str {
  below_advance       | "its declared rate is below its guaranteed advance"
  unfunded            | "its income and reserve can't pay its declared rate"
  too_large           | "its payouts are too large to count"
}

pub type Settlement {
  pub readonly pool: Pool,
  pub readonly totals: Totals,
  pub readonly rate: Rate,  // the advance and the final share together
  pub readonly payouts: Shillings,
  pub readonly reserve_movement: Int,  // over the whole season, and negative for a draw
  pub readonly deficit: Int,
}
  // The pool balances to the shilling, and its payouts are what its growers get.
  claim @payouts + @totals.costs + @reserve_movement == @totals.income + @deficit
  claim @payouts == bill(@totals.leaf.values(), @rate.units)
  claim @rate >= @pool.advance_rate
  claim 0 <= odd_shillings(@totals, @rate) <= @totals.most_odd_shillings()
  // The reserve is never overdrawn. A deficit is the last resort, and only pays what's guaranteed
  // or the odd shillings.
  claim @pool.reserve + @totals.top_up() + @reserve_movement >= 0 and @deficit >= 0
  claim if @deficit > 0 { @pool.reserve + @totals.top_up() + @reserve_movement == 0 }
  claim if @rate > @pool.advance_rate { @deficit <= odd_shillings(@totals, @rate) }
  // No rate above the advance leans on a top-up, which a later handover could take back.
  claim if @rate > @pool.advance_rate { @totals.left_at(@rate.units) >= -@pool.reserve }

// What it adds to round up each grower's payout, and not just the whole pool's.
spec fn odd_shillings(totals: Totals, rate: Rate) -> Int {
  bill(totals.leaf.values(), rate.units) - earned(totals.weight(), rate.units)
}

pub fn Settlement.closing_reserve(self) -> Int {
  @pool.reserve + @totals.top_up() + @reserve_movement
}

// What the pool leaves for the next season.
pub fn Settlement.standing(self) -> Int {
  claim result == @pool.reserve + @totals.brought + @totals.income - @totals.own_costs() - @payouts

  @closing_reserve() - @deficit
}

// Whether a pool pays the same rate on the same sums, though its leaf may have changed hands.
pub spec fn Settlement.stands_as(self, earlier: Settlement) -> Bool {
  @rate == earlier.rate and @totals.has_same_sums(earlier.totals)
}

pub fn Settlement.kg_of(self, grower: Str) -> Kg {
  claim result.units == weight_in(@totals.leaf, grower)

  @totals.leaf.get(grower) else 0
}

// A grower's payout for the season, which includes their advances.
pub fn Settlement.payout_to(self, grower: Str) -> Int {
  claim result == earned(@kg_of(grower).units, @rate.units)

  // Not even rounding takes a grower below the guarantee.
  claim result * per_shilling >= @kg_of(grower).units * @pool.advance_rate.units

  Int(earnings(@kg_of(grower), @rate))
}

// The part of that payout which the monthly advances guarantee. The rest is the final share.
pub fn Settlement.advance_to(self, grower: Str) -> Int {
  claim result == earned(@kg_of(grower).units, @pool.advance_rate.units)
  claim result <= earned(@kg_of(grower).units, @rate.units)

  Int(earnings(@kg_of(grower), @pool.advance_rate))
}

// Whether a pool pays the rate that the cooperative chose. If it chose none, that's the highest
// rate that leaves the policy's retention, or else the advance.
pub spec fn has_due_rate(first: Settlement, policy: Policy) -> Bool {
  if first.pool.declared_rate is some(given) { return first.rate == given }
  if first.totals.weight() == 0 { return first.rate == first.pool.advance_rate }

  (totals, rate) = (first.totals, first.rate.units)
  retained = max(totals.net(), 0) * policy.retain_percent.units / 10_000
  (first.rate == first.pool.advance_rate or totals.left_at(rate) >= retained)
    and totals.left_at(rate + 1) < retained
}

// The season's first settlement: at the rate that was declared, or else the best that the policy
// allows.
pub fn declare(pool: Pool, policy: Policy, take totals: Totals) -> Settlement {
  claim if succeeds { result.pool == pool and identical(result.totals, old totals) }
  claim if succeeds { has_due_rate(result, policy) }

  // A chosen rate is never refused for the odd shillings.
  claim (fails PoolProblem.unfunded)
    == (pool.declared_rate is some(given)
      and given > pool.advance_rate
      and (old totals).left_at(given.units) < -pool.reserve)

  (weight, net) = (totals.weight(), totals.net())
  rate =
    pool.declared_rate else max(pool.advance_rate, best_rate(weight, net - retention(policy, net)))
  if rate < pool.advance_rate { fail PoolProblem.below_advance }
  if rate > pool.advance_rate and not can_pay(weight, rate, net + pool.reserve) {
    fail PoolProblem.unfunded
  }

  settle(pool, totals, rate)
}

// Whether a pool stands where the reserve policy lets revisions take it from its declaration.
pub spec fn keeps_policy(now: Settlement, declared: Settlement, policy: Policy) -> Bool {
  (totals, rate) = (now.totals, now.rate.units)

  // Apart from the odd shillings, only the guarantee draws more than the policy allows.
  is_draw_allowed = now.rate == declared.pool.advance_rate
    or is_within_limit(totals.left_at(rate), declared, policy)

  // Growers lose no more than they must: one more cent on a cut rate would draw too much.
  is_cut_too_deep = now.rate < declared.rate
    and totals.weight() > 0
    and is_within_limit(totals.left_at(rate + 1), declared, policy)

  // The reserve never pays for a rate above the declared one, again apart from the odd shillings.
  is_rise_allowed = now.rate <= declared.rate or allows_rise(totals, rate, declared, policy)

  now.pool == declared.pool and is_draw_allowed and not is_cut_too_deep and is_rise_allowed
}

// The same limit on the figures that are shown. Unless it's for the guarantee, a pool passes it by
// less than a shilling for each grower who has leaf, counting any deficit.
pub proof fn only_rounding_passes_limit(now: Settlement, declared: Settlement, policy: Policy) {
  require keeps_policy(now, declared, policy), now.rate > now.pool.advance_rate
  claim is_within_limit(
    now.reserve_movement - now.deficit + now.totals.most_odd_shillings(),
    declared,
    policy,
  )
}

// Whatever came between, a pool whose money and weight are back as declared pays its declared rate.
pub proof fn same_sums_restore_rate(now: Settlement, declared: Settlement, policy: Policy) {
  require keeps_policy(now, declared, policy), has_due_rate(declared, policy)
  require now.totals.has_same_sums(declared.totals), now.totals.weight() > 0
  claim now.rate == declared.rate
}

// What a declaration moved to the reserve before its odd shillings. If they counted, whose leaf it
// was then would shift the draw limit, and so the later rates.
fn declared_movement(declared: Settlement) -> Int {
  claim result == max(declared.totals.left_at(declared.rate.units), -declared.pool.reserve)

  left = declared.totals.net() - Int(value_of(declared.totals.weight(), declared.rate))
  max(left, -declared.pool.reserve)
}

// What a declaration gave the reserve to keep. If the pool had no leaf, the growers' share went
// there too, but only to wait for their deliveries.
spec fn set_aside(declared: Settlement, policy: Policy) -> Int {
  claim -declared.pool.reserve <= result <= declared_movement(declared)

  net = declared.totals.net()
  if net <= 0 or declared.totals.weight() > 0 {
    declared_movement(declared)
  } else {
    net * policy.retain_percent.units / 10_000
  }
}

// Whether a season's reserve movement is within the draw limit of what was set aside.
spec fn is_within_limit(movement: Int, declared: Settlement, policy: Policy) -> Bool {
  kept = set_aside(declared, policy)
  spare = max(declared.pool.reserve + kept - declared.pool.minimum_reserve, 0)
  (kept - movement) * 10_000 <= spare * policy.draw_percent.units
}

// Whether a rate leaves the reserve both what was declared and what the policy retains. To pass a
// rate that the cooperative chose, the pool also needs more money or less leaf than it had then. If
// it had no leaf, its gain has to pay for the whole rise.
spec fn allows_rise(totals: Totals, rate: Int, declared: Settlement, policy: Policy) -> Bool {
  (movement, net) = (totals.left_at(rate), totals.net())
  (gain, rise) = (net - declared.totals.net(), rate - declared.rate.units)
  is_better_off = gain > 0 or totals.weight() < declared.totals.weight()
  is_paid_for = declared.totals.weight() > 0 or totals.weight() * rise <= gain * per_shilling
  respects_choice = rise <= 0 or (is_better_off and is_paid_for)

  movement >= set_aside(declared, policy)
    and (declared.pool.declared_rate is none or respects_choice)
    and (movement + 1) * 10_000 > max(net, 0) * policy.retain_percent.units
}

// Whether a pool that has leaf pays as much of a rise as the policy allows.
pub spec fn pays_full_rise(now: Settlement, declared: Settlement, policy: Policy) -> Bool {
  not (now.totals.weight() > 0 and allows_rise(now.totals, now.rate.units + 1, declared, policy))
}

// Settles a pool again, on corrected totals. It starts from the declaration and not from the last
// revision, so that a run of small losses can't draw more than one large loss would.
pub fn revise(declared: Settlement, policy: Policy, totals: Totals) -> Settlement {
  spec weights = totals.leaf.values()

  claim fails == (bill(weights, revised_rate(declared, policy, totals).units) > max_amount)
  claim if succeeds {
    keeps_policy(result, declared, policy) and identical(result.totals, totals)
  }

  claim if succeeds { pays_full_rise(result, declared, policy) }
  claim if succeeds { result.rate == revised_rate(declared, policy, totals) }

  settle(declared.pool, totals, revised_rate(declared, policy, totals))
}

// Pays the same rate when leaf has only changed hands, or the reserve's top-up has changed. Working
// the rate out again would drop a chosen one to the advance, in a pool that still has no leaf.
pub fn reassign(before: Settlement, totals: Totals) -> Settlement {
  proved require totals.has_same_sums(before.totals)

  settle(before.pool, totals, before.rate)
}

pub fn revised_rate(declared: Settlement, policy: Policy, totals: Totals) -> Rate {
  spec left = totals.left_at(result.units)
  spec left_at_next_cent = totals.left_at(result.units + 1)

  claim result >= declared.pool.advance_rate
  claim if result > declared.pool.advance_rate {
    left >= -declared.pool.reserve and is_within_limit(left, declared, policy)
  }

  claim if result > declared.rate { allows_rise(totals, result.units, declared, policy) }
  claim if result < declared.rate and totals.weight() > 0 {
    not is_within_limit(left_at_next_cent, declared, policy)
  }

  claim if totals.weight() > 0 { not allows_rise(totals, result.units + 1, declared, policy) }

  (weight, net) = (totals.weight(), totals.net())
  kept = declared_movement(declared) - share_awaiting_leaf(declared.totals, policy)
  prove kept == set_aside(declared, policy)
  spare = max(declared.pool.reserve + kept - declared.pool.minimum_reserve, 0)
  allowance = percent_of(spare, policy.draw_percent)

  var unaided = best_rate(weight, net - max(kept, retention(policy, net)))
  if declared.pool.declared_rate is not none and unaided > declared.rate {
    gain = net - declared.totals.net()
    if declared.totals.weight() == 0 {
      // The share that waited pays for a rate that the cooperative chose. Only a gain raises it.
      unaided = declared.rate + min(unaided - declared.rate, best_rate(weight, gain))
    } else if gain <= 0 and weight >= declared.totals.weight() {
      // On very little leaf a few more cents cost nothing, so it could rise with no gain.
      unaided = declared.rate
    }
  }

  with_reserve = best_rate(weight, net - kept + allowance)
  max(declared.pool.advance_rate, max(unaided, min(with_reserve, declared.rate)))
}

// A pool that's declared with no leaf has nobody to pay, so its reserve holds the growers' share.
fn share_awaiting_leaf(totals: Totals, policy: Policy) -> Int {
  if totals.weight() > 0 { return 0 }
  max(totals.net(), 0) - retention(policy, totals.net())
}

fn retention(policy: Policy, net: Int) -> Int { percent_of(max(net, 0), policy.retain_percent) }

// Pays the rate. The reserve takes what's left over, or makes up as much as it can of what's short.
fn settle(pool: Pool, take totals: Totals, rate: Rate) -> Settlement {
  proved require rate >= pool.advance_rate
  proved require rate == pool.advance_rate or totals.left_at(rate.units) >= -pool.reserve
  claim fails == (bill((old totals).leaf.values(), rate.units) > max_amount)

  payouts = bill_within(totals.leaf.values(), rate, max_amount) else fail PoolProblem.too_large
  proof rates.bill_is_near_value(totals.leaf.values(), rate.units)
  left = totals.net() - payouts
  reserve_movement = max(left, -pool.reserve - totals.top_up())
  Settlement { pool, totals, rate, payouts, reserve_movement, deficit: reserve_movement - left }
}
