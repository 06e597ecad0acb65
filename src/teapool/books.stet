// One season's book: its declaration, its revisions, and what they leave each grower owed or owing.
import ./accounts { Accounts, Payment, Payslip, adjustment_for, adjustments_on, carry_from }
import ./adjustments { payout, removed_earnings, season_payout }
import ./amounts { Percent, Shillings, max_amount }
import ./brought_in { Brought, names_only, opening_amount }
import ./paid_tea { PaidTea, is_oversold, paid_from }
import ./pools { Settlement, Totals, has_due_rate, is_no_worse_off, keeps_policy, pays_full_rise }
import ./rates { earned, per_shilling }
import ./records { Change, Records, are_no_heavier, keeps_ids, weight_toward }
import ./refusals { Refusal }
import ./revisions { PoolRevision, Revision, Trace, limits_add_up, payout_change, reopen }
import ./season { Delivery, Handover, Policy, Pool, Season }
import ./tracing { costs_by_pool, income_by_pool, is_leaf_of, totals_by_pool }
import ./weighing

// A book's calls, and the steps that they share
part declaring, revising, typed_payments, final_shares, handovers, reopening

// Proofs of what follows from its claims
part guarantee, late_leaf

pub type Book {
  pub readonly policy: Policy,
  pub readonly records: Records,
  pub readonly brought: Brought,
  pub readonly declared: List<Settlement>,  // in the order that the pools were given
  pub readonly current: List<Settlement>,   // the same pools, after all revisions so far
  pub readonly declared_tea: PaidTea,       // each batch's paid tea at the declaration
  pub readonly accounts: Accounts = Accounts.new(),
  pub readonly event_ids: Set<Text> = Set(),
  pub readonly has_paid_shares: Bool = false,  // in the run of final shares, or in any payment
  pub readonly is_closed: Bool = false,
  pub readonly handed_over: Map<Text, Int> = Map(),  // by pool, over all closes so far
}
  // The pools share out all that buyers paid and all that was spent.
  claim @current.sum(each => each.totals.income)
    == @records.sales.values().sum(sale => sale.price - sale.unpaid)
  claim @current.sum(each => each.totals.own_costs())
    == @records.costs.values().sum(cost => cost.amount)
  // Each one's part of that is up to date, and doesn't depend on the deliveries.
  claim @current.map(each => each.totals.income)
    == income_by_pool(@records.pools, @records.batches, @records.sales)
  claim @current.map(each => each.totals.own_costs())
    == costs_by_pool(@records.pools, @records.batches, @records.costs)
  // Each one counts what handovers have brought it, once.
  claim every now in @current {
    now.totals.brought == @brought.beyond_opening_reserve(now.pool.id)
  }
  // Each pool is settled once, and on just the leaf that each grower delivered to its batches.
  claim @current.size == @records.pools.size
  claim every at, now in @current {
    now.pool == @brought.with_opening_reserve(@records.pools.values()[at])
  }
  claim every now in @current { is_leaf_of(now.totals.leaf, now.pool.id, @records) }
  // No revision has the same tea paid out twice.
  claim every _, batch in @records.batches { not is_oversold(batch, @records, @declared_tea) }
  claim every method { identical(@declared_tea, old @declared_tea) }
  // A delivery never leaves the records.
  claim every method { keeps_ids(old @records.deliveries, @records.deliveries) }
  // However many revisions there have been, the draw limit is measured from this book's own
  // declaration and policy, which nothing changes.
  claim @current.size == @declared.size
  claim every at, now in @current { keeps_policy(now, @declared[at], @policy) }
  claim every method {
    identical(@declared, old @declared) and @policy == old @policy
  }
  // The reserve keeps nothing that the policy gives to growers, at first or out of a later gain.
  claim every first in @declared { has_due_rate(first, @policy) }
  claim every at, now in @current {
    now.stands_as(@declared[at]) or pays_full_rise(now, @declared[at], @policy)
  }
  // Until final shares are paid, the book knows just what payments have added for each grower.
  claim if not @is_closed and not @has_paid_shares {
    every grower: Text {
      @accounts.balance_of(grower) + @accounts.typed_adjustments_of(grower)
        == posted_to(grower, @brought, @declared, @current)
    }
  }
  // No id is forgotten, so an event can't be made twice, whatever comes between.
  claim every method {
    every id: Text {
      if (old @event_ids).has(id) { @event_ids.has(id) }
    }
  }
  // A book never forgets that final shares were paid, so it makes their run once at most.
  claim every method {
    if old @has_paid_shares { @has_paid_shares }
  }
  claim every method except [pay, pay_final_shares] { @has_paid_shares == old @has_paid_shares }
  // A closed book stays closed, and only a close hands anything over.
  claim every method {
    if old @is_closed { @is_closed }
  }
  claim every method except [close] {
    @is_closed == old @is_closed and identical(@handed_over, old @handed_over)
  }
  claim every method except [bring_forward] { identical(@brought, old @brought) }

// All that revisions and handovers have put in a grower's balance. No payment changes this.
spec fn posted_to(grower: Str, brought: Brought, declared: [Settlement], now: [Settlement]) -> Int {
  brought.for_grower(grower) + season_payout(now, grower) - season_payout(declared, grower)
}

// Each pool's totals from the season's own records, with what handovers have brought it.
fn totals_with(brought: Brought, own: Records) -> List<Totals> {
  claim if succeeds {
    every at, totals in result { is_leaf_of(totals.leaf, own.pools.values()[at].id, own) }
  }

  brought.count_in(own.pools.values(), totals_by_pool(own))
}

// Refuses the pool that takes the season's payouts past the limit. That keeps a grower's balance in
// range, however many pools they're in.
fn check_payouts(by_pool: [(Text, Shillings)]) fails Refusal {
  var total = 0
  for (pool, payouts) in by_pool {
    total += payouts
    if total > max_amount { fail :too_large(:pool, pool) }
  }
}
