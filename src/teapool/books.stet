// One season's book: its declaration, its revisions, and what they leave each grower owed or owing.
import ./accounts { Accounts, Payment, Payslip, adjustment_for, adjustments_on, carry_from }
import ./adjustments { payout, removed_earnings, season_payout }
import ./amounts { Percent, max_amount }
import ./brought_in { Brought, names_only, opening_amount }
import ./paid_tea { PaidTea, is_oversold, paid_from }
import ./pools { Settlement, Totals, has_due_rate, is_no_worse_off, keeps_policy, pays_full_rise }
import ./rates { earned, per_shilling }
import ./records { Change, Records, are_no_heavier, keeps_ids, weight_toward }
import ./refusals { Refusal }
import ./revisions { PoolRevision, Revision, Trace, limits_add_up, payout_change, reopen }
import ./season { Delivery, Handover, Policy, Pool, Season }
import ./tracing { costs_by_pool, income_by_pool, is_leaf_of, totals_by_pool }
import ./weighing

part final_shares, guarantee, handovers, late_leaf

pub type Book {
  pub readonly policy: Policy,
  pub readonly records: Records,
  pub readonly brought: Brought,
  pub readonly declared: List<Settlement>,  // in the order that the pools were given
  pub readonly current: List<Settlement>,   // the same pools, after all revisions so far
  pub readonly declared_tea: PaidTea,       // each batch's paid tea at the declaration
  pub readonly accounts: Accounts = Accounts.new(),
  pub readonly event_ids: Set<Text> = Set(),
  pub readonly has_paid_shares: Bool = false,  // in the run of final shares, or in any payment
  pub readonly is_closed: Bool = false,
  pub readonly handed_over: Map<Text, Int> = Map(),  // by pool, over all closes so far
}
  // The pools share out all that buyers paid and all that was spent.
  claim @current.sum(each => each.totals.income)
    == @records.sales.values().sum(sale => sale.price - sale.unpaid)
  claim @current.sum(each => each.totals.own_costs())
    == @records.costs.values().sum(cost => cost.amount)
  // Each one's part of that is up to date, and doesn't depend on the deliveries.
  claim @current.map(each => each.totals.income)
    == income_by_pool(@records.pools, @records.batches, @records.sales)
  claim @current.map(each => each.totals.own_costs())
    == costs_by_pool(@records.pools, @records.batches, @records.costs)
  // Each one counts what handovers have brought it, once.
  claim every now in @current {
    now.totals.brought == @brought.beyond_opening_reserve(now.pool.id)
  }
  // Each pool is settled once, and on just the leaf that each grower delivered to its batches.
  claim @current.size == @records.pools.size
  claim every at, now in @current {
    now.pool == @brought.with_opening_reserve(@records.pools.values()[at])
  }
  claim every now in @current { is_leaf_of(now.totals.leaf, now.pool.id, @records) }
  // No revision has the same tea paid out twice.
  claim every _, batch in @records.batches { not is_oversold(batch, @records, @declared_tea) }
  claim every method { identical(@declared_tea, old @declared_tea) }
  // A delivery never leaves the records.
  claim every method { keeps_ids(old @records.deliveries, @records.deliveries) }
  // However many revisions there have been, the draw limit is measured from this book's own
  // declaration and policy, which nothing changes.
  claim @current.size == @declared.size
  claim every at, now in @current { keeps_policy(now, @declared[at], @policy) }
  claim every method {
    identical(@declared, old @declared) and @policy == old @policy
  }
  // The reserve keeps nothing that the policy gives to growers, at first or out of a later gain.
  claim every first in @declared { has_due_rate(first, @policy) }
  claim every at, now in @current {
    now.stands_as(@declared[at]) or pays_full_rise(now, @declared[at], @policy)
  }
  // Until final shares are paid, the book knows just what payments have added for each grower.
  claim if not @is_closed and not @has_paid_shares {
    every grower: Text {
      @accounts.balance_of(grower) + @accounts.typed_adjustments_of(grower)
        == posted_to(grower, @brought, @declared, @current)
    }
  }
  // No id is forgotten, so an event can't be made twice, whatever comes between.
  claim every method {
    every id: Text {
      if (old @event_ids).has(id) { @event_ids.has(id) }
    }
  }
  // A book never forgets that final shares were paid, so it makes their run once at most.
  claim every method {
    if old @has_paid_shares { @has_paid_shares }
  }
  claim every method except [pay, pay_final_shares] { @has_paid_shares == old @has_paid_shares }
  // A closed book stays closed, and only a close hands anything over.
  claim every method {
    if old @is_closed { @is_closed }
  }
  claim every method except [close] {
    @is_closed == old @is_closed and identical(@handed_over, old @handed_over)
  }
  claim every method except [bring_forward] { identical(@brought, old @brought) }

pub fn Book.declare(given: Season) -> Book fails Refusal {
  claim if succeeds { result.records.are_those_of(given) }
  claim if succeeds {
    result.policy == given.policy and identical(result.current, result.declared)
  }

  claim if succeeds {
    every batch: Text {
      (result.declared_tea.get(batch) else 0) == paid_from(given.sales, batch)
    }
  }

  claim if succeeds and given.brought_forward is none {
    result.accounts.balances.is_empty() and result.event_ids.is_empty()
  }

  // Growers start with the balances that were handed over. A pool's amount is its opening reserve,
  // or a cost if it's negative.
  claim if succeeds and given.brought_forward is some(opening) {
    result.event_ids.has(opening.id)
      and names_only(result.records.pools, opening)
      and every grower: Text {
        result.accounts.balance_of(grower) == opening.for_grower(grower)
      }
  }

  claim if succeeds {
    every at, first in result.declared {
      opens_with(first, given.pools[at], opening_amount(given.brought_forward, first.pool.id))
    }
  }

  claim if succeeds { not result.is_closed and result.handed_over.is_empty() }
  claim if succeeds { not result.has_paid_shares }

  records = Records.new(given)
  brought = Brought.new(given.brought_forward, records.pools)
  prove every pool in given.pools {
    brought.opens(pool.id, pool.reserve, opening_amount(given.brought_forward, pool.id))
  }

  opened = given.pools.map(pool => brought.with_opening_reserve(pool))
  declared = declare_all(opened, given.policy, totals_with(brought, records))
  prove every at, first in declared {
    opens_with(first, given.pools[at], opening_amount(given.brought_forward, first.pool.id))
  }

  check_size(declared)
  declared_tea = paid_tea.by_batch(records)
  var book = Book {
    policy: given.policy,
    records,
    brought,
    declared,
    current: declared,
    declared_tea,
  }

  if given.brought_forward is some(opening) {
    book.accounts.bring_in(opening)
    book.event_ids.add(opening.id)
  }

  prove every grower: Text {
    book.accounts.balance_of(grower) == book.brought.for_grower(grower)
  }

  book
}

fn declare_all(opened: [Pool], policy: Policy, all_totals: [Totals]) -> List<Settlement>
    fails Refusal {
  require opened.size == all_totals.size
  claim if succeeds { identical(result.map(first => first.totals), all_totals) }
  claim if succeeds {
    every at, first in result {
      first.pool == opened[at]
        and has_due_rate(first, policy)
        and keeps_policy(first, first, policy)
    }
  }

  var declared = List<Settlement>()
  for at, totals in all_totals {
    settlement = pools.declare(opened[at], policy, totals) catch problem {
      fail :unsettled(opened[at].id, problem)
    }

    declared.push(settlement)
  }

  declared
}

spec fn opens_with(first: Settlement, given: Pool, amount: Int) -> Bool {
  Pool { ..first.pool, reserve: given.reserve } == given
    and first.pool.reserve == given.reserve + max(amount, 0)
    and first.totals.brought == min(amount, 0)
}

// Each pool's totals from the season's own records, with what handovers have brought it.
fn totals_with(brought: Brought, own: Records) -> List<Totals> {
  claim if succeeds {
    every at, totals in result { is_leaf_of(totals.leaf, own.pools.values()[at].id, own) }
  }

  brought.count_in(own.pools.values(), totals_by_pool(own))
}

// Makes the changes in order, settles the pools that they affect, and posts the adjustments to the
// growers' accounts. `id` has to be new, so that a revision that's sent twice isn't made twice.
pub fn Book.revise(edit self, id: Str, changes: [Change]) -> Revision fails Refusal {
  claim if fails { identical(self, old self) }
  claim if succeeds { not (old @event_ids).has(id) and @event_ids.has(id) }
  claim if succeeds {
    identical(result.pools.map(pool => pool.before), old @current)
      and identical(result.pools.map(pool => pool.after), @current)
  }

  // A grower's balance moves by just what their payout does.
  claim every grower: Text {
    @accounts.balance_of(grower) - (old @accounts).balance_of(grower)
      == season_payout(@current, grower) - season_payout(old @current, grower)
  }

  // Corrections to leaf leave every pool's income and costs alone.
  claim if succeeds and changes.all(change => change.is_about_leaf()) {
    every pool in result.pools { pool.has_same_money() }
  }

  // A revision that only removes weight costs a grower no more than that weight earned.
  claim if succeeds and changes.all(change => change.only_removes_weight(old @records.deliveries)) {
    every grower: Text {
      (old @accounts).balance_of(grower) - @accounts.balance_of(grower)
        <= result.pools.sum(pool => removed_earnings(pool.before, pool.after, grower))
    }
  }

  // Nor does any that leaves each pool no less money and no more leaf, whoever gets the weight.
  claim if succeeds and result.pools.all(pool => is_no_worse_off(pool.before, pool.after)) {
    every grower: Text {
      (old @accounts).balance_of(grower) - @accounts.balance_of(grower)
        <= result.pools.sum(pool => removed_earnings(pool.before, pool.after, grower))
    }
  }

  if @event_ids.has(id) { fail :repeated(:event, id) }

  var corrected = copy @records
  traces = apply_all(edit corrected, changes)
  revised = @reopen_all(totals_with(@brought, corrected))
  current = revised.map(pool => pool.after)
  check_size(current)
  paid_tea.check(corrected, @declared_tea)

  spec is_removal = changes.all(change => change.only_removes_weight(@records.deliveries))
  prove if changes.all(change => change.is_about_leaf()) {
    every pool in revised { pool.has_same_money() }
  }

  prove if is_removal { changes.all(change => change.is_about_leaf()) }
  prove every at, pool in revised { pool.before.pool.id == corrected.pools.values()[at].id }
  prove every pool in revised {
    if is_removal { is_no_worse_off(pool.before, pool.after) }
  } by {
    tracing.lighter_records_give_less_leaf(
      pool.after.totals.leaf, corrected, pool.before.totals.leaf, @records, pool.before.pool.id,
    )
    weighing.less_leaf_weighs_less(pool.after.totals.leaf, pool.before.totals.leaf)
  }

  proof limits_add_up(revised)

  // Nothing is refused from here on.
  post_all(edit @accounts, revised)
  (@records, @current) = (corrected, current)
  @event_ids.add(id)
  Revision { traces, pools: revised }
}

fn apply_all(edit corrected: Records, changes: [Change]) -> List<Trace> {
  spec first = old corrected.deliveries

  claim if succeeds { keeps_ids(first, corrected.deliveries) }
  claim identical(corrected.pools, old corrected.pools)
    and identical(corrected.batches, old corrected.batches)
  claim if changes.all(change => change.is_about_leaf()) {
    identical(corrected.sales, old corrected.sales)
      and identical(corrected.costs, old corrected.costs)
  }

  claim if succeeds and changes.all(change => change.only_removes_weight(first)) {
    are_no_heavier(corrected.deliveries, first)
  }

  var traces = List<Trace>()
  for change in changes {
    spec was = corrected.deliveries
    traces.push(Trace { change, pools: corrected.apply(change) })
    proof records.removal_makes_none_heavier(change, first, was, corrected.deliveries)
  }

  traces
}

fn Book.reopen_all(self, all_totals: [Totals]) -> List<PoolRevision> fails Refusal {
  require all_totals.size == @current.size
  claim if succeeds { identical(result.map(pool => pool.before), @current) }
  claim if succeeds {
    result.map(pool => pool.after).sum(each => each.totals.income)
        == all_totals.sum(totals => totals.income)
      and result.map(pool => pool.after).sum(each => each.totals.own_costs())
        == all_totals.sum(totals => totals.own_costs())
  }

  claim if succeeds {
    every at, pool in result { keeps_policy(pool.after, @declared[at], @policy) }
  }

  claim if succeeds {
    every at, pool in result { pool.after.totals == all_totals[at] }
  }

  claim if succeeds {
    every at, pool in result {
      pool.after.stands_as(pool.before) or pays_full_rise(pool.after, @declared[at], @policy)
    }
  }

  var revised = List<PoolRevision>()
  for at, totals in all_totals {
    revised.push(reopen(@declared[at], @current[at], @policy, totals))
  }

  revised
}

fn post_all(edit ledger: Accounts, revised: [PoolRevision]) {
  claim every grower: Text {
    ledger.balance_of(grower) - (old ledger).balance_of(grower) == payout_change(revised, grower)
  }

  for pool in revised { ledger.post(pool.adjustments) }
}

// This keeps a grower's balance in range, however many pools they're in.
fn check_size(settlements: [Settlement]) fails Refusal {
  var payouts = 0
  for settlement in settlements {
    payouts += settlement.payouts
    if payouts > max_amount { fail :too_large(:pool, settlement.pool.id) }
  }
}

// Settles as much of each grower's balance as their payment allows, and carries the rest. As for a
// revision, `id` has to be new.
pub fn Book.pay(edit self, id: Str, payments: [Payment]) -> List<Payslip> fails Refusal {
  claim fails == ((old @event_ids).has(id) or old @is_closed)
  claim if succeeds { @event_ids.has(id) }
  claim identical(@records, old @records) and identical(@current, old @current)
  claim if succeeds {
    result.size == payments.size and every at, slip in result { slip.paid >= payments[at].advance }
  }

  claim if succeeds {
    every at, slip in result { slip.follows_policy(payments[at], @policy.recover_percent) }
  }

  claim if succeeds {
    @has_paid_shares == (old @has_paid_shares or payments.any(payment => payment.final_share > 0))
  }

  claim if succeeds { carry_from(result, old @accounts) }
  claim if fails { identical(self, old self) }
  claim if succeeds {
    every grower: Text {
      @accounts.balance_of(grower) + adjustments_on(result, grower)
        == (old @accounts).balance_of(grower)
    }
  }

  if @event_ids.has(id) { fail :repeated(:event, id) }
  if @is_closed { fail :closed }

  @event_ids.add(id)
  if payments.any(payment => payment.final_share > 0) { @has_paid_shares = true }
  @accounts.pay_typed(payments, @policy.recover_percent)
}
