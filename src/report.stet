// Runs a season's events through the library, and gathers the answers as rows.
import json { Json }
import ./teapool/teapool { Book, Change, Handover, Kg, Payment, Payslip, Rate, Season, Settlement }

pub type Event =
  | revision(Changes)
  | payments(PaymentRun)
  | final_shares(ShareRun)
  | close(Closing)
  | bring_forward(Bringing)

pub data Changes { id: Text, changes: List<Change> }
pub data PaymentRun { id: Text, payments: List<Payment> }
pub data ShareRun { id: Text }
pub data Closing { id: Text }
pub data Bringing { handover: Handover }
pub Event is Json { tag = :member("type") }

pub data Report is Json {
  brought_forward: Handover? = none,
  declared: List<PoolRow>,
  payouts: List<PayoutRow>,  // as declared
  events: List<Outcome> = [],
  carried: Map<Text, Int> = Map(),  // each balance that's still open
}

pub type Outcome =
  | revision(Revised)
  | payments(Paid)
  | final_shares(Paid)
  | close(Closed)
  | bring_forward(BroughtIn)

pub Outcome is Json { tag = :member("type") }

pub data Revised {
  id: Text,
  traces: List<teapool.Trace>,
  pools: List<PoolChange>,      // just those that were affected
  adjustments: Map<Text, Int>,  // by grower, over all pools
}

pub data PoolChange { before: PoolRow, after: PoolRow, adjustments: List<AdjustmentRow> }
pub data Paid { id: Text, payslips: List<Payslip> }
pub data Closed { handover: Handover }

// `pools` and `adjustments` are as in a revision, and leave out the balances that were handed over.
pub data BroughtIn { handover: Handover, pools: List<PoolChange>, adjustments: Map<Text, Int> }

pub data PoolRow {
  pool: Text,
  rate: Rate,
  income: Int,
  payouts: Int,
  costs: Int,
  reserve_movement: Int,
  deficit: Int,
  closing_reserve: Int,
}

pub data PayoutRow { grower: Text, pool: Text, kg: Kg, advance: Int, final_share: Int, payout: Int }

pub data AdjustmentRow {
  grower: Text,
  old_kg: Kg,
  new_kg: Kg,
  for_weight: Int,
  for_rate: Int,
  amount: Int,
}

// `place` is the season, or the event that was refused.
pub data Refused { place: Text, why: teapool.Refusal }

pub fn Report.new(season: Season, events: [Event]) -> Report {
  var book = Book.declare(season) catch why { fail Refused { place: "the season", why } }
  var report = Report {
    brought_forward: season.brought_forward,
    declared: book.declared.map(pool_row),
    payouts: book.declared.flat_map(payout_rows),
  }

  report.payouts.sort_by(row => row.grower[..])

  for event in events { report.events.push(run_event(edit book, event)) }

  report.carried = book.accounts.carried()
  report
}

// The last handover that the book made.
pub fn Report.last_handover(self) -> Handover? {
  for outcome in reverse @events {
    if outcome is :close(closed) { return closed.handover }
  }

  none
}

fn run_event(edit book: Book, event: Event) -> Outcome {
  match event {
    :revision(Changes { id, changes }) => {
      revision = book.revise(id, changes) catch why {
        fail Refused { place: "revision \"{id}\"", why }
      }

      :revision(Revised {
        id,
        traces: revision.traces,
        pools: pool_changes(revision),
        adjustments: by_name(revision.by_grower()),
      })
    }
    :payments(PaymentRun { id, payments }) => {
      payslips = book.pay(id, payments) catch why {
        fail Refused { place: "payments \"{id}\"", why }
      }

      :payments(Paid { id, payslips })
    }
    :final_shares(ShareRun { id }) => {
      payslips = book.pay_final_shares(id) catch why {
        fail Refused { place: "final shares \"{id}\"", why }
      }

      :final_shares(Paid { id, payslips })
    }
    :close(Closing { id }) => {
      handover = book.close(id) catch why { fail Refused { place: "close \"{id}\"", why } }
      :close(Closed { handover })
    }
    :bring_forward(Bringing { handover }) => {
      revision = book.bring_forward(handover) catch why {
        fail Refused { place: "handover \"{handover.id}\"", why }
      }

      :bring_forward(BroughtIn {
        handover,
        pools: pool_changes(revision),
        adjustments: by_name(revision.by_grower()),
      })
    }
  }
}

fn pool_row(settlement: Settlement) -> PoolRow {
  // The figures that are shown balance too.
  claim result.payouts + result.costs + result.reserve_movement == result.income + result.deficit

  PoolRow {
    pool: settlement.pool.id,
    rate: settlement.rate,
    income: settlement.totals.income,
    payouts: settlement.payouts,
    costs: settlement.totals.costs,
    reserve_movement: settlement.reserve_movement,
    deficit: settlement.deficit,
    closing_reserve: settlement.closing_reserve(),
  }
}

fn payout_rows(settlement: Settlement) -> List<PayoutRow> {
  settlement.totals.leaf.map((grower, kg) => {
    (advance, payout) = (settlement.advance_to(grower), settlement.payout_to(grower))
    PayoutRow {
      grower,
      pool: settlement.pool.id,
      kg,
      advance,
      final_share: payout - advance,
      payout,
    }
  })
}

fn pool_changes(revision: teapool.Revision) -> List<PoolChange> {
  revision.pools.filter(pool => pool.is_affected()).map(pool_change)
}

fn pool_change(pool: teapool.PoolRevision) -> PoolChange {
  var adjustments = pool.adjustments.map(each => AdjustmentRow {
    grower: each.grower,
    old_kg: each.old_kg,
    new_kg: each.new_kg,
    for_weight: each.for_weight,
    for_rate: each.for_rate,
    amount: each.amount,
  })

  adjustments.sort_by(row => row.grower[..])
  PoolChange { before: pool_row(pool.before), after: pool_row(pool.after), adjustments }
}

fn by_name(amounts: Map<Text, Int>) -> Map<Text, Int> {
  Map.of(amounts.keys().sorted(), grower => (grower, amounts[grower]))
}
