// Gives a book and the plain model the same events, and expects them to agree.
import ./accounts { Payment }
import ./books { Book }
import ./model { Model }
import ./revisions { Revision }
import ./season { Handover, Season }
import ./worlds { Due, Event, Grower, Step, World }

pub data Trial { book: Book, plain: Model }

pub fn Trial.new(world: World, opening: Handover? = none) -> Trial {
  given = world.season(opening)
  Trial { book: Book.declare(given), plain: Model(given) }
}

pub fn Trial.next_id(self) -> Text { "E{@book.event_ids.size}" }

// Returns none if the revision is refused, which has to be by both.
pub fn Trial.revise(edit self, steps: [Step]) -> Revision? {
  id = @next_id()
  changes = List.filled_by(steps.size, at => steps[at].change(@plain.now, "{id}.{at}"))
  earlier = copy @plain
  if not @plain.revise(changes) {
    expect @book.revise(id, changes) fails _
    return none
  }

  revision = @book.revise(id, changes)
  @expect_adjustments(revision, earlier)

  reached = revision.traces.flat_map(trace => trace.pools)
  expect revision.pools.all(pool => reached.has(pool.after.pool.id) or pool.after == pool.before)
  revision
}

pub fn Trial.pay(edit self, dues: [Due]) {
  payments = dues.map(due => Payment {
    grower: due.grower.name,
    advance: due.advance,
    final_share: due.final_share,
  })

  if @plain.made.is_empty() {
    expect @book.pay(@next_id(), payments) == payments.map(payment => @plain.pay(payment))
  } else {
    expect @book.pay(@next_id(), payments) fails :closed
  }
}

fn Trial.pay_final_shares(edit self) {
  id = @next_id()
  if not @plain.made.is_empty() {
    expect @book.pay_final_shares(id) fails :closed
  } else if @plain.has_paid_shares() {
    expect @book.pay_final_shares(id) fails :shares_paid
  } else {
    growers = Grower.all.map(grower => grower.name)
    expect @book.pay_final_shares(id) == @plain.pay_final_shares(growers)
  }
}

pub fn Trial.close(edit self, id: Text) -> Handover {
  handover = @book.close(id)
  expect handover == @plain.close(id, Grower.all.map(grower => grower.name))
  @expect_agreement()
  handover
}

pub fn Trial.bring_forward(edit self, handover: Handover) {
  earlier = copy @plain
  @plain.bring_forward(handover)
  revision = @book.bring_forward(handover)
  @expect_adjustments(revision, earlier)
  expect revision.pools.all(
    pool => pool.is_affected() == (handover.for_pool(pool.after.pool.id) != 0)
  )
}

pub fn Trial.run(edit self, events: [Event]) {
  for event in events {
    match event {
      :revise(steps) => _ = @revise(steps)
      :pay(dues) => @pay(dues)
      :pay_final_shares => @pay_final_shares()
      :bring(carry) => @bring_forward(carry.handover(@next_id()))
    }

    @expect_agreement()
  }
}

fn Trial.expect_adjustments(self, revision: Revision, earlier: Model) {
  expect Grower.all.map(grower => revision.by_grower().get(grower.name) else 0)
    == Grower.all.map(grower => @plain.payout_to(grower.name) - earlier.payout_to(grower.name))
}

pub fn Trial.expect_agreement(self) {
  expect @book.records.deliveries.values() == @plain.now.deliveries
  expect @book.records.sales.values() == @plain.now.sales
  expect @book.records.costs.values() == @plain.now.costs
  for at, pool in @plain.now.pools {
    (found, expected) = (@book.current[at], @plain.outcome(pool))
    expect found.totals.income == expected.tally.income
    expect found.totals.costs == expected.tally.costs
    expect found.rate.units == expected.rate
    expect Grower.all.map(grower => found.payout_to(grower.name))
      == Grower.all.map(grower => expected.payout_to(grower.name))
    expect (found.closing_reserve(), found.deficit) == (expected.reserve, expected.deficit)
  }

  expect Grower.all.map(grower => @book.accounts.balance_of(grower.name))
    == Grower.all.map(grower => @plain.balance_of(grower.name))
}

pub fn Trial.would_accept(self, step: Step) -> Bool {
  var plain = Model(@plain.now)
  plain.revise([step.change(@plain.now, "unused")])
}

pub fn Trial.paid_besides_advances(self, grower: Str) -> Int {
  @plain.payslips.filter(slip => slip.grower == grower).sum(slip => slip.paid - slip.advance)
}

// What a season's own sales leave in a pool, after its own costs and its payouts.
pub fn Trial.surplus(self, at: Int) -> Int {
  own = Model(Season { ..@plain.now, brought_forward: none }).outcomes()[at].tally
  own.income - own.costs - @book.current[at].payouts
}

// What a season's revisions gave a grower, less what its payslips settled.
pub fn Trial.unsettled(self, grower: Str) -> Int {
  @book.current.sum(now => now.payout_to(grower))
    - @book.declared.sum(first => first.payout_to(grower))
    - @plain.payslips.filter(slip => slip.grower == grower).sum(slip => slip.adjustment)
}
