// Properties of the whole library, tried on the seasons and events that worlds.tests generates.
import ./model { Model, Outcome, pay_for }
import ./trials { Trial }
import ./worlds {
  Buyer, Carry, Center, Cents, Due, Event, Few, Gift, Grower, Lot, Money, Month, Period, Round,
  Step, TenThousandths, Terms, WholePercent, World,
}

test "every event agrees with the model, before and after each close" (
  world: World,
  opening: Carry?,
  events: List<Event>,
  after_closes: Few<Few<Event>>,
) {
  var trial = Trial(world, opening.map(carry => carry.handover("opening")))
  trial.expect_agreement()
  trial.run(events)
  for later in after_closes {
    _ = trial.close(trial.next_id())
    trial.run(later)
  }
}

test "whenever the final shares are paid, a grower gets just their payout in all" (
  world: World,
  opening: Carry?,
  before: Few<Month>,
  after: Few<Month>,
) {
  var trial = Trial(world, opening.map(carry => carry.handover("opening")))
  declared = copy trial.plain
  for month in before { trial.run(month.events()) }
  trial.run([:pay_final_shares])
  for month in after { trial.run(month.events() + [:pay_final_shares]) }

  handover = trial.close("closing")
  for grower in Grower.all.map(each => each.name) {
    // The advances on these payslips are for the next season's leaf.
    payslips = trial.plain.payslips.filter(slip => slip.grower == grower)
    received = declared.advance_to(grower) + payslips.sum(slip => slip.paid - slip.advance)
    expect received + handover.for_grower(grower)
      == trial.plain.payout_to(grower) + trial.book.brought.for_grower(grower)
  }
}

test "advances before the run change nothing else that a grower gets, unless they've had more" (
  world: World,
  opening: Carry?,
  months: Few<Month>,
) {
  var trial = Trial(world, opening.map(carry => carry.handover("opening"))), without = copy trial
  for month in months {
    trial.run(month.events())
    without.run(Month { ..month, advances: [] }.events())
  }

  before_run = copy trial
  trial.run([:pay_final_shares])
  without.run([:pay_final_shares])
  for grower in Grower.all.map(each => each.name) {
    expect trial.paid_besides_advances(grower)
      == max(without.paid_besides_advances(grower), before_run.paid_besides_advances(grower))
  }
}

test "no shilling is lost or counted twice over three seasons, however often they're closed" (
  worlds: (World, World, World),
  steps: Few<Step>,
  dues: Few<Due>,
  rounds: Few<Round>,
) {
  var first = Trial(worlds.0)
  first.run([:revise(steps), :pay(dues)])

  var second = Trial(worlds.1, first.close("first"))
  second.pay(dues)

  var third = Trial(worlds.2, second.close("second"))
  for at, round in rounds {
    _ = first.revise(round.first)
    second.bring_forward(first.close("first {at}"))
    _ = second.revise(round.second)
    third.bring_forward(second.close("second {at}"))
    third.run([:revise(round.third), :pay(round.dues)])
  }

  seasons = [first, second, third]
  for at, now in third.book.current {
    expect now.closing_reserve() - now.deficit
      == first.plain.first.pools[at].reserve + seasons.sum(trial => trial.surplus(at))
  }

  for grower in Grower.all {
    expect third.book.accounts.balance_of(grower.name)
      == seasons.sum(trial => trial.unsettled(grower.name))
  }
}

test "what's added to a reserve changes no rate, now or later" (
  world: World,
  steps: List<(Step, Money, Money)>,
) {
  var trial = Trial(world), richer = Book.declare(world.season())
  for at, (step, fine, standard) in steps {
    _ = richer.bring_forward(Carry { fine, standard, balances: [] }.handover("H{at}"))
    if trial.revise([step]) is some(revision) {
      _ = richer.revise("R{at}", [revision.traces[0].change])
    }

    expect richer.current.map(now => now.rate) == trial.book.current.map(now => now.rate)
  }
}

test "weights that keep doubling agree with the model until they're refused" {
  terms = Terms { advance: each(0, 2500), reserve: 0, minimum: 0 }
  var trial = Trial(World {
    retain: 0,
    draw: 0,
    recover: 0,
    fine: terms,
    standard: terms,
    deliveries: [],
    lots: [],
    overhead: 0,
    shares: (none, none),
  })

  while trial.revise([:swell(:hill, Period {}, 10_000)]) is not none { trial.expect_agreement() }
  expect trial.book.current[0].kg_of("ann") > 1_000_000_000_000
}

fn earned_by_removed(before: Outcome, after: Outcome, grower: Str) -> Int {
  before.payout_to(grower) - pay_for(after.weight_of(grower), before.rate)
}

test "whatever came before, nobody loses more than their removed weight earned" (
  world: World,
  steps: List<Step>,
  deliveries: Few<(u8, WholePercent)>,
  centers: Few<(Center, Period, TenThousandths)>,
) {
  var trial = Trial(world)
  for step in steps { _ = trial.revise([step]) }

  before = trial.plain.outcomes()
  removals = deliveries.map(((at, kept)) => Step.lighten(at, kept))
    + centers.map(((center, period, lost)) => Step.shrink(center, period, lost))
  revision =
    trial.revise(removals.filter(step => trial.would_accept(step))) else panic("each is sound")
  after = trial.plain.outcomes()
  for grower in Grower.all {
    it_earned = [0, 1].sum(at => earned_by_removed(before[at], after[at], grower.name))
    expect (revision.by_grower().get(grower.name) else 0) >= -it_earned
  }
}

test "weight that goes to another grower costs just what it earned, and moves no rate" (
  world: World,
  steps: List<Step>,
  gifts: List<Gift>,
) {
  var trial = Trial(world)
  for step in steps { _ = trial.revise([step]) }

  for gift in gifts {
    before = trial.plain.outcomes()
    revision = trial.revise(gift.steps(trial.plain.now)) else panic("a gift is sound")
    for at, after in trial.plain.outcomes() {
      expect after.tally.leaf() == before[at].tally.leaf()
      expect revision.pools[at].after.rate == revision.pools[at].before.rate
      for each in revision.pools[at].adjustments {
        expect -each.amount == earned_by_removed(before[at], after, each.grower)
      }
    }
  }
}

fn all_for_ann(given: Season) -> Season {
  Season { ..given, deliveries: given.deliveries.map(each => Delivery { ..each, grower: "ann" }) }
}

fn for_ann(change: Change) -> Change {
  match change {
    :add_delivery(delivery) => :add_delivery(Delivery { ..delivery, grower: "ann" })
    :correct_delivery(correction) =>
      :correct_delivery(DeliveryCorrection { ..correction, grower: none })
    else => change
  }
}

// `alone` has the same records as `book`, except that all of its leaf is one grower's.
fn expect_only_odd_shillings(book: Book, alone: Book) {
  for at, now in book.current {
    single = alone.current[at]
    expect now.rate == single.rate

    odd = now.payouts - single.payouts
    expect odd == 0 or 0 < odd < now.totals.leaf.count((_, kg) => kg > 0)

    from_reserve = min(odd, single.closing_reserve())
    expect now.closing_reserve() == single.closing_reserve() - from_reserve
    expect now.deficit == single.deficit + odd - from_reserve
  }
}

test "every rate is what a single grower would get, and the reserve pays the odd shillings" (
  world: World,
  revisions: List<(Few<Step>, Gift)>,
) {
  var trial = Trial(world)
  var alone = Book.declare(all_for_ann(world.season()))
  expect_only_odd_shillings(trial.book, alone)
  for (steps, gift) in revisions {
    for is_gift in [false, true] {
      id = trial.next_id()
      revision =
        trial.revise(if is_gift { gift.steps(trial.plain.now) } else { steps }) else continue
      _ = alone.revise(id, revision.traces.map(trace => for_ann(trace.change)))
      expect_only_odd_shillings(trial.book, alone)
    }
  }
}

test "a chosen rate is accepted up to the pool's money over its total weight" (world: World) {
  var given = world.season()
  fine = Model(given).outcome(given.pools[0]).tally
  money = fine.income - fine.costs + world.fine.reserve
  highest = max(money * 10_000 / fine.leaf(), world.fine.advance)

  given.pools[0].declared_rate = PerKg.units(highest)
  expect_only_odd_shillings(Book.declare(given), Book.declare(all_for_ann(given)))

  given.pools[0].declared_rate = PerKg.units(highest + 1)
  expect Book.declare(given) fails :unsettled("fine", :unfunded)
}

test "whatever came before, a default never takes money from one lot and gives it to another" (
  world: World,
  steps: List<Step>,
  notices: List<(Buyer, WholePercent, Few<u8>)>,
) {
  var trial = Trial(world)
  for step in steps { _ = trial.revise([step]) }

  for (buyer, paid, lots) in notices {
    before = trial.book.records.sales
    _ = trial.revise([
      if lots.is_empty() { :unpaid(buyer, paid) } else { :unpaid_lots(buyer, paid, lots[0], lots) },
    ])
    gains = trial.book.records.sales.map((id, sale) => before[id].unpaid - sale.unpaid)
    expect gains.all(gain => gain >= 0) or gains.all(gain => gain <= 0)
  }
}

// These three compare a pair of books, so they don't rest on the model's reading of the reserve
// policy.
test "where the policy sets the rate, leaf that's recorded late earns as if it had been on time" (
  world: World,
) {
  given = World { ..world, shares: (none, none) }.season()
  struck_out =
    given.deliveries.map(delivery => Delivery { ..delivery, id: "old {delivery.id}", kg: 0 })
  var late = Book.declare(Season { ..given, deliveries: each(struck_out, []) })
  _ = late.revise("found", given.deliveries.map(delivery => Change.add_delivery(delivery)))
  expect late.current == Book.declare(given).current
}

test "a rate that was declared on no leaf is paid as far as the policy's own would be" (
  world: World,
  share: Cents,
) {
  given = World { ..world, shares: (none, none) }.season()
  declared_rate = PerKg.units(world.fine.advance + share)
  var leafless = Season { ..given, deliveries: [] }
  leafless.pools[0].declared_rate = declared_rate

  by_policy = Book.declare(given).current[0]
  if share > 0 and by_policy.totals.net() + world.fine.reserve < 0 {
    expect Book.declare(leafless) fails :unsettled("fine", :unfunded)
    return
  }

  var late = Book.declare(leafless)
  _ = late.revise("found", given.deliveries.map(delivery => Change.add_delivery(delivery)))
  expect min(declared_rate, by_policy.rate) <= late.current[0].rate <= declared_rate
}

// The fine pool's rate after some leaf is found and it makes a gain, or its declared one if that's
// more.
fn rate_with_gain(given: Season, found: [Delivery], gain: Shillings) -> Rate {
  var book = Book.declare(given)
  lot = Lot { buyer: :coast, first: :early, second: :late, price: 0 }.sale("gain")
  _ = book.revise("found", found.map(delivery => Change.add_delivery(delivery)))
  _ = book.revise("gain", [:add_sale(Sale { ..lot, price: gain + 1, unpaid: 1 })])
  max(book.current[0].rate, book.declared[0].rate)
}

test "to within a shilling, a gain raises a chosen rate as far on late leaf as on any other" (
  world: World,
  share: Cents,
  gain: Money,
) {
  var given = World { ..world, shares: (none, none) }.season()
  by_policy = Book.declare(given).current[0].rate
  given.pools[0].declared_rate = min(by_policy, PerKg.units(world.fine.advance + share))

  late = rate_with_gain(Season { ..given, deliveries: [] }, given.deliveries, gain + 1)
  expect rate_with_gain(given, [], gain) <= late <= rate_with_gain(given, [], gain + 1)
}

test "undoing a default and a correction restores every payout" (
  world: World,
  buyer: Buyer,
  paid: WholePercent,
  kept: WholePercent,
) {
  var trial = Trial(world)
  weight = trial.plain.now.deliveries[0].kg.units
  _ = trial.revise([:unpaid(buyer, paid), :lighten(0, kept)]) else panic("both are sound")
  _ = trial.revise([:unpaid(buyer, 100), :move(0, weight, none, none)]) else panic("both are sound")
  trial.expect_agreement()
  for at, now in trial.book.current {
    first = trial.book.declared[at]
    if first.totals.weight() > 0 or first.pool.declared_rate is none {
      expect now == first
    } else {
      // With nobody to pay, a pool whose money has changed shows the advance as its rate.
      expect (now.totals, now.payouts, now.reserve_movement, now.deficit)
        == (first.totals, 0, first.reserve_movement, first.deficit)
    }
  }

  expect trial.book.accounts.balances.all((_, balance) => balance == 0)
}
