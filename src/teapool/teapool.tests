// Runs generated seasons and events through the library, beside a plain model of its rules.
import time
import ./model { Model, Outcome, pay_for }

type Grower = ann | ben | cal
type Buyer = coast | nile
type Center = hill | valley

table BatchName | pool: Str  | made: Int {
  early         | "fine"     | 3
  late          | "fine"     | 4
  coarse        | "standard" | 10
}

// Neither the day nor the month alone puts these in order.
table Day  | year: Int | month: Int | day: Int {
  eve      | 2025      | 12         | 31
  new_year | 2026      | 1          | 1
  morrow   | 2026      | 1          | 2
  later    | 2026      | 2          | 1
}

type Money = Int where 0 <= it <= 200_000
type Signed = Int where -200_000 <= it <= 200_000
type Hundredths = Int where 0 <= it <= 50_000
type WholePercent = Int where 0 <= it <= 100
type Cents = Int where 0 <= it <= 3000
type TenThousandths = Int where 0 <= it <= 10_000
type LotSize = Int where 1 <= it <= 300  // in hundredths, of its first batch
type Few<T> = List<T> where it.size <= 4

data DeliveryPlan { grower: Grower, center: Center, day: Day, batch: BatchName, weight: Hundredths }
data Lot { buyer: Buyer, first: BatchName, second: BatchName, price: Money, size: LotSize = 100 }
data Terms { advance: Cents, reserve: Money, minimum: Money }

data World {
  retain: WholePercent,
  draw: WholePercent,
  recover: WholePercent,
  fine: Terms,
  standard: Terms,
  deliveries: List<DeliveryPlan>,
  lots: List<Lot>,
  overhead: Money,
  shares: (Cents?, Cents?),  // each pool's final share, if the cooperative chose it
}

type Step =
  | unpaid(Buyer, paid: WholePercent)
  | unpaid_lots(Buyer, paid: WholePercent, first: u8, others: Few<u8>)
  | paid_for_lot(Buyer, paid: Money, sale: u8)  // which may be too much, or another buyer's
  | shrink(Center, Period, lost: TenThousandths)
  | swell(Center, Period, gained: TenThousandths)
  | lighten(delivery: u8, kept: WholePercent)
  | subtract(delivery: u8, Hundredths)
  | move(delivery: u8, weight: Hundredths?, Grower?, BatchName?)
  | deliver(DeliveryPlan)
  | sell(Lot)
  | spend(Money, BatchName?)

type Event = revise(Few<Step>) | pay(Few<Due>) | pay_final_shares | bring(Carry)

// What a handover holds.
data Carry { fine: Signed?, standard: Signed?, balances: Few<(Grower, Signed)> }

data Due { grower: Grower, advance: Money, final_share: Money }
data Period { from: Day? = none, through: Day? = none }

fn Day.date(self) -> time.Date {
  time.Date.of(@year, @month, @day) else panic("that's a date")
}

fn Period.scaled(self, center: Center, factor: Int) -> Change {
  :correct_center(CenterCorrection {
    center: center.name,
    factor: Ratio.units(factor),
    from: @from.map(day => day.date()),
    through: @through.map(day => day.date()),
  })
}

fn DeliveryPlan.delivery(self, id: Text) -> Delivery {
  Delivery {
    id,
    grower: @grower.name,
    center: @center.name,
    date: @day.date(),
    batch: @batch.name,
    kg: Weight.units(@weight),
  }
}

fn Lot.sale(self, id: Text) -> Sale {
  var tea = Map<Text, MadeKg>()
  tea[@first.name] = Weight.units(@size)
  tea[@second.name] = Weight.units(2 * @size)
  Sale { id, buyer: @buyer.name, tea, price: @price }
}

fn Terms.pool(self, id: Text, opening: Handover?) -> Pool {
  reserve = if opening is some(handover) and handover.pools.has(id) { 0 } else { @reserve }
  Pool { id, advance_rate: PerKg.units(@advance), reserve, minimum_reserve: @minimum }
}

fn Carry.handover(self, id: Text) -> Handover {
  var pools = Map<Text, Int>(), balances = Map<Text, Int>()
  if @standard is some(amount) { pools["standard"] = amount }
  if @fine is some(amount) { pools["fine"] = amount }
  for (grower, amount) in @balances { balances[grower.name] = amount }
  Handover { id, pools, balances }
}

// Every center and buyer has a record, so that most steps can be taken.
fn World.season(self, opening: Handover? = none) -> Season {
  plans = @deliveries + Center.all.map(center => DeliveryPlan {
    grower: :ann,
    center,
    day: :new_year,
    batch: :early,
    weight: 1050,
  })

  lots = @lots + Buyer.all.map(buyer => Lot { buyer, first: :late, second: :coarse, price: 9001 })
  var given = Season {
    policy: Policy {
      retain_percent: Percentage(@retain),
      draw_percent: Percentage(@draw),
      recover_percent: Percentage(@recover),
    },
    pools: [@fine.pool("fine", opening), @standard.pool("standard", opening)],
    batches: BatchName.all.map(batch => Batch {
      id: batch.name,
      pool: batch.pool,
      made_kg: Weight(batch.made),
    }),
    deliveries: List.filled_by(plans.size, at => plans[at].delivery("D{at}")),
    sales: List.filled_by(lots.size, at => lots[at].sale("S{at}")),
    costs: [Cost { id: "overhead", amount: @overhead }],
    brought_forward: opening,
  }

  for at, chosen in [@shares.0, @shares.1] {
    share = chosen else continue
    given.pools[at].declared_rate = given.pools[at].advance_rate + PerKg.units(share)
    _ = Book.declare(given) catch :unsettled(_, :unfunded) { given.pools[at].declared_rate = none }
  }

  given
}

fn Step.change(self, given: Season, id: Text) -> Change {
  deliveries = given.deliveries
  match self {
    :unpaid(buyer, paid) => {
      owed = given.sales.filter(sale => sale.buyer == buyer.name).sum(sale => sale.price)
      :buyer_default(BuyerDefault { buyer: buyer.name, paid: owed * paid / 100 })
    }
    :unpaid_lots(buyer, paid, first, others) => {
      bought = given.sales.filter(sale => sale.buyer == buyer.name)
      named = (others + [first]).map(at => bought[at % bought.size].id)
      owed = bought.filter(sale => named.has(sale.id)).sum(sale => sale.price)
      :buyer_default(BuyerDefault { buyer: buyer.name, paid: owed * paid / 100, sales: named })
    }
    :paid_for_lot(buyer, paid, at) => :buyer_default(BuyerDefault {
      buyer: buyer.name,
      paid,
      sales: [given.sales[at % given.sales.size].id],
    })
    :shrink(center, period, lost) => period.scaled(center, 10_000 - lost)
    :swell(center, period, gained) => period.scaled(center, 10_000 + gained)
    :lighten(at, kept) => {
      delivery = deliveries[at % deliveries.size]
      :correct_delivery(DeliveryCorrection {
        delivery: delivery.id,
        kg: delivery.kg.mul_div(kept, 100, :down),
      })
    }
    :subtract(at, weight) => {
      delivery = deliveries[at % deliveries.size]
      kg = Weight.units(max(delivery.kg.units - weight, 0))
      :correct_delivery(DeliveryCorrection { delivery: delivery.id, kg })
    }
    :move(at, weight, grower, batch) => :correct_delivery(DeliveryCorrection {
      delivery: deliveries[at % deliveries.size].id,
      kg: weight.map(units => Weight.units(units)),
      grower: grower?.name,
      batch: batch?.name,
    })
    :deliver(plan) => :add_delivery(plan.delivery(id))
    :sell(lot) => :add_sale(lot.sale(id))
    :spend(amount, batch) => :add_cost(Cost { id, amount, pool: batch?.pool })
  }
}

// A book and a model that are given the same events.
type Trial { book: Book, plain: Model }

fn Trial.new(world: World, opening: Handover? = none) -> Trial {
  given = world.season(opening)
  Trial { book: Book.declare(given), plain: Model(given) }
}

fn Trial.next_id(self) -> Text { "E{@book.event_ids.size}" }

// Returns none if the revision is refused, which has to be by both.
fn Trial.revise(edit self, steps: [Step]) -> Revision? {
  id = @next_id()
  changes = List.filled_by(steps.size, at => steps[at].change(@plain.now, "{id}.{at}"))
  earlier = copy @plain
  if not @plain.revise(changes) {
    expect @book.revise(id, changes) fails _
    return none
  }

  revision = @book.revise(id, changes)
  @expect_adjustments(revision, earlier)

  reached = revision.traces.flat_map(trace => trace.pools)
  expect revision.pools.all(pool => reached.has(pool.after.pool.id) or pool.after == pool.before)
  revision
}

fn Trial.pay(edit self, dues: [Due]) {
  payments = dues.map(due => Payment {
    grower: due.grower.name,
    advance: due.advance,
    final_share: due.final_share,
  })

  if @plain.made.is_empty() {
    expect @book.pay(@next_id(), payments) == payments.map(payment => @plain.pay(payment))
  } else {
    expect @book.pay(@next_id(), payments) fails :closed
  }
}

fn Trial.pay_final_shares(edit self) {
  id = @next_id()
  if not @plain.made.is_empty() {
    expect @book.pay_final_shares(id) fails :closed
  } else if @plain.has_paid_shares() {
    expect @book.pay_final_shares(id) fails :shares_paid
  } else {
    growers = Grower.all.map(grower => grower.name)
    expect @book.pay_final_shares(id) == @plain.pay_final_shares(growers)
  }
}

fn Trial.close(edit self, id: Text) -> Handover {
  handover = @book.close(id)
  expect handover == @plain.close(id, Grower.all.map(grower => grower.name))
  @expect_agreement()
  handover
}

fn Trial.bring_forward(edit self, handover: Handover) {
  earlier = copy @plain
  @plain.bring_forward(handover)
  revision = @book.bring_forward(handover)
  @expect_adjustments(revision, earlier)
  expect revision.pools.all(
    pool => pool.is_affected() == (handover.for_pool(pool.after.pool.id) != 0)
  )
}

fn Trial.run(edit self, events: [Event]) {
  for event in events {
    match event {
      :revise(steps) => _ = @revise(steps)
      :pay(dues) => @pay(dues)
      :pay_final_shares => @pay_final_shares()
      :bring(carry) => @bring_forward(carry.handover(@next_id()))
    }

    @expect_agreement()
  }
}

fn Trial.expect_adjustments(self, revision: Revision, earlier: Model) {
  expect Grower.all.map(grower => revision.by_grower().get(grower.name) else 0)
    == Grower.all.map(grower => @plain.payout_to(grower.name) - earlier.payout_to(grower.name))
}

fn Trial.expect_agreement(self) {
  expect @book.records.deliveries.values() == @plain.now.deliveries
  expect @book.records.sales.values() == @plain.now.sales
  expect @book.records.costs.values() == @plain.now.costs
  for at, pool in @plain.now.pools {
    (found, expected) = (@book.current[at], @plain.outcome(pool))
    expect found.totals.income == expected.tally.income
    expect found.totals.costs == expected.tally.costs
    expect found.rate.units == expected.rate
    expect Grower.all.map(grower => found.payout_to(grower.name))
      == Grower.all.map(grower => expected.payout_to(grower.name))
    expect (found.closing_reserve(), found.deficit) == (expected.reserve, expected.deficit)
  }

  expect Grower.all.map(grower => @book.accounts.balance_of(grower.name))
    == Grower.all.map(grower => @plain.balance_of(grower.name))
}

test "every event agrees with the model, before and after each close" (
  world: World,
  opening: Carry?,
  events: List<Event>,
  after_closes: Few<Few<Event>>,
) {
  var trial = Trial(world, opening.map(carry => carry.handover("opening")))
  trial.expect_agreement()
  trial.run(events)
  for later in after_closes {
    _ = trial.close(trial.next_id())
    trial.run(later)
  }
}

// What may come before the run of final shares, or after it.
data Month { steps: Few<Step>, carry: Carry?, advances: Few<(Grower, Money)> }

fn Month.events(self) -> List<Event> {
  var events: List<Event> = [:revise(@steps)]
  if @carry is some(carry) { events.push(:bring(carry)) }
  events + [:pay(@advances.map(((grower, advance)) => Due { grower, advance, final_share: 0 }))]
}

test "whenever the final shares are paid, a grower gets just their payout in all" (
  world: World,
  opening: Carry?,
  before: Few<Month>,
  after: Few<Month>,
) {
  var trial = Trial(world, opening.map(carry => carry.handover("opening")))
  declared = copy trial.plain
  for month in before { trial.run(month.events()) }
  trial.run([:pay_final_shares])
  for month in after { trial.run(month.events() + [:pay_final_shares]) }

  handover = trial.close("closing")
  for grower in Grower.all.map(each => each.name) {
    // The advances on these payslips are for the next season's leaf.
    payslips = trial.plain.payslips.filter(slip => slip.grower == grower)
    received = declared.advance_to(grower) + payslips.sum(slip => slip.paid - slip.advance)
    expect received + handover.for_grower(grower)
      == trial.plain.payout_to(grower) + trial.book.brought.for_grower(grower)
  }
}

fn Trial.paid_besides_advances(self, grower: Str) -> Int {
  @plain.payslips.filter(slip => slip.grower == grower).sum(slip => slip.paid - slip.advance)
}

test "advances before the run change nothing else that a grower gets, unless they've had more" (
  world: World,
  opening: Carry?,
  months: Few<Month>,
) {
  var trial = Trial(world, opening.map(carry => carry.handover("opening"))), without = copy trial
  for month in months {
    trial.run(month.events())
    without.run(Month { ..month, advances: [] }.events())
  }

  before_run = copy trial
  trial.run([:pay_final_shares])
  without.run([:pay_final_shares])
  for grower in Grower.all.map(each => each.name) {
    expect trial.paid_besides_advances(grower)
      == max(without.paid_besides_advances(grower), before_run.paid_besides_advances(grower))
  }
}

// What a season's own sales leave in a pool, after its own costs and its payouts.
fn Trial.surplus(self, at: Int) -> Int {
  own = Model(Season { ..@plain.now, brought_forward: none }).outcomes()[at].tally
  own.income - own.costs - @book.current[at].payouts
}

// What a season's revisions gave a grower, less what its payslips settled.
fn Trial.unsettled(self, grower: Str) -> Int {
  @book.current.sum(now => now.payout_to(grower))
    - @book.declared.sum(first => first.payout_to(grower))
    - @plain.payslips.filter(slip => slip.grower == grower).sum(slip => slip.adjustment)
}

// Late news for each of three seasons, and a payment run in the last.
data Round { first: Few<Step>, second: Few<Step>, third: Few<Step>, dues: Few<Due> }

test "no shilling is lost or counted twice over three seasons, however often they're closed" (
  worlds: (World, World, World),
  steps: Few<Step>,
  dues: Few<Due>,
  rounds: Few<Round>,
) {
  var first = Trial(worlds.0)
  first.run([:revise(steps), :pay(dues)])

  var second = Trial(worlds.1, first.close("first"))
  second.pay(dues)

  var third = Trial(worlds.2, second.close("second"))
  for at, round in rounds {
    _ = first.revise(round.first)
    second.bring_forward(first.close("first {at}"))
    _ = second.revise(round.second)
    third.bring_forward(second.close("second {at}"))
    third.run([:revise(round.third), :pay(round.dues)])
  }

  seasons = [first, second, third]
  for at, now in third.book.current {
    expect now.closing_reserve() - now.deficit
      == first.plain.first.pools[at].reserve + seasons.sum(trial => trial.surplus(at))
  }

  for grower in Grower.all {
    expect third.book.accounts.balance_of(grower.name)
      == seasons.sum(trial => trial.unsettled(grower.name))
  }
}

test "what's added to a reserve changes no rate, now or later" (
  world: World,
  steps: List<(Step, Money, Money)>,
) {
  var trial = Trial(world), richer = Book.declare(world.season())
  for at, (step, fine, standard) in steps {
    _ = richer.bring_forward(Carry { fine, standard, balances: [] }.handover("H{at}"))
    if trial.revise([step]) is some(revision) {
      _ = richer.revise("R{at}", [revision.traces[0].change])
    }

    expect richer.current.map(now => now.rate) == trial.book.current.map(now => now.rate)
  }
}

test "weights that keep doubling agree with the model until they're refused" {
  terms = Terms { advance: each(0, 2500), reserve: 0, minimum: 0 }
  var trial = Trial(World {
    retain: 0,
    draw: 0,
    recover: 0,
    fine: terms,
    standard: terms,
    deliveries: [],
    lots: [],
    overhead: 0,
    shares: (none, none),
  })

  while trial.revise([:swell(:hill, Period {}, 10_000)]) is not none { trial.expect_agreement() }
  expect trial.book.current[0].kg_of("ann") > 1_000_000_000_000
}

fn Trial.would_accept(self, step: Step) -> Bool {
  var plain = Model(@plain.now)
  plain.revise([step.change(@plain.now, "unused")])
}

fn earned_by_removed(before: Outcome, after: Outcome, grower: Str) -> Int {
  before.payout_to(grower) - pay_for(after.weight_of(grower), before.rate)
}

test "whatever came before, nobody loses more than their removed weight earned" (
  world: World,
  steps: List<Step>,
  deliveries: Few<(u8, WholePercent)>,
  centers: Few<(Center, Period, TenThousandths)>,
) {
  var trial = Trial(world)
  for step in steps { _ = trial.revise([step]) }

  before = trial.plain.outcomes()
  removals = deliveries.map(((at, kept)) => Step.lighten(at, kept))
    + centers.map(((center, period, lost)) => Step.shrink(center, period, lost))
  revision =
    trial.revise(removals.filter(step => trial.would_accept(step))) else panic("each is sound")
  after = trial.plain.outcomes()
  for grower in Grower.all {
    it_earned = [0, 1].sum(at => earned_by_removed(before[at], after[at], grower.name))
    expect (revision.by_grower().get(grower.name) else 0) >= -it_earned
  }
}

// Part of a delivery, which goes to some grower in the same batch.
data Gift { delivery: u8, weight: Hundredths, to: Grower }

fn Gift.steps(self, given: Season) -> List<Step> {
  from = given.deliveries[@delivery % given.deliveries.size]
  batch = BatchName.from_name(from.batch) else panic("each batch has one of these names")
  weight = @weight % (from.kg.units + 1)
  [
    :subtract(@delivery, weight),
    :deliver(DeliveryPlan { grower: @to, center: :hill, day: :later, batch, weight }),
  ]
}

test "weight that goes to another grower costs just what it earned, and moves no rate" (
  world: World,
  steps: List<Step>,
  gifts: List<Gift>,
) {
  var trial = Trial(world)
  for step in steps { _ = trial.revise([step]) }

  for gift in gifts {
    before = trial.plain.outcomes()
    revision = trial.revise(gift.steps(trial.plain.now)) else panic("a gift is sound")
    for at, after in trial.plain.outcomes() {
      expect after.tally.leaf() == before[at].tally.leaf()
      expect revision.pools[at].after.rate == revision.pools[at].before.rate
      for each in revision.pools[at].adjustments {
        expect -each.amount == earned_by_removed(before[at], after, each.grower)
      }
    }
  }
}

fn all_for_ann(given: Season) -> Season {
  Season { ..given, deliveries: given.deliveries.map(each => Delivery { ..each, grower: "ann" }) }
}

fn for_ann(change: Change) -> Change {
  match change {
    :add_delivery(delivery) => :add_delivery(Delivery { ..delivery, grower: "ann" })
    :correct_delivery(correction) =>
      :correct_delivery(DeliveryCorrection { ..correction, grower: none })
    else => change
  }
}

// `alone` has the same records as `book`, except that all of its leaf is one grower's.
fn expect_only_odd_shillings(book: Book, alone: Book) {
  for at, now in book.current {
    single = alone.current[at]
    expect now.rate == single.rate

    odd = now.payouts - single.payouts
    expect odd == 0 or 0 < odd < now.totals.leaf.count((_, kg) => kg > 0)

    from_reserve = min(odd, single.closing_reserve())
    expect now.closing_reserve() == single.closing_reserve() - from_reserve
    expect now.deficit == single.deficit + odd - from_reserve
  }
}

test "every rate is what a single grower would get, and the reserve pays the odd shillings" (
  world: World,
  revisions: List<(Few<Step>, Gift)>,
) {
  var trial = Trial(world)
  var alone = Book.declare(all_for_ann(world.season()))
  expect_only_odd_shillings(trial.book, alone)
  for (steps, gift) in revisions {
    for is_gift in [false, true] {
      id = trial.next_id()
      revision =
        trial.revise(if is_gift { gift.steps(trial.plain.now) } else { steps }) else continue
      _ = alone.revise(id, revision.traces.map(trace => for_ann(trace.change)))
      expect_only_odd_shillings(trial.book, alone)
    }
  }
}

test "a chosen rate is accepted up to the pool's money over its total weight" (world: World) {
  var given = world.season()
  fine = Model(given).outcome(given.pools[0]).tally
  money = fine.income - fine.costs + world.fine.reserve
  highest = max(money * 10_000 / fine.leaf(), world.fine.advance)

  given.pools[0].declared_rate = PerKg.units(highest)
  expect_only_odd_shillings(Book.declare(given), Book.declare(all_for_ann(given)))

  given.pools[0].declared_rate = PerKg.units(highest + 1)
  expect Book.declare(given) fails :unsettled("fine", :unfunded)
}

test "whatever came before, a default never takes money from one lot and gives it to another" (
  world: World,
  steps: List<Step>,
  notices: List<(Buyer, WholePercent, Few<u8>)>,
) {
  var trial = Trial(world)
  for step in steps { _ = trial.revise([step]) }

  for (buyer, paid, lots) in notices {
    before = trial.book.records.sales
    _ = trial.revise([
      if lots.is_empty() { :unpaid(buyer, paid) } else { :unpaid_lots(buyer, paid, lots[0], lots) },
    ])
    gains = trial.book.records.sales.map((id, sale) => before[id].unpaid - sale.unpaid)
    expect gains.all(gain => gain >= 0) or gains.all(gain => gain <= 0)
  }
}

// These three compare a pair of books, so they don't rest on the model's reading of the reserve
// policy.
test "where the policy sets the rate, leaf that's recorded late earns as if it had been on time" (
  world: World,
) {
  given = World { ..world, shares: (none, none) }.season()
  struck_out =
    given.deliveries.map(delivery => Delivery { ..delivery, id: "old {delivery.id}", kg: 0 })
  var late = Book.declare(Season { ..given, deliveries: each(struck_out, []) })
  _ = late.revise("found", given.deliveries.map(delivery => Change.add_delivery(delivery)))
  expect late.current == Book.declare(given).current
}

test "a rate that was declared on no leaf is paid as far as the policy's own would be" (
  world: World,
  share: Cents,
) {
  given = World { ..world, shares: (none, none) }.season()
  declared_rate = PerKg.units(world.fine.advance + share)
  var leafless = Season { ..given, deliveries: [] }
  leafless.pools[0].declared_rate = declared_rate

  by_policy = Book.declare(given).current[0]
  if share > 0 and by_policy.totals.net() + world.fine.reserve < 0 {
    expect Book.declare(leafless) fails :unsettled("fine", :unfunded)
    return
  }

  var late = Book.declare(leafless)
  _ = late.revise("found", given.deliveries.map(delivery => Change.add_delivery(delivery)))
  expect min(declared_rate, by_policy.rate) <= late.current[0].rate <= declared_rate
}

// The fine pool's rate after some leaf is found and it makes a gain, or its declared one if that's
// more.
fn rate_with_gain(given: Season, found: [Delivery], gain: Shillings) -> Rate {
  var book = Book.declare(given)
  lot = Lot { buyer: :coast, first: :early, second: :late, price: 0 }.sale("gain")
  _ = book.revise("found", found.map(delivery => Change.add_delivery(delivery)))
  _ = book.revise("gain", [:add_sale(Sale { ..lot, price: gain + 1, unpaid: 1 })])
  max(book.current[0].rate, book.declared[0].rate)
}

test "to within a shilling, a gain raises a chosen rate as far on late leaf as on any other" (
  world: World,
  share: Cents,
  gain: Money,
) {
  var given = World { ..world, shares: (none, none) }.season()
  by_policy = Book.declare(given).current[0].rate
  given.pools[0].declared_rate = min(by_policy, PerKg.units(world.fine.advance + share))

  late = rate_with_gain(Season { ..given, deliveries: [] }, given.deliveries, gain + 1)
  expect rate_with_gain(given, [], gain) <= late <= rate_with_gain(given, [], gain + 1)
}

test "undoing a default and a correction restores every payout" (
  world: World,
  buyer: Buyer,
  paid: WholePercent,
  kept: WholePercent,
) {
  var trial = Trial(world)
  weight = trial.plain.now.deliveries[0].kg.units
  _ = trial.revise([:unpaid(buyer, paid), :lighten(0, kept)]) else panic("both are sound")
  _ = trial.revise([:unpaid(buyer, 100), :move(0, weight, none, none)]) else panic("both are sound")
  trial.expect_agreement()
  for at, now in trial.book.current {
    first = trial.book.declared[at]
    if first.totals.weight() > 0 or first.pool.declared_rate is none {
      expect now == first
    } else {
      // With nobody to pay, a pool whose money has changed shows the advance as its rate.
      expect (now.totals, now.payouts, now.reserve_movement, now.deficit)
        == (first.totals, 0, first.reserve_movement, first.deficit)
    }
  }

  expect trial.book.accounts.balances.all((_, balance) => balance == 0)
}
