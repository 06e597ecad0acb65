// Runs generated seasons and revisions through the library, beside a plain model of its rules.
import time
import ./model { Model, pay_for }

type Grower = ann | ben | cal
type Buyer = coast | nile
type Center = hill | valley

table Run | pool: Str  | made: Int {
  early   | "fine"     | 3
  late    | "fine"     | 4
  coarse  | "standard" | 10
}

type Money = Int where 0 <= it <= 200_000
type Hundredths = Int where 0 <= it <= 50_000
type WholePercent = Int where 0 <= it <= 100
type Cents = Int where 0 <= it <= 3000

data Leaf { grower: Grower, center: Center, run: Run, weight: Hundredths }
data Lot { buyer: Buyer, first: Run, second: Run, price: Money }
data Terms { advance: Cents, reserve: Money, minimum: Money }

data World {
  retain: WholePercent,
  draw: WholePercent,
  fine: Terms,
  standard: Terms,
  leaf: List<Leaf>,
  lots: List<Lot>,
  overhead: Money,
  fine_share: Cents?,  // a final share that the cooperative chose itself
}

type Step =
  | unpaid(Buyer, paid: WholePercent)
  | shrink(Center, kept: WholePercent)
  | lighten(delivery: u8, kept: WholePercent)
  | move(delivery: u8, Leaf)
  | deliver(Leaf)
  | sell(Lot)
  | spend(Money, Run?)

fn Leaf.delivery(self, id: Text) -> Delivery {
  date = time.Date.of(2026, 3, 4) else panic("that's a date")
  Delivery {
    id,
    grower: @grower.name,
    center: @center.name,
    date,
    batch: @run.name,
    kg: Weight.units(@weight),
  }
}

fn Lot.sale(self, id: Text) -> Sale {
  var tea = Map<Text, MadeKg>()
  tea[@first.name] = 1
  tea[@second.name] = 2
  Sale { id, buyer: @buyer.name, tea, price: @price }
}

fn Terms.pool(self, id: Text) -> Pool {
  Pool { id, advance_rate: PerKg.units(@advance), reserve: @reserve, minimum_reserve: @minimum }
}

// Every center and buyer has a record, so that any step can be taken.
fn World.season(self) -> Season {
  leaf = @leaf + Center.all.map(center => Leaf { grower: :ann, center, run: :early, weight: 1050 })
  lots = @lots + Buyer.all.map(buyer => Lot { buyer, first: :late, second: :coarse, price: 9001 })
  by_policy = Season {
    policy: Policy { retain_percent: Percentage(@retain), draw_percent: Percentage(@draw) },
    pools: [@fine.pool("fine"), @standard.pool("standard")],
    batches: Run.all.map(run => Batch { id: run.name, pool: run.pool, made_kg: Weight(run.made) }),
    deliveries: List.filled_by(leaf.size, at => leaf[at].delivery("D{at}")),
    sales: List.filled_by(lots.size, at => lots[at].sale("S{at}")),
    costs: [Cost { id: "overhead", amount: @overhead }],
  }

  share = @fine_share else return by_policy

  var given = copy by_policy
  given.pools[0].declared_rate = PerKg.units(@fine.advance + share)
  _ = Book.declare(given) catch :unsettled("fine", :unfunded) { return by_policy }
  given
}

fn Step.change(self, given: Season, id: Text) -> Change {
  deliveries = given.deliveries
  match self {
    :unpaid(buyer, paid) => {
      owed = given.sales.filter(sale => sale.buyer == buyer.name).sum(sale => sale.price)
      :buyer_default(BuyerDefault { buyer: buyer.name, paid: owed * paid / 100 })
    }
    :shrink(center, kept) =>
      :correct_center(CenterCorrection { center: center.name, factor: Ratio.units(kept * 100) })
    :lighten(at, kept) => {
      delivery = deliveries[at % deliveries.size]
      :correct_delivery(DeliveryCorrection {
        delivery: delivery.id,
        kg: delivery.kg.mul_div(kept, 100, :down),
      })
    }
    :move(at, leaf) => :correct_delivery(DeliveryCorrection {
      delivery: deliveries[at % deliveries.size].id,
      kg: Weight.units(leaf.weight),
      grower: leaf.grower.name,
      batch: leaf.run.name,
    })
    :deliver(leaf) => :add_delivery(leaf.delivery(id))
    :sell(lot) => :add_sale(lot.sale(id))
    :spend(amount, run) => :add_cost(Cost { id, amount, pool: run?.pool })
  }
}

// A book and a model that are given the same events.
type Trial { book: Book, plain: Model }

fn Trial.new(world: World) -> Trial {
  given = world.season()
  Trial { book: Book.declare(given), plain: Model(given) }
}

fn Trial.next_id(self) -> Text { "E{@book.event_ids.size}" }

fn Trial.revise(edit self, steps: [Step]) -> Revision {
  id = @next_id()
  changes = List.filled_by(steps.size, at => steps[at].change(@plain.now, "{id}.{at}"))
  expect @plain.revise(changes)
  @book.revise(id, changes)
}

fn Trial.expect_agreement(self) {
  expect @book.records.deliveries.values() == @plain.now.deliveries
  expect @book.records.sales.values() == @plain.now.sales
  expect @book.records.costs.values() == @plain.now.costs
  for at, pool in @plain.now.pools {
    (found, expected) = (@book.current[at], @plain.outcome(pool))
    expect found.totals.income == expected.tally.income
    expect found.totals.costs == expected.tally.costs
    expect Grower.all.map(grower => found.payout_to(grower.name))
      == Grower.all.map(grower => expected.payout_to(grower.name))
    expect (found.closing_reserve(), found.deficit) == (expected.reserve, expected.deficit)
  }
}

test "every revision agrees with the model" (world: World, steps: List<Step>) {
  var trial = Trial(world)
  trial.expect_agreement()
  for step in steps {
    revision = trial.revise([step])
    trial.expect_agreement()
    for pool in revision.pools {
      expect revision.traces[0].pools.has(pool.after.pool.id) or pool.after == pool.before
    }
  }
}

test "whatever came before, nobody loses more than their removed weight earned" (
  world: World,
  steps: List<Step>,
  center: Center,
  delivery: u8?,
  kept: WholePercent,
) {
  var trial = Trial(world)
  for step in steps { _ = trial.revise([step]) }

  removal: Step = if delivery is some(at) { :lighten(at, kept) } else { :shrink(center, kept) }
  revision = trial.revise([removal])
  for grower in Grower.all {
    it_earned = revision.pools.sum(
      pool => pool.before.payout_to(grower.name)
        - pay_for(pool.after.kg_of(grower.name).units, pool.before.rate.units)
    )
    expect (revision.by_grower().get(grower.name) else 0) >= -it_earned
  }
}

test "undoing a default and a correction leaves nobody owed or owing" (
  world: World,
  buyer: Buyer,
  paid: WholePercent,
  kept: WholePercent,
) {
  first = world.season()
  var book = Book.declare(first)
  _ = book.revise(
    "made",
    [Step.unpaid(buyer, paid), Step.lighten(0, kept)].map(step => step.change(first, "unused")),
  )
  _ = book.revise(
    "undone",
    [Step.unpaid(buyer, 100), Step.lighten(0, 100)].map(step => step.change(first, "unused")),
  )
  expect book.accounts.balances.all((_, balance) => balance == 0)
}
