// Runs generated seasons and revisions through the library, beside a plain model of its rules.
import time

type Grower = ann | ben | cal
type Buyer = coast | nile
type Center = hill | valley

table Run | pool: Str  | made: Int {
  early   | "fine"     | 3
  late    | "fine"     | 4
  coarse  | "standard" | 10
}

type Money = Int where 0 <= it <= 200_000
type Hundredths = Int where 0 <= it <= 50_000
type WholePercent = Int where 0 <= it <= 100
type Cents = Int where 0 <= it <= 3000

data Leaf { grower: Grower, center: Center, run: Run, weight: Hundredths }
data Lot { buyer: Buyer, first: Run, second: Run, price: Money }
data Terms { advance: Cents, reserve: Money, minimum: Money }

data World {
  retain: WholePercent,
  draw: WholePercent,
  fine: Terms,
  standard: Terms,
  leaf: List<Leaf>,
  lots: List<Lot>,
  overhead: Money,
  fine_share: Cents?,  // a final share that the cooperative chose itself
}

type Step =
  | unpaid(Buyer, paid: WholePercent)
  | shrink(Center, kept: WholePercent)
  | lighten(delivery: u8, kept: WholePercent)
  | move(delivery: u8, Leaf)
  | deliver(Leaf)
  | sell(Lot)
  | spend(Money, Run?)

fn Leaf.delivery(self, id: Text) -> Delivery {
  date = time.Date.of(2026, 3, 4) else panic("that's a date")
  Delivery {
    id,
    grower: @grower.name,
    center: @center.name,
    date,
    batch: @run.name,
    kg: Weight.units(@weight),
  }
}

fn Lot.sale(self, id: Text) -> Sale {
  var tea = Map<Text, MadeKg>()
  tea[@first.name] = 1
  tea[@second.name] = 2
  Sale { id, buyer: @buyer.name, tea, price: @price }
}

fn Terms.pool(self, id: Text) -> Pool {
  Pool { id, advance_rate: PerKg.units(@advance), reserve: @reserve, minimum_reserve: @minimum }
}

// Every center and buyer has a record, so that any step can be taken.
fn World.declare(self) -> Book {
  leaf = @leaf + Center.all.map(center => Leaf { grower: :ann, center, run: :early, weight: 1050 })
  lots = @lots + Buyer.all.map(buyer => Lot { buyer, first: :late, second: :coarse, price: 9001 })
  var given = Season {
    policy: Policy { retain_percent: Percentage(@retain), draw_percent: Percentage(@draw) },
    pools: [@fine.pool("fine"), @standard.pool("standard")],
    batches: Run.all.map(run => Batch { id: run.name, pool: run.pool, made_kg: Weight(run.made) }),
    deliveries: List.filled_by(leaf.size, at => leaf[at].delivery("D{at}")),
    sales: List.filled_by(lots.size, at => lots[at].sale("S{at}")),
    costs: [Cost { id: "overhead", amount: @overhead }],
  }

  by_policy = Book.declare(given)
  share = @fine_share else return by_policy

  given.pools[0].declared_rate = PerKg.units(@fine.advance + share)
  Book.declare(given) catch :unsettled("fine", :unfunded) { by_policy }
}

fn Step.change(self, records: Records, id: Text) -> Change {
  deliveries = records.deliveries.values()
  match self {
    :unpaid(buyer, paid) => {
      owed = records.sales.values().filter(sale => sale.buyer == buyer.name).sum(sale => sale.price)
      :buyer_default(BuyerDefault { buyer: buyer.name, paid: owed * paid / 100 })
    }
    :shrink(center, kept) =>
      :correct_center(CenterCorrection { center: center.name, factor: Ratio.units(kept * 100) })
    :lighten(at, kept) => {
      delivery = deliveries[at % deliveries.size]
      :correct_delivery(DeliveryCorrection {
        delivery: delivery.id,
        kg: delivery.kg.mul_div(kept, 100, :down),
      })
    }
    :move(at, leaf) => :correct_delivery(DeliveryCorrection {
      delivery: deliveries[at % deliveries.size].id,
      kg: Weight.units(leaf.weight),
      grower: leaf.grower.name,
      batch: leaf.run.name,
    })
    :deliver(leaf) => :add_delivery(leaf.delivery(id))
    :sell(lot) => :add_sale(lot.sale(id))
    :spend(amount, run) => :add_cost(Cost { id, amount, pool: run?.pool })
  }
}

// The model's view of a pool. Weights are in hundredths, by grower, and rates are in cents.
data Model { net: Int, weights: List<Int> }

// Lots are split in thirds and shared costs in seventeenths, so rounding never meets a tie.
fn nearest(amount: Int, part: Int, whole: Int) -> Int { (2 * amount * part + whole) / (2 * whole) }

fn Model.new(records: Records, pool: Str) -> Model {
  runs = Run.all.filter(run => run.pool == pool)
  var net = 0
  for _, sale in records.sales {
    ours = runs.sum(run => sale.tea.get(run.name)?.units else 0)
    net += nearest(sale.price - sale.unpaid, ours, sale.tea.values().sum(kg => kg.units))
  }

  for _, cost in records.costs {
    if cost.pool is none { net -= nearest(cost.amount, runs.sum(run => run.made), 17) }
    if cost.pool == pool { net -= cost.amount }
  }

  leaf = records.deliveries.values().filter(each => runs.any(run => run.name == each.batch))
  weights = Grower.all.map(
    grower => leaf.filter(each => each.grower == grower.name).sum(each => each.kg.units)
  )
  Model { net, weights }
}

fn pay(weight: Int, rate: Int) -> Int { (weight * rate).ceil_div(10_000) }
fn Model.left_at(self, rate: Int) -> Int { @net - @weights.sum(weight => pay(weight, rate)) }

// Comes down a cent at a time from the rate that ignores rounding.
fn Model.rate_leaving(self, kept: Int) -> Int {
  if @weights.sum() == 0 or @net < kept { return 0 }

  var rate = (@net - kept) * 10_000 / @weights.sum()
  while @left_at(rate) < kept { rate -= 1 }
  rate
}

fn expect_pool(world: World, terms: Terms, first: Model, now: Model, found: Settlement) {
  declared = found.pool.declared_rate?.units
    else max(terms.advance, first.rate_leaving(max(first.net, 0) * world.retain / 100))
  put_by = max(first.left_at(declared), -terms.reserve)
  allowance = max(terms.reserve + put_by - terms.minimum, 0) * world.draw / 100

  var rate = now.rate_leaving(max(put_by, max(now.net, 0) * world.retain / 100))
  if rate < declared { rate = min(declared, now.rate_leaving(put_by - allowance)) }
  rate = max(rate, terms.advance)

  expect Grower.all.map(grower => found.payout_to(grower.name))
    == now.weights.map(weight => pay(weight, rate))
  expect found.closing_reserve() == max(terms.reserve + now.left_at(rate), 0)
  expect found.deficit == max(-terms.reserve - now.left_at(rate), 0)
}

test "every revision agrees with the model" (world: World, steps: List<Step>) {
  var book = world.declare()
  first = book.records
  for at, step in steps {
    revision = book.revise("R{at}", [step.change(book.records, "N{at}")])
    for place, terms in [world.fine, world.standard] {
      pool = revision.pools[place]
      id = pool.after.pool.id
      expect_pool(world, terms, Model(first, id), Model(book.records, id), book.current[place])
      expect revision.traces[0].pools.has(id) or pool.after == pool.before
    }
  }
}

test "whatever came before, nobody loses more than their removed weight earned" (
  world: World,
  steps: List<Step>,
  center: Center,
  delivery: u8?,
  kept: WholePercent,
) {
  var book = world.declare()
  for at, step in steps {
    _ = book.revise("R{at}", [step.change(book.records, "N{at}")])
  }

  removal: Step = if delivery is some(at) { :lighten(at, kept) } else { :shrink(center, kept) }
  revision = book.revise("last", [removal.change(book.records, "unused")])
  for grower in Grower.all {
    it_earned = revision.pools.sum(
      pool => pool.before.payout_to(grower.name)
        - pay(pool.after.kg_of(grower.name).units, pool.before.rate.units)
    )
    expect (revision.by_grower().get(grower.name) else 0) >= -it_earned
  }
}

test "undoing a default and a correction leaves nobody owed or owing" (
  world: World,
  buyer: Buyer,
  paid: WholePercent,
  kept: WholePercent,
) {
  var book = world.declare()
  first = book.records
  _ = book.revise(
    "made",
    [Step.unpaid(buyer, paid), Step.lighten(0, kept)].map(step => step.change(first, "unused")),
  )
  _ = book.revise(
    "undone",
    [Step.unpaid(buyer, 100), Step.lighten(0, 100)].map(step => step.change(first, "unused")),
  )
  expect book.accounts.balances.all((_, balance) => balance == 0)
}
