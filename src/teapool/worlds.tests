// The values that tests generate, and the seasons and events that they stand for. There are only a
// few growers, buyers, centers and batches, so that steps often name the same ones.
import time
import ./amounts { PerKg, Percentage, Weight }
import ./books { Book }
import ./records { BuyerDefault, CenterCorrection, Change, DeliveryCorrection, Ratio }
import ./season { Batch, Cost, Delivery, Handover, MadeKg, Policy, Pool, Sale, Season }

pub type Grower = ann | ben | cal
pub type Buyer = coast | nile
pub type Center = hill | valley

pub table BatchName | pool: Str  | made: Int {
  early             | "fine"     | 3
  late              | "fine"     | 4
  coarse            | "standard" | 10
}

// Neither the day nor the month alone puts these in order.
pub table Day | year: Int | month: Int | day: Int {
  eve         | 2025      | 12         | 31
  new_year    | 2026      | 1          | 1
  morrow      | 2026      | 1          | 2
  later       | 2026      | 2          | 1
}

pub type Money = Int where 0 <= it <= 200_000
pub type Signed = Int where -200_000 <= it <= 200_000
pub type Hundredths = Int where 0 <= it <= 50_000
pub type WholePercent = Int where 0 <= it <= 100
pub type Cents = Int where 0 <= it <= 3000
pub type TenThousandths = Int where 0 <= it <= 10_000
pub type LotSize = Int where 1 <= it <= 300  // in hundredths, of its first batch
pub type Few<T> = List<T> where it.size <= 4

pub data DeliveryPlan {
  grower: Grower,
  center: Center,
  day: Day,
  batch: BatchName,
  weight: Hundredths,
}

pub data Lot {
  buyer: Buyer,
  first: BatchName,
  second: BatchName,
  price: Money,
  size: LotSize = 100,
}

pub data Terms { advance: Cents, reserve: Money, minimum: Money }

pub data World {
  retain: WholePercent,
  draw: WholePercent,
  recover: WholePercent,
  fine: Terms,
  standard: Terms,
  deliveries: List<DeliveryPlan>,
  lots: List<Lot>,
  overhead: Money,
  shares: (Cents?, Cents?),  // each pool's final share, if the cooperative chose it
}

pub type Step =
  | unpaid(Buyer, paid: WholePercent)
  | unpaid_lots(Buyer, paid: WholePercent, first: u8, others: Few<u8>)
  | paid_for_lot(Buyer, paid: Money, sale: u8)  // which may be too much, or another buyer's
  | shrink(Center, Period, lost: TenThousandths)
  | swell(Center, Period, gained: TenThousandths)
  | lighten(delivery: u8, kept: WholePercent)
  | subtract(delivery: u8, Hundredths)
  | move(delivery: u8, weight: Hundredths?, Grower?, BatchName?)
  | deliver(DeliveryPlan)
  | sell(Lot)
  | spend(Money, BatchName?)

pub type Event = revise(Few<Step>) | pay(Few<Due>) | pay_final_shares | bring(Carry)

// What a handover holds.
pub data Carry { fine: Signed?, standard: Signed?, balances: Few<(Grower, Signed)> }

pub data Due { grower: Grower, advance: Money, final_share: Money }
pub data Period { from: Day? = none, through: Day? = none }

fn Day.date(self) -> time.Date {
  time.Date.of(@year, @month, @day) else panic("that's a date")
}

fn Period.scaled(self, center: Center, factor: Int) -> Change {
  :correct_center(CenterCorrection {
    center: center.name,
    factor: Ratio.units(factor),
    from: @from.map(day => day.date()),
    through: @through.map(day => day.date()),
  })
}

fn DeliveryPlan.delivery(self, id: Text) -> Delivery {
  Delivery {
    id,
    grower: @grower.name,
    center: @center.name,
    date: @day.date(),
    batch: @batch.name,
    kg: Weight.units(@weight),
  }
}

pub fn Lot.sale(self, id: Text) -> Sale {
  var tea = Map<Text, MadeKg>()
  tea[@first.name] = Weight.units(@size)
  tea[@second.name] = Weight.units(2 * @size)
  Sale { id, buyer: @buyer.name, tea, price: @price }
}

fn Terms.pool(self, id: Text, opening: Handover?) -> Pool {
  reserve = if opening is some(handover) and handover.pools.has(id) { 0 } else { @reserve }
  Pool { id, advance_rate: PerKg.units(@advance), reserve, minimum_reserve: @minimum }
}

pub fn Carry.handover(self, id: Text) -> Handover {
  var pools = Map<Text, Int>(), balances = Map<Text, Int>()
  if @standard is some(amount) { pools["standard"] = amount }
  if @fine is some(amount) { pools["fine"] = amount }
  for (grower, amount) in @balances { balances[grower.name] = amount }
  Handover { id, pools, balances }
}

// Every center and buyer has a record, so that most steps can be taken.
pub fn World.season(self, opening: Handover? = none) -> Season {
  plans = @deliveries + Center.all.map(center => DeliveryPlan {
    grower: :ann,
    center,
    day: :new_year,
    batch: :early,
    weight: 1050,
  })

  lots = @lots + Buyer.all.map(buyer => Lot { buyer, first: :late, second: :coarse, price: 9001 })
  var given = Season {
    policy: Policy {
      retain_percent: Percentage(@retain),
      draw_percent: Percentage(@draw),
      recover_percent: Percentage(@recover),
    },
    pools: [@fine.pool("fine", opening), @standard.pool("standard", opening)],
    batches: BatchName.all.map(batch => Batch {
      id: batch.name,
      pool: batch.pool,
      made_kg: Weight(batch.made),
    }),
    deliveries: List.filled_by(plans.size, at => plans[at].delivery("D{at}")),
    sales: List.filled_by(lots.size, at => lots[at].sale("S{at}")),
    costs: [Cost { id: "overhead", amount: @overhead }],
    brought_forward: opening,
  }

  for at, chosen in [@shares.0, @shares.1] {
    share = chosen else continue
    given.pools[at].declared_rate = given.pools[at].advance_rate + PerKg.units(share)
    _ = Book.declare(given) catch :unsettled(_, :unfunded) { given.pools[at].declared_rate = none }
  }

  given
}

pub fn Step.change(self, given: Season, id: Text) -> Change {
  deliveries = given.deliveries
  match self {
    :unpaid(buyer, paid) => {
      owed = given.sales.filter(sale => sale.buyer == buyer.name).sum(sale => sale.price)
      :buyer_default(BuyerDefault { buyer: buyer.name, paid: owed * paid / 100 })
    }
    :unpaid_lots(buyer, paid, first, others) => {
      bought = given.sales.filter(sale => sale.buyer == buyer.name)
      named = (others + [first]).map(at => bought[at % bought.size].id)
      owed = bought.filter(sale => named.has(sale.id)).sum(sale => sale.price)
      :buyer_default(BuyerDefault { buyer: buyer.name, paid: owed * paid / 100, sales: named })
    }
    :paid_for_lot(buyer, paid, at) => :buyer_default(BuyerDefault {
      buyer: buyer.name,
      paid,
      sales: [given.sales[at % given.sales.size].id],
    })
    :shrink(center, period, lost) => period.scaled(center, 10_000 - lost)
    :swell(center, period, gained) => period.scaled(center, 10_000 + gained)
    :lighten(at, kept) => {
      delivery = deliveries[at % deliveries.size]
      :correct_delivery(DeliveryCorrection {
        delivery: delivery.id,
        kg: delivery.kg.mul_div(kept, 100, :down),
      })
    }
    :subtract(at, weight) => {
      delivery = deliveries[at % deliveries.size]
      kg = Weight.units(max(delivery.kg.units - weight, 0))
      :correct_delivery(DeliveryCorrection { delivery: delivery.id, kg })
    }
    :move(at, weight, grower, batch) => :correct_delivery(DeliveryCorrection {
      delivery: deliveries[at % deliveries.size].id,
      kg: weight.map(units => Weight.units(units)),
      grower: grower?.name,
      batch: batch?.name,
    })
    :deliver(plan) => :add_delivery(plan.delivery(id))
    :sell(lot) => :add_sale(lot.sale(id))
    :spend(amount, batch) => :add_cost(Cost { id, amount, pool: batch?.pool })
  }
}

// What may come before the run of final shares, or after it.
pub data Month { steps: Few<Step>, carry: Carry?, advances: Few<(Grower, Money)> }

pub fn Month.events(self) -> List<Event> {
  var events: List<Event> = [:revise(@steps)]
  if @carry is some(carry) { events.push(:bring(carry)) }
  events + [:pay(@advances.map(((grower, advance)) => Due { grower, advance, final_share: 0 }))]
}

// Part of a delivery, which goes to some grower in the same batch.
pub data Gift { delivery: u8, weight: Hundredths, to: Grower }

pub fn Gift.steps(self, given: Season) -> List<Step> {
  from = given.deliveries[@delivery % given.deliveries.size]
  batch = BatchName.from_name(from.batch) else panic("each batch has one of these names")
  weight = @weight % (from.kg.units + 1)
  [
    :subtract(@delivery, weight),
    :deliver(DeliveryPlan { grower: @to, center: :hill, day: :later, batch, weight }),
  ]
}

// Late news for each of three seasons, and a payment run in the last.
pub data Round { first: Few<Step>, second: Few<Step>, third: Few<Step>, dues: Few<Due> }
