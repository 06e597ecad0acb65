// The ways in which a season's records can change after its payout is declared.
part of records

pub type Change =
  | buyer_default(BuyerDefault)
  | correct_center(CenterCorrection)
  | correct_delivery(DeliveryCorrection)
  | add_delivery(Delivery)  // one that the records missed
  | add_sale(Sale)          // such as the resale of a defaulter's tea
  | add_cost(Cost)

pub Change is Json { tag = :member("type") }

// This replaces the total that was paid for the lots, so a later one can record a recovery.
pub data BuyerDefault {
  buyer: Id,
  paid: Shillings,      // in all, for these lots
  sales: Lots? = none,  // If it's none, all of the buyer's lots.
}

pub type Lots = List<Id> where it.size > 0, "must name a sale"

// Multiplies the weight of each delivery to a center, as when its scale was off.
pub data CenterCorrection {
  center: Id,
  factor: Factor,
  from: time.Date? = none,
  through: time.Date? = none,
}

pub type Ratio = Decimal(4)
pub type Factor = Ratio where it >= 0, "can't be negative"

// What's left out stays as it is. A weight of 0 strikes the delivery out.
pub data DeliveryCorrection {
  delivery: Id,
  kg: Kg? = none,
  grower: GrowerName? = none,
  batch: Id? = none,
}

pub spec fn Change.is_about_leaf(self) -> Bool {
  match self {
    :correct_center(_) | :correct_delivery(_) | :add_delivery(_) => true
    :buyer_default(_) | :add_sale(_) | :add_cost(_) => false
  }
}

// Whether this change should turn the deliveries `was` into `now`. None is ever dropped.
spec fn Change.turns_all(self, was: Deliveries, now: Deliveries) -> Bool {
  added: List<Delivery> = if self is :add_delivery(delivery) { [delivery] } else { [] }
  now.size == was.size + added.size
    and now.values()[was.size..] == added
    and every at, entry in was.entry_list() {
      now.entry_list()[at].key == entry.key
        and @turns(entry.key, entry.value, now.entry_list()[at].value)
    }
}

spec fn Change.turns(self, id: Str, was: Delivery, now: Delivery) -> Bool {
  match self {
    :correct_center(correction) => correction.turns(was, now)
    :correct_delivery(correction) if correction.delivery == id => now == Delivery {
      ..was,
      kg: correction.kg else was.kg,
      grower: correction.grower else was.grower,
      batch: correction.batch else was.batch,
    }
    else => now == was
  }
}

spec fn CenterCorrection.turns(self, was: Delivery, now: Delivery) -> Bool {
  if not @covers(was) { return now == was }
  now == Delivery { ..was, kg: now.kg }
    and now.kg.units == (was.kg.units * @factor.units + 5000) / 10_000
}

// Whether this change should turn the sales `was` into `now`.
spec fn Change.turns_sales(self, was: Map<Text, Sale>, now: Map<Text, Sale>) -> Bool {
  match self {
    :buyer_default(notice) => notice.turns_all(was, now)
    :add_sale(sale) => identical(now.values(), was.values() + [sale])
    else => identical(now, was)
  }
}

// A default changes only what's unpaid on its own lots, and never up on one and down on another.
spec fn BuyerDefault.turns_all(self, was: Map<Text, Sale>, now: Map<Text, Sale>) -> Bool {
  now.keys() == was.keys()
    and (every id, sale in was { now.get(id) is some(after) and @turns(sale, after) })
    and (is_paid_no_more(now, was) or is_paid_no_more(was, now))
}

spec fn BuyerDefault.turns(self, was: Sale, now: Sale) -> Bool {
  identical(Sale { ..now, unpaid: 0 }, Sale { ..was, unpaid: 0 })
    and (@covers(was) or now.unpaid == was.unpaid)
}

spec fn BuyerDefault.covers(self, sale: Sale) -> Bool {
  sale.buyer == @buyer and if @sales is some(named) { named.has(sale.id) } else { true }
}

spec fn is_paid_no_more(these: Map<Text, Sale>, those: Map<Text, Sale>) -> Bool {
  every id, sale in these { those.get(id) is some(other) and sale.unpaid >= other.unpaid }
}

// Returns the pools that the change reaches. A failure may leave it half made, so work on a copy.
internal fn Records.apply(edit self, change: Change) -> List<Text> {
  claim identical(@pools, old @pools) and identical(@batches, old @batches)
  claim if succeeds { change.turns_all(old @deliveries, @deliveries) }
  claim if succeeds { change.turns_sales(old @sales, @sales) }
  claim if succeeds {
    @costs.values() == (old @costs).values() + if change is :add_cost(cost) { [cost] } else { [] }
  }

  claim if change.is_about_leaf() {
    identical(@sales, old @sales) and identical(@costs, old @costs)
  }

  batches: List<Text> = match change {
    :buyer_default(notice) => @record_default(notice)
    :correct_center(correction) => @correct_center(correction)
    :correct_delivery(correction) => @correct_delivery(correction)
    :add_delivery(delivery) => {
      @add_delivery(delivery)
      [delivery.batch]
    }
    :add_sale(sale) => {
      @add_sale(sale)
      sale.tea.keys()
    }
    :add_cost(cost) => {
      @add_cost(cost)
      if cost.pool is some(pool) { return [pool] }
      @batches.keys()
    }
  }

  var reached = Set<Text>()
  for batch in batches { reached.add(@pool_of(batch)) }
  reached.keys().sorted()
}

// This and the two corrections below return the batches that they touch.
fn Records.record_default(edit self, notice: BuyerDefault) -> List<Text> {
  claim if succeeds { notice.turns_all(old @sales, @sales) }

  lots = @lots_in(notice)
  if notice.paid > lots.sum(lot => i128(lot.price)) { fail Refusal.overpaid(notice.buyer) }

  priced = lots.filter(lot => lot.price > 0)
  paid = paid_by_lot(priced, notice.paid)
  spec is_loss = notice.paid <= priced.sum(lot => lot.price - lot.unpaid)
  for at, lot in priced {
    invariant @sales.keys() == (old @sales).keys()
    invariant every id, sale in old @sales {
      @sales.get(id) is some(now) and notice.turns(sale, now)
    }

    invariant if is_loss {
      is_paid_no_more(@sales, old @sales)
    } else {
      is_paid_no_more(old @sales, @sales)
    }

    @sales[lot.id] = Sale { ..lot, unpaid: lot.price - paid[at] }
  }

  priced.flat_map(lot => lot.tea.keys())
}

// What each lot has been paid, once they've been paid `total` in all. A loss falls on them by what
// each had been paid, and a recovery by what each was owed. Going by price would forget which lots
// an earlier default fell on, and move its loss to other pools.
fn paid_by_lot(lots: [Sale], total: Shillings) -> List<Int> {
  require total <= lots.sum(lot => i128(lot.price))
  claim result.size == lots.size and result.sum() == total

  // Each lot's payment moves only the way that the total does.
  claim every at, lot in lots {
    if total <= lots.sum(each => each.price - each.unpaid) {
      0 <= result[at] <= lot.price - lot.unpaid
    } else {
      lot.price - lot.unpaid <= result[at] <= lot.price
    }
  }

  paid = lots.map(lot => lot.price - lot.unpaid)
  gain = total - paid.sum(amount => i128(amount))
  if gain == 0 { return paid }
  if gain < 0 {
    return decimal.split_by_weights(total, paid) else panic("something was paid")
  }

  recovered = decimal.split_by_weights(Int(gain), lots.map(lot => lot.unpaid))
    else panic("something is unpaid")
  List.filled_by(lots.size, at => paid[at] + recovered[at])
}

fn Records.lots_in(self, notice: BuyerDefault) -> List<Sale> {
  claim if succeeds {
    every lot in result {
      notice.covers(lot) and @sales.get(lot.id) is some(sale) and identical(sale, lot)
    }
  }

  bought = @sales.filter((_, sale) => sale.buyer == notice.buyer)
  if bought.is_empty() { fail Refusal.unknown(:buyer, notice.buyer) }

  named = notice.sales else return bought.values()
  var lots = List<Sale>()
  for id in Set.of(named) {
    lots.push(bought.get(id) else fail Refusal.not_bought(notice.buyer, id))
  }

  lots
}

fn Records.correct_center(edit self, correction: CenterCorrection) -> List<Text> {
  claim if succeeds {
    Change.correct_center(correction).turns_all(old @deliveries, @deliveries)
  }

  var batches = Set<Text>()
  for id, edit delivery in @deliveries {
    invariant @deliveries.size == old @deliveries.size
    invariant every at, entry in (old @deliveries).entry_list() {
      @deliveries.entry_list()[at].key == entry.key
        and if at < @deliveries.size - _rest.size() {
          correction.turns(entry.value, @deliveries.entry_list()[at].value)
        } else {
          @deliveries.entry_list()[at].value == entry.value
        }
    }

    if not correction.covers(delivery) { continue }

    delivery.kg =
      multiplied(delivery.kg, correction.factor) else fail Refusal.too_large(:delivery, id)
    batches.add(delivery.batch)
  }

  // A misspelled center or a wrong year would otherwise pass for a correction.
  if batches.is_empty() { fail Refusal.nothing_weighed(correction.center) }
  batches.keys()
}

fn multiplied(kg: Kg, factor: Factor) -> Kg? {
  claim if result is some(found) { found.units == (kg.units * factor.units + 5000) / 10_000 }

  Kg.of(try kg.mul(factor, :half_up))
}

fn CenterCorrection.covers(self, delivery: Delivery) -> Bool {
  claim result
    == (delivery.center == @center
      and (@from else delivery.date) <= delivery.date <= (@through else delivery.date))

  if @from is some(first) and delivery.date < first { return false }
  if @through is some(last) and delivery.date > last { return false }
  delivery.center == @center
}

fn Records.correct_delivery(edit self, correction: DeliveryCorrection) -> List<Text> {
  claim if succeeds {
    Change.correct_delivery(correction).turns_all(old @deliveries, @deliveries)
  }

  if correction.batch is some(batch) { @check_batch(batch) }

  edit delivery =
    @deliveries.get(correction.delivery) else fail Refusal.unknown(:delivery, correction.delivery)
  old_batch = delivery.batch
  if correction.kg is some(kg) { delivery.kg = kg }
  if correction.grower is some(grower) { delivery.grower = grower }
  if correction.batch is some(batch) { delivery.batch = batch }
  [old_batch, delivery.batch]
}
