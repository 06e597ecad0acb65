// A slow, plain model of the rules in README.md and NOTES.md. It keeps its own lists of the records
// and makes each change itself, so it shares nothing with the library but its plain data types.
import ./accounts { Payment, Payslip }
import ./amounts { Weight }
import ./records { BuyerDefault, CenterCorrection, Change, DeliveryCorrection }
import ./season { Handover, Pool, Season }

const most_shillings = 100_000_000_000_000
const most_hundredths = 100 * most_shillings

pub data Model {
  first: Season,
  now: Season,
  reopened: List<Text> = [],  // the pools whose money or total weight a revision has changed
  payslips: List<Payslip> = [],
  run_shares: Map<Text, Int>? = none,  // by grower, once the run of final shares is made
  taken_in: List<Handover> = [],
  made: List<Handover> = [],
  brought_costs: Map<Text, Int> = Map(),  // by pool
  added: Map<Text, Int> = Map(),          // to each pool's reserve
}

pub fn Model.new(take given: Season) -> Model {
  opening = copy given.brought_forward else return Model { first: given, now: given }

  var brought_costs = Map<Text, Int>()
  for edit pool in given.pools {
    amount = opening.pools.get(pool.id) else continue
    if amount > 0 { pool.reserve = amount } else { brought_costs[pool.id] = -amount }
  }

  Model { first: given, now: given, taken_in: [opening], brought_costs }
}

// Returns false, and changes nothing, if the revision should be refused.
pub fn Model.revise(edit self, changes: [Change]) -> Bool {
  var corrected = copy @now
  for change in changes {
    if not make(edit corrected, change) { return false }
  }

  for batch in corrected.batches {
    paid = paid_tea(corrected, batch.id)
    if paid * 100 > batch.made_kg.units * 101 and paid > paid_tea(@first, batch.id) { return false }
  }

  var reopened = copy @reopened
  for pool in corrected.pools {
    if Tally(corrected, pool.id).sums() != Tally(@now, pool.id).sums() {
      reopened.push_unique(pool.id)
    }
  }

  outcomes = Model { ..self, now: corrected, reopened }.outcomes()
  weights = outcomes.flat_map(each => each.tally.weights.values())
  if weights.any(weight => weight > most_hundredths) { return false }
  if outcomes.sum(each => each.tally.bill_at(each.rate)) > most_shillings { return false }

  (@now, @reopened) = (corrected, reopened)
  true
}

fn paid_tea(given: Season, batch: Str) -> Int {
  given.sales.filter(sale => sale.unpaid == 0).sum(sale => sale.tea.get(batch)?.units else 0)
}

// New records are taken to have new ids, and to name batches and pools that exist.
fn make(edit given: Season, change: Change) -> Bool {
  match change {
    :buyer_default(notice) => return record_default(edit given, notice)
    :correct_center(correction) => return correct_center(edit given, correction)
    :correct_delivery(correction) => return correct_delivery(edit given, correction)
    :add_delivery(delivery) => given.deliveries.push(delivery)
    :add_sale(sale) => given.sales.push(sale)
    :add_cost(cost) => given.costs.push(cost)
  }

  true
}

fn record_default(edit given: Season, notice: BuyerDefault) -> Bool {
  bought: List<Text> = given.sales.filter(sale => sale.buyer == notice.buyer).map(sale => sale.id)
  named: List<Text> = if notice.sales is some(ids) { ids.map(id => id) } else { bought }
  var places = List<Int>()
  for id in named {
    if not bought.has(id) { return false }
    places.push_unique(given.sales.find_where(sale => sale.id == id) else panic("it was bought"))
  }

  prices: List<Int> = places.map(at => given.sales[at].price)
  if places.is_empty() or notice.paid > prices.sum() { return false }

  owed: List<Int> = places.map(at => given.sales[at].unpaid)
  received = List.filled_by(places.size, n => prices[n] - owed[n])
  if notice.paid > received.sum() {
    for n, more in share_out(notice.paid - received.sum(), owed) {
      given.sales[places[n]].unpaid -= more
    }
  } else {
    for n, paid in share_out(notice.paid, received) {
      given.sales[places[n]].unpaid = prices[n] - paid
    }
  }

  true
}

fn correct_center(edit given: Season, correction: CenterCorrection) -> Bool {
  var is_found = false
  for edit each in given.deliveries {
    (from, through) = (correction.from else each.date, correction.through else each.date)
    if each.center == correction.center and from <= each.date and each.date <= through {
      weight = (i128(each.kg.units) * correction.factor.units + 5000) / 10_000
      if weight > most_hundredths { return false }

      each.kg = Weight.units(Int(weight))
      is_found = true
    }
  }

  is_found
}

fn correct_delivery(edit given: Season, correction: DeliveryCorrection) -> Bool {
  edit found =
    given.deliveries.first_where(each => each.id == correction.delivery) else return false
  found.kg = correction.kg else found.kg
  found.grower = correction.grower else found.grower
  found.batch = correction.batch else found.batch
  true
}

// Each odd shilling goes to the part that's then furthest below its exact share.
fn share_out(amount: Int, weights: [Int]) -> List<Int> {
  if amount == 0 { return weights.map(_ => 0) }

  whole = weights.sum()
  var shares = weights.map(weight => amount * weight / whole)
  while shares.sum() < amount {
    short = List.filled_by(weights.size, at => amount * weights[at] - shares[at] * whole)
    shares[short.find_where(each => each == short.max()) else panic("there's a part")] += 1
  }

  shares
}

// What one pool gets of an amount that's split among pools and their weights.
fn share_for(pool: Str, amount: Int, parts: [(Text, Int)]) -> Int {
  var total = 0
  for at, share in share_out(amount, parts.map(each => each.1)) {
    if parts[at].0 == pool { total += share }
  }

  total
}

fn pool_of(given: Season, batch: Str) -> Text {
  found = given.batches.first_where(each => each.id == batch) else panic("the batch exists")
  found.pool
}

// One pool's records, added up. Weights are in hundredths, by grower, and rates are in cents.
pub data Tally { income: Int = 0, costs: Int = 0, weights: Map<Text, Int> = Map() }

fn Tally.new(given: Season, pool: Str) -> Tally {
  var tally = Tally {}
  for sale in given.sales {
    blend = sale.tea.map((batch, kg) => (pool_of(given, batch), kg.units))
    tally.income += share_for(pool, sale.price - sale.unpaid, blend)
  }

  var made = Map<Text, Int>()
  for batch in given.batches { made.get_or_insert(batch.pool, 0) += batch.made_kg.units }
  for cost in given.costs {
    if cost.pool == pool { tally.costs += cost.amount }
    if cost.pool is none {
      tally.costs += share_for(pool, cost.amount, made.map((id, weight) => (id, weight)))
    }
  }

  for each in given.deliveries {
    if pool_of(given, each.batch) == pool {
      tally.weights.get_or_insert(each.grower, 0) += each.kg.units
    }
  }

  tally
}

pub fn pay_for(weight: Int, rate: Int) -> Int { Int((i128(weight) * rate + 9999) / 10_000) }

fn Tally.bill_at(self, rate: Int) -> Int { @weights.values().sum(weight => pay_for(weight, rate)) }

pub fn Tally.leaf(self) -> Int { @weights.values().sum() }

fn Tally.sums(self) -> (Int, Int, Int) { (@income, @costs, @leaf()) }

// As if one grower had all the leaf.
fn Tally.left_at(self, rate: Int) -> Int { @income - @costs - pay_for(@leaf(), rate) }

fn Tally.rate_leaving(self, kept: Int) -> Int {
  if @leaf() == 0 or @left_at(0) < kept { 0 } else { (@left_at(0) - kept) * 10_000 / @leaf() }
}

pub data Outcome { tally: Tally, rate: Int, reserve: Int, deficit: Int }

pub fn Outcome.weight_of(self, grower: Str) -> Int { @tally.weights.get(grower) else 0 }
pub fn Outcome.payout_to(self, grower: Str) -> Int { pay_for(@weight_of(grower), @rate) }

fn Model.retained(self, tally: Tally) -> Int {
  max(tally.left_at(0), 0) * @first.policy.retain_percent.units / 10_000
}

fn Model.declared_rate(self, pool: Pool, first: Tally) -> Int {
  pool.declared_rate?.units else max(pool.advance_rate.units, first.rate_leaving(@retained(first)))
}

pub fn Model.outcome(self, pool: Pool) -> Outcome {
  var first = Tally(@first, pool.id), now = Tally(@now, pool.id)
  if @first.brought_forward is some(opening) {
    first.costs += max(-(opening.pools.get(pool.id) else 0), 0)
  }

  now.costs += @brought_costs.get(pool.id) else 0
  declared = @declared_rate(pool, first)
  left_over = max(first.left_at(declared), -pool.reserve)
  put_by = if first.leaf() > 0 { left_over } else { min(left_over, @retained(first)) }

  spare = max(pool.reserve + put_by - pool.minimum_reserve, 0)
  allowance = spare * @first.policy.draw_percent.units / 10_000

  var rate = now.rate_leaving(max(put_by, @retained(now)))
  gain = now.left_at(0) - first.left_at(0)
  if pool.declared_rate is not none and first.leaf() == 0 and now.leaf() > 0 and gain > 0 {
    rate = min(declared + gain * 10_000 / now.leaf(), now.rate_leaving(@retained(now)))
  }

  if pool.declared_rate is not none and gain <= 0 and now.leaf() >= first.leaf() {
    rate = min(rate, declared)
  }

  if rate < declared { rate = min(declared, now.rate_leaving(put_by - allowance)) }
  rate = max(rate, pool.advance_rate.units)
  if not @reopened.has(pool.id) { rate = declared }

  left = pool.reserve + (@added.get(pool.id) else 0) + now.income - now.costs - now.bill_at(rate)
  Outcome { tally: now, rate, reserve: max(left, 0), deficit: max(-left, 0) }
}

pub fn Model.outcomes(self) -> List<Outcome> { @now.pools.map(pool => @outcome(pool)) }

pub fn Model.payout_to(self, grower: Str) -> Int { @outcomes().sum(each => each.payout_to(grower)) }

pub fn Model.advance_to(self, grower: Str) -> Int {
  @now.pools.sum(pool => pay_for(@outcome(pool).weight_of(grower), pool.advance_rate.units))
}

fn Model.share_of(self, grower: Str) -> Int { @payout_to(grower) - @advance_to(grower) }

// The model keeps no running balance. It's the payout beyond the declared advance and the final
// share, less what's been settled, and with what handovers have brought in or taken out.
pub fn Model.balance_of(self, grower: Str) -> Int {
  settled = @payslips.filter(slip => slip.grower == grower).sum(slip => slip.adjustment)
  came = @taken_in.sum(handover => handover.balances.get(grower) else 0)
  went = @made.sum(handover => handover.balances.get(grower) else 0)
  share = if @run_shares is some(shares) { shares[grower] } else { Model(@first).share_of(grower) }
  @payout_to(grower) - Model(@first).advance_to(grower) - share - settled + came - went
}

pub fn Model.pay(edit self, payment: Payment) -> Payslip {
  Payment { grower, advance, final_share } = payment
  balance = @balance_of(grower)
  most_held = final_share * @first.policy.recover_percent.units / 10_000
  adjustment = if balance >= 0 { balance } else { -min(-balance, most_held) }
  paid = advance + final_share + adjustment
  slip = Payslip { grower, advance, final_share, adjustment, paid, carried: balance - adjustment }
  @payslips.push(slip)
  slip
}

pub fn Model.has_paid_shares(self) -> Bool {
  @run_shares is not none or @payslips.any(slip => slip.final_share > 0)
}

pub fn Model.pay_final_shares(edit self, growers: [Str]) -> List<Payslip> {
  before = copy self
  var shares = Map<Text, Int>()
  for grower in growers { shares[grower] = @share_of(grower) }
  @run_shares = shares

  var unpaid = Model { ..self, payslips: [] }, payslips = List<Payslip>()
  for grower, final_share in shares {
    has_leaf = @now.deliveries.any(each => each.grower == grower and each.kg > 0)
    if not has_leaf and before.balance_of(grower) == 0 and @balance_of(grower) == 0 { continue }

    added = @payslips.filter(slip => slip.grower == grower).sum(slip => slip.adjustment)
    paid = max(unpaid.pay(Payment { grower, final_share }).paid - added, 0)
    adjustment = paid - final_share
    carried = @balance_of(grower) - adjustment
    payslips.push(Payslip { grower, advance: 0, final_share, adjustment, paid, carried })
  }

  @payslips.extend(payslips)
  payslips
}

pub fn Model.close(edit self, id: Text, growers: [Str]) -> Handover {
  var pools = Map<Text, Int>(), balances = Map<Text, Int>()
  for pool in @now.pools {
    outcome = @outcome(pool)
    pools[pool.id] = outcome.reserve - outcome.deficit - @made.sum(each => each.pools[pool.id])
  }

  for grower in growers {
    if @balance_of(grower) != 0 { balances[grower] = @balance_of(grower) }
  }

  handover = Handover { id, pools, balances }
  @made.push(handover)
  handover
}

// The handover is taken to have a new id, to name pools that exist, and to be within the limits.
pub fn Model.bring_forward(edit self, handover: Handover) {
  @taken_in.push(handover)
  for pool, amount in handover.pools {
    (added, costs) = (@added.get(pool) else 0, @brought_costs.get(pool) else 0)
    if amount < 0 {
      taken_back = min(-amount, added)
      @added[pool] = added - taken_back
      @brought_costs[pool] = costs + (-amount - taken_back)
    } else {
      canceled = min(amount, costs)
      @brought_costs[pool] = costs - canceled
      @added[pool] = added + (amount - canceled)
    }

    if @brought_costs[pool] != costs { @reopened.push_unique(pool) }
  }
}
