// A season's records by id, checked so that each refers only to others that exist.
import decimal
import json { Json }
import time
import ./amounts { Kg, Shillings }
import ./refusals { Kind, Refusal }
import ./season { Batch, Cost, Delivery, GrowerName, Id, Pool, Sale, Season }

part changes, removals

pub type Deliveries = Map<Text, Delivery>

pub type Records {
  pub readonly pools: Map<Text, Pool> = Map(),
  pub readonly batches: Map<Text, Batch> = Map(),
  pub readonly deliveries: Deliveries = Map(),
  pub readonly sales: Map<Text, Sale> = Map(),
  pub readonly costs: Map<Text, Cost> = Map(),
}
  // Every delivery leads to a pool, through its batch.
  claim every id, pool in @pools { pool.id == id }
  claim every id, batch in @batches { batch.id == id and @pools.has(batch.pool) }
  claim every _, delivery in @deliveries { @batches.has(delivery.batch) }
  // A default writes each lot back under the lot's own id.
  claim every id, sale in @sales { sale.id == id }

// Whether these are a season's records as they were given, with none dropped, added or altered.
pub spec fn Records.are_those_of(self, given: Season) -> Bool {
  @pools.values() == given.pools
    and @batches.values() == given.batches
    and @deliveries.values() == given.deliveries
    and identical(@sales.values(), given.sales)
    and @costs.values() == given.costs
}

pub spec fn keeps_ids(was: Deliveries, now: Deliveries) -> Bool {
  was.size <= now.size
    and every at, entry in was.entry_list() { now.entry_list()[at].key == entry.key }
}

// All the leaf that a grower has on record in a pool's batches, in a weight's units.
pub spec fn Records.delivered(self, pool: Str, grower: Str) -> Int {
  @deliveries.values().sum(delivery => weight_toward(delivery, @batches, pool, grower))
}

pub spec fn weight_toward(
  delivery: Delivery,
  batches: Map<Text, Batch>,
  pool: Str,
  grower: Str,
) -> Int {
  batch = batches.get(delivery.batch) else return 0
  if batch.pool == pool and delivery.grower == grower { delivery.kg.units } else { 0 }
}

internal fn Records.new(given: Season) -> Records {
  claim if succeeds { result.are_those_of(given) }

  var records = Records {}
  for at, pool in given.pools {
    invariant records.pools.values() == given.pools[..at]

    insert(edit records.pools, :pool, pool.id, pool)
  }

  for at, batch in given.batches {
    invariant records.batches.values() == given.batches[..at]

    records.add_batch(batch)
  }

  for at, delivery in given.deliveries {
    invariant records.deliveries.values() == given.deliveries[..at]

    records.add_delivery(delivery)
  }

  for at, sale in given.sales {
    invariant identical(records.sales.values(), given.sales[..at])

    records.add_sale(sale)
  }

  for at, cost in given.costs {
    invariant records.costs.values() == given.costs[..at]

    records.add_cost(cost)
  }

  records
}

internal fn Records.pool_of(self, batch: Str) -> Str {
  found = @batches.get(batch) else fail Refusal.unknown(:batch, batch)
  found.pool
}

fn Records.add_batch(edit self, batch: Batch) {
  @check_pool(batch.pool)
  insert(edit @batches, :batch, batch.id, batch)
}

fn Records.add_delivery(edit self, delivery: Delivery) {
  @check_batch(delivery.batch)
  insert(edit @deliveries, :delivery, delivery.id, delivery)
}

fn Records.add_sale(edit self, sale: Sale) {
  for batch, _ in sale.tea { @check_batch(batch) }
  insert(edit @sales, :sale, sale.id, sale)
}

fn Records.add_cost(edit self, cost: Cost) {
  if cost.pool is some(pool) { @check_pool(pool) }
  insert(edit @costs, :cost, cost.id, cost)
}

fn Records.check_pool(self, pool: Str) {
  if not @pools.has(pool) { fail Refusal.unknown(:pool, pool) }
}

fn Records.check_batch(self, batch: Str) { _ = @pool_of(batch) }

fn insert<T: Owned + Copy>(edit by_id: Map<Text, T>, kind: Kind, id: Str, take record: T) {
  claim if succeeds {
    identical(by_id.values(), (old by_id).values() + [old record])
  }

  if by_id.has(id) { fail Refusal.repeated(kind, id) }
  by_id[id] = record
}
