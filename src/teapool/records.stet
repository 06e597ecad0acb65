// A season's records by id, checked so that each refers only to others that exist.
import decimal
import json { Json }
import time
import ./amounts { Kg, Shillings }
import ./refusals { Kind, Refusal }
import ./season { Batch, Cost, Delivery, Id, Pool, Sale, Season }

part changes

pub type Records {
  pub readonly pools: Map<Text, Pool> = Map(),
  pub readonly batches: Map<Text, Batch> = Map(),
  pub readonly deliveries: Map<Text, Delivery> = Map(),
  pub readonly sales: Map<Text, Sale> = Map(),
  pub readonly costs: Map<Text, Cost> = Map(),
}

internal fn Records.new(given: Season) -> Records {
  var records = Records {}
  for pool in given.pools { insert(edit records.pools, :pool, pool.id, pool) }
  for batch in given.batches { records.add_batch(batch) }
  for delivery in given.deliveries { records.add_delivery(delivery) }
  for sale in given.sales { records.add_sale(sale) }
  for cost in given.costs { records.add_cost(cost) }
  records
}

internal fn Records.pool_of(self, batch: Str) -> Str {
  found = @batches.get(batch) else fail Refusal.unknown(:batch, batch)
  found.pool
}

fn Records.add_batch(edit self, batch: Batch) {
  @check_pool(batch.pool)
  insert(edit @batches, :batch, batch.id, batch)
}

fn Records.add_delivery(edit self, delivery: Delivery) {
  @check_batch(delivery.batch)
  insert(edit @deliveries, :delivery, delivery.id, delivery)
}

fn Records.add_sale(edit self, sale: Sale) {
  for batch, _ in sale.tea { @check_batch(batch) }
  insert(edit @sales, :sale, sale.id, sale)
}

fn Records.add_cost(edit self, cost: Cost) {
  if cost.pool is some(pool) { @check_pool(pool) }
  insert(edit @costs, :cost, cost.id, cost)
}

fn Records.check_pool(self, pool: Str) {
  if not @pools.has(pool) { fail Refusal.unknown(:pool, pool) }
}

fn Records.check_batch(self, batch: Str) { _ = @pool_of(batch) }

fn insert<T: Owned>(edit by_id: Map<Text, T>, kind: Kind, id: Str, take record: T) {
  if by_id.has(id) { fail Refusal.repeated(kind, id) }
  by_id[id] = record
}
