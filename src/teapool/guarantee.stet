// Proves the guarantee from the grower's side, starting from their deliveries and not from a
// pool's totals.
part of books

// Whatever has happened to a book, a grower's payout covers the advance on all their deliveries.
pub proof fn every_delivery_earns_its_advance(book: Book, grower: Text) {
  spec deliveries = book.records.deliveries.values()

  claim season_payout(book.current, grower) * per_shilling
    >= deliveries.sum(delivery => advance_on(delivery, book.records, grower))

  prove every delivery in deliveries {
    advance_on(delivery, book.records, grower)
      == book.current.sum(now => advance_from(now, delivery, book.records, grower))
  } by {
    one_pool_owes_it(book, delivery, grower)
  }

  prove every now in book.current {
    advances_from(now, book.records, grower)
      == deliveries.sum(delivery => advance_from(now, delivery, book.records, grower))
  } by {
    sum_scaled(
      deliveries,
      now.pool.advance_rate.units,
      delivery => weight_toward(delivery, book.records.batches, now.pool.id, grower),
      delivery => advance_from(now, delivery, book.records, grower),
    )
  }

  sum_by_rows_or_columns(
    deliveries,
    book.current,
    (delivery, now) => advance_from(now, delivery, book.records, grower),
    delivery => advance_on(delivery, book.records, grower),
    now => advances_from(now, book.records, grower),
  )
  sum_le(
    book.current,
    now => advances_from(now, book.records, grower),
    now => per_shilling * payout(now, grower),
  )
}

// What a delivery guarantees a grower, in ten-thousandths of a shilling.
pub spec fn advance_on(delivery: Delivery, records: Records, grower: Str) -> Int {
  batch = records.batches.get(delivery.batch) else return 0
  pool = records.pools.get(batch.pool) else return 0
  if delivery.grower == grower { delivery.kg.units * pool.advance_rate.units } else { 0 }
}

// The part of that which one pool owes.
spec fn advance_from(now: Settlement, delivery: Delivery, records: Records, grower: Str) -> Int {
  now.pool.advance_rate.units * weight_toward(delivery, records.batches, now.pool.id, grower)
}

spec fn advances_from(now: Settlement, records: Records, grower: Str) -> Int {
  now.pool.advance_rate.units * records.delivered(now.pool.id, grower)
}

proof fn one_pool_owes_it(book: Book, delivery: Delivery, grower: Text) {
  claim advance_on(delivery, book.records, grower)
    == book.current.sum(now => advance_from(now, delivery, book.records, grower))

  if book.records.batches.get(delivery.batch) is some(batch)
      and book.records.pools.keys().find_where(id => id == batch.pool) is some(at) {
    prove every i, now in book.current { now.pool.id == book.records.pools.keys()[i] }
    sum_differs_at(
      book.current,
      at,
      now => advance_from(now, delivery, book.records, grower),
      _ => 0,
    )
  }
}
