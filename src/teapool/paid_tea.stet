// Keeps the same tea from being paid out twice. A batch's paid tea is its tea in lots that have
// nothing unpaid.
import ./records { Records }
import ./refusals { Refusal }
import ./season { Batch, Sale }

// By batch, in a weight's units. A total can be more than a Kg holds.
pub type PaidTea = Map<Text, i128>

pub spec fn paid_from(sales: [Sale], batch: Str) -> Int { sales.sum(sale => paid_in(sale, batch)) }

spec fn paid_in(sale: Sale, batch: Str) -> Int {
  if sale.unpaid == 0 and sale.tea.get(batch) is some(kg) { kg.units } else { 0 }
}

// Whether a batch's paid tea is both more than 1% above what it made, and above what was declared.
pub spec fn is_oversold(batch: Batch, now: Records, declared: PaidTea) -> Bool {
  paid = paid_from(now.sales.values(), batch.id)
  paid * 100 > batch.made_kg.units * 101 and paid > (declared.get(batch.id) else 0)
}

pub fn by_batch(records: Records) -> PaidTea {
  claim every batch: Text {
    (result.get(batch) else 0) == paid_from(records.sales.values(), batch)
  }

  var paid = PaidTea()
  for _, sale in records.sales {
    if sale.unpaid > 0 { continue }
    for batch, kg in sale.tea { paid.get_or_insert(batch, 0) += kg.units }
  }

  paid
}

// Refuses the first batch that's oversold. The 1% allows for scales.
pub fn check(now: Records, declared: PaidTea) fails Refusal {
  claim succeeds == every _, batch in now.batches { not is_oversold(batch, now, declared) }

  paid_tea = by_batch(now)
  for id, batch in now.batches {
    paid = paid_tea.get(id) else 0
    allowed = batch.made_kg.units + batch.made_kg.units / 100
    if paid > allowed and paid > (declared.get(id) else 0) { fail :oversold(id) }
  }
}
