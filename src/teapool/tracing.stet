// Follows each sale, cost and delivery through its batches to the pools.
import decimal
import ./amounts { Kg, Shillings }
import ./pools { Totals }
import ./records { Records }
import ./refusals { Refusal }
import ./season { Cost, Delivery, Sale }

pub type ByPool = Map<Text, Totals>

pub spec fn all_income(by_pool: ByPool) -> Int { by_pool.values().sum(totals => totals.income) }
pub spec fn all_costs(by_pool: ByPool) -> Int { by_pool.values().sum(totals => totals.costs) }

// A pool, and the weight of made tea by which it takes part in a sale or a cost.
type Stake { pool: Text, weight: Int }

pub fn totals_by_pool(records: Records) -> ByPool {
  // Every shilling that was received or spent lands in a pool, once.
  claim if succeeds {
    all_income(result) == records.sales.values().sum(sale => sale.price - sale.unpaid)
  }

  claim if succeeds {
    all_costs(result) == records.costs.values().sum(cost => cost.amount)
  }

  var by_pool = ByPool()
  for id, _ in records.pools { by_pool[id] = Totals { income: 0, costs: 0, leaf: Map() } }
  for _, delivery in records.deliveries {
    add_leaf(edit by_pool, records.pool_of(delivery.batch), delivery)
  }

  for _, sale in records.sales { add_income(edit by_pool, sale, stakes_in(sale, records)) }

  shared = made_tea(records)
  for _, cost in records.costs {
    if cost.pool is some(pool) {
      add_cost(edit by_pool, cost, [Stake { pool, weight: 1 }])
    } else {
      add_cost(edit by_pool, cost, shared)
    }
  }

  by_pool
}

fn stakes_in(sale: Sale, records: Records) -> List<Stake> {
  sale.tea.map((batch, kg) => Stake { pool: records.pool_of(batch), weight: kg.units })
}

// Shared costs go by made tea and not by green leaf. Otherwise a grower's corrected weight in one
// pool would push costs onto the others, and cut their rates.
fn made_tea(records: Records) -> List<Stake> {
  var weights = Map<Text, Kg>()
  for id, batch in records.batches {
    edit kg = weights.get_or_insert(batch.pool, 0)
    kg = Kg.of(kg + batch.made_kg) else fail Refusal.too_large(:batch, id)
  }

  weights.map((pool, kg) => Stake { pool, weight: kg.units })
}

fn add_leaf(edit by_pool: ByPool, pool: Str, delivery: Delivery) {
  claim all_income(by_pool) == all_income(old by_pool)
    and all_costs(by_pool) == all_costs(old by_pool)

  edit totals = by_pool.get(pool) else panic("records name only their own pools")
  edit kg = totals.leaf.get_or_insert(delivery.grower, 0)
  kg = Kg.of(kg + delivery.kg) else fail Refusal.too_large(:delivery, delivery.id)
}

fn add_income(edit by_pool: ByPool, sale: Sale, stakes: [Stake]) {
  claim if succeeds {
    all_income(by_pool) == all_income(old by_pool) + sale.price - sale.unpaid
  }

  claim all_costs(by_pool) == all_costs(old by_pool)

  shares = split(sale.price - sale.unpaid, stakes) else panic("a lot has some tea in it")
  for at, share in shares {
    edit totals = by_pool.get(stakes[at].pool) else panic("records name only their own pools")
    totals.income = Shillings.of(totals.income + share) else fail Refusal.too_large(:sale, sale.id)
  }
}

fn add_cost(edit by_pool: ByPool, cost: Cost, stakes: [Stake]) {
  claim if succeeds { all_costs(by_pool) == all_costs(old by_pool) + cost.amount }
  claim all_income(by_pool) == all_income(old by_pool)

  shares = split(cost.amount, stakes) else fail Refusal.no_tea_to_bear(cost.id)
  for at, share in shares {
    edit totals = by_pool.get(stakes[at].pool) else panic("records name only their own pools")
    totals.costs = Shillings.of(totals.costs + share) else fail Refusal.too_large(:cost, cost.id)
  }
}

fn split(amount: Int, stakes: [Stake]) -> List<Int>? {
  decimal.split_by_weights(amount, stakes.map(stake => stake.weight))
}
