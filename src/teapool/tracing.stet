// Follows each sale, cost and delivery through its batches to the pools. Each list that's returned
// has one item for each pool, in the order that the pools were given.
import decimal
import ./amounts { Kg, Shillings }
import ./pools { Totals }
import ./records { Records, are_no_heavier, weight_toward }
import ./refusals { Kind, Refusal }
import ./season { Batch, Cost, Delivery, Pool, Sale }
import ./weighing { Leaf, nobody_has_more, weight_in }

type Pools = Map<Text, Pool>
type Batches = Map<Text, Batch>

// A pool, and the weight of made tea by which it takes part in a sale or a cost.
type Stake { pool: Text, weight: Int }

// Whether each grower's weight in a pool is just what their deliveries to it add up to.
pub spec fn is_leaf_of(leaf: Leaf, pool: Str, records: Records) -> Bool {
  every grower: Text { weight_in(leaf, grower) == records.delivered(pool, grower) }
}

pub proof fn lighter_records_give_less_leaf(
  light: Leaf,
  now: Records,
  heavy: Leaf,
  first: Records,
  pool: Text,
) {
  require are_no_heavier(now.deliveries, first.deliveries), identical(now.batches, first.batches)
  require is_leaf_of(light, pool, now), is_leaf_of(heavy, pool, first)
  claim nobody_has_more(light, heavy)

  prove every grower: Text { weight_in(light, grower) <= weight_in(heavy, grower) } by {
    records.lighter_deliveries_add_up_to_less(now, first, pool, grower)
  }
}

pub fn totals_by_pool(records: Records) -> List<Totals> {
  // Every shilling that was received or spent lands in a pool, once.
  claim if succeeds {
    result.sum(totals => totals.income)
      == records.sales.values().sum(sale => sale.price - sale.unpaid)
  }

  claim if succeeds {
    result.sum(totals => totals.costs) == records.costs.values().sum(cost => cost.amount)
  }

  claim if succeeds { result.size == records.pools.size }
  claim if succeeds {
    every at, totals in result {
      is_leaf_of(totals.leaf, records.pools.values()[at].id, records)
    }
  }

  claim if succeeds {
    result.map(totals => totals.income)
        == income_by_pool(records.pools, records.batches, records.sales)
      and result.map(totals => totals.costs)
        == costs_by_pool(records.pools, records.batches, records.costs)
  }

  leaf = leaf_by_pool(records)

  // These aren't given the deliveries, so no change to those can move a pool's money.
  income = income_by_pool(records.pools, records.batches, records.sales)
  costs = costs_by_pool(records.pools, records.batches, records.costs)
  List.filled_by(leaf.size, at => Totals { income: income[at], costs: costs[at], leaf: leaf[at] })
}

fn leaf_by_pool(records: Records) -> List<Leaf> {
  claim if succeeds { result.size == records.pools.size }
  claim if succeeds {
    every at, leaf in result { is_leaf_of(leaf, records.pools.values()[at].id, records) }
  }

  var by_pool = for_each_pool(records.pools, Leaf())
  spec var done = 0
  for _, delivery in records.deliveries {
    invariant done + _rest.size() == records.deliveries.size and 0 <= done
    invariant by_pool.keys() == records.pools.keys()
    invariant every pool: Text {
      every grower: Text {
        weight_at(by_pool, pool, grower) == records.deliveries.values()[..done]
          .sum(each => weight_toward(each, records.batches, pool, grower))
      }
    }

    add_leaf(edit by_pool, records.pool_of(delivery.batch), delivery)
    spec done += 1
  }

  by_pool.values()
}

pub fn income_by_pool(
  all_pools: Pools,
  batches: Batches,
  sales: Map<Text, Sale>,
) -> List<Shillings> {
  claim if succeeds { result.size == all_pools.size }
  claim if succeeds {
    result.sum() == sales.values().sum(sale => sale.price - sale.unpaid)
  }

  var by_pool = for_each_pool<Shillings>(all_pools, 0)
  for _, sale in sales {
    stakes = sale.tea.map((batch, kg) => Stake { pool: batches[batch].pool, weight: kg.units })
    add_shares(edit by_pool, sale.price - sale.unpaid, stakes, :sale, sale.id)
  }

  by_pool.values()
}

pub fn costs_by_pool(
  all_pools: Pools,
  batches: Batches,
  costs: Map<Text, Cost>,
) -> List<Shillings> {
  claim if succeeds { result.size == all_pools.size }
  claim if succeeds { result.sum() == costs.values().sum(cost => cost.amount) }

  shared = made_tea(batches)
  var by_pool = for_each_pool<Shillings>(all_pools, 0)
  for _, cost in costs {
    if cost.pool is some(pool) {
      add_shares(edit by_pool, cost.amount, [Stake { pool, weight: 1 }], :cost, cost.id)
    } else {
      if shared.is_empty() { fail Refusal.no_tea_to_bear(cost.id) }
      add_shares(edit by_pool, cost.amount, shared, :cost, cost.id)
    }
  }

  by_pool.values()
}

fn for_each_pool<T: Owned + Copy>(all_pools: Pools, start: T) -> Map<Text, T> {
  claim result.keys() == all_pools.keys()
  claim every _, value in result { identical(value, start) }

  var by_pool = Map<Text, T>()
  for id in all_pools.keys() { by_pool[id] = start }
  by_pool
}

// Shared costs go by made tea and not by green leaf. Otherwise a grower's corrected weight in one
// pool would push costs onto the others, and cut their rates.
fn made_tea(batches: Batches) -> List<Stake> {
  var weights = Map<Text, Kg>()
  for id, batch in batches {
    edit kg = weights.get_or_insert(batch.pool, 0)
    kg = Kg.of(kg + batch.made_kg) else fail Refusal.too_large(:batch, id)
  }

  weights.map((pool, kg) => Stake { pool, weight: kg.units })
}

spec fn weight_at(by_pool: Map<Text, Leaf>, pool: Str, grower: Str) -> Int {
  if by_pool.get(pool) is some(leaf) { weight_in(leaf, grower) } else { 0 }
}

fn add_leaf(edit by_pool: Map<Text, Leaf>, pool: Str, delivery: Delivery) {
  claim by_pool.keys() == (old by_pool).keys()
  claim if succeeds {
    every other: Text {
      every grower: Text {
        weight_at(by_pool, other, grower) - weight_at(old by_pool, other, grower)
          == if other == pool and grower == delivery.grower { delivery.kg.units } else { 0 }
      }
    }
  }

  edit leaf = by_pool.get(pool) else panic("records name only their own pools")
  edit kg = leaf.get_or_insert(delivery.grower, 0)
  kg = Kg.of(kg + delivery.kg) else fail Refusal.too_large(:delivery, delivery.id)
}

// Splits an amount among the pools that have a stake in it. `kind` and `id` name its record.
fn add_shares(
  edit by_pool: Map<Text, Shillings>,
  amount: Int,
  stakes: [Stake],
  kind: Kind,
  id: Str,
) {
  claim by_pool.size == old by_pool.size
  claim if succeeds {
    by_pool.values().sum() == (old by_pool).values().sum() + amount
  }

  shares = decimal.split_by_weights(amount, stakes.map(stake => stake.weight))
    else panic("there's a stake, and made tea has some weight")
  for at, share in shares {
    invariant by_pool.values().sum() == (old by_pool).values().sum() + shares[..at].sum()

    edit total = by_pool.get(stakes[at].pool) else panic("records name only their own pools")
    total = Shillings.of(total + share) else fail Refusal.too_large(kind, id)
  }
}
