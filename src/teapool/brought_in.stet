// What handovers have brought into one book, and what that means for each of its pools.
import ./amounts { Shillings, SignedShillings }
import ./pools { Totals }
import ./refusals { Kind, Refusal }
import ./season { Handover, Pool }

type Sums = Map<Text, SignedShillings>

pub type Brought {
  by_pool: Sums = Map(),
  by_grower: Sums = Map(),
  opening_reserves: Map<Text, Shillings> = Map(),  // which `by_pool` includes
}

pub fn Brought.for_pool(self, pool: Str) -> Int { @by_pool.get(pool) else 0 }
pub fn Brought.for_grower(self, grower: Str) -> Int { @by_grower.get(grower) else 0 }

// Whether this is just what was brought before, and one more handover.
pub spec fn Brought.adds(self, handover: Handover, before: Brought) -> Bool {
  (every pool: Text {
    @for_pool(pool) == before.for_pool(pool) + handover.for_pool(pool)
  })
    and every grower: Text {
      @for_grower(grower) == before.for_grower(grower) + handover.for_grower(grower)
    }
}

internal fn Brought.new(opening: Handover?, known: Map<Text, Pool>) -> Brought {
  var brought = Brought {}
  handover = opening else return brought
  brought.add(handover, known)
  for id, pool in known {
    if not handover.pools.has(id) { continue }
    if pool.reserve != 0 { fail Refusal.two_reserves(id) }

    brought.opening_reserves[id] = max(brought.for_pool(id), 0)
  }

  brought
}

// A failure may leave the handover half added, so work on a copy.
internal fn Brought.add(edit self, handover: Handover, known: Map<Text, Pool>) {
  claim if succeeds { @adds(handover, old self) }

  for pool, amount in handover.pools {
    if amount != 0 and not known.has(pool) { fail Refusal.unknown(:pool, pool) }
  }

  add_amounts(edit @by_pool, handover.pools, :pool)
  add_amounts(edit @by_grower, handover.balances, :grower)
}

fn add_amounts(edit sums: Sums, amounts: Map<Text, Int>, kind: Kind) {
  claim if succeeds {
    every id: Text {
      (sums.get(id) else 0) == ((old sums).get(id) else 0) + (amounts.get(id) else 0)
    }
  }

  for id, given in amounts {
    amount = SignedShillings.of(given) else fail Refusal.too_large(kind, id)
    edit sum = sums.get_or_insert(id, 0)
    sum = SignedShillings.of(sum + amount) else fail Refusal.too_large(kind, id)
  }
}

internal fn Brought.with_opening_reserve(self, pool: Pool) -> Pool {
  Pool { ..pool, reserve: @opening_reserves.get(pool.id) else pool.reserve }
}

internal fn Brought.beyond_opening_reserve(self, pool: Str) -> Int {
  @for_pool(pool) - (@opening_reserves.get(pool) else 0)
}

// Each pool's totals, with what it has been brought in place of whatever they counted before.
internal fn Brought.count_in(
  self,
  all_pools: [Pool],
  take all_totals: List<Totals>,
) -> List<Totals> {
  require all_pools.size == all_totals.size

  for at, edit totals in all_totals {
    id = all_pools[at].id
    brought = @beyond_opening_reserve(id)
    totals.costs =
      Shillings.of(totals.own_costs() - min(brought, 0)) else fail Refusal.too_large(:pool, id)
    totals.brought = brought
  }

  all_totals
}
