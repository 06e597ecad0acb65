// What handovers have brought into one book, and what that means for each of its pools.
import ./amounts { Shillings, SignedShillings }
import ./pools { Totals }
import ./refusals { Kind, Refusal }
import ./season { Handover, Pool }

type Sums = Map<Text, SignedShillings>

pub type Brought {
  by_pool: Sums = Map(),
  by_grower: Sums = Map(),
  opening_reserves: Map<Text, Shillings> = Map(),  // which `by_pool` includes
}

pub fn Brought.for_pool(self, pool: Str) -> Int { @by_pool.get(pool) else 0 }
pub fn Brought.for_grower(self, grower: Str) -> Int { @by_grower.get(grower) else 0 }

// Whether this is just what was brought before, and one more handover.
pub spec fn Brought.adds(self, handover: Handover, before: Brought) -> Bool {
  every id: Text {
    @for_pool(id) == before.for_pool(id) + handover.for_pool(id)
      and @for_grower(id) == before.for_grower(id) + handover.for_grower(id)
  }
}

pub spec fn opening_amount(opening: Handover?, pool: Str) -> Int {
  if opening is some(handover) { handover.for_pool(pool) } else { 0 }
}

// Whether a pool opens with a positive amount in its reserve, or a negative one as a cost.
pub spec fn Brought.opens(self, pool: Str, own_reserve: Shillings, amount: Int) -> Bool {
  (@opening_reserves.get(pool) else own_reserve) == own_reserve + max(amount, 0)
    and @beyond_opening_reserve(pool) == min(amount, 0)
}

internal fn Brought.new(opening: Handover?, known: Map<Text, Pool>) -> Brought {
  claim if succeeds {
    every id, pool in known { result.opens(id, pool.reserve, opening_amount(opening, id)) }
  }

  claim if succeeds and opening is some(handover) { names_only(known, handover) }
  claim if succeeds {
    every grower: Text {
      result.for_grower(grower)
        == if opening is some(handover) { handover.for_grower(grower) } else { 0 }
    }
  }

  var brought = Brought {}
  handover = opening else return brought
  brought.add(handover, known)
  for id, pool in known {
    if not handover.pools.has(id) { continue }
    if pool.reserve != 0 { fail Refusal.two_reserves(id) }

    brought.opening_reserves[id] = max(brought.for_pool(id), 0)
  }

  brought
}

// A failure may leave the handover half added, so work on a copy.
internal fn Brought.add(edit self, handover: Handover, known: Map<Text, Pool>) {
  claim if succeeds { @adds(handover, old self) and names_only(known, handover) }

  check_pools(handover, known)
  add_amounts(edit @by_pool, handover.pools, :pool)
  add_amounts(edit @by_grower, handover.balances, :grower)
}

// Whether each amount other than 0 is for one of these pools.
pub spec fn names_only(known: Map<Text, Pool>, handover: Handover) -> Bool {
  every pool, amount in handover.pools { amount == 0 or known.has(pool) }
}

fn check_pools(handover: Handover, known: Map<Text, Pool>) {
  claim succeeds == names_only(known, handover)

  for pool, amount in handover.pools {
    if amount != 0 and not known.has(pool) { fail Refusal.unknown(:pool, pool) }
  }
}

fn add_amounts(edit sums: Sums, amounts: Map<Text, Int>, kind: Kind) {
  claim if succeeds {
    every id: Text {
      (sums.get(id) else 0) == ((old sums).get(id) else 0) + (amounts.get(id) else 0)
    }
  }

  for id, given in amounts {
    amount = SignedShillings.of(given) else fail Refusal.too_large(kind, id)
    edit sum = sums.get_or_insert(id, 0)
    sum = SignedShillings.of(sum + amount) else fail Refusal.too_large(kind, id)
  }
}

internal fn Brought.with_opening_reserve(self, pool: Pool) -> Pool {
  Pool { ..pool, reserve: @opening_reserves.get(pool.id) else pool.reserve }
}

internal fn Brought.beyond_opening_reserve(self, pool: Str) -> Int {
  @for_pool(pool) - (@opening_reserves.get(pool) else 0)
}

// Each pool's totals, with what it has been brought in place of whatever they counted before.
internal fn Brought.count_in(self, all_pools: [Pool], all_totals: [Totals]) -> List<Totals> {
  require all_pools.size == all_totals.size
  claim if succeeds {
    result.map(totals => totals.income) == all_totals.map(totals => totals.income)
      and result.map(totals => totals.own_costs()) == all_totals.map(totals => totals.own_costs())
  }

  claim if succeeds {
    result.sum(totals => totals.income) == all_totals.sum(totals => totals.income)
      and result.sum(totals => totals.own_costs()) == all_totals.sum(totals => totals.own_costs())
  }

  claim if succeeds {
    every at, totals in result {
      totals.brought == @beyond_opening_reserve(all_pools[at].id)
        and identical(totals.leaf, all_totals[at].leaf)
    }
  }

  var counted = List<Totals>()
  for at, totals in all_totals {
    id = all_pools[at].id
    brought = @beyond_opening_reserve(id)
    costs =
      Shillings.of(totals.own_costs() - min(brought, 0)) else fail Refusal.too_large(:pool, id)
    counted.push(Totals { ..totals, costs, brought })
  }

  counted
}
