// Opens a book, by declaring its season's payout.
part of books

pub fn Book.declare(given: Season) -> Book fails Refusal {
  claim if succeeds { result.records.are_those_of(given) }
  claim if succeeds {
    result.policy == given.policy and identical(result.current, result.declared)
  }

  claim if succeeds {
    every batch: Text {
      (result.declared_tea.get(batch) else 0) == paid_from(given.sales, batch)
    }
  }

  claim if succeeds and given.brought_forward is none {
    result.accounts.balances.is_empty() and result.event_ids.is_empty()
  }

  // Growers start with the balances that were handed over. A pool's amount is its opening reserve,
  // or a cost if it's negative.
  claim if succeeds and given.brought_forward is some(opening) {
    result.event_ids.has(opening.id)
      and names_only(result.records.pools, opening)
      and every grower: Text {
        result.accounts.balance_of(grower) == opening.for_grower(grower)
      }
  }

  claim if succeeds {
    every at, first in result.declared {
      opens_with(first, given.pools[at], opening_amount(given.brought_forward, first.pool.id))
    }
  }

  claim if succeeds { not result.is_closed and result.handed_over.is_empty() }
  claim if succeeds { not result.has_paid_shares }

  records = Records.new(given)
  brought = Brought.new(given.brought_forward, records.pools)
  prove every pool in given.pools {
    brought.opens(pool.id, pool.reserve, opening_amount(given.brought_forward, pool.id))
  }

  opened = given.pools.map(pool => brought.with_opening_reserve(pool))
  declared = declare_all(opened, given.policy, totals_with(brought, records))
  prove every at, first in declared {
    opens_with(first, given.pools[at], opening_amount(given.brought_forward, first.pool.id))
  }

  check_payouts(declared.map(first => (first.pool.id, first.payouts)))
  declared_tea = paid_tea.by_batch(records)
  var book = Book {
    policy: given.policy,
    records,
    brought,
    declared,
    current: declared,
    declared_tea,
  }

  if given.brought_forward is some(opening) {
    book.accounts.bring_in(opening)
    book.event_ids.add(opening.id)
  }

  prove every grower: Text {
    book.accounts.balance_of(grower) == book.brought.for_grower(grower)
  }

  book
}

fn declare_all(opened: [Pool], policy: Policy, all_totals: [Totals]) -> List<Settlement>
    fails Refusal {
  require opened.size == all_totals.size
  claim if succeeds { identical(result.map(first => first.totals), all_totals) }
  claim if succeeds {
    every at, first in result {
      first.pool == opened[at]
        and has_due_rate(first, policy)
        and keeps_policy(first, first, policy)
    }
  }

  var declared = List<Settlement>()
  for at, totals in all_totals {
    settlement = pools.declare(opened[at], policy, totals) catch problem {
      fail :unsettled(opened[at].id, problem)
    }

    declared.push(settlement)
  }

  declared
}

spec fn opens_with(first: Settlement, given: Pool, amount: Int) -> Bool {
  Pool { ..first.pool, reserve: given.reserve } == given
    and first.pool.reserve == given.reserve + max(amount, 0)
    and first.totals.brought == min(amount, 0)
}
