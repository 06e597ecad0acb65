// The two steps by which a revision or a later handover reaches the pools and the growers. The
// first may refuse but changes nothing, and the second can't refuse.
part of books

// Settles each pool on its new totals, and checks that the book can hold the outcome.
fn Book.reopen_all(self, all_totals: [Totals]) -> List<PoolRevision> fails Refusal {
  require all_totals.size == @current.size
  claim if succeeds { identical(result.map(pool => pool.before), @current) }
  claim if succeeds {
    result.map(pool => pool.after).sum(each => each.totals.income)
        == all_totals.sum(totals => totals.income)
      and result.map(pool => pool.after).sum(each => each.totals.own_costs())
        == all_totals.sum(totals => totals.own_costs())
  }

  claim if succeeds {
    result.map(pool => pool.after).map(each => each.totals.income)
        == all_totals.map(totals => totals.income)
      and result.map(pool => pool.after).map(each => each.totals.own_costs())
        == all_totals.map(totals => totals.own_costs())
  }

  claim if succeeds {
    every at, pool in result { keeps_policy(pool.after, @declared[at], @policy) }
  }

  claim if succeeds {
    every at, pool in result { pool.after.totals == all_totals[at] }
  }

  claim if succeeds {
    every at, pool in result {
      pool.after.stands_as(pool.before) or pays_full_rise(pool.after, @declared[at], @policy)
    }
  }

  var revised = List<PoolRevision>()
  for at, totals in all_totals {
    revised.push(reopen(@declared[at], @current[at], @policy, totals))
  }

  check_payouts(revised.map(pool => (pool.after.pool.id, pool.after.payouts)))
  revised
}

// Makes the reopened pools the current ones, and posts their adjustments to the growers' accounts.
fn post_all(revised: [PoolRevision], edit current: List<Settlement>, edit ledger: Accounts) {
  claim identical(current, revised.map(pool => pool.after))
  claim every grower: Text {
    ledger.balance_of(grower) - (old ledger).balance_of(grower) == payout_change(revised, grower)
  }

  current = revised.map(pool => pool.after)
  for pool in revised { ledger.post(pool.adjustments) }
}
