// Closes a season's book, and brings what it hands over into another.
part of books

// Hands over the growers' balances, which leave the book, and each pool's reserve or deficit. A
// later close hands over only what has changed since. As for a revision, `id` has to be new.
pub fn Book.close(edit self, id: Str) -> Handover fails Refusal {
  claim fails == (old @event_ids).has(id) and @event_ids.has(id)
  claim if fails { identical(self, old self) }
  claim identical(@records, old @records) and identical(@current, old @current)
  claim if succeeds { @is_closed and result.id == id }
  claim if succeeds { result.pools.keys() == @records.pools.keys() }

  // Each balance moves, whole, from the book to the handover.
  claim if succeeds {
    every grower: Text {
      result.for_grower(grower) == (old @accounts).balance_of(grower)
        and @accounts.balance_of(grower) == 0
    }
  }

  // However many closes there have been, together they hand over just what each pool now leaves.
  claim if succeeds {
    every now in @current {
      @handed_for(now.pool.id) == (old self).handed_for(now.pool.id) + result.for_pool(now.pool.id)
        and @handed_for(now.pool.id) == now.standing()
    }
  }

  if @event_ids.has(id) { fail :repeated(:event, id) }

  handover = Handover { id, pools: @standings_less(@handed_over), balances: @accounts.carried() }
  @handed_over = @standings_less(Map())
  @accounts = Accounts.new()
  @is_closed = true
  @event_ids.add(id)
  handover
}

// What each pool leaves, beyond its amount in `counted`.
fn Book.standings_less(self, counted: Map<Text, Int>) -> Map<Text, Int> {
  claim result.keys() == @records.pools.keys()
  claim every now in @current {
    (result.get(now.pool.id) else 0) == now.standing() - (counted.get(now.pool.id) else 0)
  }

  prove every at, now in @current { now.pool.id == @records.pools.keys()[at] }
  var amounts = Map<Text, Int>()
  for at, now in @current {
    invariant amounts.keys() == @records.pools.keys()[..at]
    invariant every done in @current[..at] {
      (amounts.get(done.pool.id) else 0) == done.standing() - (counted.get(done.pool.id) else 0)
    }

    amounts[now.pool.id] = now.standing() - (counted.get(now.pool.id) else 0)
  }

  amounts
}

spec fn Book.handed_for(self, pool: Str) -> Int { @handed_over.get(pool) else 0 }

// Takes in a handover that an earlier season made after this one was declared. The revision has no
// traces, and its adjustments leave out the balances that were handed over.
pub fn Book.bring_forward(edit self, handover: Handover) -> Revision fails Refusal {
  claim if fails { identical(self, old self) }
  claim if succeeds {
    not (old @event_ids).has(handover.id) and @event_ids.has(handover.id)
  }

  claim identical(@records, old @records)
  claim if succeeds {
    identical(result.pools.map(pool => pool.before), old @current)
      and identical(result.pools.map(pool => pool.after), @current)
  }

  // A grower's balance moves by just what was handed over, and the change in their payout.
  claim if succeeds {
    every grower: Text {
      @accounts.balance_of(grower) - (old @accounts).balance_of(grower)
        == handover.for_grower(grower)
          + season_payout(@current, grower)
          - season_payout(old @current, grower)
    }
  }

  // Each pool takes in just its amount, and no amount is left without a pool.
  claim if succeeds {
    every pool in result.pools {
      pool.after.totals.brought
          == pool.before.totals.brought + handover.for_pool(pool.before.pool.id)
        and pool.after.standing() + pool.after.payouts
          == pool.before.standing() + pool.before.payouts + handover.for_pool(pool.before.pool.id)
    }
  }

  claim if succeeds { names_only(@records.pools, handover) }

  // What only goes into a reserve, or comes back out of it, changes no rate.
  claim if succeeds {
    every pool in result.pools {
      if pool.before.totals.brought >= 0 and pool.after.totals.brought >= 0 {
        pool.after.rate == pool.before.rate
      }
    }
  }

  if @event_ids.has(handover.id) { fail :repeated(:event, handover.id) }

  var brought = copy @brought
  brought.add(handover, @records.pools)
  revised = @reopen_all(@current_totals_with(brought))

  prove every at, pool in revised { pool.after.pool.id == @records.pools.values()[at].id }
  prove every pool in revised {
    is_leaf_of(pool.after.totals.leaf, pool.after.pool.id, @records)
  }

  prove every pool in revised { pool.after.totals.weight() == pool.before.totals.weight() } by {
    weighing.less_leaf_weighs_less(pool.after.totals.leaf, pool.before.totals.leaf)
    weighing.less_leaf_weighs_less(pool.before.totals.leaf, pool.after.totals.leaf)
  }

  // Nothing is refused from here on.
  @accounts.bring_in(handover)
  post_all(revised, edit @current, edit @accounts)
  @brought = brought
  @event_ids.add(handover.id)
  Revision { traces: [], pools: revised }
}

// The records haven't changed, so there's no need to go through them again.
fn Book.current_totals_with(self, brought: Brought) -> List<Totals> {
  claim if succeeds {
    result.sum(totals => totals.income) == @current.sum(each => each.totals.income)
      and result.sum(totals => totals.own_costs()) == @current.sum(each => each.totals.own_costs())
  }

  claim if succeeds {
    every at, totals in result {
      is_leaf_of(totals.leaf, @records.pools.values()[at].id, @records)
    }
  }

  brought.count_in(@records.pools.values(), @current.map(now => now.totals))
}
