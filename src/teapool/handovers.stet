// Closes a season's book, and hands what it leaves over to the next.
part of books

// Hands over the growers' balances, which leave the book, and each pool's reserve or deficit. A
// later close hands over only what has changed since. As for a revision, `id` has to be new.
pub fn Book.close(edit self, id: Str) -> Handover fails Refusal {
  claim fails == (old @event_ids).has(id) and @event_ids.has(id)
  claim if fails { identical(self, old self) }
  claim identical(@records, old @records) and identical(@current, old @current)
  claim if succeeds { @is_closed and result.id == id }
  claim if succeeds { result.pools.keys() == @records.pools.keys() }

  // Each balance moves, whole, from the book to the handover.
  claim if succeeds {
    every grower: Text {
      result.for_grower(grower) == (old @accounts).balance_of(grower)
        and @accounts.balance_of(grower) == 0
    }
  }

  // However many closes there have been, together they hand over just what each pool now leaves.
  claim if succeeds {
    every now in @current {
      @handed_for(now.pool.id) == (old self).handed_for(now.pool.id) + result.for_pool(now.pool.id)
        and @handed_for(now.pool.id) == now.standing()
    }
  }

  if @event_ids.has(id) { fail :repeated(:event, id) }

  handover = Handover {
    id,
    pools: Map.of(@current, now => (now.pool.id, now.standing() - @handed_for(now.pool.id))),
    balances: @accounts.carried(),
  }

  @handed_over = Map.of(@current, now => (now.pool.id, now.standing()))
  @accounts = Accounts.new()
  @is_closed = true
  @event_ids.add(id)
  handover
}

fn Book.handed_for(self, pool: Str) -> Int { @handed_over.get(pool) else 0 }
