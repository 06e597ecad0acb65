// Revises a book when its records change.
part of books

// Makes the changes in order, settles the pools that they affect, and posts the adjustments to the
// growers' accounts. `id` has to be new, so that a revision that's sent twice isn't made twice.
pub fn Book.revise(edit self, id: Str, changes: [Change]) -> Revision fails Refusal {
  claim if fails { identical(self, old self) }
  claim if succeeds { not (old @event_ids).has(id) and @event_ids.has(id) }
  claim if succeeds {
    identical(result.pools.map(pool => pool.before), old @current)
      and identical(result.pools.map(pool => pool.after), @current)
  }

  // A grower's balance moves by just what their payout does.
  claim every grower: Text {
    @accounts.balance_of(grower) - (old @accounts).balance_of(grower)
      == season_payout(@current, grower) - season_payout(old @current, grower)
  }

  // Corrections to leaf leave every pool's income and costs alone.
  claim if succeeds and changes.all(change => change.is_about_leaf()) {
    every pool in result.pools { pool.has_same_money() }
  }

  // A revision that only removes weight costs a grower no more than that weight earned.
  claim if succeeds and changes.all(change => change.only_removes_weight(old @records.deliveries)) {
    every grower: Text {
      (old @accounts).balance_of(grower) - @accounts.balance_of(grower)
        <= result.pools.sum(pool => removed_earnings(pool.before, pool.after, grower))
    }
  }

  // Nor does any that leaves each pool no less money and no more leaf, whoever gets the weight.
  claim if succeeds and result.pools.all(pool => is_no_worse_off(pool.before, pool.after)) {
    every grower: Text {
      (old @accounts).balance_of(grower) - @accounts.balance_of(grower)
        <= result.pools.sum(pool => removed_earnings(pool.before, pool.after, grower))
    }
  }

  if @event_ids.has(id) { fail :repeated(:event, id) }

  var corrected = copy @records
  traces = apply_all(edit corrected, changes)
  revised = @reopen_all(totals_with(@brought, corrected))
  paid_tea.check(corrected, @declared_tea)

  spec is_removal = changes.all(change => change.only_removes_weight(@records.deliveries))
  prove if changes.all(change => change.is_about_leaf()) {
    every pool in revised { pool.has_same_money() }
  }

  prove if is_removal { changes.all(change => change.is_about_leaf()) }
  prove every at, pool in revised { pool.before.pool.id == corrected.pools.values()[at].id }
  prove every pool in revised {
    if is_removal { is_no_worse_off(pool.before, pool.after) }
  } by {
    tracing.lighter_records_give_less_leaf(
      pool.after.totals.leaf, corrected, pool.before.totals.leaf, @records, pool.before.pool.id,
    )
    weighing.less_leaf_weighs_less(pool.after.totals.leaf, pool.before.totals.leaf)
  }

  proof limits_add_up(revised)

  // Nothing is refused from here on.
  post_all(revised, edit @current, edit @accounts)
  @records = corrected
  @event_ids.add(id)
  Revision { traces, pools: revised }
}

fn apply_all(edit corrected: Records, changes: [Change]) -> List<Trace> {
  spec first = old corrected.deliveries

  claim if succeeds { keeps_ids(first, corrected.deliveries) }
  claim identical(corrected.pools, old corrected.pools)
    and identical(corrected.batches, old corrected.batches)
  claim if changes.all(change => change.is_about_leaf()) {
    identical(corrected.sales, old corrected.sales)
      and identical(corrected.costs, old corrected.costs)
  }

  claim if succeeds and changes.all(change => change.only_removes_weight(first)) {
    are_no_heavier(corrected.deliveries, first)
  }

  var traces = List<Trace>()
  for change in changes {
    spec was = corrected.deliveries
    traces.push(Trace { change, pools: corrected.apply(change) })
    proof records.removal_makes_none_heavier(change, first, was, corrected.deliveries)
  }

  traces
}
