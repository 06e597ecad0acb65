// What a revision returns: each pool before and after it, and the growers' adjustments.
import ./adjustments { Adjustment, payout, removed_earnings, season_payout, total_for }
import ./pools { Settlement, Totals, is_no_worse_off, keeps_policy }
import ./records { Change }
import ./refusals { Refusal }
import ./season { Policy }
import ./weighing

pub data Revision {
  traces: List<Trace>,        // one for each change
  pools: List<PoolRevision>,  // one for each pool, affected or not
}

pub data Trace { change: Change, pools: List<Text> }

pub type PoolRevision {
  pub readonly before: Settlement,
  pub readonly after: Settlement,
  pub readonly adjustments: List<Adjustment>,
}
  // A pool whose totals stand keeps its rate and its reserve.
  claim if @after.totals == @before.totals { identical(@after, @before) }
  // Its adjustments come to just the change in each grower's payout.
  claim every grower: Text {
    total_for(@adjustments, grower) == payout(@after, grower) - payout(@before, grower)
  }
  // What's shown as the charge for removed weight is just what that weight earned.
  claim every each in @adjustments {
    if @after.kg_of(each.grower) <= @before.kg_of(each.grower) {
      -each.for_weight == removed_earnings(@before, @after, each.grower)
    }
  }
  // The same money and the same total weight keep the same rate, whoever has the leaf.
  claim if @after.totals.has_same_sums(@before.totals) { @after.rate == @before.rate }
  // Only less money or more leaf cuts the rate. Otherwise weight that's taken from a grower costs
  // them no more than it earned, whoever it goes to.
  claim if is_no_worse_off(@before, @after) and @after.totals.weight() > 0 {
    @after.rate >= @before.rate
  }
  claim if is_no_worse_off(@before, @after) {
    every grower: Text {
      -total_for(@adjustments, grower) <= removed_earnings(@before, @after, grower)
    }
  }

pub fn PoolRevision.is_affected(self) -> Bool { @after.totals != @before.totals }

pub spec fn PoolRevision.has_same_money(self) -> Bool {
  @after.totals.income == @before.totals.income and @after.totals.costs == @before.totals.costs
}

// Each grower's adjustment, added up over the pools.
pub fn Revision.by_grower(self) -> Map<Text, Int> {
  claim every grower: Text { (result.get(grower) else 0) == payout_change(@pools, grower) }

  var amounts = Map<Text, Int>()
  for done, pool in @pools {
    invariant every grower: Text {
      (amounts.get(grower) else 0) == payout_change(@pools[..done], grower)
    }

    for at, entry in pool.adjustments {
      invariant every grower: Text {
        (amounts.get(grower) else 0)
          == payout_change(@pools[..done], grower) + total_for(pool.adjustments[..at], grower)
      }

      amounts.get_or_insert(entry.grower, 0) += entry.amount
    }
  }

  amounts
}

// Settles one pool on new totals, and works out what that means for its growers.
internal fn reopen(
  declared: Settlement,
  before: Settlement,
  policy: Policy,
  totals: Totals,
) -> PoolRevision fails Refusal {
  proved require keeps_policy(before, declared, policy)
  claim if succeeds and not totals.has_same_sums(before.totals) {
    result.after.rate == pools.revised_rate(declared, policy, totals)
  }

  if totals == before.totals {
    // Equal maps may list their growers in another order.
    proof weighing.less_leaf_weighs_less(totals.leaf, before.totals.leaf)
    proof weighing.less_leaf_weighs_less(before.totals.leaf, totals.leaf)
    return PoolRevision { before, after: before, adjustments: [] }
  }

  after = {
    if totals.has_same_sums(before.totals) {
      pools.keep_rate(before, totals)
    } else {
      pools.revise(declared, policy, totals)
    }
  } catch problem {
    fail :unsettled(before.pool.id, problem)
  }

  proof pools.less_leaf_keeps_rate(declared, policy, before, after)
  PoolRevision { before, after, adjustments: adjustments.between(before, after) }
}

pub spec fn payout_change(revised: [PoolRevision], grower: Str) -> Int {
  claim result
    == season_payout(revised.map(pool => pool.after), grower)
      - season_payout(revised.map(pool => pool.before), grower)

  revised.sum(pool => payout(pool.after, grower) - payout(pool.before, grower))
}

pub proof fn limits_add_up(revised: [PoolRevision]) {
  claim if every pool in revised { is_no_worse_off(pool.before, pool.after) } {
    every grower: Text {
      -payout_change(revised, grower)
        <= revised.sum(pool => removed_earnings(pool.before, pool.after, grower))
    }
  }
}
