// Pays every grower's final share in one run, which is step 7 of README.md.
part of books

type Shares = Map<Text, Int>  // by grower

// Makes a payslip for each grower who has leaf or a balance, in order of name. It's refused if any
// final share has been paid already. As for a revision, `id` has to be new.
pub fn Book.pay_final_shares(edit self, id: Str) -> List<Payslip> fails Refusal {
  claim fails == ((old @event_ids).has(id) or old @is_closed or old @has_paid_shares)
  claim if fails { identical(self, old self) } else { @has_paid_shares and @event_ids.has(id) }
  claim identical(@records, old @records) and identical(@current, old @current)

  // Nobody is left out or paid twice.
  claim if succeeds {
    every grower: Text {
      result.any(slip => slip.grower == grower) == (old self).is_in_run(grower)
    }
  }

  claim if succeeds {
    every at in 1..result.size { result[at - 1].grower < result[at].grower }
  }

  claim if succeeds {
    every slip in result {
      slip.advance == 0
        and slip.final_share == season_share(@current, slip.grower)
        and slip.paid == slip.final_share + slip.adjustment
    }
  }

  // No adjustment counts twice. A balance holds all that revisions did to a grower's payout, so
  // they're due just that and the share that was declared.
  claim if succeeds {
    every slip in result {
      slip.paid + slip.carried
        == season_share(@declared, slip.grower) + (old @accounts).balance_of(slip.grower)
    }
  }

  // Earlier payments change nothing that a grower gets in all, unless they've had more already.
  claim if succeeds {
    every slip in result {
      (old self).paid_early(slip.grower) + slip.paid
        == max((old self).due_by_run(slip.grower), (old self).paid_early(slip.grower))
    }
  }

  // The book keeps just what the payslips show as carried.
  claim if succeeds {
    every slip in result { @accounts.balance_of(slip.grower) == slip.carried }
  }

  claim every grower: Text {
    (old self).is_in_run(grower) or @accounts.balance_of(grower) == 0
  }

  if @event_ids.has(id) { fail :repeated(:event, id) }
  if @is_closed { fail :closed }
  if @has_paid_shares { fail :shares_paid }

  (declared, shares) = (shares_by_grower(@declared), shares_by_grower(@current))
  growers = growers_in_run(declared, shares, @accounts)

  // What revisions did to the shares was also posted to the balances, and mustn't count twice.
  @accounts.credit_all(share_cuts(declared, shares))

  payments = growers.map(grower => Payment { grower, final_share: shares.get(grower) else 0 })
  @event_ids.add(id)
  @has_paid_shares = true
  pay_shares(edit @accounts, payments, @policy.recover_percent)
}

// The final share of each grower who has leaf, added up over the pools.
fn shares_by_grower(settlements: [Settlement]) -> Shares {
  claim every grower: Text { result.has(grower) == has_leaf(settlements, grower) }
  claim every grower: Text {
    (result.get(grower) else 0) == season_share(settlements, grower)
  }

  var shares = Shares()
  for pool in settlements {
    for grower, kg in pool.totals.leaf {
      if kg == 0 { continue }
      shares.get_or_insert(grower, 0) += pool.payout_to(grower) - pool.advance_to(grower)
    }
  }

  shares
}

// Those who have leaf, those who have a balance, and those who lost a declared share with all of
// their leaf. The last may have a balance of 0 now, but won't once the run credits that cut.
fn growers_in_run(declared: Shares, shares: Shares, ledger: Accounts) -> List<Text> {
  claim every grower: Text {
    result.has(grower)
      == (shares.has(grower)
        or ledger.balance_of(grower) != 0
        or (declared.get(grower) else 0) != 0)
  }

  claim every at in 1..result.size { result[at - 1] < result[at] }
  claim result.all_distinct(grower => grower)

  struck_out = declared.filter((grower, share) => share != 0 and not shares.has(grower))
  sorted_unique(shares.keys() + ledger.carried().keys() + struck_out.keys())
}

fn sorted_unique(growers: [Text]) -> List<Text> {
  claim every grower: Text { result.has(grower) == growers.has(grower) }
  claim every at in 1..result.size { result[at - 1] < result[at] }
  claim result.all_distinct(grower => grower)

  var names = growers.sorted()
  names.dedup()
  names
}

// How far each grower's share has fallen since it was declared. A rise is negative.
fn share_cuts(take declared: Shares, shares: Shares) -> Shares {
  claim every grower: Text {
    (result.get(grower) else 0) == ((old declared).get(grower) else 0) - (shares.get(grower) else 0)
  }

  for grower, share in shares { declared.get_or_insert(grower, 0) -= share }
  declared
}

// Pays each grower what they'd get if no payment had been made yet, less what earlier payments
// added. That comes off in full, since the policy only limits how fast a debt is recovered.
fn pay_shares(edit ledger: Accounts, shares: [Payment], recover_percent: Percent) -> List<Payslip> {
  proved require shares.all_distinct(share => share.grower)
  claim result.size == shares.size
  claim every at, slip in result { slip.makes(shares[at]) }
  claim every slip in result { pays_rest(slip, old ledger, recover_percent) }
  claim every slip in result { slip.carried == ledger.balance_of(slip.grower) }
  claim every grower: Text {
    shares.any(share => share.grower == grower)
      or ledger.balance_of(grower) == (old ledger).balance_of(grower)
  }

  var payslips = List<Payslip>()
  for at, share in shares {
    invariant every later in shares[at..] {
      ledger.balance_of(later.grower) == (old ledger).balance_of(later.grower)
    }

    paid_early = ledger.typed_adjustments_of(share.grower)
    balance_if_unpaid = ledger.balance_of(share.grower) + paid_early
    still_due = adjustment_for(balance_if_unpaid, share, recover_percent) - paid_early

    // At most the whole share is held back, so nobody is paid less than 0.
    payslips.push(ledger.issue_payslip(share, max(still_due, -share.final_share)))
  }

  payslips
}

pub spec fn has_leaf(settlements: [Settlement], grower: Str) -> Bool {
  settlements.any(pool => pool.kg_of(grower) > 0)
}

// A grower's payout less their advance, over all pools.
pub spec fn season_share(settlements: [Settlement], grower: Str) -> Int {
  settlements.sum(pool => pool_share(pool, grower))
}

spec fn pool_share(pool: Settlement, grower: Str) -> Int {
  payout(pool, grower) - earned(pool.kg_of(grower).units, pool.pool.advance_rate.units)
}

// A grower who lost all their leaf has a balance once their declared share is taken out of it.
spec fn Book.is_in_run(self, grower: Str) -> Bool {
  has_leaf(@current, grower)
    or @accounts.balance_of(grower) != 0
    or season_share(@declared, grower) != 0
}

// What payments have taken out of a grower's balance, in a book that's still open.
spec fn Book.paid_early(self, grower: Str) -> Int {
  posted_to(grower, @brought, @declared, @current) - @accounts.balance_of(grower)
}

// What the run would pay a grower if this book had made no payment.
spec fn Book.due_by_run(self, grower: Str) -> Int {
  share = season_share(@current, grower)
  most_held = share * @policy.recover_percent.units / 10_000
  posted = posted_to(grower, @brought, @declared, @current)
  max(season_share(@declared, grower) + posted, share - most_held)
}

// Whether a payslip pays the rest of what a first payment would have, and carries what's left.
spec fn pays_rest(slip: Payslip, before: Accounts, recover_percent: Percent) -> Bool {
  (balance, added) = (before.balance_of(slip.grower), before.typed_adjustments_of(slip.grower))
  most_held = slip.final_share * recover_percent.units / 10_000
  slip.adjustment + slip.carried == balance
    and slip.final_share + slip.adjustment
      == max(slip.final_share + max(balance + added, -most_held) - added, 0)
}
