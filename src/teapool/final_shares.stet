// Pays every grower's final share in one run.
part of books

// Makes a payslip for each grower who has leaf or a balance, in order of name. It's refused if any
// final share has been paid already. As for a revision, `id` has to be new.
pub fn Book.pay_final_shares(edit self, id: Str) -> List<Payslip> fails Refusal {
  if @event_ids.has(id) { fail :repeated(:event, id) }
  if @is_closed { fail :closed }
  if @has_paid_shares { fail :shares_paid }

  shares = shares_by_grower(@current)
  had_balances = @accounts.carried().keys()

  // What revisions did to these shares was also posted to the balances, and mustn't count twice.
  @accounts.deduct_share_changes(shares_by_grower(@declared), shares)

  growers = Set.of(shares.keys() + had_balances + @accounts.carried().keys()).keys().sorted()
  payments = growers.map(grower => Payment { grower, final_share: shares.get(grower) else 0 })
  @event_ids.add(id)
  @has_paid_shares = true
  @accounts.pay_all(payments, @policy.recover_percent)
}

// The final share of each grower who has leaf, added up over the pools.
fn shares_by_grower(settlements: [Settlement]) -> Map<Text, Int> {
  var shares = Map<Text, Int>()
  for pool in settlements {
    for grower, kg in pool.totals.leaf {
      if kg == 0 { continue }
      shares.get_or_insert(grower, 0) += pool.payout_to(grower) - pool.advance_to(grower)
    }
  }

  shares
}
