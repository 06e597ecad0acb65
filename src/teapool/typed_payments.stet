// Makes payments whose amounts the cooperative gives.
part of books

// Settles as much of each grower's balance as their payment allows, and carries the rest. As for a
// revision, `id` has to be new.
pub fn Book.pay(edit self, id: Str, payments: [Payment]) -> List<Payslip> fails Refusal {
  claim fails == ((old @event_ids).has(id) or old @is_closed)
  claim if succeeds { @event_ids.has(id) }
  claim identical(@records, old @records) and identical(@current, old @current)
  claim if succeeds {
    result.size == payments.size and every at, slip in result { slip.paid >= payments[at].advance }
  }

  claim if succeeds {
    every at, slip in result { slip.follows_policy(payments[at], @policy.recover_percent) }
  }

  claim if succeeds {
    @has_paid_shares == (old @has_paid_shares or payments.any(payment => payment.final_share > 0))
  }

  claim if succeeds { carry_from(result, old @accounts) }
  claim if fails { identical(self, old self) }
  claim if succeeds {
    every grower: Text {
      @accounts.balance_of(grower) + adjustments_on(result, grower)
        == (old @accounts).balance_of(grower)
    }
  }

  if @event_ids.has(id) { fail :repeated(:event, id) }
  if @is_closed { fail :closed }

  @event_ids.add(id)
  if payments.any(payment => payment.final_share > 0) { @has_paid_shares = true }
  @accounts.pay_typed(payments, @policy.recover_percent)
}
