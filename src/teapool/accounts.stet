// Carries each grower's adjustments into their next payments. A typed payment is one whose amounts
// the cooperative gives, and the other way to pay is the run in final_shares.stet.
import ./amounts { Percent, Shillings, percent_of }
import ./adjustments { Adjustment, total_for }
import ./season { Balances, GrowerName, Handover }

// What a grower is about to be paid, before this season's adjustments.
pub data Payment { grower: GrowerName, advance: Shillings = 0, final_share: Shillings = 0 }

pub data Payslip {
  grower: Text,
  advance: Shillings,
  final_share: Shillings,
  adjustment: Int,  // added to this payment, or held back from it if it's negative
  paid: Int,
  carried: Int,  // left for later payments
}

// Whether a payslip makes this payment, with its adjustment.
pub spec fn Payslip.makes(self, payment: Payment) -> Bool {
  (@grower, @advance, @final_share) == (payment.grower, payment.advance, payment.final_share)
    and @paid == @advance + @final_share + @adjustment
}

// Whether it also adds all of any credit, or holds back as much of a debt as it may and no more.
pub spec fn Payslip.follows_policy(self, payment: Payment, recover_percent: Percent) -> Bool {
  most_held = @final_share * recover_percent.units / 10_000
  @makes(payment)
    and -@adjustment <= most_held
    and (@carried == 0 or (@carried < 0 and -@adjustment == most_held))
}

pub type Accounts {
  // A balance is positive if the cooperative owes the grower, and negative if the grower owes it.
  pub readonly balances: Map<Text, Int>,
  // The sum of the adjustments on each grower's typed payments.
  pub readonly typed_adjustments: Map<Text, Int>,
}

internal fn Accounts.new() -> Accounts { Accounts { balances: Map(), typed_adjustments: Map() } }

pub fn Accounts.balance_of(self, grower: Str) -> Int { @balances.get(grower) else 0 }

internal fn Accounts.typed_adjustments_of(self, grower: Str) -> Int {
  @typed_adjustments.get(grower) else 0
}

// Each balance that isn't 0, in order of name.
pub fn Accounts.carried(self) -> Balances {
  claim every grower: Text { (result.get(grower) else 0) == @balance_of(grower) }
  claim every _, balance in result { balance != 0 }

  var names = @balances.keys()
  names.retain(name => @balance_of(name) != 0)

  // With these as its keys, the result is known to be Balances without another pass over it.
  var growers = names.map(name => GrowerName.of(name) else panic("names are checked on input"))
  growers.sort()
  Map.of(growers, grower => (grower, @balance_of(grower)))
}

pub spec fn adjustments_on(payslips: [Payslip], grower: Str) -> Int {
  payslips.sum(slip => if slip.grower == grower { slip.adjustment } else { 0 })
}

// Whether each payslip shows as carried just what's then left of its grower's balance.
pub spec fn carry_from(payslips: [Payslip], opening: Accounts) -> Bool {
  every at, slip in payslips {
    slip.adjustment + slip.carried
      == opening.balance_of(slip.grower) - adjustments_on(payslips[..at], slip.grower)
  }
}

internal fn Accounts.post(edit self, entries: [Adjustment]) {
  claim every grower: Text {
    @balance_of(grower) == (old self).balance_of(grower) + total_for(entries, grower)
  }

  for entry in entries { @balances.get_or_insert(entry.grower, 0) += entry.amount }
}

internal fn Accounts.bring_in(edit self, handover: Handover) {
  claim every grower: Text {
    @balance_of(grower) == (old self).balance_of(grower) + handover.for_grower(grower)
  }

  @credit_all(handover.balances)
}

// A negative amount is a charge.
internal fn Accounts.credit_all(edit self, amounts: Map<Text, Int>) {
  claim every grower: Text {
    @balance_of(grower) == (old self).balance_of(grower) + (amounts.get(grower) else 0)
  }

  for grower, amount in amounts { @balances.get_or_insert(grower, 0) += amount }
}

internal fn Accounts.pay_typed(
  edit self,
  payments: [Payment],
  recover_percent: Percent,
) -> List<Payslip> {
  // What leaves a balance is on a payslip, and no advance is cut.
  claim every grower: Text {
    @balance_of(grower) + adjustments_on(result, grower) == (old self).balance_of(grower)
  }

  claim every grower: Text {
    @typed_adjustments_of(grower)
      == (old self).typed_adjustments_of(grower) + adjustments_on(result, grower)
  }

  claim result.size == payments.size
  claim every at, slip in result {
    slip.paid >= payments[at].advance and slip.follows_policy(payments[at], recover_percent)
  }

  claim carry_from(result, old self)

  var payslips = List<Payslip>()
  for payment in payments { payslips.push(@pay_one_typed(payment, recover_percent)) }
  payslips
}

fn Accounts.pay_one_typed(edit self, payment: Payment, recover_percent: Percent) -> Payslip {
  spec owed = (old self).balance_of(payment.grower)

  // A credit is paid at once. No more is held back than the debt, or than the policy allows.
  claim if owed >= 0 { result.adjustment == owed } else { owed <= result.adjustment <= 0 }
  claim -result.adjustment * 10_000 <= payment.final_share * recover_percent.units

  adjustment = adjustment_for(@balance_of(payment.grower), payment, recover_percent)
  if adjustment != 0 {
    @typed_adjustments.get_or_insert(payment.grower, 0) += adjustment
  }

  @issue_payslip(payment, adjustment)
}

// All of a credit, or as much of a debt as may be held back from this payment.
internal fn adjustment_for(balance: Int, payment: Payment, recover_percent: Percent) -> Int {
  max(balance, -percent_of(payment.final_share, recover_percent))
}

// Moves the adjustment from the grower's balance to their payslip.
internal fn Accounts.issue_payslip(edit self, payment: Payment, adjustment: Int) -> Payslip {
  Payment { grower, advance, final_share } = payment
  carried = @balance_of(grower) - adjustment
  @balances[grower] = carried
  Payslip {
    grower,
    advance,
    final_share,
    adjustment,
    paid: advance + final_share + adjustment,
    carried,
  }
}
