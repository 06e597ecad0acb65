// What's paid and what's carried after each payment, when a quarter of a share may be held back.
fn paying(ann_balance: Int, payments: [Payment]) -> List<(Int, Int)> {
  var accounts = Accounts.new()
  accounts.balances["ann"] = ann_balance
  accounts.pay_typed(payments, 25).map(slip => (slip.paid, slip.carried))
}

const monthly = Payment { grower: "ann", advance: 1000 }
const yearly = Payment { grower: "ann", advance: 1000, final_share: 2003 }

test "a credit goes out with the next payment, once" {
  expect paying(700, [monthly, monthly]) == [(1700, 0), (1000, 0)]
}

test "a debt waits for final shares, and takes only its part of each" {
  expect paying(-700, [monthly, yearly, yearly, yearly])
    == [(1000, -700), (2503, -200), (2803, 0), (3003, 0)]
}

test "a grower with no adjustment is paid as usual" {
  expect paying(-700, [Payment { ..yearly, grower: "newcomer" }]) == [(3003, 0)]
}
