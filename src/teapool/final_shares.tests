import ./amounts { Shillings }
import ./records { DeliveryCorrection }
import ./samples { default_by, handover, late_delivery, reweigh, sample_season, sample_with }
import ./season { MadeKg, Sale }

// Each payslip's final share, adjustment, amount paid and amount carried.
fn Book.run_shares(edit self) -> List<Text> {
  pools_before = copy @current
  payslips = @pay_final_shares("F1")
  expect payslips.all(slip => slip.advance == 0)
  expect @current == pools_before
  payslips.map(
    slip => "{slip.grower}: {slip.final_share} + {slip.adjustment} = {slip.paid}, {slip.carried}"
  )
}

fn shares_as_declared(given: Season) -> List<Text> {
  var book = Book.declare(given)
  book.run_shares()
}

const example_payslips: List<Text> = [
  "achieng: 17400 + 0 = 17400, 0",
  "baraka: 24392 + 0 = 24392, 0",
  "chebet: 19208 + 0 = 19208, 0",
]

fn opening_with(balances: [(Text, Int)]) -> Season {
  Season { ..sample_season(), brought_forward: handover("2026", [], balances) }
}

test "each grower gets one payslip over all pools, in order of name" {
  var given = sample_season()
  if each(false, true) { given.deliveries.reverse() }
  expect shares_as_declared(given) == example_payslips
}

test "last season's debts are held back from the final shares" {
  opening =
    handover("2026", [("fine", 6000), ("standard", 9016)], [("achieng", -2100), ("baraka", -4569)])

  var given = Season { ..sample_season(), brought_forward: opening }
  for edit pool in given.pools { pool.reserve = 0 }
  expect shares_as_declared(given) == [
    "achieng: 17400 + -2100 = 15300, 0",
    "baraka: 24392 + -4569 = 19823, 0",
    "chebet: 19208 + 0 = 19208, 0",
  ]
}

test "a grower with a balance and no leaf has a share of 0" {
  given = opening_with([("esther", -300), ("dalia", 700), ("achieng", -5000)])
  expect shares_as_declared(given) == [
    "achieng: 17400 + -4350 = 13050, -650",
    "baraka: 24392 + 0 = 24392, 0",
    "chebet: 19208 + 0 = 19208, 0",
    "dalia: 0 + 700 = 700, 0",
    "esther: 0 + 0 = 0, -300",
  ]
}

test "a default that the reserve covers leaves the shares alone" {
  var book = Book.declare(sample_season())
  _ = book.revise("R1", [default_by("Coast Traders", 27_000)])
  expect book.current[0].rate == 54
  expect book.run_shares() == example_payslips
}

test "a grower whose pool pays only the advance still gets a payslip" {
  given = sample_with(`"price": 80000`, `"price": 80000, "unpaid": 80000`)
  expect shares_as_declared(given)
    == ["achieng: 17400 + 0 = 17400, 0", "baraka: 11600 + 0 = 11600, 0", "chebet: 0 + 0 = 0, 0"]
}

test "the payout and the advance are each rounded, and a delivery of 0 kg gets no payslip" {
  sample = sample_season()
  given = Season {
    ..sample,
    pools: [Pool { id: "fine", advance_rate: 25, declared_rate: 30 }],
    batches: [sample.batches[0]],
    deliveries: [
      Delivery { ..sample.deliveries[0], kg: 0.25 },
      Delivery { ..sample.deliveries[1], batch: "B1", kg: 0 },
    ],
    sales: [Sale { ..sample.sales[0], price: 100 }],
    costs: [],
  }

  expect shares_as_declared(given) == ["achieng: 1 + 0 = 1, 0"]
}

test "a book makes one run of final shares, even an empty one, and then takes typed payments" {
  var book = Book.declare(each(sample_season(), Season { ..sample_season(), deliveries: [] }))
  _ = book.run_shares()

  paid = copy book
  expect book.pay_final_shares("F1") fails :repeated(:event, "F1")
  expect book.pay_final_shares("F2") fails :shares_paid
  expect book == paid
  expect book.pay("P1", [Payment { grower: "achieng", final_share: 100 }])[0].paid == 100
}

test "the run is refused after a close, or after any final share that was typed in" {
  var closed = Book.declare(sample_season()), typed = Book.declare(sample_season())
  _ = closed.close("2026")
  expect closed.pay_final_shares("F1") fails :closed

  _ = typed.pay("P1", [Payment { grower: "baraka" }, Payment { grower: "dalia", final_share: 1 }])
  _ = typed.pay("P2", [Payment { grower: "baraka", advance: 1800 }])
  expect typed.pay_final_shares("F1") fails :shares_paid
}

test "advances alone, or a payment that was refused, don't stop the run" {
  var book = Book.declare(sample_season())
  _ = book.pay("P1", ["achieng", "dalia"].map(grower => Payment { grower, advance: 2500 }))
  expect book.pay("P1", [Payment { grower: "achieng", final_share: 1 }]) fails _
  expect book.run_shares() == example_payslips
}

test "a cut in the rate is charged once, and a recovery after the run returns it" {
  var book = Book.declare(sample_season())
  _ = book.revise("R1", [default_by("Coast Traders", 10_000)])
  expect book.run_shares()
    == ["achieng: 7800 + 0 = 7800, 0", "baraka: 17992 + 0 = 17992, 0", example_payslips[2]]

  _ = book.revise("R2", [default_by("Coast Traders", 30_000)])
  expect book.accounts.carried() == Map.of_pairs([("achieng", 9600), ("baraka", 6400)])
}

// One more sale raises the fine pool's rate from 54.00 to 81.00, and achieng's share by 16,200.
fn after_a_rise() -> Book {
  var book = Book.declare(sample_season())
  tea = Map.of_pairs<Text, MadeKg>([("B1", 1)])
  _ = book.revise("R1", [:add_sale(Sale { ..sample_season().sales[0], id: "S5", tea })])
  book
}

test "a rise in the rate is paid once" {
  var book = after_a_rise()
  expect book.run_shares()[0] == "achieng: 33600 + 0 = 33600, 0"
}

test "a rise that went out with an advance comes off the share in full" {
  var book = after_a_rise()
  expect book.pay("P1", [Payment { grower: "achieng", advance: 2500 }])[0].adjustment == 16_200
  expect book.run_shares()[0] == "achieng: 33600 + -16200 = 17400, 0"
}

// All of S4 is declared unpaid, and is then paid, which raises chebet's share from 0 to 19,208.
fn after_a_recovery(take given: Season) -> Book {
  given.sales[3].unpaid = 80_000

  var book = Book.declare(given)
  _ = book.revise("R1", [default_by("Gulf Blenders", 80_000)])
  book
}

// Returns the adjustment that goes out with the advance.
fn Book.pay_advance(edit self, grower: Text, advance: Shillings) -> Int {
  @pay("P{@event_ids.size}", [Payment { grower, advance }])[0].adjustment
}

test "a rise that went out with an advance isn't paid again" {
  var book = after_a_recovery(sample_season())
  expect book.pay_advance("chebet", 2000) == 19_208
  expect book.run_shares()
    == [example_payslips[0], example_payslips[1], "chebet: 19208 + -19208 = 0, 0"]
}

test "a grower who has had more than her share is paid nothing, and carries the rest" {
  var book = after_a_recovery(sample_season())
  _ = book.pay_advance("chebet", 2000)
  _ = book.revise("R2", [default_by("Gulf Blenders", 60_000)])
  expect book.run_shares()[2] == "chebet: 8404 + -8404 = 0, -10804"
}

test "a corrected delivery that was paid with an advance comes off in full, whatever the policy" {
  var given = sample_season()
  given.policy.recover_percent = each(25, 0, 100)

  var book = Book.declare(given)
  _ = book.revise("R1", [:correct_delivery(DeliveryCorrection { delivery: "D1", grower: "dan" })])
  expect book.pay_advance("dan", 100) == 32_400

  payslips = book.run_shares()
  expect payslips[0] == "achieng: 0 + 0 = 0, -15000"
  expect payslips[3] == "dan: 17400 + -17400 = 0, 0"
}

test "an old debt is recovered just as far, with or without an advance before the run" {
  var book = after_a_recovery(opening_with([("chebet", -12_000)])), without = copy book
  expect book.pay_advance("chebet", 2000) == 7208
  expect book.run_shares()[2] == "chebet: 19208 + -12010 = 7198, -7198"
  expect without.run_shares()[2] == "chebet: 19208 + -4802 = 14406, -7198"
}

test "weight that changes hands takes its share along, and its advance is the adjustment" {
  var book = Book.declare(sample_season())
  _ = book.revise("R1", [reweigh("D1", 500), late_delivery("dalia", 100)])

  payslips = book.run_shares()
  expect payslips[0] == "achieng: 14500 + -2500 = 12000, 0"
  expect payslips[3] == "dalia: 2900 + 2500 = 5400, 0"
}

test "an old debt takes the advance on a delivery that was missed" {
  var given = opening_with([("esther", -5000)])
  given.sales[3].unpaid = 80_000

  var book = Book.declare(given)
  expect book.revise("R1", [late_delivery("esther", 100, "B3")]).by_grower()["esther"] == 2000
  expect book.run_shares()[3] == "esther: 0 + 0 = 0, -3000"
}

fn achieng_struck_out(opening_balance: Int) -> Text {
  var book = Book.declare(opening_with([("achieng", opening_balance)]))
  _ = book.revise("R1", [reweigh("D1", 0)])
  book.run_shares()[0]
}

test "a grower whose leaf is all struck out owes its advance, and not a share that she never got" {
  expect achieng_struck_out(0) == "achieng: 0 + 0 = 0, -15000"

  // Her balance is 0 only once her share is taken out of it, or only until then.
  expect achieng_struck_out(15_000) == "achieng: 0 + 0 = 0, 0"
  expect achieng_struck_out(32_400) == "achieng: 0 + 17400 = 17400, 0"
}

test "the largest share is paid with the largest credit" {
  var given = Season { ..opening_with([("achieng", max_amount)]), costs: [] }
  given.policy.retain_percent = 0
  given.pools[0].advance_rate = 0
  given.deliveries = [Delivery { ..given.deliveries[0], kg: 0.01 }]
  given.sales = [Sale { ..given.sales[0], price: max_amount }]
  expect shares_as_declared(given) == ["achieng: {max_amount} + {max_amount} = {2 * max_amount}, 0"]
}
