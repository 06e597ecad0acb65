// Tests of closing a season, and of carrying it into the next.
import json
import time
import ./records { CenterCorrection }
import ./samples { default_by, figures, fine, handover, reweigh, sample_season, standard }
import ./season { Cost }

// The example season, after its events.
fn example_book() -> Book {
  var book = Book.declare(sample_season())
  _ = book.revise("R1", [default_by("Coast Traders", 10_000)])
  scale = CenterCorrection { center: "Kapkoros", factor: 0.9, from: time.Date.of(2026, 5, 1) }
  _ = book.revise("R2", [:correct_center(scale)])
  _ = book.pay("P1", [
    Payment { grower: "achieng", advance: 2500, final_share: 30_000 },
    Payment { grower: "baraka", advance: 1800 },
    Payment { grower: "chebet", advance: 2000, final_share: 20_000 },
  ])
  book
}

test "a close hands over the reserves and the balances, and leaves the pools' figures" {
  var book = example_book()
  expect json.encode(book.close("2026"))
    == `{"id":"2026","pools":{"fine":6000,"standard":9016},`
      + `"balances":{"achieng":-2100,"baraka":-4569}}`
  expect book.accounts.carried().is_empty()
  expect book.current == example_book().current
  expect book.close("again") == handover("again", [("fine", 0), ("standard", 0)])
}

test "a closed book refuses payments, and a close needs a new id" {
  var book = example_book()
  expect book.close("R1") fails :repeated(:event, "R1")
  expect book == example_book()

  _ = book.close("2026")
  closed = copy book
  expect book.pay("P2", [Payment { grower: "achieng", advance: 2500 }]) fails :closed
  expect book.close("2026") fails :repeated(:event, "2026")
  expect book == closed
}

test "what a defaulter pays a closed season goes into its next handover" {
  var book = example_book()
  _ = book.close("2026")
  _ = book.revise("R3", [default_by("Coast Traders", 30_000)])
  expect book.close("late")
    == handover("late", [("fine", 4000), ("standard", 0)], [("achieng", 9600), ("baraka", 6400)])
}

test "a handover doesn't hold final shares that weren't paid" {
  var book = Book.declare(sample_season())
  _ = book.revise("R1", [reweigh("D1", 0)])

  var unpaid = copy book
  reserves: List<(Text, Int)> = [("fine", 10_000), ("standard", 9000)]
  expect unpaid.close("2026")
    == handover("2026", reserves, [("achieng", -32_400), ("baraka", 32_400)])

  expect book.pay_final_shares("F1").any(slip => slip.grower == "baraka" and slip.paid == 56_792)
  expect book.close("2026") == handover("2026", reserves, [("achieng", -15_000)])
}

test "a handover has the pools in their own order, and the growers by name" {
  var given = sample_season()
  given.pools.reverse()
  given.deliveries.reverse()

  var book = Book.declare(given)
  _ = book.revise("R1", [default_by("Gulf Blenders", 0)])
  expect json.encode(book.close("2026"))
    == `{"id":"2026","pools":{"standard":-39000,"fine":10000},`
      + `"balances":{"baraka":-12792,"chebet":-19208}}`
}

// The example season again, with no reserves of its own.
fn next_season(brought_forward: Handover?) -> Season {
  var given = Season { ..sample_season(), brought_forward }
  for edit pool in given.pools { pool.reserve = 0 }
  given
}

fn example_handover() -> Handover {
  var book = example_book()
  book.close("2026")
}

fn next_book() -> Book { Book.declare(next_season(example_handover())) }

test "the next season opens with the reserves, and recovers the debts from final shares" {
  var book = next_book()
  expect figures(book.current[fine])
    == "54.00 pays 54000, costs 10000, moved 6000, reserve 12000, deficit 0"
  expect figures(book.current[standard])
    == "36.00 pays 72000, costs 20000, moved 8000, reserve 17016, deficit 0"
  expect book.pay("2026", []) fails :repeated(:event, "2026")

  payslips = book.pay("P1", [
    Payment { grower: "achieng", final_share: 17_400 },
    Payment { grower: "baraka", advance: 1800, final_share: 10_000 },
  ])
  expect payslips.map(slip => (slip.paid, slip.carried)) == [(15_300, 0), (9300, -2069)]
}

test "a grower who delivers nothing keeps their balance, under this season's policy" {
  var given = next_season(handover("2026", [], [("dan", -900), ("esi", 70)]))
  given.policy.recover_percent = 50

  var book = Book.declare(given)
  expect book.pay("P1", [Payment { grower: "dan", final_share: 1000 }])[0].paid == 500
  expect book.close("2027").balances == Map.of_pairs([("dan", -400), ("esi", 70)])
}

fn after_gulf_default() -> Book {
  var book = Book.declare(sample_season())
  _ = book.revise("R1", [default_by("Gulf Blenders", 0)])
  book
}

test "a deficit is a cost of the next season's pool, which revisions keep" {
  var last = after_gulf_default()
  opening = last.close("2026")
  expect opening == handover(
    "2026",
    [("fine", 10_000), ("standard", -39_000)],
    [("baraka", -12_792), ("chebet", -19_208)],
  )

  var given = next_season(opening), book = Book.declare(given)
  expect figures(book.current[standard])
    == "20.00 pays 40000, costs 59000, moved 1000, reserve 1000, deficit 0"
  expect not book.revise("R1", []).pools.any(pool => pool.is_affected())

  given.pools[1].declared_rate = 20.51
  expect Book.declare(given) fails :unsettled("standard", :unfunded)
}

test "a pool gives its own reserve only if the opening handover doesn't name it" {
  opening = each(example_handover(), handover("2026", [("fine", each(0, -1))]))
  expect Book.declare(Season { ..sample_season(), brought_forward: opening }) fails :two_reserves(
    "fine"
  )

  var given = next_season(handover("2026", [("fine", 5), ("coarse", 0)]))
  given.pools[1].reserve = 7
  expect Book.declare(given).current.map(now => now.closing_reserve()) == [6005, 8007]
}

fn opened_with(pools: [(Text, Int)], balances: [(Text, Int)] = []) -> Book {
  Book.declare(next_season(handover("2026", pools, balances)))
}

test "an opening handover is refused for an unknown pool, or an amount past the limit" {
  expect opened_with([("coarse", each(1, -1))]) fails :unknown(:pool, "coarse")

  too_much = each(max_amount + 1, -max_amount - 1, Int.min_value(), Int.max_value())
  expect opened_with([("fine", too_much)]) fails :too_large(:pool, "fine")
  expect opened_with([], [("dan", too_much)]) fails :too_large(:grower, "dan")

  // The pool has 10,000 of its own costs.
  expect opened_with([("fine", 9999 - max_amount)]) fails :too_large(:pool, "fine")
  largest = opened_with([("fine", 10_000 - max_amount), ("standard", max_amount)])
  expect largest.current.map(now => now.standing()) == [45_000 - max_amount, max_amount + 8000]
}

test "a late recovery reaches the growers and the reserve once, and leaves the draw limit" {
  var last = example_book(), book = Book.declare(next_season(last.close("2026")))
  _ = book.pay("P1", [
    Payment { grower: "achieng", final_share: 17_400 },
    Payment { grower: "baraka", advance: 1800, final_share: 10_000 },
  ])
  _ = last.revise("R3", [default_by("Coast Traders", 30_000)])
  late = last.close("late")

  expect book.bring_forward(late).by_grower().is_empty()
  expect figures(book.current[fine])
    == "54.00 pays 54000, costs 10000, moved 6000, reserve 16000, deficit 0"
  expect book.accounts.carried() == Map.of_pairs([("achieng", 9600), ("baraka", 4331)])
  expect book.bring_forward(late) fails :repeated(:event, "late")

  _ = book.revise("R1", [default_by("Coast Traders", 10_000)])
  expect figures(book.current[fine])
    == "39.00 pays 39000, costs 10000, moved 1000, reserve 11000, deficit 0"
}

test "a handover can't return to the book that made it, or to one that opened with it" {
  var last = example_book(), book = next_book()
  first = last.close("2026")
  expect last.bring_forward(first) fails :repeated(:event, "2026")
  expect book.bring_forward(first) fails :repeated(:event, "2026")
}

test "a late recovery cancels the opening cost, as if the buyer had paid on time" {
  var last = after_gulf_default(), book = Book.declare(next_season(last.close("2026")))
  _ = last.revise("R2", [default_by("Gulf Blenders", 80_000)])
  late = last.close("late")
  expect late == handover(
    "late",
    [("fine", 0), ("standard", 48_000)],
    [("baraka", 12_792), ("chebet", 19_208)],
  )

  expect book.bring_forward(late).by_grower() == late.balances
  expect figures(book.current[standard])
    == "36.00 pays 72000, costs 20000, moved 8000, reserve 17000, deficit 0"
  expect book.accounts.carried() == late.balances
}

test "a late loss takes back what was added to the reserve, and the rest is a cost" {
  var book = next_book()
  _ = book.bring_forward(handover("a", [("fine", 4000)]))
  expect figures(book.current[fine])
    == "54.00 pays 54000, costs 10000, moved 6000, reserve 16000, deficit 0"

  cut = book.bring_forward(handover("b", [("fine", -10_000)]))
  expect figures(book.current[fine])
    == "53.00 pays 53000, costs 16000, moved 1000, reserve 7000, deficit 0"
  expect cut.by_grower() == Map.of_pairs([("achieng", -600), ("baraka", -400)])

  _ = book.bring_forward(handover("c", [("fine", 6000)]))
  expect book.current == book.declared
  expect book.accounts.carried() == example_handover().balances
}

test "what's added to a reserve pays its deficit, which returns if that's taken back" {
  var book = next_book()
  _ = book.revise("R1", [default_by("Gulf Blenders", 0)])
  expect figures(book.current[standard])
    == "20.00 pays 40000, costs 20000, moved -9016, reserve 0, deficit 30984"

  _ = book.bring_forward(handover("a", [("standard", 1000)]))
  expect figures(book.current[standard])
    == "20.00 pays 40000, costs 20000, moved -10016, reserve 0, deficit 29984"

  _ = book.bring_forward(handover("b", [("standard", -1000)]))
  expect figures(book.current[standard])
    == "20.00 pays 40000, costs 20000, moved -9016, reserve 0, deficit 30984"
}

test "adding to the reserve of a pool with no leaf leaves its chosen rate" {
  var given = Season { ..sample_season(), deliveries: [] }
  given.pools[0].declared_rate = 30

  var book = Book.declare(given)
  _ = book.bring_forward(handover("a", [("fine", 1)]))
  expect figures(book.current[fine])
    == "30.00 pays 0, costs 10000, moved 60000, reserve 64001, deficit 0"
}

test "a closed book passes on what it's brought" {
  var book = next_book()
  _ = book.close("2027")
  _ = book.bring_forward(handover("a", [("fine", -6000), ("standard", 50)], [("dan", 7)]))
  expect book.close("b") == handover(
    "b",
    [("fine", -5000), ("standard", 50)],
    [("achieng", -600), ("baraka", -400), ("dan", 7)],
  )
}

test "a handover with an amount for an unknown pool is refused, and changes nothing" {
  var book = next_book()
  stray = handover("a", [("fine", 5), ("coarse", 1)], [("dan", 7)])
  expect book.bring_forward(stray) fails :unknown(:pool, "coarse")
  expect book == next_book()

  _ = book.bring_forward(handover("a", [("coarse", 0)]))
  expect book.current == book.declared
}

test "the limit covers each amount, and the sum of all that a pool or a grower is brought" {
  sign = each(1, -1)
  most = sign * max_amount
  opening = handover("2026", [("fine", most - sign)], [("dan", most - sign)])
  var book = Book.declare(Season { ..next_season(opening), costs: [] })
  _ = book.bring_forward(handover("a", [("fine", sign)], [("dan", sign)]))
  _ = book.close("2027")

  full = copy book
  amount = each(sign, -most - sign)
  expect book.bring_forward(handover("b", [("fine", amount)])) fails :too_large(:pool, "fine")

  for_dan = handover("b", [("standard", 5)], [("esi", 5), ("dan", amount)])
  expect book.bring_forward(for_dan) fails :too_large(:grower, "dan")
  expect book == full
}

test "a cost that's brought counts toward the limit on a pool's costs" {
  var book = next_book()
  _ = book.bring_forward(handover("a", [("fine", 10_000 - max_amount)]))

  full = copy book
  expect book.bring_forward(handover("b", [("fine", -1)])) fails :too_large(:pool, "fine")

  stamp = Cost { id: "stamp", amount: 1, pool: "fine" }
  expect book.revise("b", [:add_cost(stamp)]) fails :too_large(:pool, "fine")
  expect book == full
}
