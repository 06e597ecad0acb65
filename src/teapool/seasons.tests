// Tests of closing a season, and of carrying it into the next.
import json
import time
import ./amounts { max_amount }
import ./samples { sample_season }
import ./teapool {
  Book, BuyerDefault, CenterCorrection, Change, Handover, Payment, Season, Shillings,
}

fn paid_by(buyer: Text, paid: Shillings) -> List<Change> {
  [:buyer_default(BuyerDefault { buyer, paid })]
}

fn handover(id: Text, pools: [(Text, Int)], balances: [(Text, Int)] = []) -> Handover {
  Handover { id, pools: Map.of_pairs(pools), balances: Map.of_pairs(balances) }
}

// The example season, after its events.
fn example_book() -> Book {
  var book = Book.declare(sample_season())
  _ = book.revise("R1", paid_by("Coast Traders", 10_000))
  scale = CenterCorrection { center: "Kapkoros", factor: 0.9, from: time.Date.of(2026, 5, 1) }
  _ = book.revise("R2", [:correct_center(scale)])
  _ = book.pay("P1", [
    Payment { grower: "achieng", advance: 2500, final_share: 30_000 },
    Payment { grower: "baraka", advance: 1800 },
    Payment { grower: "chebet", advance: 2000, final_share: 20_000 },
  ])
  book
}

test "a close hands over the reserves and the balances, and leaves the pools' figures" {
  var book = example_book()
  expect json.encode(book.close("2026"))
    == `{"id":"2026","pools":{"fine":6000,"standard":9016},`
      + `"balances":{"achieng":-2100,"baraka":-4569}}`
  expect book.accounts.carried().is_empty()
  expect book.current == example_book().current
  expect book.close("again") == handover("again", [("fine", 0), ("standard", 0)])
}

test "a closed book refuses payments, and a close needs a new id" {
  var book = example_book()
  expect book.close("R1") fails :repeated(:event, "R1")
  expect book == example_book()

  _ = book.close("2026")
  closed = copy book
  expect book.pay("P2", [Payment { grower: "achieng", advance: 2500 }]) fails :closed
  expect book.close("2026") fails :repeated(:event, "2026")
  expect book == closed
}

test "what a defaulter pays a closed season goes into its next handover" {
  var book = example_book()
  _ = book.close("2026")
  _ = book.revise("R3", paid_by("Coast Traders", 30_000))
  expect book.close("late")
    == handover("late", [("fine", 4000), ("standard", 0)], [("achieng", 9600), ("baraka", 6400)])
}

test "a handover has the pools in their own order, and the growers by name" {
  var given = sample_season()
  given.pools.reverse()
  given.deliveries.reverse()

  var book = Book.declare(given)
  _ = book.revise("R1", paid_by("Gulf Blenders", 0))
  expect json.encode(book.close("2026"))
    == `{"id":"2026","pools":{"standard":-39000,"fine":10000},`
      + `"balances":{"baraka":-12792,"chebet":-19208}}`
}

// The example season again, with no reserves of its own.
fn next_season(brought_forward: Handover?) -> Season {
  var given = Season { ..sample_season(), brought_forward }
  for edit pool in given.pools { pool.reserve = 0 }
  given
}

fn example_handover() -> Handover {
  var book = example_book()
  book.close("2026")
}

fn next_book() -> Book { Book.declare(next_season(example_handover())) }

fn figures(book: Book, pool: Str) -> Text {
  now = book.current.first_where(each => each.pool.id == pool) else panic("it's one of the pools")
  "{now.rate}, costs {now.totals.costs}, moved {now.reserve_movement}, "
    + "reserve {now.closing_reserve()}, deficit {now.deficit}"
}

test "the next season opens with the reserves, and recovers the debts from final shares" {
  var book = next_book()
  expect figures(book, "fine") == "54.00, costs 10000, moved 6000, reserve 12000, deficit 0"
  expect figures(book, "standard") == "36.00, costs 20000, moved 8000, reserve 17016, deficit 0"
  expect book.pay("2026", []) fails :repeated(:event, "2026")

  payslips = book.pay("P1", [
    Payment { grower: "achieng", final_share: 17_400 },
    Payment { grower: "baraka", advance: 1800, final_share: 10_000 },
  ])
  expect payslips.map(slip => (slip.paid, slip.carried)) == [(15_300, 0), (9300, -2069)]
}

test "a grower who delivers nothing keeps their balance, under this season's policy" {
  var given = next_season(handover("2026", [], [("dan", -900), ("esi", 70)]))
  given.policy.recover_percent = 50

  var book = Book.declare(given)
  expect book.pay("P1", [Payment { grower: "dan", final_share: 1000 }])[0].paid == 500
  expect book.close("2027").balances == Map.of_pairs([("dan", -400), ("esi", 70)])
}

fn after_gulf_default() -> Book {
  var book = Book.declare(sample_season())
  _ = book.revise("R1", paid_by("Gulf Blenders", 0))
  book
}

test "a deficit is a cost of the next season's pool, which revisions keep" {
  var last = after_gulf_default()
  opening = last.close("2026")
  expect opening == handover(
    "2026",
    [("fine", 10_000), ("standard", -39_000)],
    [("baraka", -12_792), ("chebet", -19_208)],
  )

  var given = next_season(opening), book = Book.declare(given)
  expect figures(book, "standard") == "20.00, costs 59000, moved 1000, reserve 1000, deficit 0"
  expect not book.revise("R1", []).pools.any(pool => pool.is_affected())

  given.pools[1].declared_rate = 20.51
  expect Book.declare(given) fails :unsettled("standard", :unfunded)
}

test "a pool gives its own reserve only if the opening handover doesn't name it" {
  opening = each(example_handover(), handover("2026", [("fine", each(0, -1))]))
  expect Book.declare(Season { ..sample_season(), brought_forward: opening }) fails :two_reserves(
    "fine"
  )

  var given = next_season(handover("2026", [("fine", 5), ("coarse", 0)]))
  given.pools[1].reserve = 7
  expect Book.declare(given).current.map(now => now.closing_reserve()) == [6005, 8007]
}

fn opened_with(pools: [(Text, Int)], balances: [(Text, Int)] = []) -> Book {
  Book.declare(next_season(handover("2026", pools, balances)))
}

test "an opening handover is refused for an unknown pool, or an amount past the limit" {
  expect opened_with([("coarse", each(1, -1))]) fails :unknown(:pool, "coarse")

  too_much = each(max_amount + 1, -max_amount - 1, Int.min_value(), Int.max_value())
  expect opened_with([("fine", too_much)]) fails :too_large(:pool, "fine")
  expect opened_with([], [("dan", too_much)]) fails :too_large(:grower, "dan")

  // The pool has 10,000 of its own costs.
  expect opened_with([("fine", 9999 - max_amount)]) fails :too_large(:pool, "fine")
  largest = opened_with([("fine", 10_000 - max_amount), ("standard", max_amount)])
  expect largest.current.map(now => now.standing()) == [45_000 - max_amount, max_amount + 8000]
}
