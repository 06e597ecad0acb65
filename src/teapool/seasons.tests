// Tests of closing a season, and of carrying it into the next.
import json
import time
import ./samples { sample_season }
import ./teapool { Book, BuyerDefault, CenterCorrection, Change, Handover, Payment, Shillings }

fn paid_by(buyer: Text, paid: Shillings) -> List<Change> {
  [:buyer_default(BuyerDefault { buyer, paid })]
}

fn handover(id: Text, pools: [(Text, Int)], balances: [(Text, Int)] = []) -> Handover {
  Handover { id, pools: Map.of_pairs(pools), balances: Map.of_pairs(balances) }
}

// The example season, after its events.
fn example_book() -> Book {
  var book = Book.declare(sample_season())
  _ = book.revise("R1", paid_by("Coast Traders", 10_000))
  scale = CenterCorrection { center: "Kapkoros", factor: 0.9, from: time.Date.of(2026, 5, 1) }
  _ = book.revise("R2", [:correct_center(scale)])
  _ = book.pay("P1", [
    Payment { grower: "achieng", advance: 2500, final_share: 30_000 },
    Payment { grower: "baraka", advance: 1800 },
    Payment { grower: "chebet", advance: 2000, final_share: 20_000 },
  ])
  book
}

test "a close hands over the reserves and the balances, and leaves the pools' figures" {
  var book = example_book()
  expect json.encode(book.close("2026"))
    == `{"id":"2026","pools":{"fine":6000,"standard":9016},`
      + `"balances":{"achieng":-2100,"baraka":-4569}}`
  expect book.accounts.carried().is_empty()
  expect book.current == example_book().current
  expect book.close("again") == handover("again", [("fine", 0), ("standard", 0)])
}

test "a closed book refuses payments, and a close needs a new id" {
  var book = example_book()
  expect book.close("R1") fails :repeated(:event, "R1")
  expect book == example_book()

  _ = book.close("2026")
  closed = copy book
  expect book.pay("P2", [Payment { grower: "achieng", advance: 2500 }]) fails :closed
  expect book.close("2026") fails :repeated(:event, "2026")
  expect book == closed
}

test "what a defaulter pays a closed season goes into its next handover" {
  var book = example_book()
  _ = book.close("2026")
  _ = book.revise("R3", paid_by("Coast Traders", 30_000))
  expect book.close("late")
    == handover("late", [("fine", 4000), ("standard", 0)], [("achieng", 9600), ("baraka", 6400)])
}

test "a handover has the pools in their own order, and the growers by name" {
  var given = sample_season()
  given.pools.reverse()
  given.deliveries.reverse()

  var book = Book.declare(given)
  _ = book.revise("R1", paid_by("Gulf Blenders", 0))
  expect json.encode(book.close("2026"))
    == `{"id":"2026","pools":{"standard":-39000,"fine":10000},`
      + `"balances":{"baraka":-12792,"chebet":-19208}}`
}
