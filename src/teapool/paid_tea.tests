import ./samples { default_by, pools_after, resale, sample_season, standard }
import ./season { MadeKg, Sale }
import ./teapool { Book, Change }

test "a resale whose default was forgotten is refused, and changes nothing" {
  var book = Book.declare(sample_season())
  expect pools_after(edit book, [resale(400, 60_000)]) fails :oversold("B3")
  expect book == Book.declare(sample_season())
}

test "a resale is accepted with its default, and the first buyer can't then pay in full" {
  var book = Book.declare(sample_season())
  var changes: List<Change> = [default_by("Gulf Blenders", 0), resale(400, 60_000)]
  if each(false, true) { changes.reverse() }
  expect pools_after(edit book, changes)[standard].rate == 28
  expect pools_after(edit book, [default_by("Gulf Blenders", 80_000)]) fails :oversold("B3")
  expect pools_after(edit book, [default_by("Gulf Blenders", 20_000)])[standard].rate == 36
}

test "paid tea may be up to 1% above what was made" {
  var book = Book.declare(sample_season())
  expect pools_after(edit book, [resale(5.01, 1000)]) fails :oversold("B3")
  expect pools_after(edit book, [resale(5, 1000)])[standard].rate == 36.45
}

test "a batch that was declared with too much paid tea may go back to that, and no further" {
  var given = sample_season()
  given.batches[2].made_kg = 250

  var book = Book.declare(given)
  expect book.current[1].rate == 38.02
  expect pools_after(edit book, [default_by("Gulf Blenders", 0)])[standard].rate == 20
  expect pools_after(edit book, [default_by("Gulf Blenders", 80_000)])[standard].rate == 38.02
  expect pools_after(edit book, [resale(0.01, 1)]) fails :oversold("B3")
}

test "if two batches are oversold, the first in the season's list is named" {
  tea = Map.of_pairs<Text, MadeKg>([("B3", 10), ("B1", 10)])
  lot = Sale { id: "S5", buyer: "Nile Packers", tea, price: 1000 }

  var given = sample_season(), book = Book.declare(given)
  expect book.revise("R1", [:add_sale(lot)]) fails :oversold("B1")

  given.batches.reverse()
  book = Book.declare(given)
  expect book.revise("R1", [:add_sale(lot)]) fails :oversold("B3")
}

test "a lot with anything unpaid isn't counted, but one that was given away is" {
  var book = Book.declare(sample_season())
  expect pools_after(edit book, [resale(400, 0)]) fails :oversold("B3")
  expect pools_after(edit book, [resale(400, 60_001, unpaid: 1)])[standard].rate == 63
}

test "a batch's paid tea may be more than any one weight could" {
  var given = sample_season()
  tea = Map.of_pairs<Text, MadeKg>([("B3", 100_000_000_000_000)])
  for n in 0..1000 {
    given.sales.push(Sale { id: "gift {n}", buyer: "Mission", tea, price: 0 })
  }

  var book = Book.declare(given)
  expect pools_after(edit book, [])[standard].rate == 36
  expect pools_after(edit book, [resale(0.01, 1)]) fails :oversold("B3")
}
