import ./samples { default_by, resale, sample_season }
import ./season { MadeKg, Sale }
import ./teapool { Book, Change }

fn standard_rate_after(edit book: Book, changes: [Change]) -> Text {
  _ = book.revise("R{book.event_ids.size}", changes)
  "{book.current[1].rate}"
}

test "a resale whose default was forgotten is refused, and changes nothing" {
  var book = Book.declare(sample_season())
  expect standard_rate_after(edit book, [resale(400, 60_000)]) fails :oversold("B3")
  expect book == Book.declare(sample_season())
}

test "a resale is accepted with its default, and the first buyer can't then pay in full" {
  var book = Book.declare(sample_season())
  var changes: List<Change> = [default_by("Gulf Blenders", 0), resale(400, 60_000)]
  if each(false, true) { changes.reverse() }
  expect standard_rate_after(edit book, changes) == "28.00"
  expect standard_rate_after(edit book, [default_by("Gulf Blenders", 80_000)]) fails :oversold("B3")
  expect standard_rate_after(edit book, [default_by("Gulf Blenders", 20_000)]) == "36.00"
}

test "paid tea may be up to 1% above what was made" {
  var book = Book.declare(sample_season())
  expect standard_rate_after(edit book, [resale(5.01, 1000)]) fails :oversold("B3")
  expect standard_rate_after(edit book, [resale(5, 1000)]) == "36.45"
}

test "a batch that was declared with too much paid tea may go back to that, and no further" {
  var given = sample_season()
  given.batches[2].made_kg = 250

  var book = Book.declare(given)
  expect book.current[1].rate == 38.02
  expect standard_rate_after(edit book, [default_by("Gulf Blenders", 0)]) == "20.00"
  expect standard_rate_after(edit book, [default_by("Gulf Blenders", 80_000)]) == "38.02"
  expect standard_rate_after(edit book, [resale(0.01, 1)]) fails :oversold("B3")
}

test "a lot with anything unpaid isn't counted, but one that was given away is" {
  var book = Book.declare(sample_season())
  expect standard_rate_after(edit book, [resale(400, 0)]) fails :oversold("B3")
  expect standard_rate_after(edit book, [resale(400, 60_001, unpaid: 1)]) == "63.00"
}

test "a batch's paid tea may be more than any one weight could" {
  var given = sample_season()
  tea = Map.of_pairs<Text, MadeKg>([("B3", 100_000_000_000_000)])
  for n in 0..1000 {
    given.sales.push(Sale { id: "gift {n}", buyer: "Mission", tea, price: 0 })
  }

  var book = Book.declare(given)
  expect standard_rate_after(edit book, []) == "36.00"
  expect standard_rate_after(edit book, [resale(0.01, 1)]) fails :oversold("B3")
}
