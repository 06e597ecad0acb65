// Declares a small season, records a buyer's default, and makes a grower's next payment.
import time
import /src/teapool/teapool {
  Batch, Book, BuyerDefault, Cost, Delivery, Payment, Policy, Pool, Sale, Season,
}

fn small_season() -> Season {
  date = time.Date.of(2026, 3, 4) else panic("that's a date")
  leaf = Delivery { id: "D1", grower: "achieng", center: "Kapkoros", date, batch: "B1", kg: 600 }
  var tea = Map<Text, teapool.MadeKg>()
  tea["B1"] = 250

  Season {
    policy: Policy { retain_percent: 10, draw_percent: 50, recover_percent: 25 },
    pools: [Pool { id: "fine", advance_rate: 25, reserve: 4000, minimum_reserve: 2000 }],
    batches: [Batch { id: "B1", pool: "fine", made_kg: 250 }],
    deliveries: [leaf, Delivery { ..leaf, id: "D2", grower: "baraka", kg: 400 }],
    sales: [Sale { id: "S1", buyer: "Coast Traders", tea, price: 70_000 }],
    costs: [Cost { id: "factory", amount: 10_000 }],
  }
}

fn main() {
  var book = Book.declare(small_season())

  revision =
    book.revise("R1", [:buyer_default(BuyerDefault { buyer: "Coast Traders", paid: 50_000 })])
  for pool in revision.pools {
    Console.print("{pool.after.pool.id}: from {pool.before.rate} to {pool.after.rate} a kilogram")
  }

  for grower, amount in revision.by_grower() { Console.print("{grower}: {amount}") }

  for slip in book.pay("P1", [Payment { grower: "achieng", advance: 2500, final_share: 30_000 }]) {
    Console.print("{slip.grower} is paid {slip.paid}, and carries {slip.carried}")
  }
}
