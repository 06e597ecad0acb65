import ./records { CenterCorrection, DeliveryCorrection }
import ./amounts { Rate, Shillings }
import ./samples {
  default_by, delivery_by, figures, fine, late_delivery, pools_after, resale, reweigh,
  sample_season, standard,
}
import ./season { Cost, Pool, Sale }

const fine_as_declared = "54.00 pays 54000, costs 10000, moved 6000, reserve 10000, deficit 0"
const standard_as_declared = "36.00 pays 72000, costs 20000, moved 8000, reserve 9000, deficit 0"

test "a default cuts only the pool whose tea was bought" {
  var book = Book.declare(sample_season())
  expect book.current.map(figures) == [fine_as_declared, standard_as_declared]

  revision = book.revise("R1", [default_by("Coast Traders", 10_000)])
  expect book.current.map(figures)
    == ["38.00 pays 38000, costs 10000, moved 2000, reserve 6000, deficit 0", standard_as_declared]
  expect revision.traces[0].pools == ["fine"]
  expect revision.by_grower() == Map.of_pairs([("achieng", -9600), ("baraka", -6400)])
}

test "small losses draw no more than one large loss" {
  var book = Book.declare(sample_season())
  for paid in reverse 10..30 {
    _ = book.revise("R{paid}", [default_by("Coast Traders", paid * 1000)])
  }

  expect book.current.map(figures)
    == ["38.00 pays 38000, costs 10000, moved 2000, reserve 6000, deficit 0", standard_as_declared]
}

test "when a defaulter pays after all, what was held back is returned" {
  var book = Book.declare(sample_season())
  _ = book.revise("R1", [default_by("Coast Traders", 10_000)])
  expect book.pay("P1", [Payment { grower: "achieng", final_share: 4000 }])[0].paid == 3000

  _ = book.revise("R2", [default_by("Coast Traders", 30_000)])
  expect book.current == book.declared
  expect book.accounts.balances == Map.of_pairs([("achieng", 1000), ("baraka", 0)])
}

// Nile Packers has paid in full for S3, which is mostly standard tea, and nothing for S2.
fn after_second_notice(paid: Shillings) -> List<Shillings> {
  var book = Book.declare(sample_season())
  _ = book.revise("R1", [default_by("Nile Packers", 0, sales: ["S2"])])
  _ = book.revise("R2", [default_by("Nile Packers", paid)])
  book.current.map(each => each.totals.income)
}

test "a second notice doesn't move the first one's loss to another pool" {
  expect after_second_notice(36_000) == [46_000, 100_000]
  expect after_second_notice(30_000) == [40_000, 100_000]
  expect after_second_notice(27_000) == [39_000, 98_000]
}

test "a default that names no lots covers a resale too" {
  var book = Book.declare(sample_season())
  _ = book.revise("R1", [default_by("Gulf Blenders", 0)])
  _ = book.revise("R2", [resale(400, 60_000)])

  var other = copy book
  unnamed = pools_after(edit book, [default_by("Nile Packers", 60_000)])
  expect unnamed.map(pool => pool.rate) == [38, 20]
  expect unnamed[standard].deficit == 19_000

  named = pools_after(edit other, [default_by("Nile Packers", 0, sales: ["S5"])])
  expect named.map(pool => pool.rate) == [54, 20]
  expect named[standard].deficit == 39_000
}

const kapkoros_scale = Change.correct_center(CenterCorrection { center: "Kapkoros", factor: 0.9 })

test "a center's correction also multiplies a delivery that was already put right" {
  var book = Book.declare(sample_season())
  _ = book.revise("R1", [reweigh("D1", 540)])
  expect book.revise("R2", [kapkoros_scale]).by_grower()["achieng"] == -1401
  expect book.current[fine].kg_of("achieng") == 486
  expect book.current[fine].rate == 60.94
}

test "a center's correction misses a delivery whose center has a stray space" {
  var given = sample_season()
  given.deliveries[0].center = "Kapkoros "

  var book = Book.declare(given)
  _ = book.revise("R1", [reweigh("D1", 540)])
  expect book.revise("R2", [kapkoros_scale]).traces[0].pools == ["standard"]
  expect book.current[fine].rate == 57.44
}

test "weight that's struck out after a cut costs no more in all than it was declared at" {
  var book = Book.declare(sample_season())
  _ = book.revise("R1", [default_by("Coast Traders", 10_000)])
  revision = book.revise("R2", [reweigh("D1", 0)])
  expect revision.by_grower()["achieng"] == -600 * 38
  expect book.accounts.balance_of("achieng") == -600 * 54
}

// Each grower's adjustment in the fine pool, for weight and then for the rate.
fn Revision.fine_adjustments(self) -> List<Text> {
  @pools[fine].adjustments.map(each => "{each.grower}: {each.for_weight}, {each.for_rate}")
}

test "at the draw limit, weight that goes to another grower costs just what it earned" {
  var book = Book.declare(sample_season())
  _ = book.revise("R1", [default_by("Coast Traders", 10_000)])
  revision = book.revise("R2", [reweigh("D1", 599.7), late_delivery("dan", 0.3)])
  expect figures(book.current[fine])
    == "38.00 pays 38001, costs 10000, moved 1999, reserve 5999, deficit 0"
  expect book.current[standard] == book.declared[standard]
  expect revision.fine_adjustments() == ["achieng: -11, 0", "dan: 12, 0"]

  _ = book.revise("R3", [reweigh("D1", 600), reweigh("dan", 0)])
  expect book.current.map(figures)
    == ["38.00 pays 38000, costs 10000, moved 2000, reserve 6000, deficit 0", standard_as_declared]
}

test "weight that went to another grower doesn't deepen a later cut" {
  var book = Book.declare(sample_season())
  moved = book.revise("R1", [reweigh("D1", 599.7), late_delivery("dan", 0.3)])
  expect book.current[fine].rate == 54
  expect moved.fine_adjustments() == ["achieng: -16, 0", "dan: 17, 0"]

  cut = book.revise("R2", [default_by("Coast Traders", 10_000)])
  expect figures(book.current[fine])
    == "38.00 pays 38001, costs 10000, moved 1999, reserve 5999, deficit 0"
  expect cut.fine_adjustments() == ["achieng: 0, -9595", "baraka: 0, -6400", "dan: 0, -5"]
}

// One pool that can pay just 38.00, and may draw nothing from its reserve.
fn tight_season(reserve: Shillings) -> Season {
  sample = sample_season()
  Season {
    policy: Policy { retain_percent: 0, draw_percent: 0 },
    pools: [Pool { id: "fine", advance_rate: 25, reserve, minimum_reserve: reserve }],
    batches: [sample.batches[0]],
    deliveries: [delivery_by("achieng", 60_000), delivery_by("baraka", 40_000)],
    sales: [Sale { ..sample.sales[0], price: 3_800_000 }],
    costs: [],
  }
}

test "the reserve pays an odd shilling even below its minimum" {
  var book = Book.declare(tight_season(5000))
  revision =
    book.revise("R1", [reweigh("achieng", each(59_999.7, 59_999.69)), late_delivery("dan", 0.3)])
  expect figures(book.current[fine])
    == "38.00 pays 3800001, costs 0, moved -1, reserve 4999, deficit 0"
  expect revision.fine_adjustments() == ["achieng: -11, 0", "dan: 12, 0"]
}

test "with no reserve an odd shilling is a deficit, but a shilling that's lost cuts the rate" {
  var book = Book.declare(tight_season(0))
  _ = book.revise("R1", [reweigh("achieng", 59_999.7), late_delivery("dan", 0.3)])
  expect figures(book.current[fine]) == "38.00 pays 3800001, costs 0, moved 0, reserve 0, deficit 1"

  revision = book.revise("R2", [:add_cost(Cost { id: "stamp", amount: 1 })])
  expect figures(book.current[fine])
    == "37.99 pays 3799001, costs 1, moved 998, reserve 998, deficit 0"
  expect revision.fine_adjustments() == ["achieng: 0, -600", "baraka: 0, -400"]
}

fn declared_with_dan(reserve: Shillings, declared_rate: Rate?) -> Text {
  var given = tight_season(reserve)
  given.pools[fine].declared_rate = declared_rate
  given.deliveries[0].kg = 59_999.7
  given.deliveries.push(delivery_by("dan", 0.3))
  figures(Book.declare(given).current[fine])
}

test "an odd shilling doesn't lower the rate that the policy declares" {
  expect declared_with_dan(5000, none)
    == "38.00 pays 3800001, costs 0, moved -1, reserve 4999, deficit 0"
}

test "a chosen rate isn't refused for an odd shilling" {
  expect declared_with_dan(0, 38) == "38.00 pays 3800001, costs 0, moved 0, reserve 0, deficit 1"
  expect declared_with_dan(0, 38.01) fails :unsettled("fine", :unfunded)
}

// The fine pool has just these deliveries, and declares 30.00.
fn at_thirty(deliveries: List<Delivery>) -> Book {
  var given = Season { ..sample_season(), deliveries }
  given.pools[fine].declared_rate = 30
  Book.declare(given)
}

test "the same money and weight keep a chosen rate, however little leaf there is" {
  var book = at_thirty([delivery_by("achieng", 0.55)])
  _ = book.revise("R1", [reweigh("achieng", 0.25), late_delivery("dan", 0.3)])
  expect figures(book.current[fine])
    == "30.00 pays 17, costs 10000, moved 59983, reserve 63983, deficit 0"

  var empty = at_thirty([])
  _ = empty.revise("R1", [late_delivery("dan", 0)])
  expect empty.current[fine].rate == 30
}

// One grower would get 17 shillings for 0.55 kg at 30.90, or for 0.56 kg at 30.35, just as at
// 30.00.
test "on very little leaf, a chosen rate rises only with more money or less leaf" {
  var given = tight_season(0)
  given.policy.draw_percent = 50
  given.pools[fine].declared_rate = 30
  given.sales[0].price = 100
  given.batches[0].made_kg = 200
  given.deliveries = [delivery_by("achieng", 0.25), delivery_by("baraka", 0.3)]

  var book = Book.declare(given)
  _ = book.revise("R1", [reweigh("achieng", 0.2)])
  expect book.current[fine].rate == 34

  _ = book.revise("R2", [reweigh("achieng", 0.25)])
  expect book.current[fine].rate == 30
  expect book.accounts.balances.all((_, balance) => balance == 0)

  _ = book.revise("R3", [reweigh("achieng", 0.26)])
  expect book.current[fine].rate == 30

  _ = book.revise("R4", [:add_sale(Sale { ..given.sales[0], id: "sweepings", price: 1 })])
  expect book.current[fine].rate == 32.14

  _ = book.revise("R5", [:add_cost(Cost { id: "stamp", amount: 1 })])
  expect book.current[fine].rate == 30
}

test "on very little leaf, undoing added weight restores a chosen rate" {
  var book = at_thirty([delivery_by("achieng", 0.25), delivery_by("dan", 0.3)])
  _ = book.revise("R1", [reweigh("dan", 1)])
  _ = book.revise("R2", [reweigh("dan", 0.3)])
  expect figures(book.current[fine])
    == "30.00 pays 17, costs 10000, moved 59983, reserve 63983, deficit 0"
  expect book.accounts.balances == Map.of_pairs([("dan", 0)])
}

test "short of the draw limit, the reserve pays for the rounding of weight that moves" {
  var book = Book.declare(sample_season())
  revision = book.revise("R1", [reweigh("D1", 599.7), late_delivery("dalia", 0.3)])
  expect book.current.map(figures)
    == ["54.00 pays 54001, costs 10000, moved 5999, reserve 9999, deficit 0", standard_as_declared]
  expect revision.by_grower() == Map.of_pairs([("achieng", -16), ("dalia", 17)])
}

test "weight that goes to another pool can cut its first grower's rate there too" {
  var book = Book.declare(sample_season())
  moved = DeliveryCorrection { delivery: "D2", grower: "chebet", batch: "B3" }
  revision = book.revise("R1", [:correct_delivery(moved)])
  expect book.current.map(figures) == [
    "90.00 pays 54000, costs 10000, moved 6000, reserve 10000, deficit 0",
    "31.66 pays 75985, costs 20000, moved 4015, reserve 5015, deficit 0",
  ]
  expect revision.by_grower()["baraka"] == -400 * 54 - 3469
  expect revision.fine_adjustments().has("baraka: -21600, 0")
  expect revision.pools[standard].adjustments.any(
    each => each.grower == "baraka" and each.for_rate == -3469
  )
}

test "what a chosen rate left in the reserve is under the draw limit, even for missing leaf" {
  var given = sample_season()
  given.pools[standard].declared_rate = 36
  given.deliveries[3].kg = 0

  var book = Book.declare(given)
  _ = book.revise("R1", [reweigh("D4", 1200.5)])
  expect book.current.map(figures)
    == [fine_as_declared, "27.19 pays 54381, costs 20000, moved 25619, reserve 26619, deficit 0"]
}

// Declares the sample with all of the standard pool's leaf under a fine batch, and corrects that.
// `unpaid` is what Gulf Blenders owe at the declaration.
fn refiled(declared_rate: Rate?, unpaid: Shillings = 0) -> Book {
  var misfiled = sample_season()
  misfiled.sales[3].unpaid = unpaid
  misfiled.pools[standard].declared_rate = declared_rate
  for edit delivery in misfiled.deliveries { delivery.batch = "B1" }

  var book = Book.declare(misfiled)
  _ = book.revise("R1", [
    :correct_delivery(DeliveryCorrection { delivery: "D3", batch: "B3" }),
    :correct_delivery(DeliveryCorrection { delivery: "D4", batch: "B3" }),
  ])
  book
}

test "a pool that was declared with no leaf pays its final share once the leaf is found" {
  expect refiled(none).current.map(figures) == [fine_as_declared, standard_as_declared]
  expect refiled(30).current.map(figures)
    == [fine_as_declared, "30.00 pays 60000, costs 20000, moved 20000, reserve 21000, deficit 0"]

  // Of what the policy retains, it still draws only half.
  expect refiled(40).current.map(figures)
    == [fine_as_declared, "38.00 pays 76000, costs 20000, moved 4000, reserve 5000, deficit 0"]
}

test "the reserve holds no rate above the advance for a pool that declared none, on no leaf" {
  given = sample_season()
  var late = Book.declare(Season { ..given, deliveries: given.deliveries[..2] })
  expect late.current[standard].rate == 20

  found = given.deliveries[2..].map(delivery => Change.add_delivery(delivery))
  expect pools_after(edit late, found)[standard].rate == 36

  loss = default_by("Gulf Blenders", 77_000)
  expect figures(pools_after(edit late, [loss])[standard])
    == "34.50 pays 69001, costs 20000, moved 7999, reserve 8999, deficit 0"

  var on_time = Book.declare(given)
  expect figures(pools_after(edit on_time, [loss])[standard])
    == "36.00 pays 72000, costs 20000, moved 5000, reserve 6000, deficit 0"
}

test "a recovery raises a rate that was declared on no leaf, as far as the retention allows" {
  var book = refiled(27, unpaid: 20_000)
  recovery = book.revise("R2", [default_by("Gulf Blenders", 80_000)])
  expect book.current.map(figures) == [fine_as_declared, standard_as_declared]
  expect recovery.by_grower() == Map.of_pairs([("baraka", 7195), ("chebet", 10_804)])
  expect figures(pools_after(edit book, [default_by("Gulf Blenders", 60_000)])[standard])
    == "27.00 pays 54001, costs 20000, moved 5999, reserve 6999, deficit 0"
}

test "a cautious rate that was declared on no leaf rises by just the gain" {
  var book = refiled(24, unpaid: 20_000)
  expect book.current.map(figures)
    == [fine_as_declared, "24.00 pays 48000, costs 20000, moved 12000, reserve 13000, deficit 0"]
  expect figures(pools_after(edit book, [default_by("Gulf Blenders", 62_000)])[standard])
    == "25.00 pays 50001, costs 20000, moved 11999, reserve 12999, deficit 0"
  expect figures(pools_after(edit book, [default_by("Gulf Blenders", 80_000)])[standard])
    == "34.00 pays 68000, costs 20000, moved 12000, reserve 13000, deficit 0"
}

test "a refused revision changes nothing, and an accepted one can't be repeated" {
  var book = Book.declare(sample_season())
  expect book.revise("R1", [reweigh("D1", 0), reweigh("x", 0)]) fails :unknown(:delivery, "x")
  expect book.revise("R1", [reweigh("D1", 100_000_000_000_000)]) fails :unsettled(
    "fine",
    :too_large,
  )
  expect book.revise("R1", [
    reweigh("D1", 3_000_000_000_000),
    reweigh("D4", 3_000_000_000_000),
  ]) fails :too_large(:pool, "standard")
  expect book == Book.declare(sample_season())

  _ = book.revise("R1", [reweigh("D1", 0)])
  expect book.revise("R1", []) fails :repeated(:event, "R1")
  expect book.pay("R1", []) fails :repeated(:event, "R1")
}

test "a payment under another spelling of a name escapes that grower's debt" {
  var book = Book.declare(sample_season())
  _ = book.revise("R1", [default_by("Coast Traders", 10_000)])
  expect book.pay("P1", [Payment { grower: "Achieng", final_share: 17_400 }])[0].paid == 17_400
  expect book.accounts.balance_of("achieng") == -9600
}
