// What the tests share: the example season, changes to it, and one way to print a pool.
import json
import ./amounts { Kg, Shillings }
import ./books { Book }
import ./pools { Settlement }
import ./records { BuyerDefault, Change, DeliveryCorrection, Lots }
import ./season { Delivery, Handover, MadeKg, Sale, Season }

pub const season_json: [u8] = embed "../../examples/season.json"

// Two pools, three growers, and one lot that's blended from both pools.
pub fn sample_season() -> Season { json.decode_strict<Season>(season_json) }

// Where its pools are in a book's lists.
pub const fine = 0
pub const standard = 1

// The example season, with a piece of its JSON replaced.
pub fn sample_with(old_text: Str, new_text: Str) -> Season {
  json.decode_strict<Season>(season_json.replace(old_text, new_text))
}

pub fn default_by(buyer: Text, paid: Shillings, sales: Lots? = none) -> Change {
  :buyer_default(BuyerDefault { buyer, paid, sales })
}

pub fn reweigh(delivery: Text, kg: Kg) -> Change {
  :correct_delivery(DeliveryCorrection { delivery, kg })
}

// A delivery like achieng's D1, by another grower, whose name is also its id.
pub fn delivery_by(grower: Text, kg: Kg, batch: Text = "B1") -> Delivery {
  Delivery { ..sample_season().deliveries[0], id: grower, grower, kg, batch }
}

pub fn late_delivery(grower: Text, kg: Kg, batch: Text = "B1") -> Change {
  :add_delivery(delivery_by(grower, kg, batch))
}

// More of B3. The example season has sold all 500 kg of it, 400 of them in Gulf Blenders' lot S4.
pub fn resale(kg: MadeKg, price: Shillings, unpaid: Shillings = 0) -> Change {
  tea = Map.of_pairs<Text, MadeKg>([("B3", kg)])
  :add_sale(Sale { id: "S5", buyer: "Nile Packers", tea, price, unpaid })
}

pub fn handover(id: Text, pools: [(Text, Int)], balances: [(Text, Int)] = []) -> Handover {
  Handover { id, pools: Map.of_pairs(pools), balances: Map.of_pairs(balances) }
}

// Makes a revision under the next id, and returns the pools as they then stand.
pub fn pools_after(edit book: Book, changes: [Change]) -> List<Settlement> {
  book.revise("R{book.event_ids.size + 1}", changes).pools.map(pool => pool.after)
}

// Starts with the rate. What's "moved" went to the reserve, or came from it if it's negative.
pub fn figures(pool: Settlement) -> Text {
  "{pool.rate} pays {pool.payouts}, costs {pool.totals.costs}, moved {pool.reserve_movement}, "
    + "reserve {pool.closing_reserve()}, deficit {pool.deficit}"
}
