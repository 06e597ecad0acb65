// What the cooperative supplies about a season.
import json { Json }
import time
import ./amounts { Kg, Percent, Rate, Shillings }

pub type Id = Text where not it.is_blank(), "can't be blank"

// There's no list of growers, so a stray space would make a new one who looks just like the old.
pub type GrowerName = Id where is_grower_name(it), "can't begin or end with white space"

// The whole rule for a grower's name: it has a first and a last character, and neither is white
// space. White space is whatever makes a text blank, which includes the zero-width characters.
fn is_grower_name(name: Str) -> Bool {
  not name.first_chars(1).is_blank() and not last_char(name).is_blank()
}

// Str has `first_chars`, but nothing for its other end. `next_back` shortens a Str by one
// character, however many bytes that takes, so the size that's left is where the last character
// starts.
fn last_char(text: Str) -> Str {
  var before_last = text
  _ = before_last.next_back()
  text[before_last.size..]
}

expect last_char("tea 茶") == "茶"
expect last_char("") == ""

pub data Season is Json {
  policy: Policy,
  pools: List<Pool>,
  batches: List<Batch>,
  deliveries: List<Delivery>,
  sales: List<Sale>,
  costs: List<Cost>,
  brought_forward: Handover? = none,
}

// A quality pool. All of its leaf earns one rate, and it has a reserve of its own.
pub data Pool {
  id: Id,
  advance_rate: Rate,              // guaranteed, whatever the tea sells for
  reserve: Shillings = 0,          // its balance before this season's payout
  minimum_reserve: Shillings = 0,  // passed only for the advance or the odd shillings
  declared_rate: Rate? = none,     // with the advance. If it's none, the policy sets it.
}

pub data Policy {
  // The part of a pool's income after costs that goes to its reserve.
  retain_percent: Percent,
  // The part of a reserve above its minimum that revisions may spend, in all, to hold up the rate.
  draw_percent: Percent,
  // The part of a grower's later final share that may be held back for what they owe.
  recover_percent: Percent = 100,
}

// A factory batch, which ties the leaf that went into it, and the tea that came out, to a pool.
pub data Batch { id: Id, pool: Id, made_kg: MadeKg }
pub type MadeKg = Kg where it > 0, "must be above 0"

// Green leaf that a collection center weighed.
pub data Delivery { id: Id, grower: GrowerName, center: Id, date: time.Date, batch: Id, kg: Kg }

// One lot of made tea. A blend's money goes to its batches' pools by weight.
pub data Sale {
  id: Id,
  buyer: Id,
  tea: Blend,
  price: Shillings,  // of the whole lot
  unpaid: Shillings = 0,
} where unpaid <= price, "has more unpaid than its price"

// The weight from each batch.
pub type Blend = Map<Text, MadeKg> where it.size > 0, "must name a batch"

// A cost with no pool is shared among them all, by the weight of their made tea.
pub data Cost { id: Id, amount: Shillings, pool: Id? = none }

// What a season's close passes on to the next. Either kind of amount may be negative.
pub data Handover is Json {
  id: Text,
  pools: Map<Text, Int>,  // each one's closing reserve, less its deficit
  balances: Balances,
}

// Each key is a grower's name, or no payment could settle its balance. The first clause only gives
// a blank name its own message.
pub type Balances = Map<Text, Int>
  where it.all((grower, _) => not grower.is_blank()), "can't have a blank grower",
    it.all((grower, _) => is_grower_name(grower)),
    "can't have a name that begins or ends with white space"

pub fn Handover.for_pool(self, pool: Str) -> Int { @pools.get(pool) else 0 }
pub fn Handover.for_grower(self, grower: Str) -> Int { @balances.get(grower) else 0 }
