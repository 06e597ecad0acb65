// The units that the library counts in.

// The most that any amount or weight may be, alone or as a pool's total. It comes from the
// arithmetic: a pool this rich, with the least leaf that can be recorded, has a rate that only just
// fits in 64 bits.
pub const max_amount = 100_000_000_000_000

// Money is in whole shillings.
pub type Shillings = Int where 0 <= it <= max_amount
pub type SignedShillings = Int where -max_amount <= it <= max_amount

pub type Weight = Decimal(2)
pub type Kg = Weight where 0 <= it <= 100_000_000_000_000

// Shillings for each kilogram of green leaf, to the cent.
pub type PerKg = Decimal(2)
pub type Rate = PerKg where 0 <= it

pub type Percentage = Decimal(2)
pub type Percent = Percentage where 0 <= it <= 100

// Rounds down, so that a limit that's given as a percentage is never passed.
pub fn percent_of(amount: Int, percent: Percent) -> Int {
  require amount >= 0
  claim 0 <= result <= amount
  claim result * 10_000 <= amount * percent.units < (result + 1) * 10_000

  Int(i128(amount) * percent.units / 10_000)
}

expect percent_of(1000, 2.5) == 25
expect percent_of(199, 50) == 99
expect percent_of(Int.max_value(), 100) == Int.max_value()
