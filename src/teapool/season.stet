// What the cooperative supplies about a season.
import ./amounts { Percent, Rate, Shillings }

pub type Id = Text where not it.is_blank(), "can't be blank"

// A quality pool. All of its leaf earns one rate, and it has a reserve of its own.
pub data Pool {
  id: Id,
  advance_rate: Rate,              // guaranteed, whatever the tea sells for
  reserve: Shillings = 0,          // its balance before this season's payout
  minimum_reserve: Shillings = 0,  // which a revision passes only to pay the advance
  declared_rate: Rate? = none,     // with the advance. If it's none, the policy sets it.
}

pub data Policy {
  // The part of a pool's income after costs that goes to its reserve.
  retain_percent: Percent,
  // The part of a reserve above its minimum that revisions may spend, in all, to hold up the rate.
  draw_percent: Percent,
}
