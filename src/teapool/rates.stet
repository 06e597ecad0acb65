// What leaf earns at a rate, and the best rate that a sum of money can pay.
import ./amounts { Kg, PerKg, Rate, max_amount }

// A weight's units times a rate's units count ten-thousandths of a shilling.
pub const per_shilling = 10_000

// The most that a pool can have to spend: all of its income and all of its reserve.
pub const max_budget = 2 * max_amount

// What a weight earns at a rate, both in their units.
pub spec fn earned(weight: Int, rate: Int) -> Int {
  (weight * rate + per_shilling - 1) / per_shilling
}

// What it costs to pay a rate to growers who have these weights.
pub spec fn bill(weights: [Kg], rate: Int) -> Int { weights.sum(kg => earned(kg.units, rate)) }

pub spec fn total_weight(weights: [Kg]) -> Int {
  claim result >= 0 and (result > 0) == weights.any(kg => kg > 0)

  weights.sum(kg => kg.units)
}

// All of a pool's leaf, in a weight's units. It can be more than a Kg holds.
pub type PoolWeight = i128 where 0 <= it

pub fn weigh(weights: [Kg]) -> PoolWeight {
  claim result == total_weight(weights)

  var total: i128 = 0
  for kg in weights { total += kg.units }
  total
}

// A grower's payout. It's rounded up, since rounding down could pay less than the guarantee.
pub fn earnings(kg: Kg, rate: Rate) -> i128 {
  claim result == earned(kg.units, rate.units)
  claim (result - 1) * per_shilling < kg.units * rate.units <= result * per_shilling

  value_of(kg.units, rate)
}

// The payout of a grower who had all of this leaf.
pub fn value_of(weight: PoolWeight, rate: Rate) -> i128 {
  (weight * rate.units + per_shilling - 1) / per_shilling
}

// All of the growers' payouts at this rate, or none if they come to more than the limit.
pub fn bill_within(weights: [Kg], rate: Rate, limit: Int) -> Int? {
  claim if result is some(total) {
    total == bill(weights, rate.units) and 0 <= total <= limit
  } else {
    bill(weights, rate.units) > limit
  }

  var total: i128 = 0
  for kg in weights {
    if total > limit { break }  // Going on could overflow.
    total += earnings(kg, rate)
  }

  if total > limit { none } else { Int(total) }
}

// Whether a budget covers a pool's leaf at this rate, however high the rate is.
pub fn can_pay(weight: PoolWeight, rate: Rate, budget: Int) -> Bool {
  require budget <= max_budget
  claim result == (earned(weight, rate.units) <= budget)

  budget >= 0 and (weight == 0 or rate <= best_rate(weight, budget))
}

// The highest rate that a budget covers. It's 0 if there's no money or no leaf.
pub fn best_rate(weight: PoolWeight, budget: Int) -> Rate {
  require budget <= max_budget
  claim result == 0 or earned(weight, result.units) <= budget
  claim if weight > 0 { earned(weight, result.units + 1) > budget } else { result == 0 }

  if weight == 0 or budget < 0 { return 0 }
  PerKg.units(Int(i128(budget) * per_shilling / weight))
}

// Rounding each payout up adds less than a shilling for each grower who has leaf.
pub proof fn bill_is_near_value(weights: [Kg], rate: Int) {
  require rate >= 0
  claim 0
    <= bill(weights, rate) * per_shilling - total_weight(weights) * rate
    <= (per_shilling - 1) * weights.count(kg => kg > 0)

  if weights.size > 0 { bill_is_near_value(weights[..weights.size - 1], rate) }
}
