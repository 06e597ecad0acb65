// What leaf earns at a rate, and the best rate that a sum of money can pay.
import ./amounts { Kg, PerKg, Rate, max_amount }

// A weight's units times a rate's units count ten-thousandths of a shilling.
pub const per_shilling = 10_000

// The most that a pool can have to spend: all of its income and all of its reserve.
pub const max_budget = 2 * max_amount

// What a weight earns at a rate, both in their units.
pub spec fn earned(weight: Int, rate: Int) -> Int {
  (weight * rate + per_shilling - 1) / per_shilling
}

// What it costs to pay a rate to growers who have these weights.
pub spec fn bill(weights: [Kg], rate: Int) -> Int { weights.sum(kg => earned(kg.units, rate)) }

// A grower's payout. It's rounded up, since rounding down could pay less than the guarantee.
pub fn earnings(kg: Kg, rate: Rate) -> i128 {
  claim result == earned(kg.units, rate.units)
  claim (result - 1) * per_shilling < kg.units * rate.units <= result * per_shilling

  (i128(kg.units) * rate.units + per_shilling - 1) / per_shilling
}

// All of the growers' payouts at this rate, or none if they come to more than the limit.
pub fn bill_within(weights: [Kg], rate: Rate, limit: Int) -> Int? {
  claim if result is some(total) {
    total == bill(weights, rate.units) and 0 <= total <= limit
  } else {
    bill(weights, rate.units) > limit
  }

  var total: i128 = 0
  for kg in weights {
    if total > limit { break }  // Going on could overflow.
    total += earnings(kg, rate)
  }

  if total > limit { none } else { Int(total) }
}

// Whether a budget covers every grower's payout at this rate, however high the rate is.
pub fn can_pay(weights: [Kg], rate: Rate, budget: Int) -> Bool {
  claim result == (bill(weights, rate.units) <= budget)

  bill_within(weights, rate, budget) is not none
}

// The highest rate that a budget covers. It's 0 if there's no money or no leaf.
pub fn best_rate(weights: [Kg], budget: Int) -> Rate {
  require budget <= max_budget
  claim result == 0 or bill(weights, result.units) <= budget
  claim if weights.any(kg => kg > 0) {
    bill(weights, result.units + 1) > budget
  } else {
    result == 0
  }

  heaviest = weights.max() else return 0
  if heaviest == 0 or budget < 0 { return 0 }

  // Each payout is rounded by itself, so dividing the budget by the total weight could overspend.
  // The search starts below a rate at which one grower alone would cost too much.
  var payable = 0, too_high = budget * per_shilling / heaviest.units + 1
  while too_high - payable > 1 {
    // The answer stays between the two ends.
    invariant payable == 0 or bill(weights, payable) <= budget
    invariant bill(weights, too_high) > budget

    middle = payable + (too_high - payable) / 2
    if can_pay(weights, PerKg.units(middle), budget) { payable = middle } else { too_high = middle }
  }

  PerKg.units(payable)
}
