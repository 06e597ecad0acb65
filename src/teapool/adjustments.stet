// What a revision of one pool means for each of its growers.
import ./amounts { Kg }
import ./pools { Settlement }
import ./rates { earned, earnings, per_shilling }

// The change in one grower's payout from one pool. A negative amount is a charge.
pub type Adjustment {
  pub readonly grower: Text,
  pub readonly old_kg: Kg,
  pub readonly new_kg: Kg,
  pub readonly for_weight: Int,  // removed weight at the old rate, or added weight at the new one
  pub readonly for_rate: Int,    // the change in rate, on the rest
  pub readonly amount: Int,
}
  claim @amount == @for_weight + @for_rate

pub spec fn payout(settlement: Settlement, grower: Str) -> Int {
  earned(settlement.kg_of(grower).units, settlement.rate.units)
}

pub spec fn season_payout(settlements: [Settlement], grower: Str) -> Int {
  settlements.sum(settlement => payout(settlement, grower))
}

// The shillings that a grower's removed weight had added to their payout.
pub spec fn removed_earnings(before: Settlement, after: Settlement, grower: Str) -> Int {
  payout(before, grower) - earned(after.kg_of(grower).units, before.rate.units)
}

pub spec fn total_for(adjustments: [Adjustment], grower: Str) -> Int {
  adjustments.sum(each => if each.grower == grower { each.amount } else { 0 })
}

// One adjustment for each grower whose weight or payout differs.
pub fn between(before: Settlement, after: Settlement) -> List<Adjustment> {
  // Nobody is left out or adjusted twice.
  claim every grower: Text {
    total_for(result, grower) == payout(after, grower) - payout(before, grower)
  }

  claim every each in result { each == adjust(each.grower, before, after) }

  var adjustments = List<Adjustment>()
  growers = Set.of(before.totals.leaf.keys() + after.totals.leaf.keys())
  for grower in growers {
    invariant every other: Text {
      total_for(adjustments, other)
        == if _rest.has(other) { 0 } else { payout(after, other) - payout(before, other) }
    }

    adjustment = adjust(grower, before, after)
    if adjustment.amount != 0 or adjustment.old_kg != adjustment.new_kg {
      adjustments.push(adjustment)
    }
  }

  adjustments
}

// Less leaf often raises the rate. Charging for the missing weight at that new rate would take back
// more than was ever paid for it, so it's priced at the old one.
fn adjust(grower: Str, before: Settlement, after: Settlement) -> Adjustment {
  spec removed = before.kg_of(grower).units - after.kg_of(grower).units
  spec it_earned = removed_earnings(before, after, grower)

  claim result.grower == grower and result.amount == payout(after, grower) - payout(before, grower)

  // Removed weight is charged at just what it earned, which is its value to within a shilling.
  claim if removed >= 0 { -result.for_weight == it_earned }
  claim if removed >= 0 {
    (-result.for_weight - 1) * per_shilling < removed * before.rate.units
  }

  // Unless the rate was cut, that's the most that the grower loses.
  claim if after.rate >= before.rate { -result.amount <= it_earned }

  // A cut in the rate falls only on the weight that's left.
  claim if removed >= 0 {
    (-result.for_rate - 1) * per_shilling
      < after.kg_of(grower).units * (before.rate.units - after.rate.units)
  }

  (old_kg, new_kg) = (before.kg_of(grower), after.kg_of(grower))
  rate = if new_kg < old_kg { before.rate } else { after.rate }
  amount = after.payout_to(grower) - before.payout_to(grower)
  for_weight = Int(earnings(new_kg, rate) - earnings(old_kg, rate))
  Adjustment { grower, old_kg, new_kg, for_weight, for_rate: amount - for_weight, amount }
}
