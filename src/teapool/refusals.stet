// Why the library refuses a season or an event.
import ./pools { PoolProblem }

pub type Kind = pool | batch | delivery | sale | cost | buyer | grower | event

pub type Refusal =
  | repeated(kind: Kind, id: Text)
  | unknown(kind: Kind, id: Text)
  | too_large(kind: Kind, id: Text)
  | no_tea_to_bear(cost: Text)
  | not_bought(buyer: Text, sale: Text)
  | overpaid(buyer: Text)
  | oversold(batch: Text)
  | nothing_weighed(center: Text)
  | unsettled(pool: Text, problem: PoolProblem)
  | closed
  | shares_paid
  | two_reserves(pool: Text)

Refusal is Shown {
  fn text(self) -> Text {
    match self {
      :repeated(kind, id) => "{kind.name} \"{id}\" is given twice"
      :unknown(kind, id) => "there's no {kind.name} \"{id}\""
      :too_large(kind, id) => "{kind.name} \"{id}\" makes a total too large to count"
      :no_tea_to_bear(cost) => "cost \"{cost}\" names no pool, and there's no batch to share it by"
      :not_bought(buyer, sale) => "buyer \"{buyer}\" has no sale \"{sale}\""
      :overpaid(buyer) => "buyer \"{buyer}\" can't have paid more than the lots' price"
      :oversold(batch) => "batch \"{batch}\" would have more tea paid for than it made"
      :nothing_weighed(center) => "center \"{center}\" has no deliveries in that period"
      :unsettled(pool, problem) => "pool \"{pool}\": {problem.message}"
      :closed => "the season is closed"
      :shares_paid => "final shares have already been paid"
      :two_reserves(pool) => "pool \"{pool}\" is brought forward, so it can't give a reserve"
    }
  }
}
