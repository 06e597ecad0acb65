// Lays a report out as tables for people to read.
import unicode { Align }
import ./report { AdjustmentRow, Paid, PoolChange, PoolRow, Report, Revised }
import ./teapool/teapool { Change, Handover }

pub fn text(answer: Report) -> Text {
  var blocks = List<Text>()
  if answer.brought_forward is some(opening) { blocks += handover("Brought forward", opening) }

  blocks += declaration(answer)
  for outcome in answer.events {
    blocks += match outcome {
      :revision(revised) => revision(revised)
      :payments(paid) => payments("Payments", paid)
      :final_shares(paid) => payments("Final shares", paid)
      :close(closed) => handover("Handed over", closed.handover)
      :bring_forward(brought) => handover("Brought forward", brought.handover)
        + pool_changes(brought.pools, brought.adjustments)
    }
  }

  blocks.push(heading("Carried forward"))
  blocks.push(amounts("Balance", answer.carried))
  blocks.filter(block => not block.is_empty()).join("\n")
}

fn declaration(answer: Report) -> List<Text> {
  payouts = answer.payouts.map(
    row => cells([row.grower, row.pool, row.kg.text()], [row.advance, row.final_share, row.payout])
  )

  [
    heading("Declared payout"),
    pools(answer.declared.map(row => pool_cells(row.pool, row))),
    columns(["Grower", "Pool"], ["Kg", "Advance", "Final share", "Payout"], payouts),
  ]
}

fn revision(revised: Revised) -> List<Text> {
  traces = revised.traces.map(each => cells([describe(each.change), each.pools.join(", ")], []))
  [heading("Revision {revised.id}"), columns(["Change", "Pools"], [], traces)]
    + pool_changes(revised.pools, revised.adjustments)
}

fn pool_changes(affected: [PoolChange], by_grower: Map<Text, Int>) -> List<Text> {
  var balances = List<List<Text>>(), adjustments = List<List<Text>>()
  for pool in affected {
    name = pool.after.pool
    balances.push(pool_cells("{name}, before", pool.before))
    balances.push(pool_cells("{name}, after", pool.after))
    adjustments += pool.adjustments.map(row => adjustment_cells(name, row))
  }

  adjustments.sort_by(row => row[0][..])

  [
    if balances.is_empty() { "No pool is affected.\n" } else { pools(balances) },
    columns(
      ["Grower", "Pool"],
      ["Old kg", "New kg", "For weight", "For rate", "Adjustment"],
      adjustments,
    ),
    if affected.size > 1 { amounts("Over all pools", by_grower) } else { "" },
  ]
}

fn payments(title: Str, paid: Paid) -> List<Text> {
  payslips = paid.payslips.map(
    slip => cells(
      [slip.grower],
      [slip.advance, slip.final_share, slip.adjustment, slip.paid, slip.carried],
    )
  )

  [
    heading("{title} {paid.id}"),
    columns(["Grower"], ["Advance", "Final share", "Adjustment", "Paid", "Carried"], payslips),
  ]
}

fn handover(title: Str, handed: Handover) -> List<Text> {
  [
    heading("{title} {handed.id}"),
    columns(["Pool"], ["Amount"], handed.pools.map((pool, amount) => cells([pool], [amount]))),
    if handed.balances.is_empty() { "No balances.\n" } else { amounts("Balance", handed.balances) },
  ]
}

fn describe(change: Change) -> Text {
  match change {
    :buyer_default(notice) => "{notice.buyer} paid {notice.paid.with_commas()}"
    :correct_center(correction) => "weights at {correction.center} times {correction.factor}"
    :correct_delivery(correction) => "delivery {correction.delivery} corrected"
    :add_delivery(delivery) => "delivery {delivery.id} added"
    :add_sale(sale) => "sale {sale.id} added"
    :add_cost(cost) => "cost {cost.id} added"
  }
}

fn pools(rows: [List<Text>]) -> Text {
  columns(
    ["Pool"],
    ["Rate/kg", "Income", "Deficit", "Payouts", "Costs", "To reserve", "Reserve"],
    rows,
  )
}

fn pool_cells(label: Str, row: PoolRow) -> List<Text> {
  cells(
    [label, row.rate.text()],
    [row.income, row.deficit, row.payouts, row.costs, row.reserve_movement, row.closing_reserve],
  )
}

fn adjustment_cells(pool: Str, row: AdjustmentRow) -> List<Text> {
  cells(
    [row.grower, pool, row.old_kg.text(), row.new_kg.text()],
    [row.for_weight, row.for_rate, row.amount],
  )
}

fn amounts(title: Str, by_grower: Map<Text, Int>) -> Text {
  if by_grower.is_empty() { return "No adjustments.\n" }
  columns(["Grower"], [title], by_grower.map((grower, amount) => cells([grower], [amount])))
}

fn cells(take texts: List<Text>, shillings: [Int]) -> List<Text> {
  texts + shillings.map(amount => amount.with_commas())
}

// Columns of names, and then columns of numbers. A table with no rows is left out.
fn columns(names: List<Text>, numbers: List<Text>, rows: [List<Text>]) -> Text {
  if rows.is_empty() { return "" }

  var lines: List<List<Text>> = [names + numbers]
  lines.extend(rows)
  unicode.format_table(lines, names.map(_ => Align.left) + numbers.map(_ => Align.right))
}

// It's a table of one cell, since that makes any control characters in an id harmless.
fn heading(title: Str) -> Text { unicode.format_table([["== {title} =="]], []) }
