# Reopening the Tea Pool

A library that revises a tea cooperative's declared season payout when a buyer defaults or leaf
records change. It traces each change to its quality pools, draws on their reserves, and returns new
rates per kilogram with each grower's adjustment, which it carries into their next payments. It
can pay every grower's final share in one run. When a season closes, it hands each grower's balance,
and each pool's reserve or deficit, to the next.

## The command

    stet build
    tmp/main examples/season.json                               # the declared payout
    tmp/main examples/season.json examples/events.json          # with revisions and payments
    tmp/main examples/season.json examples/events.json --json
    tmp/main SEASON EVENTS --handover                           # just the last close's handover

The second run prints [examples/report.txt](examples/report.txt). The command saves nothing, so keep
the season's file as it was declared, and add each new event to the end of the other. It exits with
1 for input that it refuses or for `--handover` with no close, 2 for a wrong option or an unreadable
file, and 3 for lost output.

To pay the final shares, add `{"type":"final_shares","id":"F1"}` to the events. A book makes that
run once. It's refused after a close, or after any payment with a `final_share` above 0. Payments
that you type in afterwards aren't checked against it.

To carry a season over, add a `close` to its events, and give what `--handover` prints as the next
season's `brought_forward`. For late news, revise the old season, close it again under a new id, and
add that handover to the new season's events as a `bring_forward`. A handover holds only what has
changed since the one before, so bring in every one. Its id has to be new to both seasons.

**A reserve that you copy by hand can be counted twice.** A season that gives its own `reserve` may
take a `bring_forward`. But the last season's first handover holds that same reserve, so if it comes
in too, the book counts both.

**Record a default before its resale, or in the same revision.** A batch's *paid tea* is its tea in
lots with nothing unpaid. A revision is refused if, after all of its changes, a batch's paid tea is
both more than 1% above its `made_kg`, and above what it was at the declaration. The declared season
isn't checked, and a lot with anything unpaid isn't counted, so tea can still be sold twice there.

## The library

    stet add PATH/TO/src/teapool coop/teapool

Then `import coop/teapool`. [examples/demo.stet](examples/demo.stet) is a whole program.

| Call | Returns |
|-|-|
| `Book.declare(season)` | A book, with each pool's rate, payouts, reserve and deficit |
| `book.revise(id, changes)` | The pools that each change reached, each pool before and after, and the adjustments |
| `book.pay(id, payments)` | A payslip for each payment, with what's added, held back and carried |
| `book.pay_final_shares(id)` | A payslip for each grower who has leaf or a balance, in order of name |
| `book.close(id)` | A handover. From then on, the book refuses payments |
| `book.bring_forward(handover)` | Each pool before and after, and the adjustments |

Each call may fail with a `Refusal`. An id can be used only once, and a handover's id counts as one.

## What you supply

Money is in whole shillings. Weights, rates and percentages have up to two decimal places, and a
`factor` up to four. A `?` marks what can be left out. See [the season](examples/season.json) and
[its events](examples/events.json) for the JSON.

| In a season | Fields |
|-|-|
| `policy` | `retain_percent`, `draw_percent`, `recover_percent`? (100) |
| `pools` | `id`, `advance_rate`, `reserve`?, `minimum_reserve`?, `declared_rate`? |
| `batches` | `id`, `pool`, `made_kg` |
| `deliveries` | `id`, `grower`, `center`, `date`, `batch`, `kg` |
| `sales` | `id`, `buyer`, `tea` (kilograms by batch), `price` (of the lot), `unpaid`? |
| `costs` | `id`, `amount`, `pool`? |
| `brought_forward`? | A handover: `id`, `pools` (an amount for each), `balances` (by grower) |

| An event's `type` | Fields |
|-|-|
| `revision` | `id`, `changes` |
| `payments` | `id`, `payments` |
| `final_shares` | `id` |
| `close` | `id` |
| `bring_forward` | `handover` |

| A change's `type` | Fields |
|-|-|
| `buyer_default` | `buyer`, `paid` (in all, for these lots), `sales`? (all of the buyer's) |
| `correct_center` | `center`, `factor`, `from`?, `through`? |
| `correct_delivery` | `delivery`, and a new `kg`?, `grower`? or `batch`? |
| `add_delivery`, `add_sale`, `add_cost` | Those of the new record |

A payment has a `grower`, an `advance`? and a `final_share`?.

A grower's name is refused, wherever it's given, if it's blank or begins or ends with white space.
There's no list of growers, so **any other spelling is a new grower**, who has none of the old one's
balance.

## How the money moves

1. **Tracing.** A lot's money goes to its batches' pools by weight. A cost that names no pool is
   shared by the weight of made tea.
2. **Declaring.** A pool's rate includes its advance. It's the `declared_rate` if you give one.
   Otherwise `retain_percent` of income after costs goes to the reserve, and the rate is the highest
   that the rest pays on the pool's total weight. The reserve takes what's left.
3. **Revising.** To hold the declared rate, all revisions together may draw `draw_percent` of what
   the declaration left in the reserve above its minimum. Past that, the rate falls. A gain restores
   the rate, then the reserve, and then raises the rate. It's above a `declared_rate` only while the
   pool has more income after costs, or less leaf, than it was declared with. If a pool was declared
   with no leaf, its growers' share only waits in the reserve, and paying it out later isn't a draw.
   If that pool had a `declared_rate`, its gain is how much its income after costs has grown since.
   Its rate rises above the `declared_rate` by that gain divided by its present weight, rounded down
   to the cent, but no further than leaves `retain_percent` of its income after costs.
4. **The guarantee.** The rate stops at the advance. If that takes more than the whole reserve, the
   rest is shown as a deficit.
5. **Odd shillings.** Steps 2 to 4 set the rate as if one grower had all of the pool's leaf, and
   always had. Each grower then gets weight times rate, rounded up. The reserve pays the odd
   shillings that this adds, even out of the retained share, past the draw limit or below its
   minimum. If it's empty, they're shown as a deficit.
6. **Carrying.** A credit goes out with the grower's next payment. A debt takes up to
   `recover_percent` of each later final share, and nothing from an advance.
7. **Final shares.** The run pays each grower their payout less their advance, as the book then
   stands, over all pools. That already holds what revisions did to their share, so the run takes
   that change out of their balance. It pays what step 6 would if the book had made no earlier
   payment, less the adjustments that those payments added, and never less than 0. Those come off in
   full, whatever `recover_percent` is. The payslip shows the whole share, and any debt is carried.
8. **Closing.** A handover has each pool's closing reserve less its deficit, and each balance that
   isn't 0. The balances leave the book, and the pools' figures stay.
9. **Opening.** Growers start with the balances in `brought_forward`. A pool's positive amount is
   its opening reserve, so it can't also give a `reserve`. A negative one is a cost of that pool.
10. **Late news.** A later handover's balances are added to the growers'. A pool's negative amount
    takes back what such handovers added to its reserve, and the rest is a cost. A positive one
    cancels costs that any handover brought, and the rest is added to the reserve, where it pays any
    deficit first. That addition isn't income or a movement, and changes no rate or draw limit.

## What's proved and what's tested

A *payout* is what the book says that a grower's leaf has earned. A *balance* is what revisions and
handovers have left them owed or owing, and doesn't include the final share that was declared.
**It isn't proved that the cash a grower gets matches their payout.** The book assumes that advances
were paid, doesn't check the payments that you type in, and lets you close with final shares unpaid.

These rules are proved for every call that returns:

- **The money.** In each pool, payouts + costs + reserve movement = income + deficit. The pools'
  incomes add up to what buyers paid, and their costs to what was spent, plus any costs that
  handovers brought. Changes to leaf leave each pool's income and costs alone.
- **The leaf.** A book starts with just the records that it was given, and never drops a delivery. A
  grower's weight in a pool is the sum of their recorded deliveries to its batches.
- **Paid tea.** No revision leaves a batch's paid tea both more than 1% above what it made, and
  above what it was at the declaration.
- **The guarantee.** No grower's payout is below their weight times the guaranteed advance, in one
  pool or over all of their deliveries.
- **Removed weight** is charged at just the shillings that it added to the grower's payout. If a
  revision only removes weight, by factors up to 1 or by lower weights, no grower's balance falls by
  more than that, and no pool's rate is cut while it has any leaf.
- **Moved weight.** If a revision leaves a pool no less income after costs and no more leaf in all,
  its rate doesn't fall while it has any leaf. No grower then loses more in that pool than the
  weight taken from them had earned, whoever it went to. A pool that gains leaf may cut its rate.
- **The declared rate** is the one that you gave, or else the highest that leaves `retain_percent`
  for the reserve before the odd shillings, and never less than the advance. If you gave none and
  the pool has no leaf, it's the advance. A later gain raises the rate as far as step 3 allows. A
  `declared_rate` that was given with no leaf rises by exactly what that step says.
- **Putting things back.** A pool that has leaf, and whose income, costs and total weight are as
  they were declared, pays its declared rate, whatever came between.
- **Whose leaf it is** has no say when a rate is worked out. Pools on the same terms, with the same
  money and total weight, declare the same rate, and a `declared_rate` is refused as unfunded in all
  or in none. If a revision then takes them to the same new money and weight, their rates agree.
- **The odd shillings** come to less than one for each grower with leaf in the pool, after any
  number of revisions.
- **The reserve** is never overdrawn, and a deficit appears only when it's empty. While the rate is
  above the advance, a deficit is no more than the odd shillings.
- **The draw limit** of step 3 is fixed at the declaration, however many revisions follow. A pool
  passes it only for the guarantee or the odd shillings, and its rate is cut no further than the
  limit demands. Apart from the odd shillings, the reserve never pays for a rate above the declared
  one, except with the share that it held for a pool that had no leaf.
- **A pool whose income, costs and total weight are unchanged** keeps its rate. If each grower's
  weight is unchanged too, it keeps its reserve, apart from what a handover adds or takes back.
- **A single change** alters only the records that it names or covers. A default changes only what's
  unpaid on its own lots, and never takes money from one to give it to another.
- **Balances** start at what was brought forward, or else 0. A revision moves a grower's balance by
  exactly the change in their payout, and a typed payment run by exactly what's on their payslips.
- **A typed payment** adds all of a credit, holds back just as much of a debt as `recover_percent`
  allows, and never pays less than the advance that's on it. But a grower has only one balance, and
  in it a debt cancels a credit in full, even the advance on a delivery that was added late.
- **The run of final shares** is refused just for a used id, a closed book, an earlier run or an
  earlier payment with a final share. It changes no pool's figures. Everyone with leaf or a balance
  gets one payslip, in order of name, with no advance and their share as the book stands. What
  they're paid, plus the balance that they then carry, equals their declared share plus their
  balance before the run. What it pays them, plus what earlier payments added, is just what it
  would have paid with no earlier payment. If they've had more than that already, it pays them 0.
- **A close** moves each balance, whole, from the book to the handover. A pool's amounts in all of a
  book's handovers add up to its reserve less its deficit at the last close. A closed book stays
  closed, and refuses payments.
- **A handover that's brought in** is refused if it has an amount other than 0 for an unknown pool.
  At the opening, a pool's amount becomes its reserve or a cost. Later, the pool's payouts and
  reserve, less its deficit, move by exactly that amount, and a grower's balance by exactly what was
  handed over plus the change in their payout.
- **What a later handover adds to a reserve,** or takes back, leaves the rate as it was, and has no
  say when a later rate is worked out.
- **A refused event** leaves the book as it was, and a repeated id is refused.

Only tested:

- that sound input is accepted, and that a revision makes exactly its changes, in order;
- that a default records its whole total, and each lot's part of that;
- which pools each sale and cost counts toward, and how much of it each one gets;
- that a change leaves alone the pools that aren't in its trace;
- that a handover is refused past the limits, or beside a pool's own `reserve`, and that its growers
  are in order;
- which growers' names are refused, and which batch a refusal names;
- reading and printing.

A book can't tell if a handover was never brought in, or was also brought into another book.

The tests run generated seasons and events beside a plain model, which keeps its own records, and
beside a book in which one grower has all the leaf. They follow every shilling through three seasons
that are revised and closed again and again, and through a season that's revised before and after
its run of final shares. They compare pairs of books too: with and without advances before that
run, and with leaf that's recorded late or on time.

They also run a season of a million deliveries, which takes about two seconds and 850 MB with three
revisions. Each revision goes through all the records, so put many corrections in one. Each
`correct_center` still goes through all the deliveries, so at that size a thousand of them take
about 17 seconds. A run of final shares with 1.5 million payslips adds about five seconds.

Ranges, ids, names and references between records are checked at run time, as they come in.
