# Reopening the Tea Pool

A tea cooperative pays its growers for their leaf each month, and at the end of the season it shares
out the rest of what their tea sold for. Sometimes a buyer then fails to pay, or a collection
center's weights turn out to be wrong. This program works out what that does to the rate per
kilogram and to the reserves, and how much more or less each grower is due. It carries those
differences into their next payments, and into the next season. It's a library, with a small command
that drives it.

## The words that it uses

- A **pool** is all the leaf of one quality. It has its own income and costs, and pays one **rate**
  for each kilogram. A grower's delivery goes into a factory **batch**, which belongs to one pool,
  and the batches' tea is sold in **lots**.
- A grower's **payout** is their weight times the rate. Part of it is the **advance**, which is
  guaranteed, and which they were paid month by month. The rest is their **final share**.
- A pool's **reserve** is the money that it keeps back for bad times. Whatever the pool has to pay
  once that's empty is its **deficit**.
- To **declare** a season is to set its rates for the first time. That opens its **book**.
- A **revision** changes the records afterwards, for example with a **default**, in which a buyer
  pays less than the price. The change in a grower's payout is their **adjustment**, which waits in
  their **balance** until a payment adds it or holds it back. A balance doesn't include the final
  share that was declared.
- A book pays in two ways. In the **run of final shares** it works out everyone's share itself. In a
  **typed payment** you give the amounts.
- A **handover** holds the balances, reserves and deficits that a closed season passes to the next.

## A season from start to finish

Build the command with `stet build`. It reads one JSON file that holds the season, and another that
lists the events since the declaration. With only the first, it prints the declared payout. It saves
nothing, so keep the season's file as it was declared, and add each new event to the end of the
other.

[examples/season.json](examples/season.json) has two pools and three growers. In this year's events,
one buyer defaults before the final shares are paid, and another defaults afterwards.

```console
$ cat examples/year.json
[
  {"type": "revision", "id": "R1", "changes": [
    {"type": "buyer_default", "buyer": "Coast Traders", "paid": 10000}
  ]},
  {"type": "final_shares", "id": "F1"},
  {"type": "revision", "id": "R2", "changes": [
    {"type": "buyer_default", "buyer": "Gulf Blenders", "paid": 72000}
  ]},
  {"type": "close", "id": "2026"}
]
```

**Declare the season.** The report starts with the declaration. Each pool puts 10% of its income
after costs into its reserve, as this season's policy says, and pays out the rest.

```console
$ tmp/main examples/season.json examples/year.json
== Declared payout ==

Pool      Rate/kg   Income  Deficit  Payouts   Costs  To reserve  Reserve
fine        54.00   70,000        0   54,000  10,000       6,000   10,000
standard    36.00  100,000        0   72,000  20,000       8,000    9,000

Grower   Pool           Kg  Advance  Final share  Payout
achieng  fine       600.00   15,000       17,400  32,400
baraka   fine       400.00   10,000       11,600  21,600
baraka   standard   799.50   15,990       12,792  28,782
chebet   standard  1200.50   24,010       19,208  43,218
```

**Record a default.** Coast Traders pay only 10,000 of their 30,000. The policy lets the fine pool's
reserve bear 4,000 of that loss, so the rate falls from 54.00 to 38.00 to cover the rest.

```console
== Revision R1 ==

Change                     Pools
Coast Traders paid 10,000  fine

Pool          Rate/kg  Income  Deficit  Payouts   Costs  To reserve  Reserve
fine, before    54.00  70,000        0   54,000  10,000       6,000   10,000
fine, after     38.00  50,000        0   38,000  10,000       2,000    6,000

Grower   Pool  Old kg  New kg  For weight  For rate  Adjustment
achieng  fine  600.00  600.00           0    -9,600      -9,600
baraka   fine  400.00  400.00           0    -6,400      -6,400
```

**Pay the final shares.** The run pays each share as it now stands, so nobody is left owing.

```console
== Final shares F1 ==

Grower   Advance  Final share  Adjustment    Paid  Carried
achieng        0        7,800           0   7,800        0
baraka         0       17,992           0  17,992        0
chebet         0       19,208           0  19,208        0
```

**Record a late default.** Gulf Blenders pay 8,000 too little. The shares have already gone out, so
this time two growers are left with a debt.

```console
== Revision R2 ==

Change                     Pools
Gulf Blenders paid 72,000  standard

Pool              Rate/kg   Income  Deficit  Payouts   Costs  To reserve  Reserve
standard, before    36.00  100,000        0   72,000  20,000       8,000    9,000
standard, after     34.00   92,000        0   68,000  20,000       4,000    5,000

Grower  Pool       Old kg   New kg  For weight  For rate  Adjustment
baraka  standard   799.50   799.50           0    -1,599      -1,599
chebet  standard  1200.50  1200.50           0    -2,401      -2,401
```

**Close the season.** The debts leave the book, and go into the handover with the reserves.

```console
== Handed over 2026 ==

Pool      Amount
fine       6,000
standard   5,000

Grower  Balance
baraka   -1,599
chebet   -2,401

== Carried forward ==

No adjustments.
```

**Open the next season.** First print that handover as JSON.

```console
$ tmp/main examples/season.json examples/year.json --handover
{"id":"2026","pools":{"fine":6000,"standard":5000},"balances":{"baraka":-1599,"chebet":-2401}}
```

Paste it into the next season's file as `brought_forward`, and give its pools no `reserve` of their
own, as [examples/next_season.json](examples/next_season.json) does. The pools open with the old
reserves, and the debts will be held back from the new final shares.

```console
$ tmp/main examples/next_season.json
== Brought forward 2026 ==

Pool      Amount
fine       6,000
standard   5,000

Grower  Balance
baraka   -1,599
chebet   -2,401

== Declared payout ==

Pool      Rate/kg  Income  Deficit  Payouts   Costs  To reserve  Reserve
fine        54.00  56,000        0   43,200   8,000       4,800   10,800
standard    35.00  88,000        0   63,000  18,000       7,000   12,000

Grower   Pool           Kg  Advance  Final share  Payout
achieng  fine       800.00   20,000       23,200  43,200
baraka   standard   700.00   14,000       10,500  24,500
chebet   standard  1100.00   22,000       16,500  38,500

== Carried forward ==

Grower  Balance
baraka   -1,599
chebet   -2,401
```

If news about the old season comes later still, revise it and close it again under a new id. Then
add that second handover to the new season's events as a `bring_forward`. Its id has to be new to
both seasons.

[examples/events.json](examples/events.json) shows a center's correction and some typed payments,
and [examples/report.txt](examples/report.txt) is its report. Add `--json` to get any report as
JSON. The command exits with 1 for input that it refuses or for `--handover` with no close, with 2
for a wrong option or an unreadable file, and with 3 for lost output.

## Limits that you could trip on

### When you pay

- **Pay the final shares before you close.** A handover doesn't hold unpaid ones, and a closed book
  makes no payments.
- **A book makes one run of final shares.** The run is refused after any typed payment with a
  `final_share` above 0, and payments that you type in after the run aren't checked against it. So
  pay a season's shares in one way or the other.
- **A typed `final_share` should be the declared one.** The grower's balance already holds what
  revisions did to it, so typing the revised one counts the change twice.
- **A grower has only one balance.** In it a debt cancels a credit in full, even the advance on a
  delivery that was added late. A debt never takes anything from an `advance` that you type in.
- **Any other spelling of a name is a new grower,** who has none of the old one's balance. There's
  no list of growers, so copy each name from the report.

### When you revise

- **A default that names no lots covers all of the buyer's, resales included,** and giving the old
  total doesn't always undo it. Name the lots in `sales`. To undo a default, give one notice for
  each lot, with what that lot had been paid.
- **Record a default before its resale, or in the same revision.** A batch's *paid tea* is its tea
  in lots with nothing unpaid. A revision is refused if, after all of its changes, a batch's paid
  tea is both more than 1% above its `made_kg`, and above what it was at the declaration.
- **Tea can still be sold twice.** The declared season isn't checked for that, and a lot with
  anything unpaid isn't counted, so check those yourself.
- **A center's correction also multiplies a delivery that was already put right.** Correct the
  center first, or give that delivery's weight again afterwards.
- **Centers and buyers are matched exactly, stray spaces included.** A correction for `"Kapkoros"`
  misses a delivery to `"Kapkoros "`. If the records have two spellings, give a change for each.
- **No change lowers a cost** or removes one, so check each cost before you declare or add it.

### When you declare or carry over

- **A pool that's declared with no leaf and no `declared_rate` has no rate above the advance for its
  reserve to hold.** Leaf that you add later is paid, but a loss then cuts its rate. Record the
  leaf before you declare, or give the pool a `declared_rate`.
- **`--handover` prints only the last close,** and a handover holds only what has changed since the
  one before. Print each one as you make it, and bring in every one. `--json` shows them all.
- **A book can't tell if a handover was never brought in,** or was also brought into another book,
  so keep your own list of them.
- **A reserve that you copy by hand can be counted twice.** A season that gives its own `reserve`
  may take a `bring_forward`. But the last season's first handover holds that same reserve, so if it
  comes in too, the book counts both. Open with `brought_forward` instead of copying the reserve.

### When the season is large

A million deliveries take about two seconds and 850 MB with three revisions, and a run of final
shares with 1.5 million payslips adds about five seconds.

- **Each revision goes through all the records,** so put many corrections in one.
- **Each default goes through all the lots,** so name many lots in one notice where you can.
- **Each `correct_center` goes through all the deliveries.** On a million deliveries, a thousand of
  them take about 17 seconds.

## What you supply

Money is in whole shillings. Weights, rates and percentages have up to two decimal places, and a
`factor` has up to four. A `?` marks what can be left out.

| In a season | Fields |
|-|-|
| `policy` | `retain_percent`, `draw_percent`, `recover_percent`? (100) |
| `pools` | `id`, `advance_rate`, `reserve`?, `minimum_reserve`?, `declared_rate`? |
| `batches` | `id`, `pool`, `made_kg` |
| `deliveries` | `id`, `grower`, `center`, `date`, `batch`, `kg` |
| `sales` | `id`, `buyer`, `tea` (kilograms by batch), `price` (of the lot), `unpaid`? |
| `costs` | `id`, `amount`, `pool`? |
| `brought_forward`? | A handover: `id`, `pools` (an amount for each), `balances` (by grower) |

| An event's `type` | Fields |
|-|-|
| `revision` | `id`, `changes` |
| `payments` | `id`, `payments` |
| `final_shares` | `id` |
| `close` | `id` |
| `bring_forward` | `handover` |

| A change's `type` | Fields |
|-|-|
| `buyer_default` | `buyer`, `paid` (in all, for these lots), `sales`? (all of the buyer's) |
| `correct_center` | `center`, `factor`, `from`?, `through`? |
| `correct_delivery` | `delivery`, and a new `kg`?, `grower`? or `batch`? |
| `add_delivery`, `add_sale`, `add_cost` | Those of the new record |

A payment has a `grower`, an `advance`? and a `final_share`?. A grower's name is refused, wherever
it's given, if it's blank or begins or ends with white space.

## How the money moves

1. **Tracing.** A lot's money goes to its batches' pools by weight. A cost that names no pool is
   shared by the weight of made tea.
2. **Declaring.** A pool's rate includes its advance. It's the `declared_rate` if you give one.
   Otherwise `retain_percent` of income after costs goes to the reserve, and the rate is the highest
   that the rest pays on the pool's total weight. Either way, the reserve takes what's left.
3. **Revising.** To hold the declared rate, all revisions together may draw `draw_percent` of what
   the declaration left in the reserve above its minimum. Past that *draw limit*, the rate falls. A
   gain restores the rate, then the reserve, and then raises the rate. The rate is above a
   `declared_rate` only while the pool has more income after costs, or less leaf, than it was
   declared with.

   If a pool was declared with no leaf, only `retain_percent` of its income after costs is the
   reserve's. The rest only waits there, and paying it out for leaf that's recorded later isn't a
   draw. If that pool had a `declared_rate`, its gain is how much its income after costs has grown
   since. Its rate rises above the `declared_rate` by that gain divided by its present weight,
   rounded down to the cent, but no further than leaves `retain_percent` of its income after costs.
4. **The guarantee.** The rate stops at the advance. If that takes more than the whole reserve, the
   rest is shown as a deficit.
5. **Odd shillings.** Steps 2 to 4 set the rate as if one grower had all of the pool's leaf, and
   always had. Each grower then gets weight times rate, rounded up. The reserve pays the odd
   shillings that this adds, even out of the retained share, past the draw limit or below its
   minimum. If it's empty, they're shown as a deficit.
6. **Carrying.** A credit goes out with the grower's next payment. A debt takes up to
   `recover_percent` of each later final share, and nothing from an advance.
7. **Final shares.** The run pays each grower their payout less their advance, as the book then
   stands, over all pools. That already holds what revisions did to their share, so the run takes
   that change out of their balance. It pays what step 6 would if the book had made no earlier
   payment, less the adjustments that those payments added, and never less than 0. Those come off in
   full, whatever `recover_percent` is. The payslip shows the whole share, and any debt is carried.
8. **Closing.** A handover has each pool's closing reserve less its deficit, and each balance that
   isn't 0. The balances leave the book, and the pools' figures stay.
9. **Opening.** Growers start with the balances in `brought_forward`. A pool's positive amount is
   its opening reserve, so it can't also give a `reserve`. A negative one is a cost of that pool.
10. **Late news.** A later handover's balances are added to the growers'. A pool's negative amount
    takes back what such handovers added to its reserve, and the rest is a cost. A positive one
    cancels costs that any handover brought, and the rest is added to the reserve, where it pays any
    deficit first. That addition isn't income or a movement, and changes no rate or draw limit.

## Using the library

Run `stet add PATH/TO/src/teapool coop/teapool` in your project, and then `import coop/teapool`.
[examples/demo.stet](examples/demo.stet) is a whole program.

| Call | Returns |
|-|-|
| `Book.declare(season)` | A book, with each pool's rate, payouts, reserve and deficit |
| `book.revise(id, changes)` | The pools that each change reached, each pool before and after, and the adjustments |
| `book.pay(id, payments)` | A payslip for each payment, with what's added, held back and carried |
| `book.pay_final_shares(id)` | A payslip for each grower who has leaf or a balance, in order of name |
| `book.close(id)` | A handover. From then on, the book refuses payments |
| `book.bring_forward(handover)` | Each pool before and after, and the adjustments |

Each call may fail with a `Refusal`. An id can be used only once, and a handover's id counts as one.

## What's proved

A rule that's proved holds for any input, on every call that returns. `stet prove` checks them.

### The three rules of SPEC.md

1. **The money adds up to the shilling.** In each pool, the payouts, the costs and the reserve's
   movement together equal the income plus any deficit. The pools' incomes add up to what buyers
   paid, and their costs to what was spent, plus any costs that handovers brought.
2. **No grower's rate falls below the guaranteed advance.** Their payout is never below their weight
   times that advance, in one pool or over all of their deliveries.
3. **Removed weight is never charged at more than it earned.** It's charged at just the shillings
   that it added to the grower's payout. If a revision only removes weight, by factors up to 1 or by
   lower weights, no grower's balance falls by more than that, and no pool's rate is cut while it
   has any leaf.

These rules are about the book's figures. **It isn't proved that the cash a grower gets matches
their payout.** The book assumes that advances were paid, doesn't check the payments that you type
in, and lets you close with final shares unpaid.

### Records

- **The leaf.** A book starts with just the records that it was given, and never drops a delivery. A
  grower's weight in a pool is the sum of their recorded deliveries to its batches.
- **A single change** alters only the records that it names or covers. A default changes only what's
  unpaid on its own lots, and never takes money from one to give it to another.
- **Changes to leaf** leave each pool's income and costs alone.
- **Paid tea.** No revision leaves a batch's paid tea both more than 1% above what it made, and
  above what it was at the declaration.
- **A refused event** leaves the book as it was, and a repeated id is refused.

### Rates and reserves

- **The declared rate** is the one that you gave, or else the highest that leaves `retain_percent`
  for the reserve before the odd shillings, and never less than the advance. If you gave none and
  the pool has no leaf, it's the advance. A later gain raises the rate as far as step 3 allows. A
  `declared_rate` that was given with no leaf rises by exactly what that step says.
- **The draw limit** of step 3 is fixed at the declaration, however many revisions follow. A pool
  passes it only for the guarantee or the odd shillings, and its rate is cut no further than the
  limit demands. Apart from the odd shillings, the reserve never pays for a rate above the declared
  one, except with the share that it held for a pool that had no leaf.
- **The reserve** is never overdrawn, and a deficit appears only when it's empty. While the rate is
  above the advance, a deficit is no more than the odd shillings.
- **The odd shillings** come to less than one for each grower with leaf in the pool, after any
  number of revisions.
- **Moved weight.** If a revision leaves a pool no less income after costs and no more leaf in all,
  its rate doesn't fall while it has any leaf. No grower then loses more in that pool than the
  weight taken from them had earned, whoever it went to. A pool that gains leaf may cut its rate.
- **Whose leaf it is** has no say when a rate is worked out. Pools on the same terms, with the same
  money and total weight, declare the same rate, and a `declared_rate` is refused as unfunded in all
  or in none. If a revision then takes them to the same new money and weight, their rates agree.
- **A pool whose income, costs and total weight are unchanged** keeps its rate. If each grower's
  weight is unchanged too, it keeps its reserve, apart from what a handover adds or takes back.
- **Putting things back.** A pool that has leaf, and whose income, costs and total weight are as
  they were declared, pays its declared rate, whatever came between.

### Payments

- **Balances** start at what was brought forward, or else 0. A revision moves a grower's balance by
  exactly the change in their payout, and a typed payment run by exactly what's on their payslips.
- **A typed payment** adds all of a credit, holds back just as much of a debt as `recover_percent`
  allows, and never pays less than the advance that's on it.
- **The run of final shares** is refused just for a used id, a closed book, an earlier run or an
  earlier payment with a final share. It changes no pool's figures. Everyone with leaf or a balance
  gets one payslip, in order of name, with no advance and their share as the book stands. What
  they're paid, plus the balance that they then carry, equals their declared share plus their
  balance before the run. What it pays them, plus what earlier payments added, is just what it
  would have paid with no earlier payment. If they've had more than that already, it pays them 0.

### Handovers

- **A close** moves each balance, whole, from the book to the handover. A pool's amounts in all of a
  book's handovers add up to its reserve less its deficit at the last close. A closed book stays
  closed, and refuses payments.
- **A handover that's brought in** is refused if it has an amount other than 0 for an unknown pool.
  At the opening, a pool's amount becomes its reserve or a cost. Later, the pool's payouts and
  reserve, less its deficit, move by exactly that amount, and a grower's balance by exactly what was
  handed over plus the change in their payout.
- **What a later handover adds to a reserve,** or takes back, leaves the rate as it was, and has no
  say when a later rate is worked out.

## What's only tested

`stet test --scripts` runs the tests. They're the only check of these things:

- Sound input is accepted, and a revision makes exactly its changes, in order.
- A default records its whole total, and each lot gets the right part of that.
- Each sale and cost counts toward the right pools, and each of them gets the right amount.
- A change leaves alone the pools that it isn't shown to reach.
- A handover is refused past the limits, or beside a pool's own `reserve`, and its growers are in
  order.
- The right growers' names are refused, and a refusal names the right batch.
- The command reads and prints correctly, and the example above runs as shown.

The tests run generated seasons and events beside a plain model, which keeps its own records, and
beside a book in which one grower has all the leaf. They follow every shilling through three seasons
that are revised and closed again and again, and through a season that's revised before and after
its run of final shares. They compare pairs of books too: with and without advances before that
run, and with leaf that's recorded late or on time. One script runs a season of a million
deliveries.

Ranges, ids, names and references between records are checked at run time, as they come in.
