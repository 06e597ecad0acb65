# Reviews

Both bugs below have since been mended, and the owner has settled every question. Tea that's sold
twice and a name with a stray space are now refused. The rest stay as the program answered them.

## 2027-01-08, at 03f928e

One bug was found. All of this was tried through the built command:

- 5,000 random seasons, with ties, empty pools and every kind of event, beside a separate model of
  the rules as README.md gives them. Every adjustment, payslip and handover agreed. These seasons had
  no `declared_rate` or opening handover, which were tried only by hand.
- Revisions, advances, the run of final shares and closes in different orders, following the cash.
- Odd numbers, dates and names, repeated and misspelled fields, files cut short or doubled, a link, a
  full disk, amounts at the limit, 100,000 pools and a million deliveries. Nothing panicked.

The cases below start from examples/season.json, where `recover_percent` is 25.

### Bug: the run of final shares pays again a share that the book has already paid

Add `"unpaid": 80000` to lot S4, as in case 5 of the ticket, and give these events:

    [{"type":"revision","id":"R1","changes":[
       {"type":"buyer_default","buyer":"Gulf Blenders","paid":80000}]},
     {"type":"payments","id":"P1","payments":[{"grower":"chebet","advance":2000}]},
     {"type":"final_shares","id":"F1"}]

- **The right answer:** besides that advance, P1 and F1 together pay chebet 19,208, which is her
  whole final share, and she carries nothing. Rule 6 of NOTES.md says that an adjustment reaches her
  payments once. She does get just that if P1 is left out.
- **What it did:** P1 adds 19,208, and F1 pays her 14,406 more, so she gets 33,614. She then carries
  a debt of 14,406 that the run itself made, and that no advance repays. It exits with 0.

An everyday correction does the same. In the unchanged season, correct D1's grower to dan, pay him an
advance, and make the run. Besides that advance, he gets 45,450 for leaf that earned 32,400. With a
`recover_percent` of 0 he gets 49,800, and with 100 he gets the right sum. With 6,000 growers of
2,000 kg each, and the sales and costs multiplied by 6,000, the first case overpays 144 million.

NOTES.md has this as its second open question, and a test expects it. It's listed as a bug because
the cooperative pays out money that its own book shows isn't owed.

### For the owner to decide

Each of these looks deliberate, but could hurt someone.

1. **Should a close be allowed while final shares are unpaid?** With a close as the only event, the
   61,000 of shares is in no payslip and no handover, and the run is then refused. If D1 is first
   corrected to 0 kg, achieng is handed a debt of 32,400, though she has had only her advance of
   15,000. With the run before the close, her debt is 15,000.
2. **May a debt take the advance on a missed delivery?** Leave S4 unpaid, open with a balance of
   -5,000 for esther, and add 100 kg for her in B3. That earns 2,000, all of it guaranteed advance.
   The run pays her 0, and she carries -3,000. That follows from having one balance, but rule 12 of
   NOTES.md says that nothing brought forward cuts into an advance.
3. **Should typed final shares be checked?** After the run, a typed share of 17,400 pays achieng a
   second time. Before it, a typed share of 1 blocks the run for everyone. And after Coast Traders
   pay 10,000, typing her revised share of 7,800 charges the cut twice: she's paid 5,850, and still
   owes 7,650.
4. **Should a mistaken default be undone by giving the old total?** With S2 declared unpaid, record
   that Nile Packers paid 0, and then 30,000 as before, naming no lots. 10,000 of income has moved
   from standard to fine. Their rates go from 36.00 to 33.00 and from 27.00 to 36.00, and chebet
   loses 3,601.
5. **Should the reserve hold the rate of a pool that was declared with no leaf?** Leave out D3 and
   D4, add them in a revision, and let Gulf Blenders pay 77,000. Standard falls from 36.00 to 34.50,
   with 8,999 in its reserve. If they're recorded on time, the reserve holds 36.00.
6. **A handover can be missed, or a reserve counted twice.** After Coast Traders pay 10,000 and two
   closes, `--handover` prints only zeros, with no sign of the 16,000 of debts in the first. And
   bringing in 4,000 for fine, which already gives that as its `reserve`, counts both.
7. **A misspelled grower escapes their debt.** After that same default, a share typed for
   `"achieng "`, with a space, is paid in full. In the table, the two names look the same.
8. **Many small revisions are slow.** On a million deliveries, 300 revisions of one correction each
   take 30 s on every run of the command. The same corrections in one revision take under a second.

## 2027-01-08, a second review, at 013ae72

One more bug was found. This review looked where the first didn't:

- 2,500 random chains of four seasons, with `declared_rate`, opening handovers and late ones in any
  order. No shilling went missing over a chain, and the tables, `--json` and `--handover` agreed. So
  did a separate model, but it was written after reading the code, and shares the bug below.
- Pairs of books that should end alike, with their leaf recorded on time or late.
- The library from another package, after `stet add`: the demo, a copied book and refused calls.
- Resales, overlapping corrections, repeated keys in blends and handovers, nulls and exponents.
- 50,000 lots, 10,000 added costs, 10,000 closes, and a year of weekly payments to 6,000 growers.

The cases below start from examples/season.json.

### Bug: the reserve keeps a whole recovery, if a pool had a `declared_rate` and no leaf

Give standard `"declared_rate": 27`, add `"unpaid": 20000` to lot S4, and book D3 and D4 to batch B2
by mistake, so that standard has no leaf. Then put the leaf right, and let the buyer pay:

    [{"type":"revision","id":"R1","changes":[
       {"type":"correct_delivery","delivery":"D3","batch":"B3"},
       {"type":"correct_delivery","delivery":"D4","batch":"B3"}]},
     {"type":"revision","id":"R2","changes":[
       {"type":"buyer_default","buyer":"Gulf Blenders","paid":80000}]}]

- **The right answer:** R2 raises standard from 27.00 to 36.00, which gives baraka 7,195 and chebet
  10,804, and leaves a reserve of 9,000. Step 3 of README.md says that a gain restores the rate,
  then the reserve, and then raises the rate. There's nothing to restore, since it also says that
  paying out the share that waited for the leaf isn't a draw. NOTES.md too says that only
  `retain_percent` of that income was the reserve's. The program gives just these figures if D3 and
  D4 are in B3 from the start.
- **What it did:** the rate stays at 27.00, R2 has no adjustments, and all 20,000 goes to the
  reserve, which ends at 26,999. It exits with 0.

Leaf that's added by `add_delivery` fares the same. With S4 paid and a `declared_rate` of 36, the
growers get nothing of a new sale of 72,000. With 6,000 growers of 2,000 kg each, and the sales and
costs multiplied by 6,000, they lose 108 million of the recovery.

README.md lists "A later gain raises the rate as far as step 3 allows" as proved.

### For the owner to decide

Each of these follows a written rule or a named gap, but could hurt someone.

1. **Should tea that's sold twice be refused?** Record a resale of S4's 400 kg for 60,000, and forget
   the default. B3 has then sold 900 kg of the 500 that it made. Standard rises to 63.00, and the
   run pays out 54,001 more, with no warning.
2. **Should a default that names no lots cover a later sale?** Let Gulf Blenders pay 0, resell their
   tea to Nile Packers for 60,000, and then record that Nile Packers have paid only the 60,000 of
   their first two lots. Fine had no tea in the resale, but falls from 54.00 to 38.00.
3. **Should a center's correction skip a delivery that was already put right?** Correct D1 to 540 kg,
   and then Kapkoros by 0.9 for the same faulty scale. achieng is left with 486 kg, and loses 1,401
   more. The report doesn't show that D1 was cut twice.
4. **Should last season's draw on the reserve cut this season's rate?** With a `draw_percent` of 100,
   close, let Coast Traders pay 22,000, and close again. The reserve covers all 8,000. But the next
   season, with a `draw_percent` of 50, takes that as a cost, and cuts fine from 54.00 to 53.00.
5. **Should odd shillings always favor the same pool?** Give B3 250 kg of made tea, so that the pools
   have the same, and replace the costs by 1,000 shared ones of 27. Fine bears 14,000, and standard
   13,000. List the batches in reverse and they swap, which takes fine from 50.40 to 51.30.
6. **Should a mistaken cost be correctable?** No change lowers or removes one, and a negative one is
   refused. A made-up sale restores the rate, but leaves both income and costs overstated.
7. **Defaults that are given lot by lot are slow, even in one revision.** Among 50,000 lots, 12,500
   notices take 21 s on every run. One notice that names the same lots takes 0.2 s.
