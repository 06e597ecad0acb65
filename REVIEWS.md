# Reviews

## 2027-01-08, at 03f928e

One bug was found. All of this was tried through the built command:

- 5,000 random seasons, with ties, empty pools and every kind of event, beside a separate model of
  the rules as README.md gives them. Every adjustment, payslip and handover agreed. These seasons had
  no `declared_rate` or opening handover, which were tried only by hand.
- Revisions, advances, the run of final shares and closes in different orders, following the cash.
- Odd numbers, dates and names, repeated and misspelled fields, files cut short or doubled, a link, a
  full disk, amounts at the limit, 100,000 pools and a million deliveries. Nothing panicked.

The cases below start from examples/season.json, where `recover_percent` is 25.

### Bug: the run of final shares pays again a share that the book has already paid

Add `"unpaid": 80000` to lot S4, as in case 5 of the ticket, and give these events:

    [{"type":"revision","id":"R1","changes":[
       {"type":"buyer_default","buyer":"Gulf Blenders","paid":80000}]},
     {"type":"payments","id":"P1","payments":[{"grower":"chebet","advance":2000}]},
     {"type":"final_shares","id":"F1"}]

- **The right answer:** besides that advance, P1 and F1 together pay chebet 19,208, which is her
  whole final share, and she carries nothing. Rule 6 of NOTES.md says that an adjustment reaches her
  payments once. She does get just that if P1 is left out.
- **What it did:** P1 adds 19,208, and F1 pays her 14,406 more, so she gets 33,614. She then carries
  a debt of 14,406 that the run itself made, and that no advance repays. It exits with 0.

An everyday correction does the same. In the unchanged season, correct D1's grower to dan, pay him an
advance, and make the run. Besides that advance, he gets 45,450 for leaf that earned 32,400. With a
`recover_percent` of 0 he gets 49,800, and with 100 he gets the right sum. With 6,000 growers of
2,000 kg each, and the sales and costs multiplied by 6,000, the first case overpays 144 million.

NOTES.md has this as its second open question, and a test expects it. It's listed as a bug because
the cooperative pays out money that its own book shows isn't owed.

### For the owner to decide

Each of these looks deliberate, but could hurt someone.

1. **Should a close be allowed while final shares are unpaid?** With a close as the only event, the
   61,000 of shares is in no payslip and no handover, and the run is then refused. If D1 is first
   corrected to 0 kg, achieng is handed a debt of 32,400, though she has had only her advance of
   15,000. With the run before the close, her debt is 15,000.
2. **May a debt take the advance on a missed delivery?** Leave S4 unpaid, open with a balance of
   -5,000 for esther, and add 100 kg for her in B3. That earns 2,000, all of it guaranteed advance.
   The run pays her 0, and she carries -3,000. That follows from having one balance, but rule 12 of
   NOTES.md says that nothing brought forward cuts into an advance.
3. **Should typed final shares be checked?** After the run, a typed share of 17,400 pays achieng a
   second time. Before it, a typed share of 1 blocks the run for everyone. And after Coast Traders
   pay 10,000, typing her revised share of 7,800 charges the cut twice: she's paid 5,850, and still
   owes 7,650.
4. **Should a mistaken default be undone by giving the old total?** With S2 declared unpaid, record
   that Nile Packers paid 0, and then 30,000 as before, naming no lots. 10,000 of income has moved
   from standard to fine. Their rates go from 36.00 to 33.00 and from 27.00 to 36.00, and chebet
   loses 3,601.
5. **Should the reserve hold the rate of a pool that was declared with no leaf?** Leave out D3 and
   D4, add them in a revision, and let Gulf Blenders pay 77,000. Standard falls from 36.00 to 34.50,
   with 8,999 in its reserve. If they're recorded on time, the reserve holds 36.00.
6. **A handover can be missed, or a reserve counted twice.** After Coast Traders pay 10,000 and two
   closes, `--handover` prints only zeros, with no sign of the 16,000 of debts in the first. And
   bringing in 4,000 for fine, which already gives that as its `reserve`, counts both.
7. **A misspelled grower escapes their debt.** After that same default, a share typed for
   `"achieng "`, with a space, is paid in full. In the table, the two names look the same.
8. **Many small revisions are slow.** On a million deliveries, 300 revisions of one correction each
   take 30 s on every run of the command. The same corrections in one revision take under a second.
