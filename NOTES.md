# Notes

## Open questions for the owner
None.

## Rules that must always hold
1. In every pool, grower payouts, costs and the reserve's movement equal its income to the shilling,
   with any deficit shown.
2. No grower is paid less per kilogram than the guaranteed advance.
3. Weight taken off my record is never charged to me at more than it earned. If a revision leaves a
   pool with some leaf, no more than before, and no less income after costs, its rate doesn't fall.
   So that charge is the most that I lose there, whoever the weight went to.
4. A reserve is never overdrawn, whatever is brought forward. It's drawn past the policy's limit only
   for the guaranteed advance or the odd shillings of rounding payouts up. Those come to less than a
   shilling for each grower with leaf in the pool, after any number of revisions. What an empty
   reserve can't pay of them is the only deficit while the rate is above the advance.
5. A change leaves alone the pools that it doesn't reach, and a default or a recovery never takes
   money from one lot and gives it to another.
6. My adjustment is exactly the change in my payout, and reaches my next payments once, with no
   shilling lost. No debt, this season's or one that's brought forward, cuts into the advance on a
   payslip.
7. An event that's refused changes nothing.
8. A pool's rate is the one that it would have if one grower had always had all of its leaf, and no
   later handover had added to its reserve. Such an addition changes no draw limit either. A
   revision that leaves the pool's income, costs and total weight as they were leaves its rate too.
9. Putting the records back as they were restores every payout.
10. A gain reaches the growers even if their leaf was recorded late. But a rate is above a
    `declared_rate` only while the pool has more income after costs, or less leaf, than when it was
    declared.
11. No revision leaves a batch's paid tea both more than 1% above its `made_kg`, and above what it
    was at the declaration.
12. A book makes its run of final shares once at most. The run leaves out nobody who has leaf, and
    changes no pool's figures. Advances paid before it never change what I get besides them, up to
    and including the run, unless I've already had more than that. The run then pays me nothing.
13. No shilling is lost or counted twice between seasons, for any grower or pool, however often a
    season is revised and closed. A closed book makes no payments, and a handover can't come in
    twice, or return to the book that made it.

## Other rules that a user would notice

### Declaring
- A `declared_rate` is refused if it's below the advance, or if it's above it and the pool's income
  and whole reserve can't pay it on the total weight.
- A pool with no leaf keeps its income in its reserve. A revision that empties it, or changes its
  money, shows its rate as the advance.

### Revising
- A later default with a higher total records a recovery. A loss falls on its lots by what each had
  been paid, and a recovery by what each was owed.
- A resale is a new sale. A lot with a price of 0 has nothing unpaid, so it counts as paid tea. If
  several batches pass the limit on that, the refusal names the first in the season's list.
- A center's correction includes both of its dates, and rounds each delivery to the nearest 10
  grams. One that matches no delivery is refused.
- What removed weight "earned" goes by the rate before the correction. That money goes back into the
  pool, and usually raises the rate on all remaining leaf, the corrected grower's included.
- A grower's changes within one pool and one revision are netted. Leaf that moves to another grower
  or pool counts as added there. If it cuts that pool's rate, the cut falls on everyone there, the
  leaf's first grower included, and isn't a charge for the weight.

### Paying
- Advances are taken to have been paid in full, at the pool's one rate, on the recorded weight. So
  removed weight gives back its advance too, and added weight gets one. That's no part of a final
  share, so the run of final shares holds it back or adds it as an adjustment.
- In that run, a grower with no leaf gets a payslip if their balance isn't 0, either before or after
  the change in their share is taken out of it.
- That run counts as made even if it pays nothing.

### Handovers
- A handover that's brought in is shown as it was given, in its own order and with any zeros.
- A pool that `brought_forward` names can't give a `reserve`, even if its amount is 0. A pool that
  it doesn't name keeps its own.
- A later negative amount never takes back the opening reserve. It's a cost, under the draw limit.
- Spending what a handover added to a reserve on a deficit counts as a movement.
- A closed book passes on what it's brought, in its next handover.

### Ids and numbers
- Ids are compared exactly. Only a grower's name is refused for white space at its ends. That means
  any character that would leave a name blank, such as a no-break or a zero-width space.
- When a sum is split, odd shillings go to the largest remainders, and on a tie to the earlier part.
  For a shared cost, that's the pool whose batch is listed first.
- An amount or a weight above 100 trillion is refused, and so is a total above that of a pool's
  income, costs or made tea, of a grower's leaf in a pool, or of the season's payouts with their
  odd shillings. A cost that a handover brings counts toward the pool's costs.
- That limit also covers, in either direction, each amount in a handover that's brought in, and the
  sum of all that a book has been brought for one pool or grower, the opening handover included.
  Payments and closes don't reset that sum. A close isn't refused for its size, even if no book
  could take its handover.
