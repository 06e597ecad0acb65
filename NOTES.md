# Notes

## Open questions for the owner
- **When weight moves to another grower, who pays for the rounding?** Payouts are rounded up, so the
  same leaf can cost a shilling more in other hands. A pool that's at its draw limit, or that's
  paying out a rise, then cuts its rate. In the example after R1, moving 0.3 kg of D1 to a new
  grower cuts 38.00 to 37.99. So achieng loses 17 shillings: 11 for the weight, which is what it
  earned, and 6 for the cut, which costs baraka 4 too. With 60,000 kg, she'd lose 611 over the same
  0.3 kg. A pool with a `draw_percent` of 0, or no reserve above its minimum, is at its limit from
  the start. **If rule 3 is meant to cover her whole loss, this breaks it.** Assumed that it covers
  the charge for the weight, and that a cut for everyone is apart from that, within rule 8. To hold
  the rate, the reserve would have to pass the policy's limit by less than a shilling for each
  reweighed grower, against rule 4, or show that as a deficit if it's empty. To spare her alone, a
  pool would need more than one rate.
- **When weight moves to another pool, is its first grower spared the cut there?** Assumed not. In
  the example, D2 turns out to be chebet's, in B3. baraka gives back the 21,600 that it earned, and
  loses 3,469 more, since the added leaf cuts the standard rate for everyone. This too breaks rule 3
  if it covers his whole loss, and rule 8 doesn't bound it. Sparing him would take a second rate.
- **Should leaf that was missing at a `declared_rate` be paid from what that rate left over?**
  Assumed that it's the reserve's, and under the draw limit, unless the pool had no leaf at all. If
  the example declares 36.00 without D4, adding D4 cuts it to 27.19 and leaves 26,619 in the reserve.
  Protecting only `retain_percent` would hold 36.00, but would also spend a reserve that the
  cooperative built on purpose by declaring a low rate.
- **May an overpayment be taken out of a later monthly advance?** Assumed not, since the advance is
  guaranteed. It comes only out of later final shares, so a grower who gets none keeps owing it.
- **Is there one reserve, or one for each pool?** Assumed one for each, so that a default in one
  pool costs the others nothing. One pool can then show a deficit while another has a reserve.
- **Does the guarantee outrank the reserve policy?** Assumed so. A pool that can't pay its advance
  empties its reserve, past the minimum and the draw limit, before it shows a deficit.
- **What did removed weight "earn", when payouts are whole shillings?** Assumed to be the shillings
  that it added to the grower's payout, advance included, at the rate that stood before the
  correction. That is within a shilling, either way, of the weight times that rate.

## Rules that must always hold
1. In every pool, grower payouts, costs and the reserve's movement equal its income to the shilling,
   with any deficit shown.
2. No grower is paid less per kilogram than the guaranteed advance.
3. Weight taken off my record is never charged to me at more than it earned.
4. A reserve is never overdrawn, and a revision draws more than the policy allows only to pay the
   guaranteed advance.
5. A change leaves alone the pools that it doesn't reach.
6. My adjustment is exactly the change in my payout. It reaches my next payments once, with no
   shilling lost, and never cuts into an advance.
7. A revision or a payment run that's refused changes nothing.
8. Weight that only moves among a pool's growers costs me, through the rate, at most a cent on each
   of my kilograms, rounded up, and a shilling for each reweighed grower after the first two.
9. A default or a recovery never takes money from one lot and gives it to another.

## Other rules that a user would notice
- Advances are taken to have been paid in full, at the pool's one rate, on the recorded weight. So
  removed weight gives back its advance too, and added weight gets one.
- A `declared_rate` is refused if it's below the advance, or if it's above it and the pool's income
  and whole reserve can't pay it.
- A default gives the total paid for its lots, so a later one with more records a recovery. A loss
  falls on the lots by what each had been paid, and a recovery by what each was owed.
- A resale is a new sale. Tea sold isn't checked against tea made.
- A center's correction multiplies the weights as they then stand, includes both of its dates, and
  rounds each delivery to the nearest 10 grams. One that matches no delivery is refused.
- Removing weight doesn't change a pool's income, so that money goes back into the pool, and usually
  raises the rate on all remaining leaf, the corrected grower's included.
- A grower's changes within one pool and one revision are netted. Leaf that moves to another grower
  or pool counts as added there. In another pool it can lower the rate for everyone, and in the same
  one only by rounding (rule 8).
- A pool with no leaf keeps its income in its reserve. A revision shows its rate as the advance.
- If a pool is declared with no leaf, only `retain_percent` of that income counts as the reserve's.
  The rest pays leaf that's recorded later, at the `declared_rate` or else the policy's.
- Putting the records back as they were restores every payout. With a `declared_rate` and very
  little leaf, the rate may come back some cents higher, where that pays everyone the same
  shillings.
- When a sum is split, odd shillings go to the largest remainders, and on a tie to the earlier part.
- Ids are compared exactly, and there's no list of growers, so a new spelling is a new grower.
- An amount or a weight above 100 trillion is refused, and so is a total above that of a pool's
  income, costs or made tea, of a grower's leaf in a pool, or of the season's payouts.
