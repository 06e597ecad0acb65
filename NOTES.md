# Notes

## Open questions for the owner
- **May an overpayment be taken out of a later monthly advance?** Assumed not, since the advance is
  guaranteed. It comes only out of later final shares, so a grower who gets none keeps owing it.
- **Is there one reserve, or one for each pool?** Assumed one for each, so that a default in one
  pool costs the others nothing. One pool can then show a deficit while another has a reserve.
- **Does the guarantee outrank the reserve policy?** Assumed so. A pool that can't pay its advance
  empties its reserve, past the minimum and the draw limit, before it shows a deficit.
- **What did removed weight "earn", when payouts are whole shillings?** Assumed to be the shillings
  that it added to the grower's payout, advance included, at the rate that stood before the
  correction. That is within a shilling, either way, of the weight times that rate.

## Rules that must always hold
1. In every pool, grower payouts, costs and the reserve's movement equal its income to the shilling,
   with any deficit shown.
2. No grower is paid less per kilogram than the guaranteed advance.
3. Weight taken off my record is never charged to me at more than it earned.
4. A reserve is never overdrawn, and a revision draws more than the policy allows only to pay the
   guaranteed advance.
5. A change leaves alone the pools that it doesn't reach.
6. My adjustment is exactly the change in my payout. It reaches my next payments once, with no
   shilling lost, and never cuts into an advance.
7. A revision or a payment run that's refused changes nothing.
