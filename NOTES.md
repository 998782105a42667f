# Notes

## Open questions

The brief leaves these open. Each has the answer that the app uses today.

1. **How many other reports are enough?** Two other nurseries. So a claim on a batch that went to fewer than three nurseries waits for good, and the garden is warned of that. Should the manager be able to settle such a claim by hand?
2. **What is "poorly everywhere"?** The other nurseries' seedlings, added up, are below the guaranteed share of their seeds, added up. A large nursery weighs more than a small one, and one good result doesn't clear the batch.
3. **How are odd numbers rounded?** For the buyer. The shortfall is the fewest extra seedlings that would have met the guarantee, so 85% of 1,001 seeds is 851 seedlings. Half of an odd shortfall is rounded up, so no claim is granted for nothing.
4. **May the manager overrule a proposal?** No. They confirm it, or send the claim back to the buyer.
5. **Is there a last day to count or to claim?** No.

## Rules that always hold

Who may see and do what:

- A **buyer** works at one nursery, and sees only that nursery's deliveries. They report counts, and make and withdraw claims.
- A **clerk** works at the garden, and sees everything. They record batches, nurseries, deliveries and the sending of replacements, and invite buyers.
- A **manager** does all that a clerk does, confirms claims or sends them back, and appoints the garden's staff.
- Anyone else sees only the sign-in form.

Whatever anyone does:

1. A buyer never sees another nursery's name or counts, not even added together. All that they learn is whether their claim is waiting, and its verdict.
2. Only a nursery's own buyers report its count or claim for it. The garden can't.
3. No more seedlings are counted than there were seeds.
4. A claim can only be made on a count that's below the guarantee.
5. A buyer's own result is left out of the comparison for their claim.
6. A claim waits until two other nurseries have reported on the batch.
7. The whole shortfall is replaced if the batch did poorly in the other nurseries, and half of it otherwise.
8. Only a manager confirms a claim, and only for the figures that they saw.
9. Replacements never exceed the shortfall from the guarantee.
10. Replacements are granted once, and sent once. A verdict is saved with the reports that it was reached on. It never changes, nor do the figures that it rests on.
11. A batch's guarantee doesn't change while it has deliveries, and the garden can't change a delivery that has been counted.
12. Every change to a delivery is kept in its history, with who made it and when, and nobody can rewrite that.
13. Staff are never a nursery's buyers.

## Other rules that a user would notice

- Nobody joins by themselves. The garden invites each person by email.
- A buyer's account never becomes a staff account, or the other way round. A manager can move a buyer to another nursery. Until an invitation is accepted, it can be sent again with another role or nursery.
- A nursery has one delivery of each batch. If more of it is sent before the count, a clerk corrects that delivery.
- A delivery has 1 to 10,000,000 seeds, and can't be dated on a day that hasn't begun anywhere. A guarantee is a whole percentage.
- No two batches share a code, and no two nurseries a name, whatever the capitals.
- A buyer can correct or take back a count, except while a claim rests on it. That can change the proposal for someone else's claim, but never a verdict.
- A delivery can't be corrected or removed once it's counted. The buyer has to take the count back first.
- A buyer sees whether their claim is waiting for other reports, but not what's proposed until it's confirmed.
- A manager who sends a claim back picks the reason from a list, so that no remark about another nursery can reach a buyer. The buyer can claim again.
- A nursery's buyers are emailed when their claim is confirmed or sent back, and when replacements are sent. The mail has a link and no figures.
