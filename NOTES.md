# Notes

## Open questions

Each has the answer that the app uses today.

1. **Should a removal be mailed to a buyer who is disabled?** It isn't, like any other mail. So a clerk can disable a nursery's buyers and then remove its delivery, and they only see that once a manager enables them.
2. **Should staff see a report that was changed and then put back?** The mark goes, as the owner asked, and only that nursery's own history shows it. A false count that's never corrected is never marked.

## Rules that always hold

Who may see and do what:

- A **buyer** works at one nursery, and sees only that nursery's deliveries. They report counts, and make and withdraw claims.
- A **clerk** works at the garden, and sees everything. They record batches, nurseries, deliveries and the sending of replacements, and can disable a buyer or withdraw a buyer's invitation. No clerk can give anyone access.
- A **manager** does all that a clerk does, confirms claims or sends them back, appoints the garden's staff, and invites people, invites them again and enables them.
- Anyone else sees only the sign-in form.

Whatever anyone does:

1. A buyer never sees another nursery's name or counts, not even added together, nor which other nurseries got a batch or how many did. All that they learn is whether their claim is waiting, and its verdict. They may learn that it waits from a claim that they then withdraw.
2. Only a nursery's own buyers report its count or claim for it. The garden can't.
3. No more seedlings are counted than there were seeds.
4. A claim can only be made on a count that's below the guarantee.
5. A buyer's own result, which is their nursery's, is left out of the comparison for their claim.
6. A claim waits until two other nurseries have reported on the batch.
7. The whole shortfall is replaced if the batch did poorly in the other nurseries, and half of it otherwise. It did poorly if their seedlings, added up, are below the guaranteed share of their seeds, added up.
8. Only a manager confirms a claim, and only for the figures that they saw. They can send it back, but can't overrule the proposal.
9. Replacements never exceed the shortfall from the guarantee. Rounding is for the buyer: 85% of 1,001 seeds is 851 seedlings, and half of an odd shortfall is rounded up.
10. Replacements are granted once, and sent once. A verdict is saved with the reports that it was reached on. It never changes, nor do the figures that it rests on, or its batch's code and variety.
11. A batch's guarantee doesn't change while it has deliveries, and the garden can't change a delivery that has been counted.
12. Every change to a delivery is kept in its history, with who made it and when, and nobody can rewrite that.
13. Staff are never a nursery's buyers.
14. Nothing is decided about a delivery from a screen that was drawn before its last change.
15. Nobody gets in by an invitation that was withdrawn. Disabling or demoting a manager withdraws every unaccepted invitation that they were the last to send, and restoring them brings none back.
16. While another nursery's report that a verdict rested on has different seeds or seedlings, or is gone, staff see the claim marked "Reports changed since", and its page gives each such report as it was and as it is. A report that first came after the verdict marks nothing.
17. A buyer can't tell whether their count was used in another nursery's verdict, and sees no sign of that mark.
18. A removed delivery stays listed as Removed, for its own buyers and on staff's pages of the batch and the nursery, with its last seeds, date and history. It's in no total, comparison or list of counts to come, and can only be recorded again.

## Other rules that a user would notice

- A claim with too few other reports goes on waiting, and can't be settled by hand. The garden is warned if a batch went to fewer than three nurseries.
- For now, there's no last day to count or to claim.
- A buyer who has moved reports for their new nursery, even on a batch that their old one has claimed for.
- A guarantee can change while all of its batch's deliveries are removed. The history shows the guarantee that each was recorded with.
- Nobody joins by themselves. A manager invites each person by email.
- A buyer's account never becomes a staff account, or the other way round. A manager can move a buyer to another nursery. Until an invitation is accepted, it can be sent again with another role or nursery.
- Disabling someone who hasn't accepted ends their link, so they have to be invited again once they're enabled.
- The screen warns of the invitations that will end, before a manager is disabled or demoted. Those from before senders were saved stay valid, unless they've been sent again since.
- A nursery has one delivery of each batch. If more of it is sent before the count, a clerk corrects that delivery.
- Buyers read a batch's code and variety, so nobody should type a nursery's name there.
- A delivery has 1 to 10,000,000 seeds, and can't be recorded or corrected to a day before 1 January 2000, or one that hasn't begun anywhere. One that was saved with an earlier day keeps it until it's corrected. A guarantee is a whole percentage.
- No two batches share a code, and no two nurseries a name, whatever the capitals, the spaces between words or any invisible characters.
- A buyer can correct or take back a count, except while a claim rests on it. That can change the proposal for someone else's claim, but never a verdict.
- Each buyer can make 100 changes to one delivery. After that, a colleague has to go on.
- A history entry has the name that its author had then, and staff also see their email address. Entries from before names were saved show today's name, and no guarantee.
- A delivery can't be corrected or removed once it's counted. The buyer has to take the count back first.
- A buyer sees whether their claim is waiting for other reports, but not what's proposed until it's confirmed.
- A manager who sends a claim back picks the reason from a list, so that no remark about another nursery can reach a buyer. The buyer can claim again.
- A nursery's buyers are emailed when their claim is confirmed or sent back, when replacements are sent, and when a delivery is removed. The mail has a link and no figures.
