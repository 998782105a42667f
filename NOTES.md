# Notes

## Open questions

There are none.

## Rules that always hold

Who may see and do what:

- A **buyer** works at one nursery, and sees only that nursery's deliveries. They report counts, and make and withdraw claims.
- A **clerk** works at the garden, and sees everything. They record batches, nurseries, deliveries and the sending of replacements, and can disable a buyer or withdraw a buyer's invitation. No clerk can give anyone access.
- A **manager** does all that a clerk does, confirms claims or sends them back, sends advances, gives a delivery more time, appoints the garden's staff, moves buyers, and invites people, invites them again and enables them.
- Anyone else sees only the sign-in form.

Whatever anyone does:

1. **Privacy.** A buyer never sees another nursery's name or counts, not even added together. Nor can they tell, even from dates or reminders, which other nurseries got a batch, how many did, or whether their own count was used in another's verdict. All that they learn is whether their claim is waiting, and its verdict once it's confirmed.
2. **Getting in.** Nobody joins by themselves, or by an invitation that was withdrawn. Disabling or demoting a manager withdraws every unaccepted invitation that they're recorded as the last to send, and restoring them brings none back.
3. **Sides.** Staff are never a nursery's buyers, and nobody who has accepted their invitation changes sides.
4. **Counts and claims.** Only a nursery's own buyers report its count or claim for it. No more seedlings are counted than there were seeds. A claim can only be made on a count that's below the guarantee, and that count can't change while the claim stands.
5. **The comparison.** A claim waits until two other nurseries have reported on the batch, and the claimant's own result is left out. The whole shortfall is replaced if the others' seedlings, added up, are below the guaranteed share of their seeds, added up. Otherwise half of it is.
6. **Verdicts.** Only a manager confirms a claim. They can send it back, but can't overrule the proposal or settle a claim that's waiting. A verdict is saved with the reports that it was reached on. It never changes, nor do the figures that it rests on, or its batch's code and variety.
7. **Replacements** are granted once, and never exceed the shortfall from the guarantee, even with an advance. No seed is sent twice: they go in at most two lots, an advance and the rest. Rounding is for the buyer: 85% of 1,001 seeds is 851 seedlings, and half of an odd shortfall is rounded up.
8. **Advances.** Only a manager sends an advance, once for a delivery, on an open claim, which stays open. It's half of the shortfall, and stays with the delivery if the claim is withdrawn or sent back. The same counts give the same verdicts with or without it. It comes off what's owed, on every page and in every total, and if a verdict grants less, the buyer keeps the difference.
9. **The count behind an advance** can't be taken back, or raised so far that the shortfall is less than the advance. After 125 seeds on 600 of 1,000, at 85%, it can go up to 725 and no further.
10. **What was sent.** A batch's guarantee and counting days don't change while it has deliveries, not counting removed ones. The garden can't correct or remove a delivery that has a count.
11. **Removals.** A removed delivery stays listed as Removed, for its own buyers and on staff's pages of the batch and the nursery, with its last seeds, date and history. It's in no total, comparison or list of counts to come, and can only be recorded again, which starts its days afresh.
12. **Counting days.** No count is reported, changed or taken back outside its delivery's counting days, and no other step has a time limit. The first day comes from the sent date. The last is the latest of the one from the sent date, the 14th day after the delivery was recorded or last corrected, and any that a manager has given it. So buyers always get at least 14 days in which to count.
13. **More time.** Short of correcting a delivery or recording it again, only a manager gives it a later last day, from today up to 60 days ahead, and not if it's removed or has a verdict.
14. **Old screens.** No delivery is corrected, and nothing is decided about one, from a screen that was drawn before its last change, even a change that was undone. A manager also has to look again before confirming if the comparison has changed, or its warning has come or gone.
15. **History.** Every change to a delivery is kept in its history, with who made it and when, and nobody can rewrite that.
16. **Changed reports.** While another nursery's report that a verdict rested on has different seeds or seedlings, or is gone, staff see the claim marked "Reports changed since", and its page gives each such report as it was and as it is. A report that first came after the verdict marks nothing, and no buyer sees any sign of the mark.
17. **Mail.** A disabled buyer gets no email. No reminder or mail about a delivery is lost because the relay was out of reach, for however long. It goes within an hour of the relay's return, unless a line below drops it.

## Other rules that a user would notice

People:
- Until an invitation is accepted, it can be sent again with another role or nursery. Disabling someone who hasn't accepted ends their link, so they have to be invited again once they're enabled.
- If the People screen shows someone as a manager, it warns that their invitations will end before it disables or demotes them.

Batches and deliveries:
- No two batches share a code, and no two nurseries a name, whatever the capitals, the spaces between words or any invisible characters. One that's already saved stays as it is, even beside its twin, and the rest of its record can still be edited.
- A guarantee is a whole percentage. The garden is warned if a batch went to fewer than three nurseries.
- A nursery has one delivery of each batch. If more of it is sent before the count, a clerk corrects that delivery. "Record a delivery" doesn't offer such a nursery, and says why if no other matches what's typed.
- A delivery has 1 to 10,000,000 seeds, and can't be recorded or corrected to a day before 1 January 2000, or one that hasn't begun anywhere. One that was saved with an earlier day keeps it until it's corrected.
- Staff who try to change a counted delivery are told to have the count taken back, unless an advance or a verdict rules that out.
- A history entry has the name that its author had then, and the guarantee that the delivery was recorded with. Staff also see the author's email address. Entries from before names were saved show today's name, and no guarantee.

Counting:
- A batch's counting days are a first and a last, from 0 to 365 days after a delivery is sent and at least 14 apart. A new batch's form offers 28 and 84. A batch without them has no limits, reminders or extra time, and a removed delivery shows none.
- With no count, a delivery is "Too early to count" before its first day and "Count missed" after its last. Staff can still correct or remove it.
- A buyer can correct or take back a count, within rules 4, 9 and 12. That can change the proposal for someone else's claim.
- Each buyer can make 100 changes to one delivery. After that, a colleague has to go on.
- The overview's counts to come are in the order of their last days, with undated ones at the end, and leave out missed ones. Beside a waiting claim, it names the nurseries that missed their count apart from those that can still report.
- A buyer's list shows the last day of each uncounted delivery. Their counts to report are those that can be reported today.

Claims:
- Beside a proposal, staff see how many of the other nurseries' seeds are still to be counted, leaving out missed and removed deliveries. If some counts of those would change the award, it warns that "Counts still to come could change this", and so does the question before confirming. The manager may still confirm.
- A manager who sends a claim back picks the reason from a list, so that no remark about another nursery can reach a buyer. The buyer can claim again. Once counting has closed, the form says that they can't count again without more time.
- An advance is shown on its delivery's page with its date, on the claim's card on the overview, and in a column "In advance" of any table that has one. The overview lists "Advances with no claim", oldest first, while there are any.
- The question before an advance, and the form for sending back a claim that has one, give the highest count that the buyer can then report. The proposal and the question before confirming say how many seeds would be left to send.
- If an advance covers all that a verdict grants, the claim is "Replaced" as soon as it's confirmed, with only the confirmation's email, and its page gives both figures.

Mail:
- A nursery's buyers are emailed when their claim is confirmed or sent back, when an advance or the replacements are sent, and when a delivery is removed or given more time. The mail has a link and no figures.
- Buyers are reminded once when counting opens, even if a correction later makes it too early again, and once seven days before each last day that the delivery is given. A reminder gives the batch, the last day and a link. It goes to the buyers who can sign in then, within an hour of being due while the delivery is open and uncounted. If both are due, one email does for both.
- Mail that's held up is dropped if its buyer is disabled or moved meanwhile. A reminder is also dropped if the delivery has since been counted, missed or removed, or if the next one is due.
- A reminder or mail about a delivery is given up if the relay says that its address or message is bad. Any other refusal may only be a sending limit or a wrong setting, so it's tried until it goes.
