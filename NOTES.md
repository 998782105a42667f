# Notes

## Open questions

There are none.

## Rules that always hold

Who may see and do what:

- A **buyer** works at one nursery, and sees only that nursery's deliveries. They report counts, and make and withdraw claims.
- A **clerk** works at the garden, and sees everything. They record batches, nurseries, deliveries and the sending of replacements, and can disable a buyer or withdraw a buyer's invitation. No clerk can give anyone access.
- A **manager** does all that a clerk does, confirms claims or sends them back, sends advances, gives a delivery more time, appoints the garden's staff, and invites people, invites them again and enables them.
- Anyone else sees only the sign-in form.

Whatever anyone does:

1. A buyer never sees another nursery's name or counts, not even added together, nor which other nurseries got a batch or how many did. All that they learn is whether their claim is waiting, and its verdict. They may learn that it waits from a claim that they then withdraw.
2. Only a nursery's own buyers report its count or claim for it. The garden can't.
3. No more seedlings are counted than there were seeds.
4. A claim can only be made on a count that's below the guarantee.
5. A buyer's own result, which is their nursery's, is left out of the comparison for their claim.
6. A claim waits until two other nurseries have reported on the batch.
7. The whole shortfall is replaced if the batch did poorly in the other nurseries, and half of it otherwise. It did poorly if their seedlings, added up, are below the guaranteed share of their seeds, added up.
8. Only a manager confirms a claim, and only for the figures that they saw. They can send it back, but can't overrule the proposal.
9. Replacements never exceed the shortfall from the guarantee, and that includes an advance. Rounding is for the buyer: 85% of 1,001 seeds is 851 seedlings, and half of an odd shortfall is rounded up.
10. Replacements are granted once, and no seed is sent twice: they go in at most two lots, an advance and the rest. A verdict is saved with the reports that it was reached on. It never changes, nor do the figures that it rests on, or its batch's code and variety.
11. A batch's guarantee and counting days don't change while it has deliveries, and the garden can't change a delivery that has been counted.
12. Every change to a delivery is kept in its history, with who made it and when, and nobody can rewrite that.
13. Staff are never a nursery's buyers.
14. No delivery is corrected, and nothing is decided about one, from a screen that was drawn before its last change, even a change that was undone.
15. Nobody gets in by an invitation that was withdrawn. Disabling or demoting a manager withdraws every unaccepted invitation that they were the last to send, and restoring them brings none back.
16. While another nursery's report that a verdict rested on has different seeds or seedlings, or is gone, staff see the claim marked "Reports changed since", and its page gives each such report as it was and as it is. The mark goes when a count is put back, and a report that first came after the verdict marks nothing.
17. A buyer can't tell whether their count was used in another nursery's verdict, and sees no sign of that mark.
18. A removed delivery stays listed as Removed, for its own buyers and on staff's pages of the batch and the nursery, with its last seeds, date and history. It's in no total, comparison or list of counts to come, and can only be recorded again.
19. No count is reported, changed or taken back outside its delivery's counting days. Claiming, withdrawing, sending back, sending an advance and confirming have no time limit.
20. However a delivery is dated, its buyers get at least 14 days in which to count after it's recorded or corrected.
21. A delivery's first day comes from its sent date. Its last day is the latest of the one from its sent date, the 14th day after it was recorded or last corrected, and any that a manager has given it. Recording it again after a removal starts afresh.
22. Short of correcting it, only a manager gives a delivery a later last day, from today up to 60 days ahead, and not if it's removed or has a verdict.
23. A delivery's dates and reminders tell a buyer nothing about any other nursery.
24. A disabled buyer gets no email, reminders included.
25. Only a manager sends an advance, once for a delivery, on an open claim, and only for the figures that they saw. It's half of the shortfall, rounded up. It stays with the delivery if the claim is withdrawn or sent back.
26. The same counts give the same verdicts, with or without an advance. It comes off what's owed, on every page and in every total.
27. After an advance, a count can't be taken back, or raised so far that the shortfall is less than the advance: after 125 seeds on 600 of 1,000, it can go up to 725 and no further. So the delivery can't be corrected or removed, and a count that's too low may stay in other nurseries' comparisons.
28. If a verdict grants less than was sent in advance, nothing is owed either way, and the buyer keeps the difference. The delivery's page gives both figures.
29. No reminder or mail about a delivery is lost because the relay was out of reach, for however long. It goes within an hour of the relay's return, unless another rule here drops it.

## Other rules that a user would notice

- A claim with too few other reports goes on waiting, and can't be settled by hand. The garden is warned if a batch went to fewer than three nurseries.
- A batch's counting days are a first and a last, from 0 to 365 days after a delivery is sent and at least 14 apart. A new batch's form offers 28 and 84. A batch without them has no limits, reminders or extra time. Days run by UTC.
- With no count, a delivery is "Too early to count" before its first day and "Count missed" after its last. Staff can still correct or remove it. A removed delivery shows no counting days.
- More time can reopen a count that another nursery's verdict rested on.
- Sending a claim back doesn't reopen its count. Once counting has closed, the form tells the manager that the buyer can't count again without more time.
- Buyers aren't emailed when a correction moves their days, beyond the reminder seven days before the new last day.
- Buyers are reminded once when counting opens, and once seven days before each last day that the delivery is given. A reminder that's due goes within an hour of the delivery being both open and uncounted, as when a count is taken back. If both are due, one email does for both. It gives the batch, the last day and a link.
- A reminder goes once, to those of the nursery's buyers who can sign in then, so one who joins later doesn't get it. If a correction makes it too early again, the opening isn't announced a second time.
- A reminder that the mail relay held up is dropped if the delivery has since been counted, missed or removed, or if the next one is due.
- Mail about a delivery, or a reminder, is given up if the relay says that its address or message is bad. Any other refusal may only be a sending limit or a wrong setting, so that mail is tried until it goes. It's dropped if its buyer is disabled or moved meanwhile.
- The overview's counts to come are in the order of their last days, with undated ones at the end, and leave out missed ones. Beside a waiting claim, it names the nurseries that missed their count apart from those that can still report.
- A buyer's list shows the last day of each uncounted delivery. Their counts to report are those that can be reported today.
- Beside a proposal, staff see how many of the other nurseries' seeds are still to be counted, leaving out missed and removed deliveries. If some counts of those would change the award, it says "Counts still to come could change this", and so does the question before confirming. The manager may still confirm, but has to look again if that warning has come or gone since they saw it.
- A claim with an advance stays open, and is listed where it was. The delivery's page gives the advance and its date, and the claim's card on the overview gives its seeds. The proposal and the question before confirming say how many would be left to send.
- The question before an advance, and the form for sending back a claim that has one, give the highest count that the buyer can then report.
- A table of deliveries has a column "In advance" while any of its deliveries has an advance. The overview lists "Advances with no claim", oldest first, while there are any.
- If an advance covers all that a verdict grants, the claim is "Replaced" as soon as it's confirmed, with only the confirmation's email. There's nothing to mark as sent.
- A buyer who has moved reports for their new nursery, even on a batch that their old one has claimed for.
- A guarantee and counting days can change while all of their batch's deliveries are removed. The history shows the guarantee that each was recorded with.
- Nobody joins by themselves. A manager invites each person by email.
- A buyer's account never becomes a staff account, or the other way round. A manager can move a buyer to another nursery. Until an invitation is accepted, it can be sent again with another role or nursery.
- Disabling someone who hasn't accepted ends their link, so they have to be invited again once they're enabled.
- The screen warns of the invitations that will end, before a manager is disabled or demoted. Those from before senders were saved stay valid, unless they've been sent again since.
- A nursery has one delivery of each batch. If more of it is sent before the count, a clerk corrects that delivery. "Record a delivery" doesn't offer such a nursery, and says why if no other matches what's typed.
- Buyers read a batch's code and variety, so nobody should type a nursery's name there.
- A delivery has 1 to 10,000,000 seeds, and can't be recorded or corrected to a day before 1 January 2000, or one that hasn't begun anywhere. One that was saved with an earlier day keeps it until it's corrected. A guarantee is a whole percentage.
- No two batches share a code, and no two nurseries a name, whatever the capitals, the spaces between words or any invisible characters. README.md says which characters a new code or name may have. One that's already saved stays as it is, even beside its twin, and the rest of its record can still be edited.
- A buyer can correct or take back a count, except while a claim rests on it, or as rule 27 limits it. A correction can change the proposal for someone else's claim, but never a verdict.
- Each buyer can make 100 changes to one delivery. After that, a colleague has to go on.
- A history entry has the name that its author had then, and staff also see their email address. Entries from before names were saved show today's name, and no guarantee.
- A delivery can't be corrected or removed once it's counted. The buyer has to take the count back first, and staff are told so unless an advance or a verdict rules that out.
- A buyer sees whether their claim is waiting for other reports, but not what's proposed until it's confirmed.
- A manager who sends a claim back picks the reason from a list, so that no remark about another nursery can reach a buyer. The buyer can claim again.
- A nursery's buyers are emailed when their claim is confirmed or sent back, when an advance or the replacements are sent, and when a delivery is removed or given more time. The mail has a link and no figures.
