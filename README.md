# Seed or Nursery

An oil palm seed garden's portal for replacement claims. The garden records which batch went to which nursery. Buyers report how many seedlings came up, within the batch's counting days, and are reminded by email. They claim if that's below the guarantee. The app compares each claim with the batch's other nurseries, and proposes to replace the whole shortfall if the batch did poorly there too, or else half. A manager confirms it, and the buyer sees the verdict and the seeds owed. While a claim is open, a manager can send half of the shortfall in advance, which then comes off what's owed.

NOTES.md has the rules.

## Starting it

    ADMIN_EMAIL=you@example.com ADMIN_PASSWORD=choose-a-long-one stet run --watch

Open http://127.0.0.1:8081 and sign in with those, as the manager. Add a nursery and invite its buyer, then add a batch and record a delivery. To count it at once, give the batch a first day of 0. A claim needs three nurseries that have counted the same batch. `stet run` prints each email, with its link, in place of sending it. A built server does that if you set `SMTP=log`. The server also starts with no settings at all, but then nobody can sign in.

`stet test` runs the tests, and `stet prove` the proofs. The tests and `--watch` need Node 22.15 or later, and a few tests need Chromium.

## What's proved

The proofs are about the server. They take Stet's store at its word, trust sign-in to say who is calling, and say nothing of a call that panics. They mostly say what can't happen. That each allowed step does work is only tested, except where this says otherwise.

Of the arithmetic and the comparison, for every input:
- The shortfall is the fewest extra seedlings that would have met the guarantee. A grant is all of it or half of it, rounded up, and never more.
- An advance and the rest together are never less than was granted, nor more than the shortfall. That limit rests on the last of the checks under "What's checked as it runs". An advance can be more than the grant, if the count was raised afterward.
- After an advance, a count can't be taken back, or raised so far that the shortfall is less than the advance. An advance blocks no other count. The function that gives a manager the highest count is exact, and that the page shows its answer is only tested.
- A comparison leaves out the buyer's own result, waits for two other reports, and proposes full replacement exactly when their combined share is below the guarantee.
- The reports that a verdict is reached on are the batch's saved counts, with none made up, left out or counted twice.
- Given the number of seeds still to be counted, the test behind "Counts still to come could change this" says yes exactly when some count of them would give the other award. Finding those seeds, and putting the answer beside a proposal, are only tested.

Of what the server tells the page about one delivery:
- Its count, shortfall, advance and verdict are the saved ones.
- An open claim is "Waiting for reports" exactly when too few other nurseries have reported, and otherwise "With the manager".
- The seeds owed are what the grant leaves after any advance, or none once they're marked as sent. A confirmed claim is "Replaced" exactly when none are owed.
- Given today's date, an uncounted delivery is "Too early to count" or "Count missed" exactly when it's so. That each screen goes by today's date is only tested.
- A delivery that hasn't been removed is never "Removed".
- Staff get the mark "Reports changed since" exactly while another nursery's report that the verdict rested on is different or gone. A buyer never gets it.

The rest of what a screen shows is only tested. That includes which deliveries are in each list, such as "Replacements to send" or "Advances with no claim", every total, the history, a removed delivery's last figures, and the proposal and the reports that staff see beside a claim.

Of every change that this server can save, though not of rows that a migration writes:
- Only a manager confirms a claim, and only with the award and the seeds that the comparison gives.
- A verdict is saved with a copy of the batch's reports as they stood. The verdict and that copy never change, nor do the claimant's count or the batch's code and variety. Other nurseries can still correct their own counts.
- Replacements are marked as sent at most once, by staff, after a verdict that grants more than any advance.
- Only a manager sends an advance, on an open claim, and it's half of the shortfall, rounded up. It's never changed or dropped, so a delivery gets one at most, and can't then be removed.
- Sending an advance changes no count, claim or verdict, and the same counts give the same verdicts with or without it. But it can stop a buyer from correcting a count that's too low, and that can change another nursery's verdict. See rule 9 in NOTES.md.
- Only a nursery's own buyers report its count or make its claim. Staff never do.
- Only staff change batches, nurseries and the record of what was sent, and nobody changes the seeds or the date of a delivery that has a count.
- No delivery is recorded or corrected to a day before 2000.
- A guarantee and counting days don't change while their batch has deliveries.
- No count is reported, changed or taken back outside its delivery's counting days, by the server's clock.
- Recording or correcting a delivery sets its counting days from its batch's days, its sent date, today's date and any last day that a manager gave it, and from nothing else. At least 14 of them are still to come.
- Otherwise its days only change when a manager gives it a later last day, from today up to 60 days ahead, before it has a verdict.
- Each change to a delivery adds an entry to its history, and no entry is changed or removed. An entry says who made the change, under the name that they had then, and when. It accounts for all that changed, except the counting days that recording or correcting gave. That it keeps a claim's note, or the reason for sending one back, is only tested.

Of screens that are out of date:
- Each change gives a delivery a new revision number, which the page sends back with a decision.
- Confirm only works if the revision, the figures and the comparison that the page sends are the current ones, and it grants just what they show.
- Send half now only works if the revision is the current one, and it records half of the shortfall in the figures that come with it.
- Correct only works if the revision that its form began from is the current one.
- It's only tested that the page sends what's on the screen, that Confirm is refused if the warning has come or gone, and that other decisions are refused from an old screen.

Of counting days and reminders:
- No count is refused for its date from the first day through the last, nor is a later last day that's within the limits.
- A delivery's reminders go by its own days, and only while it has no count. When the server looks at one that's open, it calls for a single email exactly if a reminder is due and isn't marked as sent. That it looks in time, marks the right reminders as sent, and then sends the email once, is only tested.

Of accounts: only a manager invites anyone, invites them again or enables them.

Of privacy:
- A saved nursery, delivery or history entry can be opened only for staff, or for that nursery's own buyers.
- No reply or refusal to a buyer depends on which other nurseries there are, or on their names, seeds, dates, counts, claims, notes or verdicts. There are two exceptions: whether the buyer's own claim is waiting, and its verdict, which says whether the batch did poorly. A buyer can always see their own deliveries.
- That covers the calls that are listed in src/privacy.stet, which today are all but those for signing in and managing people. It doesn't cover timing, a refusal by one of the checks below, or what someone types in a batch's details or their own name.
- Even a call that isn't listed can't tell a buyer which other nurseries got a batch, or how many did, beyond whether their claim is waiting. That holds while src/state.stet and src/access.stet offer no new way to those rows. Only the tests could catch one.
- The mail about a claim, an advance, a removal or more time, and each reminder, is written without opening any nursery's row. What it says and who gets it are only tested.

## What's checked as it runs

A change that breaks one of these isn't saved.
- Staff are never listed as buyers, and nobody who has accepted their invitation changes sides.
- Only a manager gives anyone a role or a nursery.
- Disabling or demoting a manager leaves none of their invitations open, apart from those sent before senders were saved. Recording who sent each one is only tested.
- Only staff set someone else's name.
- No buyer makes more than 100 changes to a delivery.
- A count is no more than the seeds, a claim rests on a count below the guarantee, and an advance is no more than the shortfall. That's checked whenever a row is made.

## What's only tested

- Privacy through the whole server, on every route. Scenes are played twice, changing another nursery's name, seeds, last day, count, claim, advance or verdict, how many have reported, which nurseries got the batch, or whether a verdict rested on the buyer's count, and a buyer's replies are compared. Their mail is compared with its exact text.
- What should be allowed is allowed. Generated seasons are compared with a plain model. They have two batches, any guarantee, deliveries that are corrected and removed, advances, buyers who move, people who change their names, and people who try what isn't their job.
- Counting days and reminders from end to end. Generated weeks of corrections, removals, counts, extra time, restarts and outages are compared with a plain model, email by email. If the server dies just as the relay takes a reminder, it's sent again with the same Message-ID, which many mailboxes hide.
- That mail outlasts an outage. Each kind of mail about a delivery, and a reminder, is held up by generated outages of up to 600 days, with restarts, and has to go once, within an hour of the relay's return. One that the relay refuses for good is given up. Invitations and password resets aren't held like this.
- Who can get in. Generated invitations, withdrawals, dismissals and restorations are compared with a plain model, by trying each link and a password reset.
- Screens that are out of date, people who act at once, lost replies, crashes and restarts.
- That data from before advances opens, with the same seeds owed. src/before_advances/ has a small store that the last build without them saved.
- That no two batches or nurseries read the same, within the limit under "Codes and names", and that twins which were already saved still open. src/with_twins/ has a small store of them.
- Accounts, email, totals, and the figures, lists and charts on the page. Nothing about the page is proved.

## Limits

The rules allow each of these, so those who run the garden should know of them.

**What staff can do**
- A clerk can lower a guarantee or move a last day by removing a delivery and recording it again. The history shows that, but the buyer is only emailed about the removal. A correction can also reopen a missed count.
- A clerk can keep a nursery from counting by disabling its buyers, and the delivery's history doesn't show that.
- A batch's code and variety can be changed with no trace until its first verdict, even after an advance. Buyers read both, so nobody should type a nursery's name there.
- A manager can invite addresses of their own as buyers, and so decide a waiting claim alone. Any manager can demote or disable any other. Nothing limits how much staff can save.
- An account outlasts the manager who invited it, so look through People after dismissing one. So does an open invitation from before senders were saved. A People screen that still shows a new manager as a clerk disables them, and ends their invitations, with no warning.

**What counts can't show**
- The portal can't tell whether a count is honest, or whether the same seed was entered again under another code.
- A buyer who is moved to another nursery can count on both sides of a claim, and its page doesn't show that.
- After an advance, a count that's far too low can't be put right (rule 9 in NOTES.md). The buyer keeps the seeds, and the count stays in other nurseries' comparisons.
- More time can reopen a count that another nursery's verdict rested on.

**Dates and mail**
- Staff can't see that an invitation has expired, or that the relay refused a mail. Only the server's log tells of a refusal.
- A buyer who accepts their invitation after a reminder has gone doesn't get it. Nor is a buyer emailed when a correction moves their days, until the next reminder is due.
- Days run by UTC, so a buyer west of it loses the last evening, and the reminder doesn't say so.
- "Give more time" is offered even when the last day is already 60 or more days ahead, so that no day can be chosen.

## Codes and names

A new batch code or nursery name may only have the kinds of character that text is written in: letters, marks, digits, punctuation, spaces and common symbols, in any script. Anything else is refused, such as a line break, a tab, a direction override, or what Unicode calls an "other symbol" from U+2800 up, which includes Braille and most emoji. Signs such as ㈱ are let in, and so are the zero-width characters that some scripts need, which don't count when two names are compared.

The limit is that this goes by a character's kind, and not by how it's drawn. Characters that look alike, such as l and I, or a Latin and a Cyrillic A, still count as different. So does a rare letter or mark that a font leaves blank.

## Finding your way

- share/guarantee.stet and src/comparison.stet have the arithmetic, and src/delivery.stet has the steps of a claim.
- share/counting.stet works out a delivery's counting days, and src/reminders.stet sends its reminders.
- src/notices.stet sends the mail about a delivery, and share/spelling.stet has the rule for codes and names.
- src/state.stet has the tables, and with src/rules.stet the rules that every change follows. src/access.stet says who may see and do what.
- src/privacy.stet has the proof of privacy, and src/facts.stet the words that claims use for what's saved. Neither runs.
- The other files in src/ export what the screens in site/src/ call.
- After changing a saved type, run `stet accept` and commit what it writes.

The page uses Stet's look, data tables, dialogs, menus, toasts, combobox and icons. The bar chart is written by hand, since there's no part for charts. Tabs and tooltips were left out, since each screen fits on one page and every figure is written out.

## Putting it online
Stet's pages are experimental.

For a hosting service, run `stet release --verify --target x86_64-linux-gnu` and then `stet deploy docker`, which adds a Dockerfile and out/backup. Ship everything in out/, and give it these settings. `stet doc DEPLOY BACKUPS` has the rest. The Dockerfile and out/backup haven't been tried with this app.
- HOST=0.0.0.0 serves other machines, and PORT is 8080 by default. HOSTS lists the names that people call it by, separated by commas, such as seeds.example.com or a router's nas.lan or nas.fritz.box. The server refuses any other, apart from an address or a local name such as localhost.
- STET_BEHIND_PROXY=https says that a proxy in front of it handles TLS. With no proxy, as on a local network, set it to `none`. Passwords and cookies then travel unencrypted.
- DATA is the folder that it saves in, which has to be on a disk that lasts. After the first start, set DATA_THERE=1, so that it won't start empty if that disk is missing. Back it up with `out/backup --from FOLDER --to NEW_FOLDER`, and never with cp.
- ADMIN_EMAIL and ADMIN_PASSWORD add the first manager. Use an address that's yours, since its mail can reset the password. If no manager can sign in, a new address adds another.
- SMTP is the mail relay's HOST:PORT, and SMTP_LOGIN is user:password@HOST if it needs a login. MAIL_FROM is the sender's address, and SITE_URL is where a mail's links lead.
