# Reviews

## 9 January 2027, at 025ac9d

Two bugs were found. Neither gives a wrong number of seeds or shows a buyer another nursery.

### Bugs, worst first

**1. Mail is lost if the relay is down for more than three days.**
- Input: a batch is counted 28 to 84 days after it's sent, and a delivery is sent on 1 March 2027, so its last day is 24 May. Nobody counts. The server stays up, but the relay refuses connections from 23:00 on 16 May until 11:00 on 20 May. In a scene, that's `set_peer("smtp", :down)`, 84 waits of an hour, and `set_peer("smtp", :ok)`.
- Right answer: the buyer gets "Please report your count by 24 May 2027" once the relay is back. NOTES.md drops a held-up reminder only if the delivery has been counted, missed or removed, or the next one is due, and none of those is so.
- What it did: no reminder came in the next two days, nor after a restart, though the delivery was still "Not counted yet". That was the buyer's last warning before "Count missed". Only the server's log says that it was given up.
- The same outage loses the reminder that counting has opened, and the email about an advance, which the ticket promises to each buyer.

**2. An invisible character gets a second batch the same code, or a second nursery the same name.**
- Input: with a batch `SG-1` saved, add one whose code is `SG-1` followed by U+2800, the blank Braille pattern, which can be pasted into "Add a batch". For nurseries, add `Sungai Baru`, and then the same followed by U+2800 or by U+FFFC.
- Right answer: "Another batch has that code", or "Another nursery has that name". NOTES.md rules out a repeat "whatever the capitals, the spaces between words or any invisible characters".
- What it did: saved them all. In Chromium, Batches shows two rows that both read "SG-1", and Nurseries three that read "Sungai Baru". So staff can split one batch's reports between two, with nothing on the screen to tell them apart.

### For the owner to decide

README.md or NOTES.md allows each of these, but they could hurt someone. Each was tried. Deliveries have 1,000 seeds, at 85%.

1. **An advance can change another nursery's verdict** (open question 1). A counts 600, claims, withdraws, and finds that 900 came up. C counts 900, and B claims on 600. With no advance, A corrects to 900 and B is granted 125. After an advance, A can't go above 725, and B is granted 250. Rule 26 and the ticket both say that an advance changes no verdict, so either they or that limit should change.
2. **A claim with an advance can be sent back with "This may be another batch's count", but the count can't then be put right.** The form still tells the manager that "the buyer can correct their count". A buyer who counted 0 and was sent 425 is refused a count of 900. Until they claim again, those 425 seeds are only on the delivery's own page: the overview, Claims and the nursery's page show no sign of them.
3. **Counting too low pays** (open question 2). That buyer corrects to 425 and is granted half, 213 seeds, but keeps 425.
4. **A new buyer can miss the first reminder.** A manager invites a buyer, and records a delivery that can be counted at once. The buyer accepts an hour later, and is never told that counting is open.
5. **A clerk can keep a nursery from counting.** With its only buyer disabled, no reminder went, and the delivery became "Count missed". Its history doesn't record the disabling.
6. **A manager can decide a waiting claim alone.** They added two nurseries, invited their buyers, recorded one seed to each and counted 0. The claim on 600 was then granted in full.
7. **A buyer west of UTC loses the last evening.** At 20:00 on 24 May in Bogotá, a count that's due "by 24 May 2027" is already missed. The delivery's page says "(UTC)", but the reminder doesn't.
8. **"Give more time" is offered when no day can be chosen.** On 1 March, with a last day of 24 May, it answers 1 June with "Choose a day from 1 March 2027 to 30 April 2027", and 30 April with "Choose a later one".

### Tried, with nothing wrong

- The built server with 40 nurseries, 300 batches and 12,000 deliveries of 1 to 10,000,000 seeds, at guarantees of 1%, 85% and 100%. After 5,266 verdicts, about half of them with an advance, the seeds owed matched a separate calculation, before and after a restart. The overview and the lists of claims, batches and nurseries each answered within 0.2 s.
- Confirming after the award flipped, after another manager's advance, after a report was taken back, and after pressing Back. None was granted.
- Two managers who dismiss each other at once, a buyer who is moved with their page open, calls from a stranger, and restarts with another ADMIN_EMAIL.
- Mail to a disabled buyer: neither a reset link nor a held-up invitation was sent.
- Counts typed with separators, in English and Indonesian; other odd names, codes, addresses, ids and dates; and a claim's page at a phone's width.

## 9 January 2027, at 6c9c82d

This looked where the review above didn't, and doesn't repeat its findings. Four small bugs were found. None grants seeds that a comparison didn't call for, or shows a buyer another nursery.

### Bugs, worst first

**1. A delivery can be corrected from an out-of-date screen.**
- Input: a clerk opens a delivery of 1,000 seeds at 85%, presses "Correct" and types 700. Their connection drops (`tab.set_network(:offline)`). A manager removes the delivery, changes the batch's guarantee to 60%, and records it again with the same seeds and date. The clerk presses "Save", and the connection comes back.
- Right answer: a refusal. Rule 14 says that nothing is decided about a delivery from a screen that was drawn before its last change, and "Remove" is refused when a delivery has been recorded again like this.
- What it did: saved 700 on the new delivery, which the clerk had never seen, with no warning. It also saved after a count was reported and taken back and more time was given. With no outage, it saved after a manager had corrected the seeds to 1,200 and back to 1,000.

**2. A manager can be disabled with no warning, which ends their invitations for good.**
- Input: a manager has People open, where Mo is a clerk, and their connection drops. Another manager promotes Mo, who invites Zed. The first chooses "Disable" for Mo, and the connection comes back.
- Right answer: the warning, or a refusal. NOTES.md says that the screen warns of the invitations that will end before a manager is disabled.
- What it did: disabled Mo without asking, and said nothing afterward. Zed was gone from People, and his link said "This link has been used or has expired."

**3. Started as README.md says, the link in an invitation opens a blank page.**
- Input: in a fresh clone, run the command under "Starting it", which has `stet run --watch`. Add a nursery, invite its buyer, and open the printed link in Chromium.
- Right answer: "Choose a password". README.md's first steps need a buyer to accept.
- What it did: printed `http://127.0.0.1:8080/reset#…`, which was still blank after 15 seconds. The same link shows the form if 8080 is changed to 8081, and so does the link from plain `stet run`.

**4. "Record a delivery" says that a nursery doesn't exist when it already has that batch.**
- Input: record SG-1 to Sungai Baru. Press "Record a delivery" again, as a clerk would when more is sent, and type `Sungai Baru` in "Sent to".
- Right answer: that it already has a delivery of this batch, which is to be corrected. NOTES.md gives that rule, and the server has those words.
- What it did: said "No such nursery. Add it under Nurseries first." A clerk who follows that, under a second name, makes a buyer's own result count as another nursery's.

### For the owner to decide

README.md or NOTES.md allows each of these, but they could hurt someone. Each was tried. Deliveries have 1,000 seeds, at 85%.

1. **A clerk can lower the guarantee on seed that has gone.** They removed a batch's only delivery, set 60%, and recorded it again. The buyer's 600 then read "Guarantee met", where it had been 250 short. The history shows both guarantees, but the buyer's only email was "Your delivery has been removed".
2. **A clerk can undo a manager's extra time, or give their own.** Removing a delivery and recording it again moved its last day from the manager's 30 April to 15 March. Once it was missed, correcting it to 1,001 seeds and back reopened it until 3 April.
3. **A mistyped year leaves a buyer with the wrong dates.** A delivery of 1 March 2027 was recorded as 2026, and corrected ten minutes later. The buyer had been emailed "Please report your count by 15 March 2027", though counting now opens on 29 March. No other email came until 17 May.
4. **A buyer who is moved can decide their own claim.** They claimed on 600 at A, were moved to B, and counted 700 there. With C at 900, full replacement was proposed. The claim's page doesn't show that one person gave both counts.
5. **A batch's code and variety can change after an advance, with no trace.** A clerk turned SG-1 into SG-9, of another variety, under an open claim. The buyer's page showed the new ones, with no history entry or email.
6. **An old invitation outlasts its sender, though the screen says that it won't.** In data from 8ca2f9b, a manager had invited another manager. After an upgrade the sender was disabled, and the link still made a manager. The question before disabling says "This withdraws every unaccepted invitation that they were the last to send."
7. **Staff can't see that a buyer isn't being reached.** An invitation that had expired still read "Invited". A reminder that the relay answered with "550 relay not permitted" was given up after one try, which only the log says.

### Tried, with nothing wrong

- Data saved by the builds at 8638a98, 8ca2f9b and 9f61dce, opened by today's. Statuses, seeds owed, marks and a removed delivery were right, and counting, an advance and confirming went on from there. Each old build then refused the newer data.
- The built server with its data cut short at five points, missing under DATA_THERE, or in use by a second server. It refused to start each time. It worked through a link, and ADMIN_EMAIL didn't promote a buyer.
- 20 batches that each went to 200 nurseries, with 4,000 verdicts. The overview and Claims answered in 0.23 s, and Chromium drew the overview within 4 s.
- A relay on the loopback address that refused one buyer and deferred another: the rest got their reminders. Also batch codes with control characters, 16 odd addresses, and SITE_URL with a path or a last slash.
- The HTML that the server draws for a buyer and for a stranger at staff's addresses, and a nursery name that has a script tag.
- Lost and repeated calls for an advance and for sending back, a demotion during another manager's, a count typed while its seeds change, and picking a nursery whose name is inside another's.
- Searching a long table, and sorting by a column that then goes. Seven screens at a phone's width with long names, where a code of 29 characters only makes two of them scroll sideways.

Not tried: out/backup and the Dockerfile, since `stet deploy docker` needs a tool that wasn't installed.
