# Reviews

## 9 January 2027, at 025ac9d

Two bugs were found. Neither gives a wrong number of seeds or shows a buyer another nursery.

### Bugs, worst first

**1. Mail is lost if the relay is down for more than three days.**
- Input: a batch is counted 28 to 84 days after it's sent, and a delivery is sent on 1 March 2027, so its last day is 24 May. Nobody counts. The server stays up, but the relay refuses connections from 23:00 on 16 May until 11:00 on 20 May. In a scene, that's `set_peer("smtp", :down)`, 84 waits of an hour, and `set_peer("smtp", :ok)`.
- Right answer: the buyer gets "Please report your count by 24 May 2027" once the relay is back. NOTES.md drops a held-up reminder only if the delivery has been counted, missed or removed, or the next one is due, and none of those is so.
- What it did: no reminder came in the next two days, nor after a restart, though the delivery was still "Not counted yet". That was the buyer's last warning before "Count missed". Only the server's log says that it was given up.
- The same outage loses the reminder that counting has opened, and the email about an advance, which the ticket promises to each buyer.

**2. An invisible character gets a second batch the same code, or a second nursery the same name.**
- Input: with a batch `SG-1` saved, add one whose code is `SG-1` followed by U+2800, the blank Braille pattern, which can be pasted into "Add a batch". For nurseries, add `Sungai Baru`, and then the same followed by U+2800 or by U+FFFC.
- Right answer: "Another batch has that code", or "Another nursery has that name". NOTES.md rules out a repeat "whatever the capitals, the spaces between words or any invisible characters".
- What it did: saved them all. In Chromium, Batches shows two rows that both read "SG-1", and Nurseries three that read "Sungai Baru". So staff can split one batch's reports between two, with nothing on the screen to tell them apart.

### For the owner to decide

README.md or NOTES.md allows each of these, but they could hurt someone. Each was tried. Deliveries have 1,000 seeds, at 85%.

1. **An advance can change another nursery's verdict** (open question 1). A counts 600, claims, withdraws, and finds that 900 came up. C counts 900, and B claims on 600. With no advance, A corrects to 900 and B is granted 125. After an advance, A can't go above 725, and B is granted 250. Rule 26 and the ticket both say that an advance changes no verdict, so either they or that limit should change.
2. **A claim with an advance can be sent back with "This may be another batch's count", but the count can't then be put right.** The form still tells the manager that "the buyer can correct their count". A buyer who counted 0 and was sent 425 is refused a count of 900. Until they claim again, those 425 seeds are only on the delivery's own page: the overview, Claims and the nursery's page show no sign of them.
3. **Counting too low pays** (open question 2). That buyer corrects to 425 and is granted half, 213 seeds, but keeps 425.
4. **A new buyer can miss the first reminder.** A manager invites a buyer, and records a delivery that can be counted at once. The buyer accepts an hour later, and is never told that counting is open.
5. **A clerk can keep a nursery from counting.** With its only buyer disabled, no reminder went, and the delivery became "Count missed". Its history doesn't record the disabling.
6. **A manager can decide a waiting claim alone.** They added two nurseries, invited their buyers, recorded one seed to each and counted 0. The claim on 600 was then granted in full.
7. **A buyer west of UTC loses the last evening.** At 20:00 on 24 May in Bogotá, a count that's due "by 24 May 2027" is already missed. The delivery's page says "(UTC)", but the reminder doesn't.
8. **"Give more time" is offered when no day can be chosen.** On 1 March, with a last day of 24 May, it answers 1 June with "Choose a day from 1 March 2027 to 30 April 2027", and 30 April with "Choose a later one".

### Tried, with nothing wrong

- The built server with 40 nurseries, 300 batches and 12,000 deliveries of 1 to 10,000,000 seeds, at guarantees of 1%, 85% and 100%. After 5,266 verdicts, about half of them with an advance, the seeds owed matched a separate calculation, before and after a restart. The overview and the lists of claims, batches and nurseries each answered within 0.2 s.
- Confirming after the award flipped, after another manager's advance, after a report was taken back, and after pressing Back. None was granted.
- Two managers who dismiss each other at once, a buyer who is moved with their page open, calls from a stranger, and restarts with another ADMIN_EMAIL.
- Mail to a disabled buyer: neither a reset link nor a held-up invitation was sent.
- Counts typed with separators, in English and Indonesian; other odd names, codes, addresses, ids and dates; and a claim's page at a phone's width.
