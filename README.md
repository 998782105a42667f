# Seed or Nursery

This is a portal in which an oil palm seed garden settles its buyers' claims for replacement seed. When too few seedlings come up, either the seed or the nursery is to blame, and the portal tells which by how the same batch did elsewhere.

The garden records which batch went to which nursery. Each buyer reports how many seedlings came up, and can claim if that's below the guarantee. Once two other nurseries have reported, the portal proposes to replace the whole shortfall if the batch did poorly there too, and otherwise half. A manager confirms that, and the buyer sees the verdict and the seeds owed. While a claim is open, a manager can send half of the shortfall in advance.

SPEC.md is the owner's brief, and NOTES.md has the rules.

## From starting the server to a verdict

Run this in the project's folder. It saves its data in data/, and prints each email in place of sending it.

    ADMIN_EMAIL=you@example.com ADMIN_PASSWORD=choose-a-long-one stet run

1. Open http://127.0.0.1:8080 and sign in with that address and password. You're the garden's manager.
2. Under **Nurseries**, add a nursery named A. On its page, press **Invite a buyer**, and give any name and a@example.com. The server prints the invitation, with its link between quotation marks. Do the same for B and C, with b@example.com and c@example.com.
3. Under **Batches**, add a batch with the code SG-1, any variety and a guarantee of 85. Change its first day to count to 0, so that it can be counted at once.
4. On the batch's page, press **Record a delivery**, and send 1000 seeds to each of A, B and C. Days run by UTC, so if today hasn't begun there yet, date them yesterday.
5. Open A's link, choose a password, press **Sign in with it**, and sign in as a@example.com. Open SG-1, report 600 seedlings, and press **Claim replacements**. The claim is "Waiting for reports".
6. In the same way, report 700 as B's buyer and 900 as C's.
7. Sign out, sign in as the manager, and open A's claim on the overview. At the other nurseries 80.0% came up, which is below the guarantee too. Press **Confirm full replacement**, and then **Grant**.
8. Sign in as a@example.com again, and open SG-1. It says "250 seeds owed".

## What's proved

`stet prove` proves these things of the server, for every input. The proofs trust Stet's store and its sign-in, and don't cover a call that panics or rows that a migration writes. They mostly say what can't happen, and the tests show that what's allowed does work.

- A verdict rests on a comparison of exactly the batch's saved counts, without the claimant's own. The comparison needs two of them, and calls for full replacement exactly when their combined share is below the guarantee.
- Only a manager confirms a claim, and only as that comparison calls for. The grant is the whole shortfall, or half of it rounded up. It never changes, and it's marked as sent at most once.
- Only a manager sends an advance, once for a delivery, and it's half of an open claim's shortfall. The same counts give the same verdict with or without it.
- Only a nursery's own buyers count or claim for it. Only staff change batches, nurseries and what was sent, and only a manager invites or enables anyone.
- Nobody changes the seeds or the date of a counted delivery, or the guarantee of a batch that has deliveries.
- A count changes only on its delivery's counting days, and recording or correcting a delivery leaves at least 14 of those.
- Each change to a delivery adds an entry to its history, which says who made it and when. No entry is changed or removed.
- Each change also gives the delivery a new revision number. Confirming, sending an advance and correcting work only with the current one.
- The count, advance and verdict that the server sends for a delivery are the saved ones, and the seeds owed are what the grant leaves to send.
- No reply or refusal to a buyer depends on another nursery, apart from whether their own claim is waiting, and its verdict. That covers the calls listed in src/privacy.stet, which are all but those for signing in and managing people. It doesn't cover timing, a refusal by one of the checks below, or what people type in a batch's details or their own name.

`stet prove --list-claims` lists every claim, including smaller ones that are left out here.

## What's checked as it runs

These rules aren't proved, but a change that breaks one isn't saved.

- A count is no more than the seeds, a claim rests on a count below the guarantee, and neither a grant nor an advance is more than the shortfall.
- Staff are never buyers, nobody changes sides once they've accepted, and only a manager gives anyone a role or a nursery.
- No open invitation is recorded as sent by someone who is no longer a working manager.
- Only staff set someone else's name, and no buyer makes more than 100 changes to a delivery.

## What's only tested

Whatever has no claim is only tested, by `stet test`. The tests need Node 22.15 or later, and a few need Chromium.

- Nothing about the page is proved, including that it sends back the revision that's on the screen. Nor is it proved which deliveries are in each list, what they add up to, or which proposal staff are shown. The tests read those back from the page, and play the example above.
- Generated seasons of claims, weeks of counting days, and comings and goings of staff are each compared with a plain model.
- The tests check what each email says, who gets it and when, and that mail about a delivery outlasts a long outage. If the server dies just as the relay takes one, it can go twice.
- They try privacy on every route, by changing another nursery's secrets and comparing what a buyer is sent.
- They try the other decisions from old screens, people who act at once, lost replies, crashes, repeated codes and names, and data that earlier builds saved.

## Limits

The rules allow each of these, so those who run the garden should know of them.

**What staff can do**
- A clerk can lower a guarantee or move a last day by removing a delivery and recording it again. The history shows that, but the buyer is only emailed about the removal. A correction can also reopen a missed count.
- A clerk can keep a nursery from counting by disabling its buyers, and the delivery's history doesn't show that.
- A batch's code and variety can be changed with no trace until its first verdict, even after an advance. Buyers read both, so nobody should type a nursery's name there.
- A manager can invite addresses of their own as buyers, and so decide a waiting claim alone. Any manager can demote or disable any other. Nothing limits how much staff can save.
- An account outlasts the manager who invited it, so look through People after dismissing one. So does an open invitation from before senders were saved. A People screen that still shows a new manager as a clerk disables them, and ends their invitations, with no warning.

**What counts can't show**
- The portal can't tell whether a count is honest, or whether the same seed was entered again under another code.
- A buyer who is moved to another nursery can count on both sides of a claim, and its page doesn't show that.
- After an advance, a count that's far too low can't be put right (rule 9 in NOTES.md). The buyer keeps the seeds, and the count stays in other nurseries' comparisons.
- More time can reopen a count that another nursery's verdict rested on.

**Dates and mail**
- Staff can't see that an invitation has expired, or that the relay refused a mail. Only the server's log tells of a refusal.
- A buyer who accepts their invitation after a reminder has gone doesn't get it. Nor is a buyer emailed when a correction moves their days, until the next reminder is due.
- Days run by UTC, so a buyer west of it loses the last evening, and the reminder doesn't say so.
- "Give more time" is offered even when the last day is already 60 or more days ahead, so that no day can be chosen.

## Codes and names

A new batch code or nursery name may only have letters, marks, digits, punctuation, spaces and common symbols, in any script. Line breaks, tabs, direction overrides, Braille and most emoji are refused. The zero-width characters that some scripts need are let in, but don't count when two names are compared.

This goes by a character's kind, and not by how it's drawn. So characters that look alike, such as l and I, still count as different, and so does a rare one that a font leaves blank.

## Working on it

To have the page follow your edits, start the server this way, and open http://127.0.0.1:8081. `SITE_URL` makes the printed links lead there too.

    ADMIN_EMAIL=you@example.com ADMIN_PASSWORD=choose-a-long-one SMTP=log SITE_URL=http://127.0.0.1:8081 stet run --watch

- share/ has what both the server and the page use: the arithmetic of the guarantee, counting days, and the spelling of codes and names.
- src/delivery.stet has the steps of a claim, src/comparison.stet works out a proposal, and src/access.stet says who may see and do what.
- src/state.stet has the tables, and src/state/ their indexes, lookups and saving. src/rules/ has the rules that every change follows.
- src/notices.stet and src/reminders.stet decide what to mail about a delivery, and src/buyer_mail.stet sends it.
- src/privacy.stet has the proof of privacy, and src/facts.stet the words that claims use for what's saved. Neither runs.
- src/routes.stet lists the files whose queries and mutations the screens in site/src/ call.
- src/helpers.tests has the helpers that the tests share.
- After changing a saved type, run `stet accept` and commit what it writes.

The page uses Stet's look, data tables, dialogs, menus, toasts, combobox and icons. The bar chart is written by hand, since there's no part for charts. Tabs and tooltips were left out, since each screen fits on one page and every figure is written out.

## Putting it online
Stet's pages are experimental.

For a hosting service, run `stet release --verify --target x86_64-linux-gnu` and then `stet deploy docker`, which adds a Dockerfile and out/backup. Ship everything in out/, and give it these settings. `stet doc DEPLOY BACKUPS` has the rest. The Dockerfile and out/backup haven't been tried with this app.
- HOST=0.0.0.0 serves other machines, and PORT is 8080 by default. HOSTS lists the names that people call it by, separated by commas, such as seeds.example.com or a router's nas.lan or nas.fritz.box. The server refuses any other, apart from an address or a local name such as localhost.
- STET_BEHIND_PROXY=https says that a proxy in front of it handles TLS. With no proxy, as on a local network, set it to `none`. Passwords and cookies then travel unencrypted.
- DATA is the folder that it saves in, which has to be on a disk that lasts. After the first start, set DATA_THERE=1, so that it won't start empty if that disk is missing. Back it up with `out/backup --from FOLDER --to NEW_FOLDER`, and never with cp.
- ADMIN_EMAIL and ADMIN_PASSWORD add the first manager. Use an address that's yours, since its mail can reset the password. If no manager can sign in, a new address adds another.
- SMTP is the mail relay's HOST:PORT, and SMTP_LOGIN is user:password@HOST if it needs a login. `SMTP=log` prints each email in place of sending it. MAIL_FROM is the sender's address, and SITE_URL is where a mail's links lead.
