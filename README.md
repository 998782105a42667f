# Seed or Nursery

An oil palm seed garden's portal for replacement claims. The garden records which batch went to which nursery. Buyers report how many seedlings came up, and claim if that's below the guarantee. The app compares each claim with the batch's other nurseries, and proposes to replace the whole shortfall if the batch did poorly there too, or else half. A manager confirms it, and the buyer sees the verdict and the seeds owed.

NOTES.md has the rules, and the questions that are still open.

## Starting it

    ADMIN_EMAIL=you@example.com ADMIN_PASSWORD=choose-a-long-one stet run --watch

Open http://127.0.0.1:8081 and sign in with those, as the manager. Add a nursery and invite its buyer, then add a batch and record a delivery. A claim needs three nurseries that have counted the same batch. `stet run` prints each email, with its link, in place of sending it. A built server does that if you set `SMTP=log`. The server also starts with no settings at all, but then nobody can sign in.

`stet test` runs the tests, and `stet prove` the proofs. The tests and `--watch` need Node 22.15 or later.

## What's proved

Of the arithmetic, for every input:
- The shortfall is the fewest extra seedlings that would have met the guarantee. A grant is all of it or half of it, rounded up, and never more.
- A comparison leaves out the buyer's own result, waits for two other reports, and proposes full replacement exactly when their combined share is below the guarantee. Gathering a batch's reports for it is only tested.

Of every change that this server can save:
- Only a manager confirms a claim, and only with the award and the seeds that the comparison gives. That the figures are those on their screen is only tested.
- A verdict never changes, nor does the count that it rests on. Replacements are marked as sent at most once, by staff, after a verdict.
- Only an account that's listed as a nursery's buyer reports its count or makes its claim. That staff are never listed is only tested.
- Only staff change batches, nurseries and the record of what was sent, and nobody changes the seeds or the date of a delivery that has a count.
- A guarantee doesn't change while its batch has deliveries.
- Each change to a delivery adds to its history, and no entry is changed or removed. What the entry says is only tested.

Of privacy: a saved nursery, delivery or history entry can be opened only for staff, or for that nursery's own buyers. That doesn't cover what indexes and refusals might give away, which is tested.

## What's only tested

- No reply to a buyer differs with another nursery's name or count, apart from whether their claim is waiting, and its verdict. The tests play scenes twice, with different secrets, and compare the replies.
- What should be allowed is allowed. Generated seasons are compared with a plain model.
- Screens that are out of date, people who act at once, lost replies, crashes and restarts.
- Accounts, email, and the figures, lists and charts on the page. Nothing about the page is proved.

That a count is no more than the seeds, and that a claim rests on a count below the guarantee, is checked whenever a row is made.

The app can't tell whether a count is honest. Staff choose whom to invite, so they could invite themselves as a buyer under another address. Any manager can demote or disable any other.

## Finding your way

- share/guarantee.stet and src/comparison.stet have the arithmetic, and src/delivery.stet has the steps of a claim.
- src/state.stet has the tables, and with src/rules.stet the rules that every change follows. src/access.stet says who may see and do what.
- The other files in src/ export what the screens in site/src/ call.
- After changing a saved type, run `stet accept` and commit what it writes.

The page uses Stet's look, data tables, dialogs, menus, toasts, combobox and icons. The bar chart is written by hand, since there's no part for charts. Tabs and tooltips were left out, since each screen fits on one page and every figure is written out.

## Putting it online
Stet's pages are experimental.

For a hosting service, run `stet release --verify --target x86_64-linux-gnu` and then `stet deploy docker`, which adds a Dockerfile and out/backup. Ship everything in out/, and give it these settings. `stet doc DEPLOY BACKUPS` has the rest.
- HOST=0.0.0.0 serves other machines, and PORT is 8080 by default. HOSTS lists the names that people call it by, separated by commas, such as seeds.example.com or a router's nas.lan or nas.fritz.box. The server refuses any other, apart from an address or a local name such as localhost.
- STET_BEHIND_PROXY=https says that a proxy in front of it handles TLS. With no proxy, as on a local network, set it to `none`. Passwords and cookies then travel unencrypted.
- DATA is the folder that it saves in, which has to be on a disk that lasts. After the first start, set DATA_THERE=1, so that it won't start empty if that disk is missing. Back it up with `out/backup --from FOLDER --to NEW_FOLDER`, and never with cp.
- ADMIN_EMAIL and ADMIN_PASSWORD add the first manager. Use an address that's yours, since its mail can reset the password. If no manager can sign in, a new address adds another.
- SMTP is the mail relay's HOST:PORT, and SMTP_LOGIN is user:password@HOST if it needs a login. MAIL_FROM is the sender's address, and SITE_URL is where a mail's links lead.
