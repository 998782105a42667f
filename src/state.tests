// These tests break each rule in `State.rules` on purpose. The mutations never do, so nothing else
// would notice if a rule were weakened or removed.
import system { FakeDisk, FakeEnv }
import time
import server/password_reset
import ../share/counting { Window }
import ../share/guarantee { Award, Seeds }
import ./delivery { Advance, Verdict }
import ./helpers { day }
import ./people

const batch = Batch { code: "B1", variety: "Deli × AVROS", guarantee: 90 }

const dated_batch = Batch { ..batch, counting_days: CountingDays { first: 28, last: 84 } }

const east = DeliveryId { batch: "b1", nursery: "east" }

const sent = Delivery {
  sent_on: time.Date { year: 2027, month: 1, day: 4 },
  seeds: 1_000,
  guarantee: 90,
}

const counted = Delivery { ..sent, seedlings: 800 }
const claimed = Delivery { ..counted, claimed_at: Moment.epoch() }

fn granted(award: Award, seeds: Seeds) -> Delivery {
  Delivery { ..claimed, verdict: Verdict { award, seeds, confirmed_at: Moment.epoch() } }
}

fn advanced(was: Delivery, seeds: Seeds) -> Delivery {
  Delivery { ..was, advance: Advance { seeds, sent_at: Moment.epoch() } }
}

// Ann buys for the nursery East, which has this delivery, and Bo for West. The clerk is wrongly
// listed at East, which mustn't let them act for it. The other reports just meet the guarantee.
fn sample_state(delivery: Delivery, other_reports: Int) -> State {
  var sample = State {}
  sample.buyers.insert("ann", "east")
  sample.buyers.insert("bo", "west")
  sample.buyers.insert("clerk", "east")
  force(edit sample, east, delivery)
  for nursery in ["north", "south"][..other_reports] {
    force(edit sample, DeliveryId { ..east, nursery }, Delivery { ..sent, seedlings: 900 })
  }

  if delivery.verdict is not none { sample.save_evidence(east, []) }
  sample.batches.insert("b1", if delivery.window is none { batch } else { dated_batch })
  sample
}

// Saves a delivery without any of a mutation's checks.
fn force(edit db: State, id: DeliveryId, delivery: Delivery) {
  db.save_delivery(saved_state.fake_tx("", Moment.epoch()), id, delivery, :removed)
}

// The same for East's delivery, with a history entry that says who did what.
fn record(edit db: State, user_id: Str, step: Step, delivery: Delivery) {
  db.save_delivery(saved_state.fake_tx(user_id, Moment.epoch()), east, delivery, step)
}

// Saves a verdict on East's delivery, with the batch's true reports as its evidence.
fn confirm(edit db: State, confirmed: Delivery) {
  db.save_evidence(east, rules.reports_on(db, east.batch))
  record(
    edit db,
    "manager",
    :confirmed(confirmed.verdict?.award else panic("no verdict")),
    confirmed,
  )
}

// Returns the rule that stops this user from making an edit, or "" if none does.
fn broken_rule(
  user_id: Str,
  start: Delivery = sent,
  other_reports: Int = 2,
  at: Moment = Moment.epoch(),
  make_edit: fn(edit State),
) -> Text {
  before = sample_state(start, other_reports)
  role = Role.from_name(user_id) else :buyer
  var after = copy before, tx = saved_state.fake_tx(user_id, at, role.rank())
  make_edit(edit after)
  saved_state.run_rules(before, after, edit tx)
  if tx.broken_rule is some(rule) { "{rule.text()}" } else { "" }
}

test "only staff can set someone else's name" {
  expect broken_rule(each("ann", "clerk"), db => db.names.put("ann", "Ann")) == ""
  expect broken_rule("bo", db => db.names.put("ann", "Ann"))
    == "only staff can set someone else's name"
}

test "only staff keep the garden's records" {
  rule = "only staff keep the garden's records"
  other = Batch { ..batch, code: "B2" }
  expect broken_rule(each("clerk", "manager"), db => db.batches.put("b2", other)) == ""
  expect broken_rule("ann", db => db.batches.put(each("b1", "b2"), other)) == rule

  nursery = Private("east", Nursery { name: "East", region: "" })
  expect broken_rule("clerk", db => db.nurseries.put("east", nursery)) == ""
  expect broken_rule("ann", db => db.nurseries.put("east", nursery)) == rule
  expect broken_rule("ann", db => db.buyers.put("ann", "west")) == rule
  expect broken_rule("ann", db => db.inviters.put("bo", "ann")) == rule
  (step, corrected) = (Step.corrected(2_000, sent.sent_on), Delivery { ..sent, seeds: 2_000 })
  expect broken_rule("clerk", db => record(edit db, "clerk", step, corrected)) == ""
  expect broken_rule("ann", db => record(edit db, "ann", step, corrected)) == rule
}

test "a private row belongs to its own nursery" {
  rule = "a private row belongs to its own nursery"
  expect broken_rule("clerk", db => db.deliveries.put(east.key(), Private("west", sent))) == rule

  nursery = Private("west", Nursery { name: "East", region: "" })
  expect broken_rule("clerk", db => db.nurseries.put("east", nursery)) == rule
  event = Private("west", Event { at: Moment.epoch(), user_id: "clerk", step: :removed })
  expect broken_rule("clerk", db => db.history.put(("b1", "east", 1), event)) == rule

  // The evidence has the other nurseries' counts, so it mustn't be the claimant's.
  reports = Private("east", List<Report>())
  expect broken_rule("manager", db => db.evidence.put(east.key(), reports)) == rule
}

test "a guarantee doesn't change while its batch has deliveries" {
  rule = "a guarantee doesn't change while its batch has deliveries"
  id = each(east, DeliveryId { ..east, nursery: "west" })
  expect broken_rule("manager", db => force(edit db, id, Delivery { ..sent, guarantee: 80 }))
    == rule
  expect broken_rule("manager", db => db.batches.put("b1", Batch { ..batch, guarantee: 80 }))
    == rule
}

test "counting days don't change while their batch has deliveries" {
  expect broken_rule("manager", db => db.batches.put("b1", dated_batch))
    == "counting days don't change while their batch has deliveries"
}

test "no delivery is recorded or corrected to a day before 2000" {
  rule = "no delivery is recorded or corrected to a day before 2000"
  early = Delivery { ..sent, sent_on: time.Date { year: 1999, month: 12, day: 31 } }
  id = each(east, DeliveryId { ..east, nursery: "west" })
  expect broken_rule("clerk", db => force(edit db, id, early)) == rule
  early_count = Delivery { ..early, seedlings: 800 }
  expect broken_rule("ann", early, db => record(edit db, "ann", :counted(800), early_count)) == ""
}

test "every change to a delivery stays in its history" {
  rule = "every change to a delivery stays in its history"
  expect broken_rule("manager", db => db.deliveries.remove(east.key())) == rule
  expect broken_rule("manager", db => db.history.remove(("b1", "east", 0))) == rule
}

const untrue_entry = "a history entry says who did what, and when"

test "a history entry names the person who made the change, and its time" {
  expect broken_rule("ann", db => record(edit db, "bo", :counted(800), counted)) == untrue_entry
  expect broken_rule("ann", db => {
    db.names.put("ann", "Bo")
    record(edit db, "ann", :counted(800), counted)
  }) == untrue_entry

  later = saved_state.fake_tx("ann", Moment.epoch() + 1s)
  expect broken_rule("ann", db => db.save_delivery(later, east, counted, :counted(800)))
    == untrue_entry
}

test "a history entry comes last, and only with a change" {
  event = Event { at: Moment.epoch(), user_id: "ann", step: :counted(800), guarantee: 90 }
  expect broken_rule("ann", db => {
    db.deliveries.put(east.key(), Private("east", counted))
    db.history.insert(("b1", "east", each(-1, 2)), Private("east", event))
  }) == untrue_entry

  expect broken_rule("ann", counted, db => record(edit db, "ann", :counted(800), counted))
    == untrue_entry
}

test "a history entry names the step that was taken, and no other would do" {
  (owed, day) = (granted(:half, 50), sent.sent_on)
  changes: List<(Text, Step, Delivery, Delivery)> = [
    ("clerk", :corrected(2_000, day), sent, Delivery { ..sent, seeds: 2_000 }),
    ("ann", :counted(800), sent, counted),
    ("ann", :counted(799), counted, Delivery { ..sent, seedlings: 799 }),
    ("ann", :count_taken_back, counted, sent),
    ("ann", :claimed(""), counted, claimed),
    ("ann", :withdrawn, claimed, counted),
    ("manager", :sent_back(:recount), claimed, counted),
    ("manager", :advanced(50), claimed, advanced(claimed, 50)),
    ("manager", :confirmed(:half), claimed, owed),
    ("clerk", :replaced, owed, Delivery { ..owed, replaced_at: Moment.epoch() }),
  ]
  never_right: List<Step> = [
    :recorded(2_000, day),
    :corrected(1_000, day),
    :removed,
    :advanced(49),
    :confirmed(:full),
  ]
  for (user_id, right, was, now) in changes {
    for step in changes.map(it => it.1) + never_right {
      broken = broken_rule(user_id, was, db => {
        if right is :confirmed(_) { db.save_evidence(east, rules.reports_on(db, east.batch)) }
        record(edit db, user_id, step, now)
      })

      expect broken == if step == right { "" } else { untrue_entry }
    }
  }
}

test "a history entry doesn't cover a second change" {
  expect broken_rule("ann", db => record(edit db, "ann", :counted(800), claimed)) == untrue_entry
  expect broken_rule("manager", claimed, db => {
    record(edit db, "manager", each(Step.advanced(50), :sent_back(:recount)), advanced(counted, 50))
  }) == untrue_entry
}

test "each change to a delivery gives it a new revision" {
  expect broken_rule("ann", db => {
    record(edit db, "ann", :counted(800), counted)
    db.deliveries.put(east.key(), Private("east", Delivery { ..counted, revision: each(0, 1) }))
  }) == "each change to a delivery gives it a new revision"
}

test "only a nursery's own buyers report its count" {
  expect broken_rule("ann", db => record(edit db, "ann", :counted(800), counted)) == ""
  expect broken_rule(each("bo", "clerk", "manager", ""), db => force(edit db, east, counted))
    == "only a nursery's own buyers report its count"
}

test "a counted delivery isn't corrected or removed" {
  expect broken_rule("manager", counted, db => force(edit db, east, Delivery {
    ..counted,
    seeds: 800,
  })) == "a counted delivery isn't corrected or removed"
}

test "only a nursery's own buyers claim, and a claim fixes its count" {
  rule = "only a nursery's own buyers claim, and a claim fixes its count"
  expect broken_rule("ann", counted, db => record(edit db, "ann", :claimed(""), claimed)) == ""
  expect broken_rule(each("bo", "clerk", "manager"), counted, db => force(edit db, east, claimed))
    == rule
  (user_id, step) = each(("ann", Step.withdrawn), ("manager", Step.sent_back(:recount)))
  expect broken_rule(user_id, claimed, db => record(edit db, user_id, step, counted)) == ""
  expect broken_rule(each("bo", "clerk"), claimed, db => force(edit db, east, counted)) == rule
  expect broken_rule("ann", claimed, db => force(edit db, east, Delivery {
    ..claimed,
    seedlings: 1,
  })) == rule
}

test "only a manager confirms a claim, and only as the other nurseries' counts call for" {
  rule = "only a manager confirms a claim, and only as the other nurseries' counts call for"
  fair = granted(:half, 50)
  expect broken_rule("manager", claimed, db => confirm(edit db, fair)) == ""
  expect broken_rule(each("ann", "clerk"), claimed, db => confirm(edit db, fair)) == rule
  expect broken_rule("manager", claimed, other_reports: 1, db => confirm(edit db, fair)) == rule
  unfair = each(granted(:full, 100), granted(:half, 49), granted(:half, 51))
  expect broken_rule("manager", claimed, db => confirm(edit db, unfair)) == rule
}

test "a verdict is saved with the reports that it was reached on" {
  rule = "a verdict is saved with the reports that it was reached on"
  fair = granted(:half, 50)
  own = Report { nursery_id: "east", seeds: 1_000, seedlings: 800 }
  north = Report { nursery_id: "north", seeds: 1_000, seedlings: 900 }
  south = Report { ..north, nursery_id: "south" }
  expect broken_rule("manager", claimed, db => force(edit db, east, fair)) == rule
  expect broken_rule("manager", claimed, db => db.save_evidence(east, [own, north, south])) == rule

  // Each of the false ones would give the same verdict.
  (reports, expected): (List<Report>, Str) = each(
    ([own, north, south], ""),
    ([north, south], rule),
    ([own, north, north], rule),
    ([own, north, Report { ..south, seedlings: 901 }], rule),
  )
  expect broken_rule("manager", claimed, db => {
    record(edit db, "manager", :confirmed(:half), fair)
    db.save_evidence(east, reports)
  }) == expected
}

test "replacements are granted once" {
  expect broken_rule(
    "manager",
    granted(:half, 50),
    db => db.evidence.put(
      east.key(),
      Private(garden, [Report { nursery_id: "west", seeds: 1, seedlings: 1 }]),
    ),
  ) == "replacements are granted once"
  again = each(claimed, granted(:full, 100))
  expect broken_rule("manager", granted(:half, 50), db => force(edit db, east, again))
    == "replacements are granted once"
}

test "a batch keeps the code and variety that a verdict was reached under" {
  rule = "a batch keeps the code and variety that a verdict was reached under"
  renamed = each(Batch { ..batch, code: "B2" }, Batch { ..batch, variety: "Deli × Ghana" })
  expect broken_rule("manager", claimed, db => db.batches.put("b1", renamed)) == ""
  expect broken_rule("manager", granted(:half, 50), db => db.batches.put("b1", renamed)) == rule
  expect broken_rule("manager", claimed, db => {
    confirm(edit db, granted(:half, 50))
    db.batches.put("b1", renamed)
  }) == rule
}

test "staff send the replacements that were granted, once" {
  rule = "staff send the replacements that were granted, once"
  owed = granted(:half, 50)
  replaced = Delivery { ..owed, replaced_at: Moment.epoch() }
  expect broken_rule("clerk", owed, db => record(edit db, "clerk", :replaced, replaced)) == ""
  expect broken_rule("ann", owed, db => force(edit db, east, replaced)) == rule
  expect broken_rule("manager", replaced, db => force(edit db, east, owed)) == rule

  (advance, expected) = each((49, ""), (50, rule), (51, rule))
  expect broken_rule("clerk", advanced(owed, advance), db => {
    record(edit db, "clerk", :replaced, advanced(replaced, advance))
  }) == expected
}

test "only a manager sends an advance, once, and it's half of an open claim's shortfall" {
  rule = "only a manager sends an advance, once, and it's half of an open claim's shortfall"
  odd = Delivery { ..claimed, seedlings: 799 }
  (user_id, was, seeds, expected) = each(
    ("manager", claimed, 50, ""),
    ("manager", odd, 51, ""),
    ("manager", odd, 50, rule),
    ("manager", claimed, 51, rule),
    ("clerk", claimed, 50, rule),
    ("ann", claimed, 50, rule),
    ("manager", counted, 50, rule),
    ("manager", granted(:half, 50), 50, rule),
    ("manager", advanced(claimed, 20), 50, rule),
  )
  expect broken_rule(user_id, was, db => {
    record(edit db, user_id, :advanced(seeds), advanced(was, seeds))
  }) == expected

  expect broken_rule(
    "ann",
    advanced(claimed, 50),
    db => record(edit db, "ann", :withdrawn, counted),
  ) == rule
}

// ## Counting days

fn number(date: Str) -> Day { day(date).day_number() }

fn window(first_day: Str, last_day: Str) -> Window {
  Window { first_day: number(first_day), last_day: number(last_day) }
}

// It was sent on 4 January, with counting days of 28 and 84.
fn dated() -> Delivery {
  Delivery { ..sent, window: window("2027-02-01", "2027-03-29") }
}

// Returns the rule that stops this user from taking a step with East's delivery on that day.
fn broken_on(today: Str, user_id: Str, was: Delivery, step: Step, now: Delivery) -> Text {
  at = day(today).start_of_day()
  broken_rule(
    user_id,
    was,
    at: at,
    db => db.save_delivery(saved_state.fake_tx(user_id, at), east, now, step),
  )
}

test "a count only changes on its delivery's counting days" {
  rule = "a count only changes on its delivery's counting days"
  (today, expected) =
    each(("2027-01-31", rule), ("2027-02-01", ""), ("2027-03-29", ""), ("2027-03-30", rule))
  (first, second) = (Delivery { ..dated(), seedlings: 800 }, Delivery { ..dated(), seedlings: 700 })
  expect broken_on(today, "ann", dated(), :counted(800), first) == expected
  expect broken_on(today, "ann", first, :counted(700), second) == expected
  expect broken_on(today, "ann", first, :count_taken_back, dated()) == expected
}

const too_little_time = "recording or correcting a delivery leaves 14 days in which to count"
const wrong_days = "a delivery's counting days follow from its batch's and its own dates"

test "a correction gives a delivery the days that it calls for, and at least 14" {
  (today, days, expected): (Str, Window?, Str) = each(
    ("2027-01-10", window("2027-02-01", "2027-03-29"), ""),
    ("2027-02-02", window("2027-02-01", "2027-02-15"), too_little_time),
    ("2027-01-10", window("2027-02-02", "2027-03-29"), wrong_days),
    ("2027-01-10", none, wrong_days),
    ("2027-03-20", window("2027-02-01", "2027-04-03"), ""),
    ("2027-03-20", window("2027-02-01", "2027-04-02"), too_little_time),
    ("2027-03-20", window("2027-02-01", "2027-04-04"), wrong_days),
  )
  corrected = Delivery { ..sent, seeds: 900, window: days }
  expect broken_on(today, "clerk", dated(), :corrected(900, sent.sent_on), corrected) == expected
}

test "no other step moves a delivery's counting days" {
  moved = Delivery { ..counted, window: each(some(window("2027-02-01", "2027-04-30")), none) }
  expect broken_on("2027-03-01", "ann", dated(), :counted(800), moved) == wrong_days
}

fn extended(was: Delivery, last_day: Str) -> Delivery {
  Delivery { ..was, window: window("2027-02-01", last_day), extended_to: number(last_day) }
}

test "only a manager gives more time, up to 60 days ahead and before a verdict" {
  rule = "only a manager gives more time, up to 60 days ahead and before a verdict"
  decided = Delivery { ..granted(:half, 50), window: dated().window }
  (today, user_id, was, last_day, expected) = each(
    ("2027-04-01", "manager", dated(), "2027-04-01", ""),
    ("2027-04-01", "manager", dated(), "2027-05-31", ""),
    ("2027-04-01", "manager", dated(), "2027-06-01", rule),
    ("2027-04-01", "manager", dated(), "2027-03-31", rule),
    ("2027-03-01", "manager", dated(), "2027-03-29", rule),
    ("2027-04-01", "clerk", dated(), "2027-04-10", rule),
    ("2027-04-01", "ann", dated(), "2027-04-10", rule),
    ("2027-04-01", "manager", decided, "2027-04-10", rule),
  )
  expect broken_on(today, user_id, was, :extended(number(last_day)), extended(was, last_day))
    == expected
}

test "the history has the day that a manager gave" {
  step = each(Step.extended(number("2027-04-11")), Step.count_taken_back)
  expect broken_on("2027-04-01", "manager", dated(), step, extended(dated(), "2027-04-10"))
    == untrue_entry
}

test "reminders go by their own delivery's days, while it has no count" {
  rule = "reminders go by their own delivery's days, while it has no count"
  other = Schedule { awaited: window("2027-02-01", "2027-04-30") }
  expect broken_rule("", dated(), db => db.save_reminders(east.key(), other)) == rule
  awaiting = Schedule { awaited: dated().window, is_opening_sent: true }
  expect broken_rule("", dated(), db => db.save_reminders(east.key(), awaiting)) == ""
  expect broken_rule(
    "",
    Delivery { ..dated(), seedlings: 800 },
    db => db.save_reminders(east.key(), awaiting),
  ) == rule
  expect broken_rule("clerk", dated(), db => {
    db.remove_delivery(saved_state.fake_tx("clerk", Moment.epoch()), east)
    db.save_reminders(east.key(), awaiting)
  }) == rule
}

// ## Accounts

type Person = buyer | invited_buyer | first_manager

type Fate = stays | is_disabled | is_demoted

// Returns the rule that stops someone of the rank `by` from giving a person a new role, or another
// place in the list of buyers. Each buyer starts out at East, invited by the first manager.
fn broken_by_placing(
  by: Role,
  person: Person,
  role: Role?,
  nursery_id: Text?,
  inviter: Fate = :stays,
) -> Text {
  var env = FakeEnv.new()
  env.vars["ADMIN_EMAIL"] = "manager@example.com"
  env.vars["ADMIN_PASSWORD"] = "a-password"
  with Env = env, Fs, Disk, FileInfo, FileControl = FakeDisk.new() {
    with saved_state.Store = database.open(store_options) {
      people.add_first_manager()
      var tx = saved_state.fake_tx("", Moment.epoch(), by.rank()), before = State {}
      tx.members = copy database.members().value
      manager_id = account_of(edit tx, :first_manager)
      id = account_of(edit tx, person)
      if person is not :first_manager {
        before.buyers.put(id, "east")
        before.inviters.put(id, manager_id)
      }

      permission = members.allowed_by_app()
      match inviter {
        :stays => {}
        :is_disabled => members.disable(edit tx, manager_id, permission, database)
        :is_demoted =>
          members.set_role(edit tx, manager_id, Role.clerk.rank(), permission, database)
      }

      var after = copy before
      if nursery_id is some(place) { after.buyers.put(id, place) } else { after.buyers.remove(id) }
      if role is some(given) {
        members.set_role(edit tx, id, given.rank(), permission, database)
      }

      saved_state.run_rules(before, after, edit tx)
      if tx.broken_rule is some(rule) { "{rule.text()}" } else { "" }
    }
  }
}

fn account_of(edit tx: saved_state.Tx, person: Person) -> Text {
  match person {
    :first_manager => copy tx.members.list().items[0].id
    :invited_buyer =>
      password_reset.invite(edit tx, "di@example.com", members.allowed_by_app(), database).id
    :buyer => {
      password = members.hash_password("a-password", database)
      members.add_account(edit tx, "di@example.com", password, database).to_member().id
    }
  }
}

test "staff are never listed as buyers" {
  rule = "staff are never listed as buyers"
  expect broken_by_placing(:manager, :first_manager, none, "east") == rule
  expect broken_by_placing(:manager, each(Person.buyer, :invited_buyer), :clerk, "east") == rule
  expect broken_by_placing(:manager, :buyer, :manager, none) == rule
  expect broken_by_placing(:manager, :invited_buyer, :manager, none) == ""
}

test "only a manager gives anyone a role or a nursery" {
  rule = "only a manager gives anyone a role or a nursery"
  expect broken_by_placing(:clerk, :invited_buyer, :clerk, none) == rule
  expect broken_by_placing(:clerk, :buyer, none, "west") == rule
  expect broken_by_placing(:manager, :buyer, none, "west") == ""
  expect broken_by_placing(:clerk, :invited_buyer, :buyer, "east") == rule
  expect broken_by_placing(:clerk, :invited_buyer, none, "west") == rule
  expect broken_by_placing(:manager, :invited_buyer, :buyer, "west") == ""
}

test "nobody who has accepted changes sides" {
  rule = "nobody who has accepted changes sides"
  expect broken_by_placing(each(Role.clerk, :manager), :buyer, none, none) == rule
  expect broken_by_placing(:manager, :first_manager, :buyer, each(some(Text("east")), none)) == rule
  expect broken_by_placing(:clerk, :invited_buyer, none, none) == ""
}

test "no invitation outlives its sender's job" {
  fate = each(Fate.is_disabled, :is_demoted)
  expect broken_by_placing(:manager, :invited_buyer, none, "east", inviter: fate)
    == "no invitation outlives its sender's job"
  expect broken_by_placing(:manager, :invited_buyer, none, "east") == ""
  expect broken_by_placing(:manager, :buyer, none, "east", inviter: fate) == ""
}
