// What the server saves, and the rules that it follows. Rows are held in memory, and each change is
// synced to a log on disk before the reply is sent.
import unicode
import server/members
import server/private_rows { Private }
import server/saved_state
import server/store
import ../share/counting { CountingDays, Day, date_of, day_of }
import ../share/guarantee { Guarantee }
import ./access { StaffPass }
import ./comparison { Report }
import ./delivery { Delivery, DeliveryId, DeliveryKey, Event, Step }
import ./names { reading_key }
import ./reminders { Schedule }
import ./roles
import ./roles { Role }
import ./rules

// A form shows the message that follows each `where`.
pub type Name = Text
  where not it.is_blank() and it.char_count() <= 100, "Enter a name of up to 100 characters."

pub type BatchCode = Text
  where not it.is_blank() and it.char_count() <= 30, "Enter a code of up to 30 characters."

// Seed of one variety that was sprouted together. With no counting days, it can be counted any
// time.
pub data Batch {
  code: BatchCode,
  variety: Name,
  guarantee: Guarantee,
  counting_days: CountingDays? = none,
}

// `reading` isn't unique, here or for nurseries, since a server wouldn't start on rows that an
// earlier release let in.
pub data BatchIndexes { code: store.Index<Text>, reading: store.Index<Text> }

pub BatchIndexes is store.Indexes<Text, Batch> {
  fn add_keys(edit self, _id: Text, batch: Batch) {
    @code.add_unique(unicode.name_key(batch.code))
    @reading.add(reading_key(batch.code))
  }
}

pub type Region = Text where it.char_count() <= 100, "Enter a region of up to 100 characters."

pub data Nursery { name: Name, region: Region }

// An index's keys aren't private, so these fields are. Other modules ask a method of State.
pub type NurseryIndexes { name: store.Index<Text>, reading: store.Index<Text> }

pub NurseryIndexes is store.Indexes<Text, Private<Nursery>> {
  fn add_keys(edit self, _id: Text, stored: Private<Nursery>) {
    nursery = copy stored.read_for_index(@name)
    @name.add_unique(unicode.name_key(nursery.name))
    @reading.add(reading_key(nursery.name))
  }
}

// `nursery` only repeats a part of the key. The rest tell of what's in a row, so they're private.
pub type DeliveryIndexes {
  pub nursery: store.Index<Text>,
  counted_batch: store.Index<Text>,
  uncounted: store.Index<(Int, Int)>,  // by its last day, and then when it was sent
  claimed: store.Index<Moment>,
  unsettled: store.Index<Moment>,          // It has been claimed for, and isn't replaced yet.
  unclaimed_advance: store.Index<Moment>,  // Its claim was withdrawn or sent back.
}

pub DeliveryIndexes is store.Indexes<DeliveryKey, Private<Delivery>> {
  fn add_keys(edit self, key: DeliveryKey, stored: Private<Delivery>) {
    @nursery.add(stored.owner)
    saved = copy stored.read_for_index(@nursery)
    Delivery { sent_on, window, seedlings, claimed_at, .. } = saved
    if seedlings is none {
      @uncounted.add((window?.last_day else Int.max_value(), sent_on.day_number()))
    } else {
      @counted_batch.add(key.0)
    }

    if claimed_at is none and saved.advance is some(advance) {
      @unclaimed_advance.add(advance.sent_at)
    }

    at = claimed_at else return
    @claimed.add(at)
    if not saved.is_replaced() { @unsettled.add(at) }
  }
}

// These have the first entry of each history, so they find a delivery even once it's removed.
pub data HistoryIndexes { batch: store.Index<Text>, nursery: store.Index<Text> }

pub HistoryIndexes is store.Indexes<(Text, Text, Int), Private<Event>> {
  fn add_keys(edit self, key: (Text, Text, Int), _stored: Private<Event>) {
    if key.2 != 0 { return }
    @batch.add(key.0)
    @nursery.add(key.1)
  }
}

pub data ScheduleIndexes { due: store.Due }

pub ScheduleIndexes is store.Indexes<DeliveryKey, Schedule> {
  fn add_keys(edit self, _key: DeliveryKey, schedule: Schedule) {
    @due.add(schedule.due_on().map(day => date_of(day).start_of_day()))
  }
}

pub type Deliveries = store.Table<DeliveryKey, Private<Delivery>, store.InMemory, DeliveryIndexes>
pub type Evidence = store.Table<DeliveryKey, Private<List<Report>>>
pub type History = store.Table<(Text, Text, Int), Private<Event>, store.InMemory, HistoryIndexes>
pub type Schedules = store.Table<DeliveryKey, Schedule, store.InMemory, ScheduleIndexes>

pub const garden = "garden"

// A private row's owner is the id of its nursery, or else `garden`. Only access.stet can look
// inside one.
pub type State {
  // By user id. Show these to others, and not email addresses.
  pub names: store.Table<Text, Name> = store.Table(),
  pub buyers: store.Table<Text, Text> = store.Table(),  // Each buyer's nursery, by user id.

  // The manager who last invited each person, by user id. Older invitations have none.
  pub inviters: store.Table<Text, Text> = store.Table(),
  pub batches: store.Table<Text, Batch, store.InMemory, BatchIndexes> = store.Table(),
  pub nurseries: store.Table<Text, Private<Nursery>, store.InMemory, NurseryIndexes> =
    store.Table(),

  // The keys of these four say which nurseries got a batch, so the fields are private.
  deliveries: Deliveries = store.Table(),

  // The batch's reports, as they were when each claim was confirmed. These are the garden's.
  evidence: Evidence = store.Table(),

  // By batch, nursery and number. Each delivery's events are numbered from 0.
  history: History = store.Table(),

  // For each delivery that has counting days.
  reminders: Schedules = store.Table(),
}

pub State is store.Tables

pub const database = saved_state.Database<State>.new()

// Users sign in with an email address that they've shown is theirs. Their session is in a cookie.
pub const store_options: saved_state.Options = saved_state.Options {
  members: members.Options {
    token_transport: :cookie,
    names: :confirmed_emails,
    top_role: Role.manager.rank(),  // so that a manager who leaves can be removed by another
  },
}

pub State is saved_state.Stored {
  keeps_members = true
  keeps_jobs = true
  staff_role = Role.clerk.rank()

  // This runs after every change, whichever mutation or job made it. If a rule is broken, nothing
  // is saved. A rule that has a `proved require` is also proved of every mutation.
  fn rules(before: State, after: State, edit tx: saved_state.Tx) {
    State {
      names,
      buyers,
      inviters,
      batches,
      nurseries,
      deliveries: _,
      evidence: _,
      history: _,
      reminders: _,
    } = after

    (is_staff, is_manager) = (roles.is_staff(tx.role), roles.is_manager(tx.role))
    own_nursery = if is_staff { none } else { before.buyers.get(tx.user_id) }

    only_own_name = names.all_changes(before.names, (user_id, _, _) => user_id == tx.user_id)
    tx.guard_rule("only staff can set someone else's name", only_own_name or is_staff)

    same_records = buyers.all_changes(before.buyers, (_, _, _) => false)
      and inviters.all_changes(before.inviters, (_, _, _) => false)
      and batches.all_changes(before.batches, (_, _, _) => false)
      and nurseries.all_changes(before.nurseries, (_, _, _) => false)
      and rules.what_was_sent_is_unchanged(before, after)
    staff_keep_records =
      tx.keeps_rule("only staff keep the garden's records", is_staff or same_records)
    proved require staff_keep_records

    // A proof knows too little about the library's accounts, so these four are only checked.
    tx.guard_rule(
      "staff are never listed as buyers",
      rules.staff_are_not_buyers(before, after, tx.members),
    )
    tx.guard_rule(
      "only a manager gives anyone a role or a nursery",
      is_manager or rules.nobody_is_appointed_or_moved(before, after, tx.members),
    )
    tx.guard_rule(
      "nobody who has accepted changes sides",
      rules.sides_are_kept(before, after, tx.members),
    )

    // This walks a whole table, so it's kept to the changes of those who can dismiss a manager.
    tx.guard_rule(
      "no invitation outlives its sender's job",
      not is_manager or rules.inviters_are_managers(after, tx.members),
    )

    rows_have_owners = tx.keeps_rule(
      "a private row belongs to its own nursery",
      rules.rows_belong_to_their_nursery(before, after),
    )
    proved require rows_have_owners

    guarantee_is_kept = tx.keeps_rule(
      "a guarantee doesn't change while its batch has deliveries",
      rules.guarantee_is_kept(before, after),
    )
    proved require guarantee_is_kept

    counting_days_are_kept = tx.keeps_rule(
      "counting days don't change while their batch has deliveries",
      rules.counting_days_are_kept(before, after),
    )
    proved require counting_days_are_kept

    dates_are_recent = tx.keeps_rule(
      "no delivery is recorded or corrected to a day before 2000",
      rules.nothing_is_sent_before_2000(before, after),
    )
    proved require dates_are_recent

    only_buyers_count = tx.keeps_rule(
      "only a nursery's own buyers report its count",
      rules.only_buyers_count(before, after, own_nursery),
    )
    proved require only_buyers_count

    counts_are_in_time = tx.keeps_rule(
      "a count only changes on its delivery's counting days",
      rules.counts_are_in_time(before, after, day_of(tx.now)),
    )
    proved require counts_are_in_time

    time_is_left = tx.keeps_rule(
      "recording or correcting a delivery leaves 14 days in which to count",
      rules.time_to_count_is_left(before, after, day_of(tx.now)),
    )
    proved require time_is_left

    windows_follow_batch = tx.keeps_rule(
      "a delivery's counting days follow from its batch's and its own dates",
      rules.windows_follow_the_batch(before, after, day_of(tx.now)),
    )
    proved require windows_follow_batch

    managers_give_time = tx.keeps_rule(
      "only a manager gives more time, up to 60 days ahead and before a verdict",
      rules.only_managers_give_time(before, after, is_manager, day_of(tx.now)),
    )
    proved require managers_give_time

    counted_is_fixed = tx.keeps_rule(
      "a counted delivery isn't corrected or removed",
      rules.counted_seeds_are_fixed(before, after),
    )
    proved require counted_is_fixed

    claims_are_buyers = tx.keeps_rule(
      "only a nursery's own buyers claim, and a claim fixes its count",
      rules.only_buyers_claim(before, after, own_nursery, is_manager),
    )
    proved require claims_are_buyers

    granted_once =
      tx.keeps_rule("replacements are granted once", rules.verdicts_are_final(before, after))
    proved require granted_once

    batch_is_fixed = tx.keeps_rule(
      "a batch keeps the code and variety that a verdict was reached under",
      rules.decided_batches_are_fixed(before, after),
    )
    proved require batch_is_fixed

    evidence_is_saved = tx.keeps_rule(
      "a verdict is saved with the reports that it was reached on",
      rules.verdicts_have_their_evidence(before, after),
    )
    proved require evidence_is_saved

    verdicts_are_fair = tx.keeps_rule(
      "only a manager confirms a claim, and only as the other nurseries' counts call for",
      rules.verdicts_follow_the_comparison(before, after, is_manager),
    )
    proved require verdicts_are_fair

    sent_once = tx.keeps_rule(
      "staff send the replacements that were granted, once",
      rules.replacements_are_sent_once(before, after, is_staff),
    )
    proved require sent_once

    managers_send_advances = tx.keeps_rule(
      "only a manager sends an advance, once, and it's half of an open claim's shortfall",
      rules.only_managers_send_advances(before, after, is_manager),
    )
    proved require managers_send_advances

    history_is_complete = tx.keeps_rule(
      "every change to a delivery stays in its history",
      rules.history_is_complete(before, after),
    )
    proved require history_is_complete

    history_is_true = tx.keeps_rule(
      "a history entry says who did what, and when",
      rules.history_is_true(before, after, tx.user_id, is_manager, tx.now),
    )
    proved require history_is_true

    revisions_are_new = tx.keeps_rule(
      "each change to a delivery gives it a new revision",
      rules.revisions_are_new(before, after),
    )
    proved require revisions_are_new

    reminders_follow = tx.keeps_rule(
      "reminders go by their own delivery's days, while it has no count",
      rules.reminders_follow_their_delivery(before, after),
    )
    proved require reminders_follow

    // No mutation tests this one for itself, so it has a message.
    tx.guard_rule(
      "a buyer can't fill the server with history",
      is_staff or rules.is_within_change_limit(before, after, tx.user_id),
      message: "You've changed this delivery 100 times, so someone else at your nursery has to take it from here.",
    )
  }
}

// ## Nurseries

// Their ids, in the order of their names.
pub fn State.nurseries_by_name(self, _: StaffPass) -> List<Text> {
  @nurseries.all_by(it => it.name).keys()
}

// The ids of those whose names read the same as this one.
pub fn State.nurseries_named(self, _: StaffPass, name: Str) -> List<Text> {
  @nurseries.all_with_key(it => it.reading, reading_key(name)).keys()
}

// ## Deliveries
// A method that tells of other nurseries' deliveries takes a StaffPass, or else main.stet says who
// may call it, as it does for these five.

pub fn State.deliveries(self) -> read Deliveries { @deliveries }

pub fn State.evidence(self) -> read Evidence { @evidence }

pub fn State.history(self) -> read History { @history }

pub fn State.reminders(self) -> read Schedules { @reminders }

pub fn State.save_reminders(edit self, key: DeliveryKey, schedule: Schedule) {
  @reminders.put(key, schedule)
}

pub fn State.has_delivery(self, _: StaffPass, id: DeliveryId) -> Bool { @deliveries.has(id.key()) }

pub fn State.delivery_count(self, _: StaffPass, batch_id: Str) -> Int {
  @deliveries.count_under(batch_id)
}

pub fn State.has_verdict(self, _: StaffPass, batch_id: Str) -> Bool {
  @evidence.count_under(batch_id) > 0
}

pub fn State.deliveries_of_batch(self, _: StaffPass, batch_id: Str) -> List<DeliveryId> {
  @deliveries.all().under(batch_id).keys().map(key => DeliveryId(key))
}

pub fn State.deliveries_to(self, _: StaffPass, nursery_id: Str) -> List<DeliveryId> {
  @deliveries.all_with_key(it => it.nursery, nursery_id).keys().map(key => DeliveryId(key))
}

// This has the removed deliveries too.
pub fn State.ever_recorded_of_batch(self, _: StaffPass, batch_id: Str) -> List<DeliveryId> {
  @history.all_with_key(it => it.batch, batch_id).keys().map(key => DeliveryId((key.0, key.1)))
}

// The newest claim is first.
pub fn State.claimed_deliveries(self, _: StaffPass) -> List<DeliveryId> {
  @deliveries.all_by(it => it.claimed).reversed().keys().map(key => DeliveryId(key))
}

// The oldest claim is first.
pub fn State.unsettled_deliveries(self, _: StaffPass) -> List<DeliveryId> {
  @deliveries.all_by(it => it.unsettled).keys().map(key => DeliveryId(key))
}

// The oldest advance is first.
pub fn State.advances_with_no_claim(self, _: StaffPass) -> List<DeliveryId> {
  @deliveries.all_by(it => it.unclaimed_advance).keys().map(key => DeliveryId(key))
}

// Those that are uncounted and not missed. The soonest last day is first, and the undated are last.
pub fn State.counts_to_come(self, _: StaffPass, today: Day) -> List<DeliveryId> {
  @deliveries
    .all_by(it => it.uncounted)
    .from((today, Int.min_value()))
    .keys()
    .map(key => DeliveryId(key))
}

// main.stet says who may call this and `report_count`.
pub fn State.counted_deliveries(self, batch_id: Str) -> List<DeliveryKey> {
  @deliveries.all_with_key(it => it.counted_batch, batch_id).keys()
}

// How many nurseries have reported on a batch. This doesn't open their rows.
pub fn State.report_count(self, batch_id: Str) -> Int {
  @deliveries.count_by(it => it.counted_batch, batch_id)
}

pub fn State.save_delivery(
  edit self,
  tx: saved_state.Tx,
  id: DeliveryId,
  delivery: Delivery,
  step: Step,
) {
  @add_event(tx, id, step, delivery.guarantee)
  revision = @history.count_under(id.key())
  @deliveries.put(id.key(), Private(id.nursery, Delivery { ..delivery, revision }))
  if delivery.window is none { return }
  awaited = if delivery.seedlings is none { delivery.window } else { none }
  @reminders.put(id.key(), Schedule { ..(@reminders.get(id.key()) else Schedule {}), awaited })
}

pub fn State.remove_delivery(edit self, tx: saved_state.Tx, id: DeliveryId) {
  @deliveries.remove(id.key())
  @reminders.remove(id.key())
  @add_event(tx, id, :removed, none)
}

pub fn State.save_evidence(edit self, id: DeliveryId, reports: List<Report>) {
  @evidence.insert(id.key(), Private(garden, reports))
}

fn State.add_event(
  edit self,
  tx: saved_state.Tx,
  id: DeliveryId,
  step: Step,
  guarantee: Guarantee?,
) {
  event = Event { at: tx.now, user_id: tx.user_id, step, name: @names.get(tx.user_id), guarantee }
  @history.insert(
    (id.batch, id.nursery, @history.count_under(id.key())),
    Private(id.nursery, event),
  )
}
