// The tables that the server saves. Rows are held in memory, and each change is synced to a log on
// disk before the reply is sent.
import unicode
import server/members
import server/private_rows { Private }
import server/saved_state
import server/store
import ../share/counting { CountingDays, Day, date_of, day_of }
import ../share/guarantee { Guarantee }
import ./access { StaffPass }
import ./comparison { Report }
import ./delivery { Delivery, DeliveryId, DeliveryKey, Event, Step }
import ./names { reading_key }
import ./reminders { Schedule }
import ./roles
import ./roles { Role }
import ./rules

part state/indexes, state/lookups, state/saving

// A form shows the message that follows each `where`.
pub type Name = Text
  where not it.is_blank() and it.char_count() <= 100, "Enter a name of up to 100 characters."

pub type BatchCode = Text
  where not it.is_blank() and it.char_count() <= 30, "Enter a code of up to 30 characters."

// Seed of one variety that was sprouted together. With no counting days, it can be counted any
// time.
pub data Batch {
  code: BatchCode,
  variety: Name,
  guarantee: Guarantee,
  counting_days: CountingDays? = none,
}

pub type Region = Text where it.char_count() <= 100, "Enter a region of up to 100 characters."

pub data Nursery { name: Name, region: Region }

pub type Deliveries = store.Table<DeliveryKey, Private<Delivery>, store.InMemory, DeliveryIndexes>
pub type Evidence = store.Table<DeliveryKey, Private<List<Report>>>
pub type History = store.Table<(Text, Text, Int), Private<Event>, store.InMemory, HistoryIndexes>
pub type Schedules = store.Table<DeliveryKey, Schedule, store.InMemory, ScheduleIndexes>

pub const garden = "garden"

// A private row's owner is the id of its nursery, or else `garden`. The rules and the indexes look
// inside these rows for themselves. A query or a mutation has to ask access.stet, as main.stet
// claims.
pub type State {
  // By user id. Show these to others, and not email addresses.
  pub names: store.Table<Text, Name> = store.Table(),
  pub buyers: store.Table<Text, Text> = store.Table(),  // Each buyer's nursery, by user id.

  // The manager who last invited each person, by user id. Older invitations have none.
  pub inviters: store.Table<Text, Text> = store.Table(),
  pub batches: store.Table<Text, Batch, store.InMemory, BatchIndexes> = store.Table(),
  pub nurseries: store.Table<Text, Private<Nursery>, store.InMemory, NurseryIndexes> =
    store.Table(),

  // A field that isn't `pub` has keys that say which nurseries got a batch.
  deliveries: Deliveries = store.Table(),

  // The batch's reports, as they were when each claim was confirmed. These are the garden's.
  evidence: Evidence = store.Table(),

  // By batch, nursery and number. Each delivery's events are numbered from 0.
  history: History = store.Table(),

  // For each delivery that has counting days.
  reminders: Schedules = store.Table(),
}

pub State is store.Tables

pub const database = saved_state.Database<State>.new()

// Users sign in with an email address that they've shown is theirs. Their session is in a cookie.
pub const store_options: saved_state.Options = saved_state.Options {
  members: members.Options {
    token_transport: :cookie,
    names: :confirmed_emails,
    top_role: Role.manager.rank(),  // so that a manager who leaves can be removed by another
  },
}

pub State is saved_state.Stored {
  keeps_members = true
  keeps_jobs = true
  staff_role = Role.clerk.rank()

  // This runs after every change, whichever mutation or job made it. If a rule is broken, nothing
  // is saved. A rule that has a `proved require` is also proved of every mutation.
  fn rules(before: State, after: State, edit tx: saved_state.Tx) {
    State {
      names,
      buyers,
      inviters,
      batches,
      nurseries,
      deliveries: _,
      evidence: _,
      history: _,
      reminders: _,
    } = after

    (is_staff, is_manager) = (roles.is_staff(tx.role), roles.is_manager(tx.role))
    own_nursery = if is_staff { none } else { before.buyers.get(tx.user_id) }

    only_own_name = names.all_changes(before.names, (user_id, _, _) => user_id == tx.user_id)
    tx.guard_rule("only staff can set someone else's name", only_own_name or is_staff)

    same_records = buyers.all_changes(before.buyers, (_, _, _) => false)
      and inviters.all_changes(before.inviters, (_, _, _) => false)
      and batches.all_changes(before.batches, (_, _, _) => false)
      and nurseries.all_changes(before.nurseries, (_, _, _) => false)
      and rules.what_was_sent_is_unchanged(before, after)
    staff_keep_records =
      tx.keeps_rule("only staff keep the garden's records", is_staff or same_records)
    proved require staff_keep_records

    // A proof knows too little about the library's accounts, so these four are only checked.
    tx.guard_rule(
      "staff are never listed as buyers",
      rules.staff_are_not_buyers(before, after, tx.members),
    )
    tx.guard_rule(
      "only a manager gives anyone a role or a nursery",
      is_manager or rules.nobody_is_appointed_or_moved(before, after, tx.members),
    )
    tx.guard_rule(
      "nobody who has accepted changes sides",
      rules.sides_are_kept(before, after, tx.members),
    )

    // This walks a whole table, so it's kept to the changes of those who can dismiss a manager.
    tx.guard_rule(
      "no invitation outlives its sender's job",
      not is_manager or rules.inviters_are_managers(after, tx.members),
    )

    rows_have_owners = tx.keeps_rule(
      "a private row belongs to its own nursery",
      rules.rows_belong_to_their_nursery(before, after),
    )
    proved require rows_have_owners

    guarantee_is_kept = tx.keeps_rule(
      "a guarantee doesn't change while its batch has deliveries",
      rules.guarantee_is_kept(before, after),
    )
    proved require guarantee_is_kept

    counting_days_are_kept = tx.keeps_rule(
      "counting days don't change while their batch has deliveries",
      rules.counting_days_are_kept(before, after),
    )
    proved require counting_days_are_kept

    dates_are_recent = tx.keeps_rule(
      "no delivery is recorded or corrected to a day before 2000",
      rules.nothing_is_sent_before_2000(before, after),
    )
    proved require dates_are_recent

    only_buyers_count = tx.keeps_rule(
      "only a nursery's own buyers report its count",
      rules.only_buyers_count(before, after, own_nursery),
    )
    proved require only_buyers_count

    counts_are_in_time = tx.keeps_rule(
      "a count only changes on its delivery's counting days",
      rules.counts_are_in_time(before, after, day_of(tx.now)),
    )
    proved require counts_are_in_time

    time_is_left = tx.keeps_rule(
      "recording or correcting a delivery leaves 14 days in which to count",
      rules.time_to_count_is_left(before, after, day_of(tx.now)),
    )
    proved require time_is_left

    windows_follow_batch = tx.keeps_rule(
      "a delivery's counting days follow from its batch's and its own dates",
      rules.windows_follow_the_batch(before, after, day_of(tx.now)),
    )
    proved require windows_follow_batch

    managers_give_time = tx.keeps_rule(
      "only a manager gives more time, up to 60 days ahead and before a verdict",
      rules.only_managers_give_time(before, after, is_manager, day_of(tx.now)),
    )
    proved require managers_give_time

    counted_is_fixed = tx.keeps_rule(
      "a counted delivery isn't corrected or removed",
      rules.counted_seeds_are_fixed(before, after),
    )
    proved require counted_is_fixed

    claims_are_buyers = tx.keeps_rule(
      "only a nursery's own buyers claim, and a claim fixes its count",
      rules.only_buyers_claim(before, after, own_nursery, is_manager),
    )
    proved require claims_are_buyers

    granted_once =
      tx.keeps_rule("replacements are granted once", rules.verdicts_are_final(before, after))
    proved require granted_once

    batch_is_fixed = tx.keeps_rule(
      "a batch keeps the code and variety that a verdict was reached under",
      rules.decided_batches_are_fixed(before, after),
    )
    proved require batch_is_fixed

    evidence_is_saved = tx.keeps_rule(
      "a verdict is saved with the reports that it was reached on",
      rules.verdicts_have_their_evidence(before, after),
    )
    proved require evidence_is_saved

    verdicts_are_fair = tx.keeps_rule(
      "only a manager confirms a claim, and only as the other nurseries' counts call for",
      rules.verdicts_follow_the_comparison(before, after, is_manager),
    )
    proved require verdicts_are_fair

    sent_once = tx.keeps_rule(
      "staff send the replacements that were granted, once",
      rules.replacements_are_sent_once(before, after, is_staff),
    )
    proved require sent_once

    managers_send_advances = tx.keeps_rule(
      "only a manager sends an advance, once, and it's half of an open claim's shortfall",
      rules.only_managers_send_advances(before, after, is_manager),
    )
    proved require managers_send_advances

    history_is_complete = tx.keeps_rule(
      "every change to a delivery stays in its history",
      rules.history_is_complete(before, after),
    )
    proved require history_is_complete

    history_is_true = tx.keeps_rule(
      "a history entry says who did what, and when",
      rules.history_is_true(before, after, tx.user_id, is_manager, tx.now),
    )
    proved require history_is_true

    revisions_are_new = tx.keeps_rule(
      "each change to a delivery gives it a new revision",
      rules.revisions_are_new(before, after),
    )
    proved require revisions_are_new

    reminders_follow = tx.keeps_rule(
      "reminders go by their own delivery's days, while it has no count",
      rules.reminders_follow_their_delivery(before, after),
    )
    proved require reminders_follow

    // No mutation tests this one for itself, so it has a message.
    tx.guard_rule(
      "a buyer can't fill the server with history",
      is_staff or rules.is_within_change_limit(before, after, tx.user_id),
      message: "You've changed this delivery 100 times, so someone else at your nursery has to take it from here.",
    )
  }
}
