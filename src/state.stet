// The tables that the server saves. Rows are held in memory, and each change is synced to a log on
// disk before the reply is sent.
import unicode
import server/members
import server/private_rows { Private }
import server/saved_state
import server/store
import ../share/counting { CountingDays, Day, date_of }
import ../share/guarantee { Guarantee }
import ../share/spelling { reading_key }
import ./access { StaffPass }
import ./comparison { Report }
import ./delivery { Delivery, DeliveryId, DeliveryKey, Event, Step }
import ./facts
import ./reminders { Schedule }
import ./roles
import ./roles { Role }
import ./rules

part state/indexes, state/lookups, state/saving

// A form shows the message that follows each `where`.
pub type Name = Text
  where not it.is_blank() and it.char_count() <= 100, "Enter a name of up to 100 characters."

pub type BatchCode = Text
  where not it.is_blank() and it.char_count() <= 30, "Enter a code of up to 30 characters."

// Seed of one variety that was sprouted together. With no counting days, it can be counted any
// time.
pub data Batch {
  code: BatchCode,
  variety: Name,
  guarantee: Guarantee,
  counting_days: CountingDays? = none,
}

pub type Region = Text where it.char_count() <= 100, "Enter a region of up to 100 characters."

pub data Nursery { name: Name, region: Region }

pub type Deliveries = store.Table<DeliveryKey, Private<Delivery>, store.InMemory, DeliveryIndexes>
pub type Evidence = store.Table<DeliveryKey, Private<List<Report>>>
pub type History = store.Table<(Text, Text, Int), Private<Event>, store.InMemory, HistoryIndexes>
pub type Schedules = store.Table<DeliveryKey, Schedule, store.InMemory, ScheduleIndexes>

pub const garden = "garden"

// A private row's owner is the id of its nursery, or else `garden`. The rules and the indexes look
// inside these rows for themselves. A query or a mutation has to ask access.stet, as main.stet
// claims.
pub type State {
  // By user id. Show these to others, and not email addresses.
  pub names: store.Table<Text, Name> = store.Table(),
  pub buyers: store.Table<Text, Text> = store.Table(),  // Each buyer's nursery, by user id.

  // The manager who last invited each person, by user id. Older invitations have none.
  pub inviters: store.Table<Text, Text> = store.Table(),
  pub batches: store.Table<Text, Batch, store.InMemory, BatchIndexes> = store.Table(),
  pub nurseries: store.Table<Text, Private<Nursery>, store.InMemory, NurseryIndexes> =
    store.Table(),

  // A field that isn't `pub` has keys that say which nurseries got a batch.
  deliveries: Deliveries = store.Table(),

  // The batch's reports, as they were when each claim was confirmed. These are the garden's.
  evidence: Evidence = store.Table(),

  // By batch, nursery and number. Each delivery's events are numbered from 0.
  history: History = store.Table(),

  // For each delivery that has counting days.
  reminders: Schedules = store.Table(),
}

pub State is store.Tables

pub const database = saved_state.Database<State>.new()

// Users sign in with an email address that they've shown is theirs. Their session is in a cookie.
pub const store_options: saved_state.Options = saved_state.Options {
  members: members.Options {
    token_transport: :cookie,
    names: :confirmed_emails,
    top_role: Role.manager.rank(),  // so that a manager who leaves can be removed by another
  },
}

pub State is saved_state.Stored {
  keeps_members = true
  keeps_jobs = true
  staff_role = Role.clerk.rank()

  // This runs after every change, whichever mutation or job made it. If a rule is broken, nothing
  // is saved.
  fn rules(before: State, after: State, edit tx: saved_state.Tx) {
    // A new table won't compile until it's listed here, as a prompt to give it rules.
    State {
      names: _,
      buyers: _,
      inviters: _,
      batches: _,
      nurseries: _,
      deliveries: _,
      evidence: _,
      history: _,
      reminders: _,
    } = after

    // This rule is stated here because a function needs a `proved require` of its own to pass on
    // those of the functions that it calls.
    holds = rules.private_rows_belong_to_their_nursery(before, after)
    kept = tx.keeps_rule("a private row belongs to its own nursery", holds)
    proved require kept

    // The garden's records
    rules.only_staff_keep_the_gardens_records(before, after, edit tx)
    rules.a_guarantee_doesnt_change(before, after, edit tx)
    rules.no_delivery_is_recorded_before_2000(before, after, edit tx)
    rules.a_counted_delivery_isnt_corrected_or_removed(before, after, edit tx)

    // People
    rules.only_staff_can_set_someone_elses_name(before, after, edit tx)
    rules.staff_are_never_listed_as_buyers(before, after, edit tx)
    rules.only_a_manager_gives_a_role_or_a_nursery(before, after, edit tx)
    rules.nobody_who_has_accepted_changes_sides(before, after, edit tx)
    rules.no_invitation_outlives_its_senders_job(after, edit tx)

    // Counting days
    rules.counting_days_dont_change(before, after, edit tx)
    rules.a_count_only_changes_on_counting_days(before, after, edit tx)
    rules.recording_or_correcting_leaves_14_days(before, after, edit tx)
    rules.counting_days_follow_from_the_batch(before, after, edit tx)
    rules.only_a_manager_gives_more_time(before, after, edit tx)
    rules.reminders_go_by_their_own_delivery(before, after, edit tx)

    // Claims
    rules.only_its_own_buyers_report_a_count(before, after, edit tx)
    rules.only_its_own_buyers_claim(before, after, edit tx)
    rules.replacements_are_granted_once(before, after, edit tx)
    rules.a_batch_keeps_its_code_and_variety(before, after, edit tx)
    rules.a_verdict_is_saved_with_its_reports(before, after, edit tx)
    rules.only_a_manager_confirms_a_claim(before, after, edit tx)
    rules.staff_send_the_replacements_once(before, after, edit tx)
    rules.only_a_manager_sends_an_advance(before, after, edit tx)

    // History
    rules.every_change_stays_in_the_history(before, after, edit tx)
    rules.a_history_entry_says_who_did_what(before, after, edit tx)
    rules.each_change_gives_a_new_revision(before, after, edit tx)
    rules.a_buyer_cant_fill_the_server(before, after, edit tx)
  }
}
