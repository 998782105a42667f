// What `State.rules` asks of each change.
import server/members { Members }
import server/private_rows { Private }
import ../share/counting { Day, Window }
import ../share/guarantee { seeds_owed }
import ./comparison { Report }
import ./delivery { Delivery, DeliveryId, Event, Step }
import ./facts
import ./roles
import ./state { State, garden }

// Only `State.rules` and `access.reports` may reach this, as main.stet claims.
fn opened<T: Copy>(stored: Private<T>?) -> T? {
  row = try stored
  row.read(private_rows.read_as(row.owner))
}

// If `opened` missed a row, every rule below would let a change to it through.
pub proof fn every_row_is_opened(owner: Text, saved: Delivery) {
  claim opened(Private(owner, saved)) == some(saved)
  claim opened<Delivery>(none) is none
}

// Every count that has been reported on a batch.
pub fn reports_on(db: State, batch_id: Str) -> List<Report> {
  db.counted_deliveries(batch_id).map(key => {
    saved = opened(db.deliveries().get(key)) else panic("an index only has saved rows")
    seedlings = saved.seedlings else panic("this index only has counted rows")
    Report { nursery_id: key.1, seeds: saved.seeds, seedlings }
  })
}

// The confirm and the rule that checks it both rest on `reports_on`.
pub proof fn all_reports_are_gathered(db: State, batch_id: Text) {
  claim if reports_on(db, batch_id) returns reports {
    facts.are_all_reports(db, batch_id, reports) and reports.size == db.report_count(batch_id)
  }

  if db.counted_deliveries(batch_id) returns keys {
    prove every key in keys {
      key.0 == batch_id and facts.report(db, batch_id, key.1) is not none
    }

    prove every nursery_id: Text {
      if facts.report(db, batch_id, nursery_id) is not none { keys.has((batch_id, nursery_id)) }
    }

    prove keys.all_distinct(key => key.1)
  }
}

// Whether `rule` is true of each delivery that changed, as it was and as it is now. It's none
// before it's recorded, and after it's removed.
fn each_change(
  before: State,
  after: State,
  rule: fn(DeliveryId, Delivery?, Delivery?) -> Bool,
) -> Bool {
  after.deliveries().all_changes(
    before.deliveries(),
    (key, was, now) => rule(DeliveryId(key), opened(was), opened(now)),
  )
}

// That could happen by listing someone who is staff, or by promoting someone who is or was listed.
// An invitation that hasn't been accepted can still be sent again with another role.
pub fn staff_are_not_buyers(before: State, after: State, accounts: Members) -> Bool {
  after.buyers.all_changes(before.buyers, (id, _, nursery_id) => {
    nursery_id is none or (accounts.get(id) is some(member) and not roles.is_staff(member.role))
  })
    and accounts.new_roles().all(it => {
      has_bought = before.buyers.has(it.id) and not is_invited(accounts, it.id)
      not roles.is_staff(it.role) or not (has_bought or after.buyers.has(it.id))
    })
}

// A clerk may only take a buyer off the list, by withdrawing their invitation.
pub fn nobody_is_appointed_or_moved(before: State, after: State, accounts: Members) -> Bool {
  accounts.new_roles().is_empty()
    and after.buyers.all_changes(before.buyers, (_, _, nursery_id) => nursery_id is none)
}

// Otherwise a buyer could be taken off the list in one change, and promoted in the next.
pub fn sides_are_kept(before: State, after: State, accounts: Members) -> Bool {
  after.buyers.all_changes(before.buyers, (id, was, now) => {
    (was is none) == (now is none) or accounts.get(id)?.invited != false
  }) and accounts.new_roles().all(it => roles.is_staff(it.role) or after.buyers.has(it.id))
}

// Whoever sent an invitation that's still open is a manager who can sign in.
pub fn inviters_are_managers(db: State, accounts: Members) -> Bool {
  db.inviters.all().to_list().all(((id, sender_id)) => {
    not is_invited(accounts, id)
      or (accounts.get(sender_id) is some(it) and roles.is_manager(it.role) and not it.disabled)
  })
}

fn is_invited(accounts: Members, id: Str) -> Bool { accounts.get(id)?.invited == true }

pub fn rows_belong_to_their_nursery(before: State, after: State) -> Bool {
  after.nurseries.all_changes(before.nurseries, (id, _, row) => row?.owner == id)
    and after.deliveries()
      .all_changes(before.deliveries(), (key, _, row) => row is none or row?.owner == key.1)
    and after.evidence().all_changes(before.evidence(), (_, _, row) => row?.owner == garden)
    and after.history()
      .all_changes(before.history(), (key, _, row) => row is none or row?.owner == key.1)
}

fn is_same_sending(was: Delivery?, now: Delivery?) -> Bool {
  was?.seeds == now?.seeds and was?.sent_on == now?.sent_on
}

pub fn what_was_sent_is_unchanged(before: State, after: State) -> Bool {
  each_change(before, after, (_, was, now) => is_same_sending(was, now))
}

// One that was saved with such a date can still be counted, claimed for or removed.
pub fn nothing_is_sent_before_2000(before: State, after: State) -> Bool {
  each_change(before, after, (_, was, now) => {
    saved = now else return true
    saved.sent_on.year >= 2000 or is_same_sending(was, now)
  })
}

pub fn only_buyers_count(before: State, after: State, own_nursery: Text?) -> Bool {
  each_change(before, after, (id, was, now) => {
    was?.seedlings == now?.seedlings or own_nursery == id.nursery
  })
}

// This and the next three work the days out for themselves, so that they'd catch a slip in
// share/counting.stet.
pub fn counts_are_in_time(before: State, after: State, today: Day) -> Bool {
  each_change(before, after, (_, was, now) => {
    window = was?.window else return true
    was?.seedlings == now?.seedlings or window.first_day <= today <= window.last_day
  })
}

pub fn time_to_count_is_left(before: State, after: State, today: Day) -> Bool {
  each_change(before, after, (_, was, now) => {
    window = now?.window else return true
    start = max(window.first_day, today)
    is_same_sending(was, now) or window.last_day >= start + 14
  })
}

// Nothing here is another nursery's, so the days can't tell of one.
pub fn windows_follow_the_batch(before: State, after: State, today: Day) -> Bool {
  each_change(before, after, (id, was, now) => {
    saved = now else return true
    if is_same_sending(was, now) {
      is_extended = saved.window?.first_day == was?.window?.first_day
        and saved.window?.last_day == saved.extended_to
      return saved.window == was?.window or is_extended
    }

    days = after.batches.get(id.batch)?.counting_days else return saved.window is none
    window = saved.window else return false
    sent = saved.sent_on.day_number()
    usual = max(sent + days.last, today + 14)
    window.first_day == sent + days.first
      and window.last_day == max(usual, saved.extended_to else usual)
  })
}

pub fn only_managers_give_time(before: State, after: State, is_manager: Bool, today: Day) -> Bool {
  each_change(before, after, (_, was, now) => {
    is_moved = is_same_sending(was, now) and now?.window != was?.window
    if now is none or (now?.extended_to == was?.extended_to and not is_moved) { return true }
    last_day = now?.extended_to else return false
    window = was?.window else return false
    is_manager
      and was?.verdict is none
      and last_day > window.last_day
      and today <= last_day <= today + 60
  })
}

pub fn reminders_follow_their_delivery(before: State, after: State) -> Bool {
  each_change(before, after, (id, _, now) => {
    now?.window is none or after.reminders().get(id.key())?.awaited == awaited_days(now)
  })
    and each_change(
      before,
      after,
      (id, _, now) => now is not none or not after.reminders().has(id.key()),
    )
    and after.reminders().all_changes(before.reminders(), (key, was, now) => {
      now?.awaited is none
        or now?.awaited == was?.awaited
        or now?.awaited == awaited_days(opened(after.deliveries().get(key)))
    })
}

fn awaited_days(saved: Delivery?) -> Window? {
  if saved?.seedlings is none { saved?.window } else { none }
}

pub fn counted_seeds_are_fixed(before: State, after: State) -> Bool {
  each_change(before, after, (_, was, now) => was?.seedlings is none or is_same_sending(was, now))
}

pub fn only_buyers_claim(
  before: State,
  after: State,
  own_nursery: Text?,
  is_manager: Bool,
) -> Bool {
  each_change(before, after, (id, was, now) => {
    is_sent_back = is_manager and now?.claimed_at is none
    (was?.claimed_at == now?.claimed_at or is_sent_back or own_nursery == id.nursery)
      and (was?.claimed_at is none or was?.seedlings == now?.seedlings)
  })
}

pub fn verdicts_are_final(before: State, after: State) -> Bool {
  each_change(before, after, (_, was, now) => was?.verdict is none or was?.verdict == now?.verdict)
    and after.evidence().all_old_rows(before.evidence(), _ => false)
}

// Every verdict has a row of evidence.
pub fn decided_batches_are_fixed(before: State, after: State) -> Bool {
  after.batches.all_changes(before.batches, (id, was, now) => {
    was is none
      or (was?.code == now?.code and was?.variety == now?.variety)
      or after.evidence().count_under(id) == 0
  })
}

fn is_confirmed(was: Delivery?, now: Delivery?) -> Bool {
  was?.verdict is none and now?.verdict is not none
}

// A verdict and its evidence are only saved together, and the evidence is the batch's reports.
pub fn verdicts_have_their_evidence(before: State, after: State) -> Bool {
  each_change(before, after, (id, was, now) => {
    not is_confirmed(was, now)
      or (after.evidence().has(id.key()) and not before.evidence().has(id.key()))
  })
    and after.evidence().all_changes(before.evidence(), (key, _, row) => {
      is_confirmed(opened(before.deliveries().get(key)), opened(after.deliveries().get(key)))
        and opened(row) == some(reports_on(before, key.0))
    })
}

// By the rule above, this looks at every new verdict, beside the batch's reports.
pub fn verdicts_follow_the_comparison(before: State, after: State, is_manager: Bool) -> Bool {
  after.evidence().all_changes(before.evidence(), (key, _, row) => {
    reports = opened(row) else return false
    claimed = opened(before.deliveries().get(key)) else return false
    verdict = opened(after.deliveries().get(key))?.verdict else return false
    others = comparison.compare(key.1, claimed.guarantee, reports)
    is_manager
      and claimed.claimed_at is not none
      and others.award == some(verdict.award)
      and verdict.seeds == seeds_owed(claimed.shortfall(), verdict.award)
  })
}

pub fn replacements_are_sent_once(before: State, after: State, is_staff: Bool) -> Bool {
  each_change(before, after, (_, was, now) => {
    was?.replaced_at == now?.replaced_at
      or (is_staff
        and was?.replaced_at is none
        and was?.verdict is some(verdict)
        and verdict.seeds > (was?.advance?.seeds else 0))
  })
}

// An advance is never changed or dropped either, as it would be if its delivery were removed.
pub fn only_managers_send_advances(before: State, after: State, is_manager: Bool) -> Bool {
  each_change(before, after, (_, was, now) => {
    if was?.advance == now?.advance { return true }
    claimed = was else return false
    advance = now?.advance else return false
    is_manager
      and claimed.advance is none
      and claimed.claimed_at is not none
      and claimed.verdict is none
      and claimed.shortfall() <= 2 * advance.seeds <= claimed.shortfall() + 1
  })
}

pub fn guarantee_is_kept(before: State, after: State) -> Bool {
  each_change(before, after, (id, was, now) => {
    now is none
      or now?.guarantee == (was?.guarantee else after.batches.get(id.batch)?.guarantee else 0)
  })
    and after.batches.all_changes(before.batches, (id, was, now) => {
      was is none or was?.guarantee == now?.guarantee or before.deliveries().count_under(id) == 0
    })
}

pub fn counting_days_are_kept(before: State, after: State) -> Bool {
  after.batches.all_changes(before.batches, (id, was, now) => {
    was is none
      or was?.counting_days == now?.counting_days
      or before.deliveries().count_under(id) == 0
  })
}

pub fn history_is_complete(before: State, after: State) -> Bool {
  after.history().all_old_rows(before.history(), _ => false)
    and each_change(
      before,
      after,
      (id, _, _) => after.history().count_under(id.key()) > before.history().count_under(id.key()),
    )
}

// A history only grows, and outlasts its delivery, so its size is never the same twice.
pub fn revisions_are_new(before: State, after: State) -> Bool {
  each_change(before, after, (id, _, now) => {
    now is none or now?.revision == after.history().count_under(id.key())
  })
}

// This is for each person, so that one who runs out can't leave their nursery stuck with a count.
const max_changes = 100

pub fn is_within_change_limit(before: State, after: State, user_id: Str) -> Bool {
  after.history().all_changes(before.history(), ((batch_id, nursery_id, _), _, _) => {
    keys = after.history().all().under((batch_id, nursery_id)).keys()
    keys.count(key => opened(after.history().get(key))?.user_id == user_id) <= max_changes
  })
}

// Each new entry goes at the end of its delivery's history, and says who did what, and when.
pub fn history_is_true(
  before: State,
  after: State,
  user_id: Str,
  is_manager: Bool,
  at: Moment,
) -> Bool {
  after.history().all_changes(before.history(), ((batch_id, nursery_id, number), _, row) => {
    event = opened(row) else return false
    key = (batch_id, nursery_id)
    number == before.history().count_under(key)
      and event.user_id == user_id
      and event.name == before.names.get(user_id)
      and event.at == at
      and describes(
        event,
        opened(before.deliveries().get(key)),
        opened(after.deliveries().get(key)),
      )
      // These two steps make the same change, so only who took them tells them apart.
      and (event.step is not :withdrawn or before.buyers.get(user_id) == nursery_id)
      and (event.step is not :sent_back(_) or is_manager)
  })
}

// Whether the event is what took a delivery from how it was to how it is now.
fn describes(event: Event, was: Delivery?, now: Delivery?) -> Bool {
  is_step_taken(event, was, now)
    and event.guarantee == now?.guarantee
    and is_the_rest_unchanged(event.step, was, now)
}

fn is_step_taken(event: Event, was: Delivery?, now: Delivery?) -> Bool {
  match event.step {
    :recorded(seeds, sent_on) => was is none and now?.seeds == seeds and now?.sent_on == sent_on
    :corrected(seeds, sent_on) => was is not none
      and not is_same_sending(was, now)
      and now?.seeds == seeds
      and now?.sent_on == sent_on
    :removed => was is not none and now is none
    :counted(seedlings) => was?.seedlings != seedlings and now?.seedlings == seedlings
    :count_taken_back => was?.seedlings is not none and now?.seedlings is none
    :claimed(_) => was?.claimed_at is none and now?.claimed_at == event.at
    :withdrawn | :sent_back(_) => was?.claimed_at is not none and now?.claimed_at is none
    :confirmed(award) => was is some(claimed)
      and claimed.verdict is none
      and now?.verdict is some(verdict)
      and verdict.award == award
      and verdict.seeds == seeds_owed(claimed.shortfall(), award)
      and verdict.confirmed_at == event.at
    :replaced => was?.replaced_at is none and now?.replaced_at == event.at
    :extended(last_day) => was?.window != now?.window and now?.extended_to == last_day
    :advanced(seeds) =>
      was?.advance is none and now?.advance?.seeds == seeds and now?.advance?.sent_at == event.at
  }
}

fn is_the_rest_unchanged(step: Step, was: Delivery?, now: Delivery?) -> Bool {
  is_added_or_removed = step is :recorded(_, _) | :removed
  (is_same_sending(was, now) or is_added_or_removed or step is :corrected(_, _))
    and (was?.guarantee == now?.guarantee or is_added_or_removed)
    and (was?.seedlings == now?.seedlings or step is :counted(_) | :count_taken_back)
    and (was?.claimed_at == now?.claimed_at or step is :claimed(_) | :withdrawn | :sent_back(_))
    and (was?.advance == now?.advance or step is :advanced(_))
    and (was?.verdict == now?.verdict or step is :confirmed(_))
    and (was?.replaced_at == now?.replaced_at or step is :replaced)
    and (was?.window == now?.window
      or is_added_or_removed
      or step is :corrected(_, _) | :extended(_))
    and (was?.extended_to == now?.extended_to or step is :extended(_) | :removed)
}

// Nothing can change under cover of an entry: it leaves only one way that the delivery can be now.
// Its counting days follow from the rest, by `windows_follow_the_batch`.
pub proof fn an_entry_tells_the_whole_change(
  event: Event,
  was: Delivery?,
  one: Delivery?,
  other: Delivery?,
) {
  require describes(event, was, one), describes(event, was, other)
  claim one?.seeds == other?.seeds and one?.sent_on == other?.sent_on
  claim one?.guarantee == other?.guarantee
  claim one?.seedlings == other?.seedlings and one?.claimed_at == other?.claimed_at
  claim one?.verdict == other?.verdict and one?.replaced_at == other?.replaced_at
  claim one?.extended_to == other?.extended_to and one?.advance == other?.advance
}
