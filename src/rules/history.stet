// The rules about each delivery's history.
part of rules

pub fn every_change_stays_in_the_history(before: State, after: State, edit tx: Tx) {
  holds = after.history().all_old_rows(before.history(), _ => false)
    and each_change(
      before,
      after,
      (id, _, _) => after.history().count_under(id.key()) > before.history().count_under(id.key()),
    )

  kept = tx.keeps_rule("every change to a delivery stays in its history", holds)
  proved require kept
}

// Each new entry also goes at the end of its delivery's history.
pub fn a_history_entry_says_who_did_what(before: State, after: State, edit tx: Tx) {
  holds = after.history()
    .all_changes(before.history(), ((batch_id, nursery_id, number), _, row) => {
      event = opened(row) else return false
      key = (batch_id, nursery_id)
      number == before.history().count_under(key)
        and event.user_id == tx.user_id
        and event.name == before.names.get(tx.user_id)
        and event.at == tx.now
        and describes(
          event,
          opened(before.deliveries().get(key)),
          opened(after.deliveries().get(key)),
        )
        // Withdrawing and sending back make the same change, so only who did it tells them apart.
        and (event.step is not :withdrawn or before.buyers.get(tx.user_id) == nursery_id)
        and (event.step is not :sent_back(_) or roles.is_manager(tx.role))
    })

  kept = tx.keeps_rule("a history entry says who did what, and when", holds)
  proved require kept
}

// A history only grows, and outlasts its delivery, so its size is never the same twice.
pub fn each_change_gives_a_new_revision(before: State, after: State, edit tx: Tx) {
  holds = each_change(before, after, (id, _, now) => {
    now is none or now?.revision == after.history().count_under(id.key())
  })

  kept = tx.keeps_rule("each change to a delivery gives it a new revision", holds)
  proved require kept
}

// This is for each person, so that one who runs out can't leave their nursery stuck with a count.
const max_changes = 100

// No mutation tests this for itself, so it has a message.
pub fn a_buyer_cant_fill_the_server(before: State, after: State, edit tx: Tx) {
  holds = roles.is_staff(tx.role)
    or after.history().all_changes(before.history(), ((batch_id, nursery_id, _), _, _) => {
      keys = after.history().all().under((batch_id, nursery_id)).keys()
      keys.count(key => opened(after.history().get(key))?.user_id == tx.user_id) <= max_changes
    })

  tx.guard_rule(
    "a buyer can't fill the server with history",
    holds,
    message: "You've changed this delivery 100 times, so someone else at your nursery has to take it from here.",
  )
}

// Whether the event is what took a delivery from how it was to how it is now.
fn describes(event: Event, was: Delivery?, now: Delivery?) -> Bool {
  is_step_taken(event, was, now)
    and event.guarantee == now?.guarantee
    and is_the_rest_unchanged(event.step, was, now)
}

fn is_step_taken(event: Event, was: Delivery?, now: Delivery?) -> Bool {
  match event.step {
    :recorded(seeds, sent_on) => was is none and now?.seeds == seeds and now?.sent_on == sent_on
    :corrected(seeds, sent_on) => was is not none
      and not is_same_sending(was, now)
      and now?.seeds == seeds
      and now?.sent_on == sent_on
    :removed => was is not none and now is none
    :counted(seedlings) => was?.seedlings != seedlings and now?.seedlings == seedlings
    :count_taken_back => was?.seedlings is not none and now?.seedlings is none
    :claimed(_) => was?.claimed_at is none and now?.claimed_at == event.at
    :withdrawn | :sent_back(_) => was?.claimed_at is not none and now?.claimed_at is none
    :confirmed(award) => was is some(claimed)
      and claimed.verdict is none
      and now?.verdict is some(verdict)
      and verdict.award == award
      and verdict.seeds == seeds_owed(claimed.shortfall(), award)
      and verdict.confirmed_at == event.at
    :replaced => was?.replaced_at is none and now?.replaced_at == event.at
    :extended(last_day) => was?.window != now?.window and now?.extended_to == last_day
    :advanced(seeds) =>
      was?.advance is none and now?.advance?.seeds == seeds and now?.advance?.sent_at == event.at
  }
}

fn is_the_rest_unchanged(step: Step, was: Delivery?, now: Delivery?) -> Bool {
  is_added_or_removed = step is :recorded(_, _) | :removed
  (is_same_sending(was, now) or is_added_or_removed or step is :corrected(_, _))
    and (was?.guarantee == now?.guarantee or is_added_or_removed)
    and (was?.seedlings == now?.seedlings or step is :counted(_) | :count_taken_back)
    and (was?.claimed_at == now?.claimed_at or step is :claimed(_) | :withdrawn | :sent_back(_))
    and (was?.advance == now?.advance or step is :advanced(_))
    and (was?.verdict == now?.verdict or step is :confirmed(_))
    and (was?.replaced_at == now?.replaced_at or step is :replaced)
    and (was?.window == now?.window
      or is_added_or_removed
      or step is :corrected(_, _) | :extended(_))
    and (was?.extended_to == now?.extended_to or step is :extended(_) | :removed)
}

// Nothing can change under cover of an entry: it leaves only one way that the delivery can be now.
// Its counting days follow from the rest, by `counting_days_follow_from_the_batch`.
pub proof fn an_entry_tells_the_whole_change(
  event: Event,
  was: Delivery?,
  one: Delivery?,
  other: Delivery?,
) {
  require describes(event, was, one), describes(event, was, other)
  claim one?.seeds == other?.seeds and one?.sent_on == other?.sent_on
  claim one?.guarantee == other?.guarantee
  claim one?.seedlings == other?.seedlings and one?.claimed_at == other?.claimed_at
  claim one?.verdict == other?.verdict and one?.replaced_at == other?.replaced_at
  claim one?.extended_to == other?.extended_to and one?.advance == other?.advance
}
