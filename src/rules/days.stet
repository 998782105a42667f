// The rules about counting days and reminders. They work the days out for themselves, so that
// they'd catch a slip in share/counting.stet.
part of rules

pub fn counting_days_dont_change(before: State, after: State, edit tx: Tx) {
  holds = after.batches.all_changes(before.batches, (id, was, now) => {
    was is none
      or was?.counting_days == now?.counting_days
      or before.deliveries().count_under(id) == 0
  })

  kept = tx.keeps_rule("counting days don't change while their batch has deliveries", holds)
  proved require kept
}

pub fn a_count_only_changes_on_counting_days(before: State, after: State, edit tx: Tx) {
  today = day_of(tx.now)
  holds = each_change(before, after, (_, was, now) => {
    window = was?.window else return true
    was?.seedlings == now?.seedlings or window.first_day <= today <= window.last_day
  })

  kept = tx.keeps_rule("a count only changes on its delivery's counting days", holds)
  proved require kept
}

pub fn recording_or_correcting_leaves_14_days(before: State, after: State, edit tx: Tx) {
  today = day_of(tx.now)
  holds = each_change(before, after, (_, was, now) => {
    window = now?.window else return true
    start = max(window.first_day, today)
    is_same_sending(was, now) or window.last_day >= start + 14
  })

  kept = tx.keeps_rule("recording or correcting a delivery leaves 14 days in which to count", holds)
  proved require kept
}

// Nothing here is another nursery's, so the days can't tell of one.
pub fn counting_days_follow_from_the_batch(before: State, after: State, edit tx: Tx) {
  today = day_of(tx.now)
  holds = each_change(before, after, (id, was, now) => {
    saved = now else return true
    if is_same_sending(was, now) {
      is_extended = saved.window?.first_day == was?.window?.first_day
        and saved.window?.last_day == saved.extended_to
      return saved.window == was?.window or is_extended
    }

    days = after.batches.get(id.batch)?.counting_days else return saved.window is none
    window = saved.window else return false
    sent = saved.sent_on.day_number()
    usual = max(sent + days.last, today + 14)
    window.first_day == sent + days.first
      and window.last_day == max(usual, saved.extended_to else usual)
  })

  kept =
    tx.keeps_rule("a delivery's counting days follow from its batch's and its own dates", holds)
  proved require kept
}

pub fn only_a_manager_gives_more_time(before: State, after: State, edit tx: Tx) {
  (is_manager, today) = (roles.is_manager(tx.role), day_of(tx.now))
  holds = each_change(before, after, (_, was, now) => {
    is_moved = is_same_sending(was, now) and now?.window != was?.window
    if now is none or (now?.extended_to == was?.extended_to and not is_moved) { return true }
    last_day = now?.extended_to else return false
    window = was?.window else return false
    is_manager
      and was?.verdict is none
      and last_day > window.last_day
      and today <= last_day <= today + 60
  })

  kept =
    tx.keeps_rule("only a manager gives more time, up to 60 days ahead and before a verdict", holds)
  proved require kept
}

pub fn reminders_go_by_their_own_delivery(before: State, after: State, edit tx: Tx) {
  holds = each_change(before, after, (id, _, now) => {
    now?.window is none or after.reminders().get(id.key())?.awaited == awaited_days(now)
  })
    and each_change(
      before,
      after,
      (id, _, now) => now is not none or not after.reminders().has(id.key()),
    )
    and after.reminders().all_changes(before.reminders(), (key, was, now) => {
      now?.awaited is none
        or now?.awaited == was?.awaited
        or now?.awaited == awaited_days(opened(after.deliveries().get(key)))
    })

  kept = tx.keeps_rule("reminders go by their own delivery's days, while it has no count", holds)
  proved require kept
}

fn awaited_days(saved: Delivery?) -> Window? {
  if saved?.seedlings is none { saved?.window } else { none }
}
