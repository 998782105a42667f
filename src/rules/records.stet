// The rules about the garden's records of batches, nurseries and what was sent.
part of rules

pub fn only_staff_keep_the_gardens_records(before: State, after: State, edit tx: Tx) {
  are_unchanged = after.buyers.all_changes(before.buyers, (_, _, _) => false)
    and after.inviters.all_changes(before.inviters, (_, _, _) => false)
    and after.batches.all_changes(before.batches, (_, _, _) => false)
    and after.nurseries.all_changes(before.nurseries, (_, _, _) => false)
    and each_change(before, after, (_, was, now) => is_same_sending(was, now))
  holds = roles.is_staff(tx.role) or are_unchanged

  kept = tx.keeps_rule("only staff keep the garden's records", holds)
  proved require kept
}

pub fn a_guarantee_doesnt_change(before: State, after: State, edit tx: Tx) {
  holds = each_change(before, after, (id, was, now) => {
    now is none
      or now?.guarantee == (was?.guarantee else after.batches.get(id.batch)?.guarantee else 0)
  })
    and after.batches.all_changes(before.batches, (id, was, now) => {
      was is none or was?.guarantee == now?.guarantee or before.deliveries().count_under(id) == 0
    })

  kept = tx.keeps_rule("a guarantee doesn't change while its batch has deliveries", holds)
  proved require kept
}

// One that was saved with such a date can still be counted, claimed for or removed.
pub fn no_delivery_is_recorded_before_2000(before: State, after: State, edit tx: Tx) {
  holds = each_change(before, after, (_, was, now) => {
    saved = now else return true
    saved.sent_on.year >= 2000 or is_same_sending(was, now)
  })

  kept = tx.keeps_rule("no delivery is recorded or corrected to a day before 2000", holds)
  proved require kept
}

pub fn a_counted_delivery_isnt_corrected_or_removed(before: State, after: State, edit tx: Tx) {
  holds =
    each_change(before, after, (_, was, now) => was?.seedlings is none or is_same_sending(was, now))

  kept = tx.keeps_rule("a counted delivery isn't corrected or removed", holds)
  proved require kept
}
