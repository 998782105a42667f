// The rules about counts, claims, verdicts and replacements.
part of rules

pub fn only_its_own_buyers_report_a_count(before: State, after: State, edit tx: Tx) {
  own_nursery = nursery_of_caller(before, tx)
  holds = each_change(before, after, (id, was, now) => {
    was?.seedlings == now?.seedlings or own_nursery == id.nursery
  })

  kept = tx.keeps_rule("only a nursery's own buyers report its count", holds)
  proved require kept
}

pub fn only_its_own_buyers_claim(before: State, after: State, edit tx: Tx) {
  own_nursery = nursery_of_caller(before, tx)
  is_manager = roles.is_manager(tx.role)
  holds = each_change(before, after, (id, was, now) => {
    is_sent_back = is_manager and now?.claimed_at is none
    (was?.claimed_at == now?.claimed_at or is_sent_back or own_nursery == id.nursery)
      and (was?.claimed_at is none or was?.seedlings == now?.seedlings)
  })

  kept = tx.keeps_rule("only a nursery's own buyers claim, and a claim fixes its count", holds)
  proved require kept
}

// Staff have none, even if they were somehow listed as buyers.
fn nursery_of_caller(before: State, tx: Tx) -> Text? {
  if roles.is_staff(tx.role) { none } else { before.buyers.get(tx.user_id) }
}

pub fn replacements_are_granted_once(before: State, after: State, edit tx: Tx) {
  holds = each_change(
    before,
    after,
    (_, was, now) => was?.verdict is none or was?.verdict == now?.verdict,
  ) and after.evidence().all_old_rows(before.evidence(), _ => false)

  kept = tx.keeps_rule("replacements are granted once", holds)
  proved require kept
}

// Every verdict has a row of evidence.
pub fn a_batch_keeps_its_code_and_variety(before: State, after: State, edit tx: Tx) {
  holds = after.batches.all_changes(before.batches, (id, was, now) => {
    was is none
      or (was?.code == now?.code and was?.variety == now?.variety)
      or after.evidence().count_under(id) == 0
  })

  kept = tx.keeps_rule("a batch keeps the code and variety that a verdict was reached under", holds)
  proved require kept
}

// A verdict and its evidence are only saved together, and the evidence is the batch's reports.
pub fn a_verdict_is_saved_with_its_reports(before: State, after: State, edit tx: Tx) {
  holds = each_change(before, after, (id, was, now) => {
    not is_confirmed(was, now)
      or (after.evidence().has(id.key()) and not before.evidence().has(id.key()))
  })
    and after.evidence().all_changes(before.evidence(), (key, _, row) => {
      is_confirmed(opened(before.deliveries().get(key)), opened(after.deliveries().get(key)))
        and opened(row) == some(reports_on(before, key.0))
    })

  kept = tx.keeps_rule("a verdict is saved with the reports that it was reached on", holds)
  proved require kept
}

fn is_confirmed(was: Delivery?, now: Delivery?) -> Bool {
  was?.verdict is none and now?.verdict is not none
}

// By `a_verdict_is_saved_with_its_reports`, this looks at every new verdict, beside the batch's
// reports.
pub fn only_a_manager_confirms_a_claim(before: State, after: State, edit tx: Tx) {
  is_manager = roles.is_manager(tx.role)
  holds = after.evidence().all_changes(before.evidence(), (key, _, row) => {
    reports = opened(row) else return false
    claimed = opened(before.deliveries().get(key)) else return false
    verdict = opened(after.deliveries().get(key))?.verdict else return false
    others = comparison.compare(key.1, claimed.guarantee, reports)
    is_manager
      and claimed.claimed_at is not none
      and others.award == some(verdict.award)
      and verdict.seeds == seeds_owed(claimed.shortfall(), verdict.award)
  })

  kept = tx.keeps_rule(
    "only a manager confirms a claim, and only as the other nurseries' counts call for",
    holds,
  )
  proved require kept
}

pub fn staff_send_the_replacements_once(before: State, after: State, edit tx: Tx) {
  is_staff = roles.is_staff(tx.role)
  holds = each_change(before, after, (_, was, now) => {
    was?.replaced_at == now?.replaced_at
      or (is_staff
        and was?.replaced_at is none
        and was?.verdict is some(verdict)
        and verdict.seeds > (was?.advance?.seeds else 0))
  })

  kept = tx.keeps_rule("staff send the replacements that were granted, once", holds)
  proved require kept
}

// An advance is never changed or dropped either, as it would be if its delivery were removed.
pub fn only_a_manager_sends_an_advance(before: State, after: State, edit tx: Tx) {
  is_manager = roles.is_manager(tx.role)
  holds = each_change(before, after, (_, was, now) => {
    if was?.advance == now?.advance { return true }
    claimed = was else return false
    advance = now?.advance else return false
    is_manager
      and claimed.advance is none
      and claimed.claimed_at is not none
      and claimed.verdict is none
      and claimed.shortfall() <= 2 * advance.seeds <= claimed.shortfall() + 1
  })

  kept = tx.keeps_rule(
    "only a manager sends an advance, once, and it's half of an open claim's shortfall",
    holds,
  )
  proved require kept
}
