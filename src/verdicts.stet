// The garden's side of a claim. `Figures` says why the screen is checked only once the claim is
// known to be open.
import calls { Seen }
import server/backend { Now, Tx, User }
import ../share/counting { Day, day_of }
import ../share/guarantee { seeds_owed, shortfall }
import ./access
import ./comparison { Comparison, Report }
import ./delivery { Delivery, DeliveryId, Reason }
import ./facts
import ./notices
import ./shown
import ./shown { Figures, ShownDelivery }
import ./state { State }

// All that a manager goes by when they confirm a claim. `could_change` says that counts which are
// still to come could give the other award.
pub data Proposal { figures: Figures, others: Comparison, could_change: Bool }

pub data NurseryResult { key nursery_id: Text, name: Text, seeds: Int, seedlings: Int }

pub data Count { seeds: Int, seedlings: Int }

fn Count.new(report: Report) -> Count { Count { seeds: report.seeds, seedlings: report.seedlings } }

// `now` is none if the nursery no longer has a count.
pub data ChangedReport { key nursery_id: Text, name: Text, was: Count, now: Count? }

// `results` are the other nurseries' counts that the proposal adds up.
pub data Review {
  proposal: Proposal,
  seeds_to_come: Int,
  results: List<NurseryResult>,
  changes: List<ChangedReport>,
}

// The newest claim is first.
export query claims(user: User, db: State) -> List<ShownDelivery> {
  shown.list_ignoring_today(db, user, db.claimed_deliveries(access.staff_pass(user)))
}

// Once a claim is confirmed, this gives the counts as they were then.
export query review(user: User, db: State, now: Now, id: DeliveryId) -> Review {
  saved = access.delivery_for_staff(db, user, id)
  reports = access.evidence(db, user, id) else access.reports(db, user, id.batch)
  others = comparison.compare(id.nursery, saved.guarantee, reports)
  results = reports.filter(it => it.nursery_id != id.nursery).map(it => NurseryResult {
    nursery_id: it.nursery_id,
    name: access.nursery(db, user, it.nursery_id).name,
    seeds: it.seeds,
    seedlings: it.seedlings,
  })

  changes = shown.changed_reports(db, user, id).map(was => ChangedReport {
    nursery_id: was.nursery_id,
    name: access.nursery(db, user, was.nursery_id).name,
    was: Count(was),
    now: access.report(db, user, DeliveryId { ..id, nursery: was.nursery_id }).map(it => Count(it)),
  })

  to_come = if saved.verdict is none { seeds_to_come(db, user, id, day_of(now)) } else { 0 }
  could_change = others.could_change(saved.guarantee, to_come)
  proposal = Proposal { figures: shown.figures(id, saved), others, could_change }
  Review { proposal, seeds_to_come: to_come, results, changes }
}

// The batch's seeds at other nurseries that have no count, and can still be given one.
fn seeds_to_come(db: State, user: User, id: DeliveryId, today: Day) -> Int {
  db.deliveries_of_batch(access.staff_pass(user), id.batch)
    .filter(other => other != id)
    .map(other => access.delivery(db, user, other))
    .filter(it => it.seedlings is none and counting.timing(it.window, today) is not :over)
    .sum(it => it.seeds)
}

// The award is worked out here. What the page sends is only compared with it.
export mutation confirm(user: User, edit db: State, edit tx: Tx, seen: Seen<Proposal>) {
  spec figures = seen.value.figures
  claim if succeeds {
    facts.delivery(old db, figures.id)?.revision == figures.revision
  }

  claim if succeeds { is_granted_as_seen(db, seen.value) }

  id = seen.value.figures.id
  saved = access.delivery_for_manager(db, user, id, :decide_claim)
  saved.check_claim_is_open()
  reports = access.reports(db, user, id.batch)
  others = comparison.compare(id.nursery, saved.guarantee, reports)
  could_change = others.could_change(saved.guarantee, seeds_to_come(db, user, id, day_of(tx.now)))
  seen.check_unchanged(
    Proposal { figures: shown.figures(id, saved), others, could_change },
    message: "The counts have changed since you saw them. Look again before you confirm.",
  )

  award =
    others.award else fail calls.invalid("Too few other nurseries have reported on this batch.")
  confirmed = saved.with_verdict(award, tx.now)
  db.save_delivery(tx, id, confirmed, :confirmed(award))
  db.save_evidence(id, reports)

  // This never runs. It shows the proof of `is_granted_as_seen` that the evidence is these reports.
  prove identical(facts.inside(db.evidence().row(id.key())), some(reports))

  notices.tell_buyers(db, edit tx, id, :confirmed)
}

// This grants nothing, and the buyer can claim again.
export mutation send_back(
  user: User,
  edit db: State,
  edit tx: Tx,
  seen: Seen<Figures>,
  reason: Reason,
) {
  id = seen.value.id
  saved = access.delivery_for_manager(db, user, id, :decide_claim)
  unclaimed = saved.without_claim()
  seen.check_unchanged(shown.figures(id, saved))
  db.save_delivery(tx, id, unclaimed, :sent_back(reason))
  notices.tell_buyers(db, edit tx, id, :sent_back)
}

// Sends half of the shortfall ahead of the verdict. The claim stays open.
export mutation send_advance(user: User, edit db: State, edit tx: Tx, seen: Seen<Figures>) {
  claim if succeeds {
    facts.delivery(old db, seen.value.id)?.revision == seen.value.revision
  }

  claim if succeeds { is_advanced_as_seen(db, seen.value) }

  id = seen.value.id
  saved = access.delivery_for_manager(db, user, id, :send_advance)
  advanced = saved.with_advance(tx.now)
  seen.check_unchanged(shown.figures(id, saved))
  advance = advanced.advance else panic("it was just given one")
  db.save_delivery(tx, id, advanced, :advanced(advance.seeds))
  notices.tell_buyers(db, edit tx, id, :advanced)
}

// Neither a verdict nor its advance ever changes, so the id is enough to say which seeds were sent.
export mutation mark_replaced(user: User, edit db: State, edit tx: Tx, id: DeliveryId) {
  saved = access.delivery_for_staff(db, user, id)
  db.save_delivery(tx, id, saved.with_replacements_sent(tx.now), :replaced)
  notices.tell_buyers(db, edit tx, id, :replaced)
}

// ## What the claims mean

// Whether a delivery has these very figures, was decided on this very comparison, and was granted
// the award and the seeds that they show.
spec fn is_granted_as_seen(db: State, proposal: Proposal) -> Bool {
  Proposal { figures, others, .. } = proposal
  saved = facts.delivery(db, figures.id) else return false
  reports = facts.inside(db.evidence().row(figures.id.key())) else return false
  verdict = saved.verdict else return false
  count = saved.seedlings else return false
  figures == Figures { ..figures, seeds: saved.seeds, guarantee: saved.guarantee, seedlings: count }
    and others == comparison.compare(figures.id.nursery, saved.guarantee, reports)
    and others.award == some(verdict.award)
    and verdict.seeds == seeds_owed(shortfall(saved.seeds, saved.guarantee, count), verdict.award)
}

// Whether a delivery's advance is half of the shortfall that these figures show, rounded up.
spec fn is_advanced_as_seen(db: State, figures: Figures) -> Bool {
  advance = facts.delivery(db, figures.id)?.advance else return false
  count = figures.seedlings else return false
  missing = shortfall(figures.seeds, figures.guarantee, count)
  missing <= 2 * advance.seeds <= missing + 1
}
