// Deliveries as the page is sent them.
import time
import server/backend { User }
import ../share/counting { Day, Window }
import ../share/guarantee { Award, Guarantee, Seedlings, Seeds, reports_needed }
import ./access
import ./comparison { Report }
import ./delivery { Delivery, DeliveryId }
import ./facts
import ./roles { Role }
import ./rules
import ./state { State }

// The numbers that a decision about a delivery rests on. A screen may be out of date, so the page
// passes these back in place of an id, and the call is refused if they've changed. `revision`
// tells one claim from the next, and any other change that leaves the numbers as they were.
//
// A mutation asks access.stet first, so that nobody else can test a guess at these. Whether it then
// compares them before its step or after decides what an old screen is told:
// - Counting, taking a count back, claiming and correcting compare first. What the person wants
//   depends on the figures, so they're asked to look again, and not refused over ones they never
//   saw.
// - Withdrawing, removing, giving time, sending back, advancing and confirming try the step first.
//   If it can no longer be taken, the person is told why, and isn't asked to try again in vain.
pub data Figures {
  id: DeliveryId,
  revision: Int,
  seeds: Seeds,
  guarantee: Guarantee,
  seedlings: Seedlings?,
}

pub type Status =
  | too_early  // It has no count, and its first day hasn't come.
  | to_count
  | missed  // It has no count, and its last day has passed.
  | met
  | short    // It's below the guarantee, and has no claim.
  | waiting  // It has a claim, and too few other nurseries have reported.
  | ready    // It has a claim that a manager can confirm.
  | owed     // The claim has been confirmed, and there are seeds left to send.
  | replaced
  | removed

pub data ShownVerdict { award: Award, seeds: Int, confirmed_at: Moment, replaced_at: Moment? }

pub data ShownAdvance { seeds: Seeds, sent_at: Moment }

pub data ShownDelivery {
  figures: Figures,
  batch_code: Text,
  variety: Text,
  nursery_name: Text,
  sent_on: time.Date,
  window: Window?,
  shortfall: Seedlings,
  status: Status,
  advance: ShownAdvance?,
  verdict: ShownVerdict?,
  owed: Seedlings,
  has_changed_reports: Bool,  // This is never true for a buyer.
}

pub fn figures(id: DeliveryId, saved: Delivery) -> Figures {
  Figures {
    id,
    revision: saved.revision,
    seeds: saved.seeds,
    guarantee: saved.guarantee,
    seedlings: saved.seedlings,
  }
}

fn status(db: State, id: DeliveryId, saved: Delivery) -> Status {
  if saved.seedlings is none { return :to_count }
  if saved.shortfall() == 0 { return :met }
  if saved.claimed_at is none { return :short }
  if saved.is_replaced() { return :replaced }
  if saved.verdict is not none { return :owed }
  other_reports = db.report_count(id.batch) - 1
  if other_reports < reports_needed { :waiting } else { :ready }
}

// The other nurseries' reports that a verdict rested on, and that are now different or gone. Each
// is as it was then.
pub fn changed_reports(db: State, user: User, id: DeliveryId) -> List<Report> {
  reports = access.evidence(db, user, id) else return []
  reports.filter(it => {
    it.nursery_id != id.nursery
      and access.report(db, user, DeliveryId { ..id, nursery: it.nursery_id }) != some(it)
  })
}

// Fails unless the user may see it. One with no count is `to_count` until it goes through `as_of`.
pub fn one(db: State, user: User, id: DeliveryId) -> ShownDelivery {
  removed = access.removed_delivery(db, user, id)
  saved = removed else access.delivery(db, user, id)
  batch = db.batches.get(id.batch) else panic("a batch is never removed")
  ShownDelivery {
    figures: figures(id, saved),
    batch_code: batch.code,
    variety: batch.variety,
    nursery_name: access.nursery(db, user, id.nursery).name,
    sent_on: saved.sent_on,
    window: saved.window,
    shortfall: saved.shortfall(),
    status: if removed is none { status(db, id, saved) } else { :removed },
    advance: saved.advance.map(it => ShownAdvance { seeds: it.seeds, sent_at: it.sent_at }),
    verdict: saved.verdict.map(it => ShownVerdict {
      award: it.award,
      seeds: it.seeds,
      confirmed_at: it.confirmed_at,
      replaced_at: saved.replaced_at,
    }),
    owed: saved.owed(),
    has_changed_reports: not changed_reports(db, user, id).is_empty(),
  }
}

// This is a step of its own so that a list of claims, which all have counts, needn't take the time.
// A query that does is run again every two seconds, for as long as it's on a screen.
pub fn ShownDelivery.as_of(take self, today: Day) -> ShownDelivery {
  if @status is not :to_count { return self }
  status: Status = match counting.timing(@window, today) {
    :early => :too_early
    :open => :to_count
    :over => :missed
  }

  ShownDelivery { ..self, status }
}

// These are in the order of `ids`. One with no count is `to_count`, even if it's too early or
// missed.
pub fn list_ignoring_today(db: State, user: User, ids: [DeliveryId]) -> List<ShownDelivery> {
  claim if succeeds {
    result.size == ids.size and every i, id in ids { is_shown_as(db, user, id, result[i]) }
  }

  ids.map(id => one(db, user, id))
}

pub spec fn is_shown_as(db: State, user: User, id: DeliveryId, shown: ShownDelivery) -> Bool {
  one(db, user, id) returns _ and (if one(db, user, id) returns it { identical(it, shown) })
}

// Each has today's status, and the one that was sent last comes first.
pub fn newest_first_as_of(
  db: State,
  user: User,
  ids: [DeliveryId],
  today: Day,
) -> List<ShownDelivery> {
  list_ignoring_today(db, user, ids)
    .map(it => it.as_of(today))
    .sorted_by(it => -it.sent_on.day_number())
}

// Several deliveries, added up. `reports` and `counted_seeds` are of those that have a count.
pub data Totals {
  deliveries: Int = 0,
  seeds: Int = 0,
  reports: Int = 0,
  counted_seeds: Int = 0,
  seedlings: Int = 0,
}

pub fn totals(db: State, user: User, ids: [DeliveryId]) -> Totals {
  var sum = Totals {}
  for id in ids {
    saved = access.delivery(db, user, id)
    sum.deliveries += 1
    sum.seeds += saved.seeds
    seedlings = saved.seedlings else continue
    sum.reports += 1
    sum.counted_seeds += saved.seeds
    sum.seedlings += seedlings
  }

  sum
}

// ## Proofs

// The count, the advance, the verdict and the seeds owed that someone is shown are those that are
// saved.
pub proof fn shows_what_is_saved(db: State, user: User, id: DeliveryId) {
  claim if one(db, user, id) returns it and it.status is not :removed {
    facts.delivery(db, id) is some(saved)
      and it.figures == Figures {
        id,
        revision: saved.revision,
        seeds: saved.seeds,
        guarantee: saved.guarantee,
        seedlings: saved.seedlings,
      }
      and it.shortfall == saved.shortfall()
      and it.advance?.seeds == saved.advance?.seeds
      and it.advance?.sent_at == saved.advance?.sent_at
      and it.verdict?.award == saved.verdict?.award
      and it.verdict?.seeds == saved.verdict?.seeds
      and (it.status is :short) == (it.shortfall > 0 and saved.claimed_at is none)
      and it.owed == facts.seeds_owed(saved)
      and (it.status is :owed) == (it.owed > 0)
      and (it.status is :replaced) == (saved.verdict is not none and it.owed == 0)
  }
}

// With no count, a delivery is shown as too early or missed just on the days when it's so.
pub proof fn shows_when_to_count(db: State, user: User, id: DeliveryId, today: Day) {
  claim if one(db, user, id) returns it and facts.delivery(db, id) is some(saved) {
    dated = it.as_of(today)
    is_uncounted = saved.seedlings is none
    identical(dated, ShownDelivery { ..it, status: dated.status })
      and (is_uncounted or dated.status == it.status)
      and dated.window == saved.window
      and (dated.status is :too_early)
        == (is_uncounted and saved.window is some(days) and today < days.first_day)
      and (dated.status is :missed)
        == (is_uncounted and saved.window is some(days) and today > days.last_day)
  }
}

// A delivery that stands is never shown as removed, and a removed one has no count and is owed
// nothing.
pub proof fn shows_what_is_removed(db: State, user: User, id: DeliveryId) {
  claim if one(db, user, id) returns it and it.status is :removed {
    facts.delivery(db, id) is none
      and it.figures.seedlings is none
      and it.shortfall == 0
      and it.verdict is none
      and it.owed == 0
  }
}

// Staff are sent the mark exactly while another nursery's report isn't what a verdict rested on.
pub proof fn marks_changed_reports(db: State, user: User, id: DeliveryId) {
  claim if one(db, user, id) returns it {
    it.has_changed_reports
      == (user.role >= Role.clerk.rank()
        and facts.inside(db.evidence().row(id.key())) is some(reports)
        and any was in reports {
          was.nursery_id != id.nursery and facts.report(db, id.batch, was.nursery_id) != some(was)
        })
  }
}

// `status` counts reports without opening them, since a buyer may not. It still agrees with the
// comparison, so a claim that's shown as ready has an award to confirm, and one that waits has
// none.
pub proof fn waits_as_the_comparison_does(db: State, user: User, id: DeliveryId) {
  claim if one(db, user, id) returns it
      and rules.reports_on(db, id.batch) returns reports
      and facts.delivery(db, id) is some(saved)
      and comparison.compare(id.nursery, saved.guarantee, reports) returns others {
    is_open = saved.claimed_at is not none and saved.verdict is none
    (it.status is :waiting) == (is_open and others.award is none)
      and (it.status is :ready) == (is_open and others.award is not none)
  }

  rules.all_reports_are_gathered(db, id.batch)
  if rules.reports_on(db, id.batch) returns reports
      and facts.report(db, id.batch, id.nursery) is some(own) {
    one_is_left_out(reports, own)
  }
}

proof fn one_is_left_out(reports: [Report], own: Report) {
  require reports.has(own), reports.all_distinct(it => it.nursery_id)
  claim reports.filter(it => it.nursery_id != own.nursery_id).size == reports.size - 1
}
