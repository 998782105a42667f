// Deliveries as the page is sent them.
import time
import server/backend { User }
import ../share/guarantee { Award, Guarantee, Seedlings, Seeds, reports_needed }
import ./access
import ./delivery { Delivery, DeliveryId, DeliveryKey }
import ./state { State }

// The numbers that a decision about a delivery rests on. A screen may be out of date, so the page
// passes these back in place of an id, and the call is refused if they've changed.
pub data Figures { id: DeliveryId, seeds: Seeds, guarantee: Guarantee, seedlings: Seedlings? }

pub type Status =
  | to_count
  | met
  | short    // It's below the guarantee, and has no claim.
  | waiting  // It has a claim, and too few other nurseries have reported.
  | ready    // It has a claim that a manager can confirm.
  | owed     // The claim has been confirmed.
  | replaced

pub data ShownVerdict { award: Award, seeds: Int, confirmed_at: Moment, replaced_at: Moment? }

pub data ShownDelivery {
  figures: Figures,
  batch_code: Text,
  variety: Text,
  nursery_name: Text,
  sent_on: time.Date,
  shortfall: Seedlings,
  status: Status,
  verdict: ShownVerdict?,
}

pub fn figures(id: DeliveryId, saved: Delivery) -> Figures {
  Figures { id, seeds: saved.seeds, guarantee: saved.guarantee, seedlings: saved.seedlings }
}

fn status(db: State, id: DeliveryId, saved: Delivery) -> Status {
  if saved.seedlings is none { return :to_count }
  if saved.shortfall() == 0 { return :met }
  if saved.claimed_at is none { return :short }
  if saved.replaced_at is not none { return :replaced }
  if saved.verdict is not none { return :owed }
  other_reports = db.report_count(id.batch) - 1
  if other_reports < reports_needed { :waiting } else { :ready }
}

// Fails unless the user may see it.
pub fn one(db: State, user: User, id: DeliveryId) -> ShownDelivery {
  saved = access.delivery(db, user, id)
  batch = db.batches.get(id.batch) else panic("a batch is never removed")
  ShownDelivery {
    figures: figures(id, saved),
    batch_code: batch.code,
    variety: batch.variety,
    nursery_name: access.nursery(db, user, id.nursery).name,
    sent_on: saved.sent_on,
    shortfall: saved.shortfall(),
    status: status(db, id, saved),
    verdict: saved.verdict.map(it => ShownVerdict {
      award: it.award,
      seeds: it.seeds,
      confirmed_at: it.confirmed_at,
      replaced_at: saved.replaced_at,
    }),
  }
}

pub fn in_order(db: State, user: User, keys: [DeliveryKey]) -> List<ShownDelivery> {
  keys.map(key => one(db, user, DeliveryId(key)))
}

// The one that was sent last comes first.
pub fn several(db: State, user: User, ids: [DeliveryId]) -> List<ShownDelivery> {
  ids.map(id => one(db, user, id)).sorted_by(it => -it.sent_on.day_number())
}

// Several deliveries, added up. `reports` and `counted_seeds` are of those that have a count.
pub data Totals {
  deliveries: Int = 0,
  seeds: Int = 0,
  reports: Int = 0,
  counted_seeds: Int = 0,
  seedlings: Int = 0,
}

pub fn totals(db: State, user: User, ids: [DeliveryId]) -> Totals {
  var sum = Totals {}
  for id in ids {
    saved = access.delivery(db, user, id)
    sum.deliveries += 1
    sum.seeds += saved.seeds
    seedlings = saved.seedlings else continue
    sum.reports += 1
    sum.counted_seeds += saved.seeds
    sum.seedlings += seedlings
  }

  sum
}
