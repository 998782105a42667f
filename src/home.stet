// What each person sees first.
import server/backend { Now, User }
import ../share/counting { Day, day_of }
import ../share/guarantee { reports_needed }
import ./access
import ./shown
import ./shown { ShownDelivery }
import ./state { State }

// The garden's unfinished work. In each list of claims, what has waited longest is first.
pub data Overview {
  ready: List<ShownDelivery>,
  waiting: List<ShownDelivery>,
  owed: List<ShownDelivery>,
  unclaimed_advances: List<ShownDelivery>,
  uncounted: List<ShownDelivery>,  // These can still be counted. The soonest last day is first.
  missed: List<ShownDelivery>,     // Only those of a batch that has a claim waiting.
  stuck_batches: List<Text>,       // Their claims would wait even if every nursery had counted.
}

pub type Home = garden(Overview) | nursery(List<ShownDelivery>)

export query get(user: User, db: State, now: Now) -> Home {
  today = day_of(now)
  if access.own_deliveries(db, user) is some(ids) {
    return :nursery(shown.newest_first_as_of(db, user, ids, today))
  }

  :garden(overview(db, user, today))
}

fn overview(db: State, user: User, today: Day) -> Overview {
  pass = access.staff_pass(user)
  unsettled = shown.list_ignoring_today(db, user, db.unsettled_deliveries(pass))
  waiting = unsettled.filter(it => it.status is :waiting)
  batch_ids = waiting.map(it => it.figures.id.batch)
  awaited = Set.of(batch_ids).keys().flat_map(id => db.deliveries_of_batch(pass, id))
  Overview {
    ready: unsettled.filter(it => it.status is :ready),
    waiting,
    owed: unsettled.filter(it => it.status is :owed),
    unclaimed_advances: shown.list_ignoring_today(db, user, db.advances_with_no_claim(pass)),
    uncounted: shown.list_ignoring_today(db, user, db.counts_to_come(pass, today))
      .map(it => it.as_of(today)),
    missed: shown.newest_first_as_of(db, user, awaited, today).filter(it => it.status is :missed),
    stuck_batches: batch_ids.filter(id => db.delivery_count(pass, id) <= reports_needed),
  }
}
