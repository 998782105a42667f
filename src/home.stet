// What each person sees first.
import server/backend { User }
import ./access
import ./delivery { DeliveryId }
import ./shown
import ./shown { ShownDelivery }
import ./state { State }

// The garden's unfinished work. In each list, what has waited longest is first.
pub data Overview {
  ready: List<ShownDelivery>,
  waiting: List<ShownDelivery>,
  owed: List<ShownDelivery>,
  uncounted: List<ShownDelivery>,
}

pub type Home = garden(Overview) | nursery(List<ShownDelivery>)

export query get(user: User, db: State) -> Home {
  if access.own_deliveries(db, user) is some(ids) { return :nursery(shown.several(db, user, ids)) }

  unsettled = shown.in_order(
    db,
    user,
    db.deliveries.all_by(it => it.unsettled).keys().map(key => DeliveryId(key)),
  )
  :garden(Overview {
    ready: unsettled.filter(it => it.status is :ready),
    waiting: unsettled.filter(it => it.status is :waiting),
    owed: unsettled.filter(it => it.status is :owed),
    uncounted: shown.in_order(
      db,
      user,
      db.deliveries.all_by(it => it.uncounted).keys().map(key => DeliveryId(key)),
    ),
  })
}
