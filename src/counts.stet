// A buyer's report of how many seedlings came up. `Figures` says why the screen is checked before
// the step.
import calls { Seen }
import server/backend { Tx, User }
import ../share/counting { day_of }
import ../share/guarantee { Seedlings }
import ./access
import ./shown
import ./shown { Figures }
import ./state { State }

// This corrects an earlier count too.
export mutation report(
  user: User,
  edit db: State,
  edit tx: Tx,
  seen: Seen<Figures>,
  seedlings: Seedlings,
) {
  id = seen.value.id
  saved = access.delivery_for_buyer(db, user, id)
  seen.check_unchanged(shown.figures(id, saved))
  counted = saved.with_count(seedlings, day_of(tx.now))
  if counted != saved { db.save_delivery(tx, id, counted, :counted(seedlings)) }
}

// This lets the garden correct a delivery that it recorded wrongly.
export mutation take_back(user: User, edit db: State, edit tx: Tx, seen: Seen<Figures>) {
  id = seen.value.id
  saved = access.delivery_for_buyer(db, user, id)
  seen.check_unchanged(shown.figures(id, saved))
  uncounted = saved.with_count(none, day_of(tx.now))
  if uncounted != saved { db.save_delivery(tx, id, uncounted, :count_taken_back) }
}
