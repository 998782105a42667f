// A buyer's claim for replacements. `Figures` says why making one checks the screen before its
// step, and withdrawing checks it after.
import calls { Seen }
import server/backend { Tx, User }
import ./access
import ./delivery { Note }
import ./shown
import ./shown { Figures }
import ./state { State }

export mutation make(user: User, edit db: State, edit tx: Tx, seen: Seen<Figures>, note: Note) {
  id = seen.value.id
  saved = access.delivery_for_buyer(db, user, id)
  seen.check_unchanged(shown.figures(id, saved))
  db.save_delivery(tx, id, saved.with_claim(tx.now), :claimed(note))
}

export mutation withdraw(user: User, edit db: State, edit tx: Tx, seen: Seen<Figures>) {
  id = seen.value.id
  saved = access.delivery_for_buyer(db, user, id)
  unclaimed = saved.without_claim()
  seen.check_unchanged(shown.figures(id, saved))
  db.save_delivery(tx, id, unclaimed, :withdrawn)
}
