// The garden's record of which batch went to which nursery. `Figures` says why correcting checks
// the screen before its step, and removing and giving time check it after.
import calls { Edit, Seen }
import time
import server/backend { Now, Tx, User }
import ../share/counting { Timing, day_of }
import ../share/guarantee { Guarantee, Seeds }
import ./access
import ./account
import ./delivery { Delivery, DeliveryId, Step }
import ./facts
import ./notices
import ./shown
import ./shown { Figures, ShownDelivery }
import ./state { State }

pub data Sending { seeds: Seeds, sent_on: time.Date }

// What the form for correcting edits. Nobody types `revision`, but with it any change to the
// delivery puts the form out of date, even one that leaves the seeds and the date as they were.
pub data Correction { revision: Int, seeds: Seeds, sent_on: time.Date }

fn Correction.new(saved: Delivery) -> Correction {
  Correction { revision: saved.revision, seeds: saved.seeds, sent_on: saved.sent_on }
}

pub data ShownEvent { at: Moment, user_id: Text, by: Text, step: Step, guarantee: Guarantee? }
pub data DeliveryPage { delivery: ShownDelivery, timing: Timing, history: List<ShownEvent> }

export query one(user: User, db: State, now: Now, id: DeliveryId) -> DeliveryPage {
  today = day_of(now)
  delivery = shown.one(db, user, id).as_of(today)
  history = access.history(db, user, id).map(event => {
    by = event.name else account.name_of(db, event.user_id)
    ShownEvent {
      at: event.at,
      user_id: event.user_id,
      by,
      step: event.step,
      guarantee: event.guarantee,
    }
  })

  DeliveryPage { timing: counting.timing(delivery.window, today), delivery, history }
}

export query of_batch(user: User, db: State, now: Now, batch_id: Text) -> List<ShownDelivery> {
  ids = db.ever_recorded_of_batch(access.staff_pass(user), batch_id)
  shown.newest_first_as_of(db, user, ids, day_of(now))
}

export query of_nursery(user: User, db: State, now: Now, nursery_id: Text) -> List<ShownDelivery> {
  access.check_staff(user)
  shown.newest_first_as_of(db, user, access.ever_recorded_to(db, user, nursery_id), day_of(now))
}

export mutation record(
  user: User,
  edit db: State,
  edit tx: Tx,
  batch_id: Text,
  nursery_id: Text,
  sending: Sending,
) {
  pass = access.staff_pass(user)
  batch = db.batches.get(batch_id) else fail calls.not_found()
  if not db.nurseries.has(nursery_id) {
    fail calls.invalid("Choose a nursery.", field: "nursery_id")
  }

  id = DeliveryId { batch: batch_id, nursery: nursery_id }
  if db.has_delivery(pass, id) {
    fail calls.invalid(
      "That nursery already has a delivery of this batch. Correct that one.",
      field: "nursery_id",
    )
  }

  Sending { seeds, sent_on } = sending
  check_day(sent_on, tx.now)
  window = batch.counting_days.map(days => days.window(sent_on, day_of(tx.now), none))
  db.save_delivery(
    tx,
    id,
    Delivery { sent_on, seeds, guarantee: batch.guarantee, window },
    :recorded(seeds, sent_on),
  )
}

export mutation correct(
  user: User,
  edit db: State,
  edit tx: Tx,
  id: DeliveryId,
  change: Edit<Correction>,
) -> Correction {
  saved = access.delivery_for_staff(db, user, id)
  was = Correction(saved)
  Correction { seeds, sent_on, .. } = change.over(
    was,
    message: "This delivery has changed since you saw it. Look again before you correct it.",
  )

  saved.check_not_counted()
  if seeds == saved.seeds and sent_on == saved.sent_on { return was }

  check_day(sent_on, tx.now)
  batch = db.batches.get(id.batch) else panic("a batch is never removed")
  window = batch.counting_days.map(days => days.window(sent_on, day_of(tx.now), saved.extended_to))
  db.save_delivery(tx, id, Delivery { ..saved, seeds, sent_on, window }, :corrected(seeds, sent_on))
  Correction(access.delivery(db, user, id))
}

export mutation remove(user: User, edit db: State, edit tx: Tx, seen: Seen<Figures>) {
  id = seen.value.id
  saved = access.delivery_for_staff(db, user, id)
  saved.check_not_counted()
  seen.check_unchanged(shown.figures(id, saved))
  db.remove_delivery(tx, id)
  notices.tell_buyers(db, edit tx, id, :removed)
}

// Gives a delivery a later last day to count.
export mutation extend(
  user: User,
  edit db: State,
  edit tx: Tx,
  seen: Seen<Figures>,
  last_day: time.Date,
) {
  id = seen.value.id
  saved = access.delivery_for_manager(db, user, id, :give_time)
  day = last_day.day_number()
  extended = saved.with_more_time(day, day_of(tx.now))
  seen.check_unchanged(shown.figures(id, saved))
  db.save_delivery(tx, id, extended, :extended(day))
  notices.tell_buyers(db, edit tx, id, :extended)
}

fn check_day(day: time.Date, now: Moment) {
  if day.year < 2000 {
    fail calls.invalid("Enter a day from 1 January 2000 onward.", field: "sent_on")
  }

  // The server doesn't know the garden's time zone, so it accepts a day that has begun anywhere.
  if day > time.date(now + 14h) {
    fail calls.invalid("That day hasn't come yet.", field: "sent_on")
  }
}

// ## Proofs

// A correction only works if what its form began from has the current revision. A claim on
// `correct` can't look inside its Edit, so this makes one. It never runs.
pub fn no_old_form_corrects(
  user: User,
  edit db: State,
  edit tx: Tx,
  id: DeliveryId,
  began_from: Correction,
  typed: Correction,
) {
  claim if succeeds { facts.delivery(old db, id)?.revision == began_from.revision }

  _ = correct(user, edit db, edit tx, id, Edit.of(began_from, typed))
}
