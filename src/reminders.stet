// Mail that asks a nursery's buyers for their count: once when counting opens, and once a week
// before each last day.
import json { Json }
import server/backend { Tx }
import server/jobs
import server/private_rows
import ../share/counting { Day, Window, day_of, in_words }
import ./buyer_mail
import ./delivery { DeliveryId, DeliveryKey }
import ./mail_settings { Mailer }
import ./state { database, State }

// One delivery's reminders. They're kept apart from it, since sending one isn't a change that
// belongs in its history, or that should put a buyer's screen out of date.
pub data Schedule {
  awaited: Window? = none,  // The delivery's days, while a count is awaited.
  is_opening_sent: Bool = false,
  closing_sent_for: Day? = none,  // The last day that the second reminder was sent for.
}

fn closing_day(window: Window) -> Day { window.last_day - 7 }

// The day on which the next reminder is due, which may have passed.
pub fn Schedule.due_on(self) -> Day? {
  window = try @awaited
  if not @is_opening_sent { return window.first_day }
  if @closing_sent_for == window.last_day { none } else { closing_day(window) }
}

// Deals with all that's due, and returns whether that takes an email. Once the last day has
// passed, what wasn't sent waits for the delivery to be given another.
fn Schedule.catch_up(edit self, today: Day) -> Bool {
  // There's an email just when a count is awaited, it's open, and one of the two is due and unsent.
  claim result
    == (old @awaited is some(days)
      and days.first_day <= today <= days.last_day
      and (not old @is_opening_sent
        or (today >= days.last_day - 7 and old @closing_sent_for != days.last_day)))

  // That one does for both, so no other follows it today.
  claim not @is_due(today)

  window = copy @awaited else return false
  if not @is_due(today) { return false }
  if today > window.last_day {
    @awaited = none
    return false
  }

  @is_opening_sent = true
  if today >= closing_day(window) { @closing_sent_for = window.last_day }
  true
}

fn Schedule.is_due(self, today: Day) -> Bool { @due_on() is some(day) and day <= today }

data Reminder { buyer_id: Text, batch_id: Text, nursery_id: Text }

Reminder is Json { is_saved = true }

data Reminders {}

Reminders is jobs.Queue {
  name = "reminders"
  Value = Reminder
}

// Queues each reminder as it falls due, until the server stops.
pub fn queue_when_due() {
  jobs.when_due(database, db => db.reminders().times(it => it.due), queue_due)
}

// The mail is queued in the change that marks it as sent, so a restart can't lose or repeat it.
fn queue_due(edit db: State, edit tx: Tx, key: DeliveryKey) {
  var schedule = db.reminders().get(key) else panic("a row that's due is there")
  needs_mail = schedule.catch_up(day_of(tx.now))
  db.save_reminders(key, schedule)
  if not needs_mail { return }

  (batch_id, nursery_id) = key
  owner: Text = "{batch_id}/{nursery_id}"
  Reminders {}.remove_for(edit tx, owner)  // This one does for any that's still held up.
  for buyer_id in buyer_mail.buyers_of(db, nursery_id) {
    Reminders {}.add(edit tx, owner, Reminder { buyer_id, batch_id, nursery_id })
  }
}

// Sends the reminders until the server stops.
pub fn send_queued() { buyer_mail.run_queue(Reminders {}, send) }

// If this fails, it's called again later, by when the count may be in, or the next reminder due.
fn send(mailer: Mailer, job: jobs.Job<Reminder>) {
  // A reminder is written without opening any nursery's row, so it can't have a name or a figure.
  claim never uses private_rows.read_as

  id = DeliveryId { batch: job.value.batch_id, nursery: job.value.nursery_id }
  schedule = database.state().reminders().get(id.key()) else return
  window = schedule.awaited else return
  today = day_of(Clock.now())
  if today > window.last_day or schedule.is_due(today) { return }

  // The clock was set back, or the delivery corrected, after this was queued.
  if today < window.first_day { fail jobs.again_in(10m) }

  // If the server dies just as the relay takes this, the key lets a mailbox drop the second copy.
  buyer_mail.send(
    mailer,
    job.value.buyer_id,
    id,
    "Please report your count by {in_words(window.last_day)}",
    key: "{job.idempotency_key}-{window.last_day}",
  )
}
