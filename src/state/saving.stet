// The only ways for other modules to change the private tables.
part of state

// Besides saving the delivery, this adds the step to its history, gives it a new revision, and
// brings its reminders' schedule up to date.
pub fn State.save_delivery(
  edit self,
  tx: saved_state.Tx,
  id: DeliveryId,
  delivery: Delivery,
  step: Step,
) {
  // This tells the proofs of the rules what a mutation has saved.
  claim facts.delivery(self, id)
    == some(Delivery { ..delivery, revision: @history.count_under(id.key()) })

  @add_event(tx, id, step, delivery.guarantee)
  revision = @history.count_under(id.key())
  @deliveries.put(id.key(), Private(id.nursery, Delivery { ..delivery, revision }))
  @reschedule_reminders(id, delivery)
}

// Reminders go by the delivery's days, and stop while it has a count. The schedule keeps its record
// of which have been sent.
fn State.reschedule_reminders(edit self, id: DeliveryId, delivery: Delivery) {
  if delivery.window is none { return }
  awaited = if delivery.seedlings is none { delivery.window } else { none }
  @reminders.put(id.key(), Schedule { ..(@reminders.get(id.key()) else Schedule {}), awaited })
}

// Its history stays and records the removal, and its reminders' schedule goes.
pub fn State.remove_delivery(edit self, tx: saved_state.Tx, id: DeliveryId) {
  @deliveries.remove(id.key())
  @reminders.remove(id.key())
  @add_event(tx, id, :removed, none)
}

pub fn State.save_evidence(edit self, id: DeliveryId, reports: List<Report>) {
  @evidence.insert(id.key(), Private(garden, reports))
}

// main.stet lists who may call this.
pub fn State.save_reminders(edit self, key: DeliveryKey, schedule: Schedule) {
  @reminders.put(key, schedule)
}

fn State.add_event(
  edit self,
  tx: saved_state.Tx,
  id: DeliveryId,
  step: Step,
  guarantee: Guarantee?,
) {
  event = Event { at: tx.now, user_id: tx.user_id, step, name: @names.get(tx.user_id), guarantee }
  @history.insert(
    (id.batch, id.nursery, @history.count_under(id.key())),
    Private(id.nursery, event),
  )
}
