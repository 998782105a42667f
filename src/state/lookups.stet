// What other modules may ask of the indexes and the private tables. A method that tells of
// other nurseries takes a StaffPass, or else main.stet lists who may call it.
part of state

// ## Batches

// The ids of those whose codes read the same as this one.
pub fn State.batches_coded(self, code: Str) -> List<Text> {
  @batches.all_with_key(it => it.reading, reading_key(code)).keys()
}

// ## Nurseries, for staff

// Their ids, in the order of their names.
pub fn State.nurseries_by_name(self, _: StaffPass) -> List<Text> {
  @nurseries.all_by(it => it.name).keys()
}

// The ids of those whose names read the same as this one.
pub fn State.nurseries_named(self, _: StaffPass, name: Str) -> List<Text> {
  @nurseries.all_with_key(it => it.reading, reading_key(name)).keys()
}

// ## Deliveries, for staff

pub fn State.has_delivery(self, _: StaffPass, id: DeliveryId) -> Bool { @deliveries.has(id.key()) }

pub fn State.delivery_count(self, _: StaffPass, batch_id: Str) -> Int {
  @deliveries.count_under(batch_id)
}

pub fn State.has_verdict(self, _: StaffPass, batch_id: Str) -> Bool {
  @evidence.count_under(batch_id) > 0
}

pub fn State.deliveries_of_batch(self, _: StaffPass, batch_id: Str) -> List<DeliveryId> {
  @deliveries.all().under(batch_id).keys().map(key => DeliveryId(key))
}

pub fn State.deliveries_to(self, _: StaffPass, nursery_id: Str) -> List<DeliveryId> {
  @deliveries.all_with_key(it => it.nursery, nursery_id).keys().map(key => DeliveryId(key))
}

// This has the removed deliveries too.
pub fn State.ever_recorded_of_batch(self, _: StaffPass, batch_id: Str) -> List<DeliveryId> {
  @history.all_with_key(it => it.batch, batch_id).keys().map(key => DeliveryId((key.0, key.1)))
}

// The newest claim is first.
pub fn State.claimed_deliveries(self, _: StaffPass) -> List<DeliveryId> {
  @deliveries.all_by(it => it.claimed).reversed().keys().map(key => DeliveryId(key))
}

// The oldest claim is first.
pub fn State.unsettled_deliveries(self, _: StaffPass) -> List<DeliveryId> {
  @deliveries.all_by(it => it.unsettled).keys().map(key => DeliveryId(key))
}

// The oldest advance is first.
pub fn State.advances_with_no_claim(self, _: StaffPass) -> List<DeliveryId> {
  @deliveries.all_by(it => it.unclaimed_advance).keys().map(key => DeliveryId(key))
}

// Those that are uncounted and not missed. The soonest last day is first, and the undated are last.
pub fn State.counts_to_come(self, _: StaffPass, today: Day) -> List<DeliveryId> {
  @deliveries
    .all_by(it => it.uncounted)
    .from((today, Int.min_value()))
    .keys()
    .map(key => DeliveryId(key))
}

// ## For the callers that main.stet lists

pub fn State.deliveries(self) -> read Deliveries { @deliveries }

pub fn State.evidence(self) -> read Evidence { @evidence }

pub fn State.history(self) -> read History { @history }

pub fn State.reminders(self) -> read Schedules { @reminders }

pub fn State.counted_deliveries(self, batch_id: Str) -> List<DeliveryKey> {
  @deliveries.all_with_key(it => it.counted_batch, batch_id).keys()
}

// How many nurseries have reported on a batch. This doesn't open their rows.
pub fn State.report_count(self, batch_id: Str) -> Int {
  @deliveries.count_by(it => it.counted_batch, batch_id)
}
