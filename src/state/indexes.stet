// The ways to find a table's rows, besides by their keys. The store keeps these up to date.
part of state

// `reading` isn't unique, here or for nurseries, since a server wouldn't start on rows that an
// earlier release let in.
pub data BatchIndexes { code: store.Index<Text>, reading: store.Index<Text> }

pub BatchIndexes is store.Indexes<Text, Batch> {
  fn add_keys(edit self, _id: Text, batch: Batch) {
    @code.add_unique(unicode.name_key(batch.code))
    @reading.add(reading_key(batch.code))
  }
}

// An index's keys aren't private, so these fields are. Other modules ask a method of State.
pub type NurseryIndexes { name: store.Index<Text>, reading: store.Index<Text> }

pub NurseryIndexes is store.Indexes<Text, Private<Nursery>> {
  fn add_keys(edit self, _id: Text, stored: Private<Nursery>) {
    nursery = copy stored.read_for_index(@name)
    @name.add_unique(unicode.name_key(nursery.name))
    @reading.add(reading_key(nursery.name))
  }
}

// `nursery` only repeats a part of the key. The rest tell of what's in a row, so they're private.
pub type DeliveryIndexes {
  pub nursery: store.Index<Text>,
  counted_batch: store.Index<Text>,
  uncounted: store.Index<(Int, Int)>,  // by its last day, and then when it was sent
  claimed: store.Index<Moment>,
  unsettled: store.Index<Moment>,          // It has been claimed for, and isn't replaced yet.
  unclaimed_advance: store.Index<Moment>,  // Its claim was withdrawn or sent back.
}

pub DeliveryIndexes is store.Indexes<DeliveryKey, Private<Delivery>> {
  fn add_keys(edit self, key: DeliveryKey, stored: Private<Delivery>) {
    @nursery.add(stored.owner)
    saved = copy stored.read_for_index(@nursery)
    Delivery { sent_on, window, seedlings, claimed_at, .. } = saved
    if seedlings is none {
      @uncounted.add((window?.last_day else Int.max_value(), sent_on.day_number()))
    } else {
      @counted_batch.add(key.0)
    }

    if claimed_at is none and saved.advance is some(advance) {
      @unclaimed_advance.add(advance.sent_at)
    }

    at = claimed_at else return
    @claimed.add(at)
    if not saved.is_replaced() { @unsettled.add(at) }
  }
}

// These have the first entry of each history, so they find a delivery even once it's removed.
pub data HistoryIndexes { batch: store.Index<Text>, nursery: store.Index<Text> }

pub HistoryIndexes is store.Indexes<(Text, Text, Int), Private<Event>> {
  fn add_keys(edit self, key: (Text, Text, Int), _stored: Private<Event>) {
    if key.2 != 0 { return }
    @batch.add(key.0)
    @nursery.add(key.1)
  }
}

pub data ScheduleIndexes { due: store.Due }

pub ScheduleIndexes is store.Indexes<DeliveryKey, Schedule> {
  fn add_keys(edit self, _key: DeliveryKey, schedule: Schedule) {
    @due.add(schedule.due_on().map(day => date_of(day).start_of_day()))
  }
}
