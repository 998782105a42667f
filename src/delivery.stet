// One nursery's share of one batch, and the steps that it goes through. Who may take each step is
// up to access.stet.
import json { Json }
import time
import ../share/guarantee { Guarantee, Seeds }

// A nursery has one delivery of each batch, so these two ids identify it.
pub data DeliveryId { batch: Text, nursery: Text }

// The same, as the store has it. The batch comes first, so that a batch's rows are together.
pub type DeliveryKey = (Text, Text)

pub fn DeliveryId.key(self) -> DeliveryKey { (@batch, @nursery) }

pub fn DeliveryId.new(key: DeliveryKey) -> DeliveryId {
  DeliveryId { batch: key.0, nursery: key.1 }
}

// `guarantee` is the batch's, and is kept here so that a row says all that's owed on it.
pub data Delivery { sent_on: time.Date, seeds: Seeds, guarantee: Guarantee }

// What someone did to a delivery. The nursery's buyers can read these.
pub type Step =
  | recorded(seeds: Seeds, sent_on: time.Date)
  | corrected(seeds: Seeds, sent_on: time.Date)
  | removed

pub Step is Json

pub data Event { at: Moment, user_id: Text, step: Step }
