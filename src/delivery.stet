// One nursery's share of one batch, and the steps that it goes through. Who may take each step is
// up to access.stet.
import calls
import json { Json }
import time
import ../share/guarantee
import ../share/guarantee { Guarantee, Seedlings, Seeds }

// A nursery has one delivery of each batch, so these two ids identify it.
pub data DeliveryId { batch: Text, nursery: Text }

// The same, as the store has it. The batch comes first, so that a batch's rows are together.
pub type DeliveryKey = (Text, Text)

pub fn DeliveryId.key(self) -> DeliveryKey { (@batch, @nursery) }

pub fn DeliveryId.new(key: DeliveryKey) -> DeliveryId {
  DeliveryId { batch: key.0, nursery: key.1 }
}

// `guarantee` is the batch's, and is kept here so that a row says all that's owed on it.
pub data Delivery {
  sent_on: time.Date,
  seeds: Seeds,
  guarantee: Guarantee,
  seedlings: Seedlings? = none,
} where (seedlings else 0) <= seeds

// This is 0 until there's a count.
pub fn Delivery.shortfall(self) -> Seedlings {
  guarantee.shortfall(@seeds, @guarantee, @seedlings else return 0)
}

// Otherwise the garden could make a shortfall disappear, or tilt someone else's comparison.
pub fn Delivery.check_not_counted(self) {
  if @seedlings is not none {
    fail calls.invalid(
      "The nursery has reported its count. To change this, ask them to take it back."
    )
  }
}

pub fn Delivery.with_count(self, seedlings: Seedlings?) -> Delivery {
  if (seedlings else 0) > @seeds {
    fail calls.invalid(
      "Only {@seeds.with_noun("seed was", "seeds were")} sent, so no more can have come up."
    )
  }

  Delivery { ..self, seedlings }
}

// What someone did to a delivery. The nursery's buyers can read these.
pub type Step =
  | recorded(seeds: Seeds, sent_on: time.Date)
  | corrected(seeds: Seeds, sent_on: time.Date)
  | removed
  | counted(seedlings: Seedlings)
  | count_taken_back

pub Step is Json

pub data Event { at: Moment, user_id: Text, step: Step }
