// What `State.rules` asks of each change. The files in rules/ have a function for each rule, named
// after the sentence that the log gives if it's broken. Each rule is checked as the server runs,
// and one that ends in `proved require` is also proved of every mutation and job.
//
// The rules repeat what the mutations do on purpose, so that one slip can't change both.
import server/members { Members }
import server/private_rows { Private }
import server/saved_state { Tx }
import ../share/counting { Window, day_of }
import ../share/guarantee { seeds_owed }
import ./comparison { Report }
import ./delivery { Delivery, DeliveryId, Event, Step }
import ./facts
import ./roles
import ./state { State, garden }

part rules/records, rules/people, rules/days, rules/claims, rules/history

// Only `State.rules` and `access.reports` may reach this, as main.stet claims.
fn opened<T: Copy>(stored: Private<T>?) -> T? {
  row = try stored
  row.read(private_rows.read_as(row.owner))
}

// If `opened` missed a row, every rule would let a change to it through.
pub proof fn every_row_is_opened(owner: Text, saved: Delivery) {
  claim opened(Private(owner, saved)) == some(saved)
  claim opened<Delivery>(none) is none
}

// Every count that has been reported on a batch.
pub fn reports_on(db: State, batch_id: Str) -> List<Report> {
  db.counted_deliveries(batch_id).map(key => {
    saved = opened(db.deliveries().get(key)) else panic("an index only has saved rows")
    seedlings = saved.seedlings else panic("this index only has counted rows")
    Report { nursery_id: key.1, seeds: saved.seeds, seedlings }
  })
}

// The confirm and the rule that checks it both rest on `reports_on`.
pub proof fn all_reports_are_gathered(db: State, batch_id: Text) {
  claim if reports_on(db, batch_id) returns reports {
    facts.are_all_reports(db, batch_id, reports) and reports.size == db.report_count(batch_id)
  }

  if db.counted_deliveries(batch_id) returns keys {
    prove every key in keys {
      key.0 == batch_id and facts.report(db, batch_id, key.1) is not none
    }

    prove every nursery_id: Text {
      if facts.report(db, batch_id, nursery_id) is not none { keys.has((batch_id, nursery_id)) }
    }

    prove keys.all_distinct(key => key.1)
  }
}

// Whether `rule` is true of each delivery that changed, as it was and as it is now. It's none
// before it's recorded, and after it's removed.
fn each_change(
  before: State,
  after: State,
  rule: fn(DeliveryId, Delivery?, Delivery?) -> Bool,
) -> Bool {
  after.deliveries().all_changes(
    before.deliveries(),
    (key, was, now) => rule(DeliveryId(key), opened(was), opened(now)),
  )
}

pub fn private_rows_belong_to_their_nursery(before: State, after: State) -> Bool {
  after.nurseries.all_changes(before.nurseries, (id, _, row) => row?.owner == id)
    and after.deliveries()
      .all_changes(before.deliveries(), (key, _, row) => row is none or row?.owner == key.1)
    and after.evidence().all_changes(before.evidence(), (_, _, row) => row?.owner == garden)
    and after.history()
      .all_changes(before.history(), (key, _, row) => row is none or row?.owner == key.1)
}

fn is_same_sending(was: Delivery?, now: Delivery?) -> Bool {
  was?.seeds == now?.seeds and was?.sent_on == now?.sent_on
}
