// What's saved, in the words that claims use. Only proofs can call these. They read the rows for
// themselves and share no code with the server, so that one slip can't change both.
import server/private_rows { Private }
import ./comparison { Report }
import ./delivery { Delivery, DeliveryId }
import ./state { State }

pub spec fn inside<T: Copy>(stored: Private<T>?) -> T? {
  row = try stored
  row.read(private_rows.read_as(row.owner))
}

// What a nursery has reported on a batch, or none if it hasn't.
pub spec fn report(db: State, batch_id: Text, nursery_id: Text) -> Report? {
  saved = try inside(db.deliveries().row((batch_id, nursery_id)))
  Report { nursery_id, seeds: saved.seeds, seedlings: try saved.seedlings }
}

// Whether these are the batch's reports, with none made up, left out or counted twice.
pub spec fn are_all_reports(db: State, batch_id: Text, reports: [Report]) -> Bool {
  opaque

  reports.all_distinct(it => it.nursery_id)
    and (every it in reports { report(db, batch_id, it.nursery_id) == some(it) })
    and (every nursery_id: Text {
      if report(db, batch_id, nursery_id) is some(it) { reports.has(it) }
    })
}

pub spec fn delivery(db: State, id: DeliveryId) -> Delivery? {
  inside(db.deliveries().row((id.batch, id.nursery)))
}

// What a verdict granted, less any advance, until staff mark it as sent.
pub spec fn seeds_owed(saved: Delivery) -> Int {
  verdict = saved.verdict else return 0
  if saved.replaced_at is none { max(0, verdict.seeds - (saved.advance?.seeds else 0)) } else { 0 }
}
