// The plantation nurseries that the garden sends seed to.
import calls { Edit }
import server/backend { Tx, User }
import server/private_rows { Private }
import ./access { StaffPass }
import ./shown
import ./shown { Totals }
import ./state { Name, Nursery, Region, State }

pub data NurseryDetails { name: Name, region: Region }

pub data NurserySummary { key id: Text, details: NurseryDetails, totals: Totals }

fn summary(db: State, user: User, id: Str) -> NurserySummary {
  nursery = access.nursery(db, user, id)
  NurserySummary {
    id,
    details: NurseryDetails { name: nursery.name, region: nursery.region },
    totals: shown.totals(db, user, db.deliveries_to(access.staff_pass(user), id)),
  }
}

// These are in the order of their names.
export query list(user: User, db: State) -> List<NurserySummary> {
  db.nurseries_by_name(access.staff_pass(user)).map(id => summary(db, user, id))
}

export query one(user: User, db: State, id: Text) -> NurserySummary {
  access.check_staff(user)
  summary(db, user, id)
}

export mutation add(user: User, edit db: State, edit tx: Tx, details: NurseryDetails) -> Text {
  pass = access.staff_pass(user)
  id = tx.new_id()
  save(edit db, pass, id, details)
  id
}

export mutation update(
  user: User,
  edit db: State,
  id: Text,
  change: Edit<NurseryDetails>,
) -> NurseryDetails {
  pass = access.staff_pass(user)
  details = change.over(summary(db, user, id).details)
  save(edit db, pass, id, details)
  details
}

fn save(edit db: State, pass: StaffPass, id: Str, details: NurseryDetails) {
  NurseryDetails { name, region } = details
  if db.nurseries_named(pass, name).any(other => other != id) {
    fail calls.invalid("Another nursery has that name.", field: "name")
  }

  db.nurseries.put(id, Private(id, Nursery { name, region }))
}
