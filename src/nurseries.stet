// The plantation nurseries that the garden sends seed to.
import calls { Edit }
import server/backend { Tx, User }
import server/private_rows { Private }
import ../share/spelling
import ./access
import ./shown
import ./shown { Totals }
import ./state { Name, Nursery, Region, State }

pub data NurseryDetails { name: Name, region: Region }

pub data NurserySummary { key id: Text, details: NurseryDetails, totals: Totals }

fn summary(db: State, user: User, id: Str) -> NurserySummary {
  nursery = access.nursery(db, user, id)
  NurserySummary {
    id,
    details: NurseryDetails { name: nursery.name, region: nursery.region },
    totals: shown.totals(db, user, db.deliveries_to(access.staff_pass(user), id)),
  }
}

// These are in the order of their names.
export query list(user: User, db: State) -> List<NurserySummary> {
  db.nurseries_by_name(access.staff_pass(user)).map(id => summary(db, user, id))
}

export query one(user: User, db: State, id: Text) -> NurserySummary {
  access.check_staff(user)
  summary(db, user, id)
}

export mutation add(user: User, edit db: State, edit tx: Tx, details: NurseryDetails) -> Text {
  pass = access.staff_pass(user)
  id = tx.new_id()
  spelling.check_new(:nursery_name, details.name, id, db.nurseries_named(pass, details.name))
  save(edit db, id, details)
  id
}

export mutation update(
  user: User,
  edit db: State,
  id: Text,
  change: Edit<NurseryDetails>,
) -> NurseryDetails {
  pass = access.staff_pass(user)
  was = summary(db, user, id).details
  details = change.over(was)
  if details.name != was.name {
    spelling.check_new(:nursery_name, details.name, id, db.nurseries_named(pass, details.name))
  }

  save(edit db, id, details)
  details
}

fn save(edit db: State, id: Str, details: NurseryDetails) {
  NurseryDetails { name, region } = details
  db.nurseries.put(id, Private(id, Nursery { name, region }))
}
