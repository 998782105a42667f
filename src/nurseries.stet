// The plantation nurseries that the garden sends seed to.
import calls { Edit }
import unicode
import server/backend { Tx, User }
import server/private_rows { Private }
import ./access
import ./shown
import ./shown { Totals }
import ./state { Name, Nursery, Region, State }

pub data NurseryDetails { name: Name, region: Region }

pub data NurserySummary { key id: Text, details: NurseryDetails, totals: Totals }

fn summary(db: State, user: User, id: Str) -> NurserySummary {
  nursery = access.nursery(db, user, id)
  NurserySummary {
    id,
    details: NurseryDetails { name: nursery.name, region: nursery.region },
    totals: shown.totals(db, user, db.deliveries_to(id)),
  }
}

// These are in the order of their names.
export query list(user: User, db: State) -> List<NurserySummary> {
  access.check_staff(user)
  db.nurseries.all_by(it => it.name).keys().map(id => summary(db, user, id))
}

export query one(user: User, db: State, id: Text) -> NurserySummary {
  access.check_staff(user)
  summary(db, user, id)
}

export mutation add(user: User, edit db: State, edit tx: Tx, details: NurseryDetails) -> Text {
  access.check_staff(user)
  id = tx.new_id()
  save(edit db, id, details)
  id
}

export mutation update(
  user: User,
  edit db: State,
  id: Text,
  change: Edit<NurseryDetails>,
) -> NurseryDetails {
  access.check_staff(user)
  details = change.over(summary(db, user, id).details)
  save(edit db, id, details)
  details
}

fn save(edit db: State, id: Str, details: NurseryDetails) {
  NurseryDetails { name, region } = details
  if db.nurseries.find(it => it.name, unicode.name_key(name)) is some((other, _)) and other != id {
    fail calls.invalid("Another nursery has that name.", field: "name")
  }

  db.nurseries.put(id, Private(id, Nursery { name, region }))
}
