// The garden's batches of sprouted seed.
import calls
import unicode
import server/backend { Tx, User }
import ../share/guarantee { Guarantee }
import ./access
import ./state { Batch, BatchCode, Name, State }

pub data BatchDetails { code: BatchCode, variety: Name, guarantee: Guarantee }

pub data BatchSummary { key id: Text, details: BatchDetails }

fn details_of(batch: Batch) -> BatchDetails {
  BatchDetails { code: batch.code, variety: batch.variety, guarantee: batch.guarantee }
}

// The newest is first.
export query list(user: User, db: State) -> List<BatchSummary> {
  access.check_staff(user)
  db.batches.all()
    .reversed()
    .map(row => BatchSummary { id: row.key(), details: details_of(row.value()) })
}

export mutation add(user: User, edit db: State, edit tx: Tx, details: BatchDetails) -> Text {
  access.check_staff(user)
  id = tx.new_id()
  db.batches.insert(id, checked(db, id, details))
  id
}

fn checked(db: State, id: Str, details: BatchDetails) -> Batch {
  BatchDetails { code, variety, guarantee } = details
  if db.batches.find(it => it.code, unicode.name_key(code)) is some((other, _)) and other != id {
    fail calls.invalid("Another batch has that code.", field: "code")
  }

  Batch { code, variety, guarantee }
}
