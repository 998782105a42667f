// The garden's batches of sprouted seed.
import calls { Edit }
import server/backend { Tx, User }
import ../share/guarantee { Guarantee }
import ./access
import ./names { reading_key }
import ./shown
import ./shown { Totals }
import ./state { Batch, BatchCode, Name, State }

pub data BatchDetails { code: BatchCode, variety: Name, guarantee: Guarantee }

pub data BatchSummary { key id: Text, details: BatchDetails, totals: Totals }

fn summary(db: State, user: User, id: Str) -> BatchSummary {
  Batch { code, variety, guarantee } = db.batches.get(id) else fail calls.not_found()
  totals = shown.totals(db, user, db.deliveries_of_batch(access.staff_pass(user), id))
  BatchSummary { id, details: BatchDetails { code, variety, guarantee }, totals }
}

// The newest is first.
export query list(user: User, db: State) -> List<BatchSummary> {
  access.check_staff(user)
  db.batches.all().reversed().keys().map(id => summary(db, user, id))
}

export query one(user: User, db: State, id: Text) -> BatchSummary {
  access.check_staff(user)
  summary(db, user, id)
}

export mutation add(user: User, edit db: State, edit tx: Tx, details: BatchDetails) -> Text {
  access.check_staff(user)
  id = tx.new_id()
  db.batches.insert(id, checked(db, id, details))
  id
}

export mutation update(
  user: User,
  edit db: State,
  id: Text,
  change: Edit<BatchDetails>,
) -> BatchDetails {
  pass = access.staff_pass(user)
  Batch { code, variety, guarantee } = db.batches.get(id) else fail calls.not_found()
  details = change.over(BatchDetails { code, variety, guarantee })
  if details.guarantee != guarantee and db.delivery_count(pass, id) > 0 {
    fail calls.invalid(
      "Seed has been sent with a guarantee of {guarantee}%, so that can't change.",
      field: "guarantee",
    )
  }

  if (details.code != code or details.variety != variety) and db.has_verdict(pass, id) {
    fail calls.invalid(
      "A claim on this batch has been confirmed, so its code and variety can't change.",
      field: if details.code != code { "code" } else { "variety" },
    )
  }

  db.batches.put(id, checked(db, id, details))
  details
}

fn checked(db: State, id: Str, details: BatchDetails) -> Batch {
  BatchDetails { code, variety, guarantee } = details
  if db.batches.all_with_key(it => it.reading, reading_key(code)).keys().any(other => other != id) {
    fail calls.invalid("Another batch has that code.", field: "code")
  }

  Batch { code, variety, guarantee }
}
