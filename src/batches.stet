// The garden's batches of sprouted seed.
import calls { Edit }
import server/backend { Tx, User }
import ../share/counting { CountingDays, DaysAfterSending, min_days }
import ../share/guarantee { Guarantee }
import ../share/spelling
import ./access
import ./shown
import ./shown { Totals }
import ./state { Batch, BatchCode, Name, State }

pub data BatchDetails {
  code: BatchCode,
  variety: Name,
  guarantee: Guarantee,
  first_day: DaysAfterSending? = none,
  last_day: DaysAfterSending? = none,
}

fn BatchDetails.new(batch: Batch) -> BatchDetails {
  Batch { code, variety, guarantee, counting_days: days } = batch
  BatchDetails { code, variety, guarantee, first_day: days?.first, last_day: days?.last }
}

pub data BatchSummary { key id: Text, details: BatchDetails, totals: Totals }

fn summary(db: State, user: User, id: Str) -> BatchSummary {
  batch = db.batches.get(id) else fail calls.not_found()
  totals = shown.totals(db, user, db.deliveries_of_batch(access.staff_pass(user), id))
  BatchSummary { id, details: BatchDetails(batch), totals }
}

// The newest is first.
export query list(user: User, db: State) -> List<BatchSummary> {
  access.check_staff(user)
  db.batches.all().reversed().keys().map(id => summary(db, user, id))
}

export query one(user: User, db: State, id: Text) -> BatchSummary {
  access.check_staff(user)
  summary(db, user, id)
}

export mutation add(user: User, edit db: State, edit tx: Tx, details: BatchDetails) -> Text {
  access.check_staff(user)
  id = tx.new_id()
  db.batches.insert(id, checked(db, id, details))
  id
}

export mutation update(
  user: User,
  edit db: State,
  id: Text,
  change: Edit<BatchDetails>,
) -> BatchDetails {
  pass = access.staff_pass(user)
  was = BatchDetails(db.batches.get(id) else fail calls.not_found())
  BatchDetails { code, variety, guarantee, first_day, last_day } = was
  details = change.over(was)
  if details.guarantee != guarantee and db.delivery_count(pass, id) > 0 {
    fail calls.invalid(
      "Seed has been sent with a guarantee of {guarantee}%, so that can't change.",
      field: "guarantee",
    )
  }

  if (details.first_day != first_day or details.last_day != last_day)
      and db.delivery_count(pass, id) > 0 {
    fail calls.invalid(
      "Seed of this batch has been sent, so its counting days can't change.",
      field: if details.first_day != first_day { "first_day" } else { "last_day" },
    )
  }

  if (details.code != code or details.variety != variety) and db.has_verdict(pass, id) {
    fail calls.invalid(
      "A claim on this batch has been confirmed, so its code and variety can't change.",
      field: if details.code != code { "code" } else { "variety" },
    )
  }

  db.batches.put(id, checked(db, id, details))
  details
}

fn checked(db: State, id: Str, details: BatchDetails) -> Batch {
  BatchDetails { code, variety, guarantee, first_day, last_day } = details
  if db.batches.get(id)?.code != code {
    spelling.check_new(:batch_code, code, id, db.batches_coded(code))
  }

  Batch { code, variety, guarantee, counting_days: checked_days(first_day, last_day) }
}

fn checked_days(first_day: DaysAfterSending?, last_day: DaysAfterSending?) -> CountingDays? {
  if first_day is none and last_day is none { return none }
  first = first_day else fail calls.invalid(both_or_neither, field: "first_day")
  last = last_day else fail calls.invalid(both_or_neither, field: "last_day")
  if last < first + min_days {
    fail calls.invalid(
      "The last day has to be at least {min_days} after the first.",
      field: "last_day",
    )
  }

  CountingDays { first, last }
}

const both_or_neither = "Give both days, or neither."
