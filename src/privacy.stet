// Proves that what a buyer is sent doesn't depend on any other nursery. Nothing calls this code.
//
// Each proof makes one call in two gardens that look alike to the buyer, and compares the replies,
// or the refusals. The gardens have the same batches and the same people's names. They may differ
// in which other nurseries there are, and in their names, seeds, dates, counts, claims, notes and
// verdicts.
import calls { Edit, Seen }
import time
import server/backend { Now, Tx, User }
import ../share/counting { Day, day_of }
import ../share/guarantee { Seedlings }
import ./access
import ./account
import ./batches { BatchDetails }
import ./claims
import ./counts
import ./deliveries { Correction, Sending }
import ./delivery { DeliveryId, DeliveryKey, Note, Reason }
import ./facts
import ./home
import ./nurseries { NurseryDetails }
import ./roles { Role }
import ./shown { Figures }
import ./state { Name, State }
import ./verdicts { Proposal }

// All that a buyer at the nursery `own` may learn is the same in both.
spec fn look_alike(a: State, b: State, user: User, own: Text) -> Bool {
  is_buyer(a, user, own)
    and is_buyer(b, user, own)
    and identical(a.names, b.names)
    and identical(a.batches, b.batches)
    and identical(a.nurseries.row(own), b.nurseries.row(own))
    and (every key: DeliveryKey {
      if key.1 == own { identical(a.deliveries().row(key), b.deliveries().row(key)) }
    })
    and (every key: (Text, Text, Int) {
      if key.1 == own { identical(a.history().row(key), b.history().row(key)) }
    })
    and (every batch: Text { is_waiting(a, batch, own) == is_waiting(b, batch, own) })
}

// `State.rules` keeps each row's owner right.
spec fn is_buyer(db: State, user: User, own: Text) -> Bool {
  user.role < Role.clerk.rank()
    and db.buyers.row(user.id) == some(own)
    and db.nurseries.row(own)?.owner == own
    and (every key: DeliveryKey {
      if db.deliveries().row(key) is some(row) { row.owner == key.1 }
    })
}

// Their own report is one of the three.
spec fn is_waiting(db: State, batch: Text, own: Text) -> Bool {
  saved = facts.delivery(db, DeliveryId { batch, nursery: own }) else return false
  saved.claimed_at is not none and saved.verdict is none and db.report_count(batch) < 3
}

type Outcome<T, E> = replied(T) | refused(E)

fn outcome<T, E>(call: fn() -> T fails E) -> Outcome<T, E> {
  :replied(call() catch refusal { return :refused(refusal) })
}

// ## Every export, listed or not

// The functions that main.stet lets read the deliveries, their evidence or their history.
pub type Reading =
  | delivery
  | removed_delivery
  | ever_recorded_to
  | history
  | report
  | reports
  | evidence
  | shown

// `id` may be any nursery's.
pub fn no_reading_tells(
  a: State,
  b: State,
  user: User,
  own: Text,
  id: DeliveryId,
  asked: Reading,
) -> ProofOnly<Bool> fails nothing {
  proved require look_alike(a, b, user, own)
  claim result

  proof same_list(a, b, user, own)
  proof same_delivery(a, b, user, own, id)
  proof if id.nursery == own { same_history(a, b, user, own, id) }
  match asked {
    :delivery => same_reply(a, b, db => access.delivery(db, user, id))
    :removed_delivery => same_reply(a, b, db => access.removed_delivery(db, user, id))
    :ever_recorded_to => same_reply(a, b, db => access.ever_recorded_to(db, user, id.nursery))
    :history => same_reply(a, b, db => access.history(db, user, id))
    :report => same_reply(a, b, db => access.report(db, user, id))
    :reports => same_reply(a, b, db => access.reports(db, user, id.batch))
    :evidence => same_reply(a, b, db => access.evidence(db, user, id))
    :shown => same_reply(a, b, db => shown.one(db, user, id))
  }
}

// ## Queries

// Every query that takes a `User`. A case for a new one proves that it keeps the other secrets too.
pub type Query =
  | me
  | home
  | delivery(id: DeliveryId)
  | deliveries_of_batch(id: Text)
  | deliveries_of_nursery(id: Text)
  | batch(id: Text)
  | batches
  | nursery(id: Text)
  | nurseries
  | claims
  | review(id: DeliveryId)

pub fn no_query_tells(
  a: State,
  b: State,
  user: User,
  own: Text,
  now: Now,
  asked: Query,
) -> ProofOnly<Bool> fails nothing {
  proved require look_alike(a, b, user, own)
  claim result

  match asked {
    :me => same_reply(a, b, db => account.me(user, db))
    :home => {
      proof same_home(a, b, user, own, now)
      same_reply(a, b, db => home_of(db, user, own, now))
    }
    :delivery(id) => {
      proof same_delivery(a, b, user, own, id)
      proof if id.nursery == own { same_history(a, b, user, own, id) }
      same_reply(a, b, db => deliveries.one(user, db, now, id))
    }
    :deliveries_of_batch(id) => same_reply(a, b, db => deliveries.of_batch(user, db, now, id))
    :deliveries_of_nursery(id) => same_reply(a, b, db => deliveries.of_nursery(user, db, now, id))
    :batch(id) => same_reply(a, b, db => batches.one(user, db, id))
    :batches => same_reply(a, b, db => batches.list(user, db))
    :nursery(id) => same_reply(a, b, db => nurseries.one(user, db, id))
    :nurseries => same_reply(a, b, db => nurseries.list(user, db))
    :claims => same_reply(a, b, db => verdicts.claims(user, db))
    :review(id) => same_reply(a, b, db => verdicts.review(user, db, now, id))
  }
}

fn same_reply<T, E>(a: State, b: State, ask: fn(State) -> T fails E) -> ProofOnly<Bool> {
  (first, second) = (outcome(() => ask(a)), outcome(() => ask(b)))
  proof_only(identical(first, second))
}

// A buyer's home is never refused, so there are only replies to compare.
fn home_of(db: State, user: User, own: Text, now: Now) -> home.Home {
  proved require is_buyer(db, user, own)
  claim succeeds and identical(result, home.get(user, db, now))

  ids = access.ever_recorded_to(db, user, own)
  prove every id in ids {
    id.nursery == own and db.history().row((id.batch, own, 0)) is not none
  }

  home.get(user, db, now)
}

// A server that refused every query would tell nothing either.
pub fn a_buyer_sees_their_deliveries(db: State, user: User, own: Text, now: Now, batch: Text) {
  proved require is_buyer(db, user, own)
  proved require db.deliveries().row((batch, own)) is not none
    or db.history().row((batch, own, 0)) is not none
  claim succeeds

  _ = home_of(db, user, own, now)
  _ = deliveries.one(user, db, now, DeliveryId { batch, nursery: own })
}

// ## Mutations

// Every mutation that takes a `User` and a `State`. A case for a new one proves the same of it.
pub type Mutation =
  | rename(Edit<Name>)
  | report(Seen<Figures>, Seedlings)
  | take_back(Seen<Figures>)
  | make_claim(Seen<Figures>, Note)
  | withdraw(Seen<Figures>)
  | add_batch(BatchDetails)
  | update_batch(Text, Edit<BatchDetails>)
  | add_nursery(NurseryDetails)
  | update_nursery(Text, Edit<NurseryDetails>)
  | record(DeliveryId, Sending)
  | correct(DeliveryId, Edit<Correction>)
  | remove(Seen<Figures>)
  | extend(Seen<Figures>, time.Date)
  | confirm(Seen<Proposal>)
  | send_back(Seen<Figures>, Reason)
  | send_advance(Seen<Figures>)
  | mark_replaced(DeliveryId)

// So a buyer can't test a guess at another nursery's figures, or its name, by what's refused.
pub fn no_mutation_tells(
  a: State,
  b: State,
  tx: Tx,
  user: User,
  own: Text,
  asked: Mutation,
) -> ProofOnly<Bool> fails nothing {
  proved require look_alike(a, b, user, own)
  claim result

  match asked {
    :rename(change) => same_answer(a, b, tx, (db, _) => account.rename(user, edit db, change))
    :report(seen, count) =>
      same_answer(a, b, tx, (db, t) => counts.report(user, edit db, edit t, seen, count))
    :take_back(seen) =>
      same_answer(a, b, tx, (db, t) => counts.take_back(user, edit db, edit t, seen))
    :make_claim(seen, note) =>
      same_answer(a, b, tx, (db, t) => claims.make(user, edit db, edit t, seen, note))
    :withdraw(seen) =>
      same_answer(a, b, tx, (db, t) => claims.withdraw(user, edit db, edit t, seen))
    :add_batch(details) =>
      same_answer(a, b, tx, (db, t) => batches.add(user, edit db, edit t, details))
    :update_batch(id, change) =>
      same_answer(a, b, tx, (db, _) => batches.update(user, edit db, id, change))
    :add_nursery(details) =>
      same_answer(a, b, tx, (db, t) => nurseries.add(user, edit db, edit t, details))
    :update_nursery(id, change) =>
      same_answer(a, b, tx, (db, _) => nurseries.update(user, edit db, id, change))
    :record(id, sending) => same_answer(
      a,
      b,
      tx,
      (db, t) => deliveries.record(user, edit db, edit t, id.batch, id.nursery, sending),
    )
    :correct(id, change) =>
      same_answer(a, b, tx, (db, t) => deliveries.correct(user, edit db, edit t, id, change))
    :remove(seen) =>
      same_answer(a, b, tx, (db, t) => deliveries.remove(user, edit db, edit t, seen))
    :extend(seen, last_day) =>
      same_answer(a, b, tx, (db, t) => deliveries.extend(user, edit db, edit t, seen, last_day))
    :confirm(seen) =>
      same_answer(a, b, tx, (db, t) => verdicts.confirm(user, edit db, edit t, seen))
    :send_back(seen, reason) =>
      same_answer(a, b, tx, (db, t) => verdicts.send_back(user, edit db, edit t, seen, reason))
    :send_advance(seen) =>
      same_answer(a, b, tx, (db, t) => verdicts.send_advance(user, edit db, edit t, seen))
    :mark_replaced(id) =>
      same_answer(a, b, tx, (db, t) => verdicts.mark_replaced(user, edit db, edit t, id))
  }
}

fn same_answer<T, E>(
  a: State,
  b: State,
  tx: Tx,
  change: fn(edit State, edit Tx) -> T fails E,
) -> ProofOnly<Bool> {
  same_reply(a, b, db => {
    var draft = copy db, draft_tx = copy tx

    // allow(lost-edit): only the answer is compared.
    change(edit draft, edit draft_tx)
  })
}

// ## Lemmas

proof fn same_delivery(a: State, b: State, user: User, own: Text, id: DeliveryId) {
  require look_alike(a, b, user, own)
  claim if shown.one(a, user, id) returns x and shown.one(b, user, id) returns y {
    identical(x, y) and id.nursery == own
  }

  if id.nursery == own { same_history(a, b, user, own, id) }
}

proof fn same_home(a: State, b: State, user: User, own: Text, now: Now) {
  require look_alike(a, b, user, own)
  claim if home.get(user, a, now) returns x and home.get(user, b, now) returns y { identical(x, y) }

  same_list(a, b, user, own)
  if access.ever_recorded_to(a, user, own) returns ids {
    same_newest_first(a, b, user, own, ids, day_of(now))
  }
}

proof fn same_list(a: State, b: State, user: User, own: Text) {
  require look_alike(a, b, user, own)
  claim if access.ever_recorded_to(a, user, own) returns x
      and access.ever_recorded_to(b, user, own) returns y {
    identical(x, y)
  }

  if a.history().all_with_key(it => it.nursery, own).keys() returns x
      and b.history().all_with_key(it => it.nursery, own).keys() returns y {
    prove every key in x { y.has(key) }
    prove every key in y { x.has(key) }
    same_members_sorted(x, y, (p, q) => p < q)
  }
}

proof fn same_newest_first(
  a: State,
  b: State,
  user: User,
  own: Text,
  ids: [DeliveryId],
  today: Day,
) {
  require look_alike(a, b, user, own)
  claim if shown.newest_first_as_of(a, user, ids, today) returns x
      and shown.newest_first_as_of(b, user, ids, today) returns y {
    identical(x, y)
  }

  if shown.list_ignoring_today(a, user, ids) returns x
      and shown.list_ignoring_today(b, user, ids) returns y {
    prove every i in 0..ids.size { identical(x[i], y[i]) } by {
      same_delivery(a, b, user, own, ids[i])
    }
  }
}

proof fn same_history(a: State, b: State, user: User, own: Text, id: DeliveryId) {
  require look_alike(a, b, user, own), id.nursery == own
  claim if access.history(a, user, id) returns x and access.history(b, user, id) returns y {
    identical(x, y)
  }

  if a.history().all().under(id.key()).keys() returns x
      and b.history().all().under(id.key()).keys() returns y {
    prove every key in x { key.0 == id.batch and key.1 == own }
    prove every key in y { key.0 == id.batch and key.1 == own }
    prove every key in x { y.has(key) }
    prove every key in y { x.has(key) }
    same_members_sorted(x, y, (p, q) => p < q)

    filter_map_same(x, key => access.event(a, user, key), key => access.event(b, user, key))
  }
}

proof fn filter_map_same<T: Exact, U: Exact>(xs: [T], f: fn(T) -> U?, g: fn(T) -> U?) {
  require every x in xs { identical(f(x), g(x)) }
  claim identical(xs.filter_map(f), xs.filter_map(g))
}
