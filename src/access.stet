// Who may see and do what. Queries and mutations get their rows from these functions, and don't
// test the user themselves.
import calls
import server/backend { User }
import server/private_rows { Private }
import ./comparison { Report }
import ./delivery { Delivery, DeliveryId, Event }
import ./roles
import ./roles { Role }
import ./rules
import ./state { Nursery, State }

// ## What each role may do

pub fn check_staff(user: User) {
  if not roles.is_staff(user.role) {
    fail calls.forbidden("That's only for the seed garden's staff.")
  }
}

// What it takes to search the indexes of every nursery's rows. Only `staff_pass` makes one.
pub check StaffPass { role: Int } where role >= Role.clerk.rank()

pub fn staff_pass(user: User) -> StaffPass {
  claim succeeds == (user.role >= Role.clerk.rank())

  check_staff(user)
  StaffPass { role: user.role }
}

// What only a manager may do, and what anyone else is told. Letting people in is among them because
// whoever can invite an address of their own can act as any nursery's buyer.
pub table ManagersJob | refusal: Str {
  decide_claim        | "Only the garden's manager can decide a claim."
  send_advance        | "Only the garden's manager can send an advance."
  give_time           | "Only the garden's manager can give more time."
  let_in              | "Only a manager can invite or enable someone."
  appoint             | "Only a manager can change who works where."
}

pub fn check_manager(rank: Int, job: ManagersJob) {
  if not roles.is_manager(rank) { fail calls.forbidden(job.refusal) }
}

// ## Private rows

// Whether the user is one of this nursery's buyers. Staff aren't, even if they were somehow listed.
pub fn buys_for(db: State, user: User, nursery_id: Str) -> Bool {
  not roles.is_staff(user.role) and db.buyers.get(user.id) is some(own_id) and own_id == nursery_id
}

fn may_see(db: State, user: User, nursery_id: Str) -> Bool {
  roles.is_staff(user.role) or buys_for(db, user, nursery_id)
}

// This and `reports` are the only ways for a query or a mutation to look inside a private row.
pub fn open<T>(db: State, user: User, stored: Private<T>) -> read T? {
  from stored

  // A row opens for the garden's staff and its own nursery's buyers, and for nobody else.
  claim (result is not none)
    == (user.role >= Role.clerk.rank() or db.buyers.row(user.id) == some(stored.owner))

  if not may_see(db, user, stored.owner) { return none }
  stored.read(private_rows.read_as(stored.owner))
}

pub fn nursery(db: State, user: User, id: Str) -> Nursery {
  stored = db.nurseries.get(id) else fail calls.not_found()
  open(db, user, stored) else fail calls.not_found()
}

// Returns the name of the nursery that someone buys for, or none if they aren't a buyer.
pub fn workplace(db: State, user: User, person_id: Str) -> Text? {
  stored = try db.nurseries.get(try db.buyers.get(person_id))
  open(db, user, stored)?.name
}

// Another nursery's delivery gets the same refusal as one that was removed, or never existed.
pub fn delivery(db: State, user: User, id: DeliveryId) -> Delivery {
  stored = db.deliveries().get(id.key()) else fail calls.not_found(no_such_delivery)
  open(db, user, stored) else fail calls.not_found(no_such_delivery)
}

const no_such_delivery = "There's no such delivery. The garden may have removed it."

// A removed delivery as it last was, which only its history still says. It's for showing, and has
// the guarantee that the batch has now. Returns none for any other, or if the user may not see it.
pub fn removed_delivery(db: State, user: User, id: DeliveryId) -> Delivery? {
  if not may_see(db, user, id.nursery) or db.deliveries().has(id.key()) { return none }
  if not db.history().has((id.batch, id.nursery, 0)) { return none }

  events = history(db, user, id)
  (seeds, sent_on) = events.filter_map(it => it.step.sending()).last() else panic("it was recorded")
  batch = db.batches.get(id.batch) else panic("a batch is never removed")
  Delivery { sent_on, seeds, guarantee: batch.guarantee, revision: events.size }
}

pub fn delivery_for_staff(db: State, user: User, id: DeliveryId) -> Delivery {
  check_staff(user)
  delivery(db, user, id)
}

pub fn delivery_for_manager(db: State, user: User, id: DeliveryId, job: ManagersJob) -> Delivery {
  check_manager(user.role, job)
  delivery(db, user, id)
}

pub fn delivery_for_buyer(db: State, user: User, id: DeliveryId) -> Delivery {
  saved = delivery(db, user, id)
  if not buys_for(db, user, id.nursery) {
    fail calls.forbidden("Only the nursery's own buyers can do that.")
  }

  saved
}

// Returns none for the garden's staff, who have no nursery of their own.
pub fn own_deliveries(db: State, user: User) -> List<DeliveryId>? {
  if roles.is_staff(user.role) { return none }
  ever_recorded_to(db, user, db.buyers.get(user.id) else return some([]))
}

// This has the removed deliveries too.
pub fn ever_recorded_to(db: State, user: User, nursery_id: Str) -> List<DeliveryId> {
  if not may_see(db, user, nursery_id) { return [] }
  firsts = db.history().all_with_key(it => it.nursery, nursery_id).keys()
  firsts.map(key => DeliveryId((key.0, key.1)))
}

// The oldest event is first.
pub fn history(db: State, user: User, id: DeliveryId) -> List<Event> {
  if not may_see(db, user, id.nursery) { return [] }
  db.history().all().under(id.key()).keys().filter_map(key => event(db, user, key))
}

pub fn event(db: State, user: User, key: (Text, Text, Int)) -> Event? {
  stored = try db.history().get(key)
  open(db, user, stored)
}

// Every nursery's count for a batch.
pub fn reports(db: State, user: User, batch_id: Str) -> List<Report> {
  claim succeeds == (user.role >= Role.clerk.rank())

  check_staff(user)
  rules.reports_on(db, batch_id)
}

// What a nursery has reported, or none if it has no count now.
pub fn report(db: State, user: User, id: DeliveryId) -> Report? {
  stored = try db.deliveries().get(id.key())
  saved = try open(db, user, stored)
  Report { nursery_id: id.nursery, seeds: saved.seeds, seedlings: try saved.seedlings }
}

// The reports that a claim was confirmed on. It's none if it hasn't been, and for any buyer.
pub fn evidence(db: State, user: User, id: DeliveryId) -> List<Report>? {
  if not roles.is_staff(user.role) { return none }
  stored = try db.evidence().get(id.key())
  open(db, user, stored)
}
