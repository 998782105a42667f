// Who may see and do what. Queries and mutations get their rows from these functions, and don't
// test the user themselves.
import calls
import server/backend { Staff, User }
import server/private_rows { Private }
import ./roles
import ./state { Nursery, State }

// ## What each role may do

pub fn check_staff(user: User) {
  if not roles.is_staff(user.role) {
    fail calls.forbidden("That's only for the seed garden's staff.")
  }
}

pub fn check_may_appoint(staff: Staff) {
  if not roles.is_manager(staff.role) {
    fail calls.forbidden("Only a manager can change who works where.")
  }
}

// ## Private rows

// This is the only way for a query or a mutation to look inside a private row.
pub fn open<T>(user: User, stored: Private<T>) -> read T? {
  from stored

  claim (result is not none) == roles.is_staff(user.role)

  if not roles.is_staff(user.role) { return none }
  stored.read(private_rows.read_as(stored.owner))
}

pub fn nursery(db: State, user: User, id: Str) -> Nursery {
  stored = db.nurseries.get(id) else fail calls.not_found()
  open(user, stored) else fail calls.not_found()
}
