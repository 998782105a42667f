// Who may see and do what. Queries and mutations get their rows from these functions, and don't
// test the user themselves.
import calls
import server/backend { Staff, User }
import ./roles

pub fn check_staff(user: User) {
  if not roles.is_staff(user.role) {
    fail calls.forbidden("That's only for the seed garden's staff.")
  }
}

pub fn check_may_appoint(staff: Staff) {
  if not roles.is_manager(staff.role) {
    fail calls.forbidden("Only a manager can change who works where.")
  }
}
