// What the garden's staff do to other people's accounts. A clerk can only shut a buyer out.
// Managers let people in, and can demote or disable each other. Nobody can change their own
// account, so a manager is always left.
//
// Nothing here sets a password or an address, since whoever can do that can sign in as anyone, and
// read what's private to them. People choose their own passwords, by a link that's mailed to them.
import calls
import server/backend { After, Staff, Tx, User }
import server/members
import server/password_reset
import ./access
import ./account
import ./account_mail
import ./roles
import ./roles { Role }
import ./state { database, Name, State }

// Only a manager can invite anyone, so the first comes from the settings. If no manager can sign
// in, a new ADMIN_EMAIL adds another, who can then disable the old ones.
pub fn add_first_manager() {
  members.add_admin_from_env_with(
    "ADMIN_EMAIL",
    "ADMIN_PASSWORD",
    database,
    Role.manager.rank(),
    (draft, admin) => { draft.state.names.insert(admin.id, "Garden manager") },
  )
}

pub data Person {
  key id: Text,
  name: Text,
  email: Text,
  role: Role,
  nursery_id: Text?,
  nursery: Text?,
  is_invited: Bool,
  is_disabled: Bool,
  may_change: Bool,
}

export query list(staff: Staff) -> List<Person> {
  (db, user) = (database.state(), User.of_staff(staff))
  database.members().list().items.map(member => Person {
    id: member.id,
    name: account.name_of(db, member.id),
    email: member.name,
    role: roles.with_rank(member.role),
    nursery_id: db.buyers.get(member.id),
    nursery: access.workplace(db, user, member.id),
    is_invited: member.invited,
    is_disabled: member.disabled,
    may_change: member.role < staff.role
      or (member.role == staff.role
        and staff.role >= Role.manager.rank()
        and member.id != staff.id),
  })
}

// Adds a member, and mails them a link. Until they've used it, inviting them again sends a new one.
// Checking the mail settings needs a port, which a transaction can't use. So this returns `After`,
// and Invitation's `save` is the transaction.
export mutation invite(
  _: Staff,
  role: Role,
  nursery_id: Text?,
  name: Name,
  email: Text,
) -> After<Invitation, ()> {
  account_mail.check_can_send()
  After(Invitation { name, email, role, nursery_id })
}

data Invitation { name: Name, email: Text, role: Role, nursery_id: Text? }

Invitation is backend.Change {
  fn save(self, staff: Staff, edit db: State, edit tx: Tx) {
    claim before password_reset.invite(_, _, _, _) { staff.role >= Role.manager.rank() }

    access.check_manager(staff.role, :let_in)
    member = password_reset.invite(edit tx, @email, members.as_staff(staff), database)
    members.set_role(edit tx, member.id, @role.rank(), members.as_staff(staff), database)
    db.names.put(member.id, @name)
    db.inviters.put(member.id, staff.id)
    if @role is :buyer {
      place_buyer(edit db, member.id, @nursery_id else "")
    } else {
      db.buyers.remove(member.id)
    }
  }
}

fn place_buyer(edit db: State, id: Str, nursery_id: Str) {
  if not db.nurseries.has(nursery_id) {
    fail calls.invalid("Choose the buyer's nursery.", field: "nursery_id")
  }

  db.buyers.put(id, nursery_id)
}

export mutation withdraw(staff: Staff, edit db: State, edit tx: Tx, id: Text) {
  end_invitation(staff, edit db, edit tx, id)
}

// Removes someone who hasn't accepted, which ends their link and frees their address.
fn end_invitation(staff: Staff, edit db: State, edit tx: Tx, id: Str) {
  members.withdraw_invitation(edit tx, id, members.as_staff(staff), database)
  db.names.remove(id)
  db.buyers.remove(id)
  db.inviters.remove(id)
}

// Otherwise a manager who is dismissed could come back in by another address of theirs.
fn end_invitations_from(staff: Staff, edit db: State, edit tx: Tx, manager_id: Str) {
  for (id, sender_id) in db.inviters.all().to_list() {
    if sender_id == manager_id and tx.members.get(id)?.invited == true {
      end_invitation(staff, edit db, edit tx, id)
    }
  }
}

// A buyer who became a manager could confirm their own claim, so nobody changes sides.
export mutation set_role(staff: Staff, edit db: State, edit tx: Tx, id: Text, role: Role) {
  access.check_manager(staff.role, :appoint)
  if role is :buyer or role_of(tx, id) is :buyer { fail calls.invalid(changing_sides) }
  members.set_role(edit tx, id, role.rank(), members.as_staff(staff), database)
  if role is not :manager { end_invitations_from(staff, edit db, edit tx, id) }
}

export mutation move_buyer(staff: Staff, edit db: State, edit tx: Tx, id: Text, nursery_id: Text) {
  access.check_manager(staff.role, :appoint)
  if role_of(tx, id) is not :buyer { fail calls.invalid(changing_sides) }
  place_buyer(edit db, id, nursery_id)

  // Replies are kept in case a call is repeated, and theirs are about the nursery that they've
  // left.
  tx.withhold_stored_responses(id)
}

const changing_sides = "An account is either a buyer's or the garden's, and can't change sides."

fn role_of(tx: Tx, id: Str) -> Role {
  roles.with_rank(tx.members.get(id)?.role else fail calls.not_found())
}

// For someone who has left. They're signed out and can't sign in, and their rows stay.
export mutation set_disabled(
  staff: Staff,
  edit db: State,
  edit tx: Tx,
  id: Text,
  is_disabled: Bool,
) {
  claim before members.enable(_, _, _, _) { staff.role >= Role.manager.rank() }

  if is_disabled {
    members.disable(edit tx, id, members.as_staff(staff), database)
    end_invitations_from(staff, edit db, edit tx, id)
  } else {
    access.check_manager(staff.role, :let_in)
    members.enable(edit tx, id, members.as_staff(staff), database)
  }
}
