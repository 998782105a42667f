// Signing in, and a user's own account.
import calls { Edit }
import server/backend { Password, Session, User }
import ./access
import ./roles
import ./roles { Role }
import ./state { database, Name, State }

pub fn name_of(db: State, user_id: Str) -> Text { db.names.get(user_id) else "" }

fn own_name(db: State, user: User) -> Name {
  db.names.get(user.id) else panic("every account is given a name")
}

// `nursery` is the name of a buyer's nursery.
pub data Me { name: Name, role: Role, nursery: Text? }

export query me(user: User, db: State) -> Me {
  Me {
    name: own_name(db, user),
    role: roles.with_rank(user.role),
    nursery: access.workplace(db, user, user.id),
  }
}

export mutation rename(user: User, edit db: State, change: Edit<Name>) -> Name {
  name = change.over(own_name(db, user))
  db.names.put(user.id, name)
  name
}

// Nobody joins by themselves. The page never calls this, and it only tells a stranger so.
export mutation join(
  edit session: Session,
  name: Name,
  email: Text,
  password: Password,
  code: Text?,
) by anyone {
  safe to repeat

  _ = (session, name, email, password, code)  // They stay so that such a call is understood.
  fail calls.forbidden("You need an invitation to join.")
}

export mutation sign_in(edit session: Session, email: Text, password: Password) by anyone {
  safe to repeat

  backend.sign_in(edit session, email, password, database)
}

export mutation change_password(
  edit session: Session,
  user: User,
  old_password: Password,
  new_password: Password,
) {
  backend.change_password(edit session, user, old_password, new_password, database, (_, _) => {})
}
