// Signing in, and a user's own account. An account comes from an invitation (people.stet).
import calls
import server/backend { Password, Session, User }
import ../share/teammate
import ./roles { Role }
import ./state { database, State }

pub type UserName = teammate.Name

pub fn name_of(db: State, user_id: Str) -> Text { db.names.get(user_id) else "" }

export query my_name(user: User, db: State) -> Text { name_of(db, user.id) }

export query is_staff(user: User) -> Bool { user.role >= Role.staff.rank() }
export query is_admin(user: User) -> Bool { user.role >= Role.admin.rank() }

// Joining is by invitation only, and the page never calls this. It stays so that a direct call is
// told why, and the claims say that it makes no account and mails no code.
export mutation join(
  edit _session: Session,
  name: UserName,
  email: Text,
  password: Password,
  code: Text?,
) by anyone {
  safe to repeat

  claim fails
  claim backend.sign_up_with_code never called

  _ = (name, email, password, code)  // A caller sends these by name, so they keep their names.
  fail calls.forbidden("You need an invitation to join.")
}

export mutation sign_in(edit session: Session, email: Text, password: Password) by anyone {
  safe to repeat

  backend.sign_in(edit session, email, password, database)
}

export mutation change_password(
  edit session: Session,
  user: User,
  old_password: Password,
  new_password: Password,
) {
  backend.change_password(edit session, user, old_password, new_password, database, (_, _) => {})
}
