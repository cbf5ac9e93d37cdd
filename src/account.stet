// Signing in, and a user's own account.
import calls
import time { Date }
import server/backend { Now, Password, ServerZone, Session, User }
import ./access
import ./access { Action }
import ./calendar
import ./records
import ./roles
import ./roles { Role }
import ./state { database, State }

pub type UserName = records.UserName

pub fn name_of(db: State, user_id: Str) -> Text { db.names.get(user_id) else "" }

export query my_name(user: User, db: State) -> Text { name_of(db, user.id) }

export query my_role(user: User) -> Role { roles.with_rank(user.role) }
export query allowed(user: User) -> List<Action> { access.allowed(user) }

// The office's date, which may not be the device's.
export query today(_user: User, now: Now, zone: ServerZone) -> Date { calendar.today(now, zone) }

// Nobody joins without an invitation. The page never calls this, but whoever does is told why. A
// request that didn't fit these parameters would be refused for that instead.
export mutation join(
  edit _session: Session,
  name: UserName,
  email: Text,
  password: Password,
  code: Text?,
) by anyone {
  safe to repeat

  _ = (name, email, password, code)
  fail calls.forbidden("You need an invitation to join.")
}

export mutation sign_in(edit session: Session, email: Text, password: Password) by anyone {
  safe to repeat

  backend.sign_in(edit session, email, password, database)
}

export mutation change_password(
  edit session: Session,
  user: User,
  old_password: Password,
  new_password: Password,
) {
  backend.change_password(edit session, user, old_password, new_password, database, (_, _) => {})
}
