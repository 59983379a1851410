// Signing in, and a user's own account. People join only by invitation, which is in people.stet.
import calls
import time { Date }
import server/backend { Now, Password, Session, User }
import ./access
import ./access { Action }
import ./calendar
import ./roles
import ./roles { Role }
import ./state { database, State }

pub type UserName = state.UserName

pub fn name_of(db: State, user_id: Str) -> Text { db.names.get(user_id) else "" }

// `today` is the farm's, which may not be the reader's.
pub data Me { name: Text, role: Role, may: List<Action>, today: Date }

export query me(user: User, now: Now, db: State) -> Me {
  Me {
    name: name_of(db, user.id),
    role: roles.with_rank(user.role),
    may: access.allowed(user.role),
    today: calendar.today(now),
  }
}

// The page never calls this. It's here so that a stranger who does is told why they can't join.
// allow(unread): Without its parameters, such a call would be refused as out of date.
export mutation join(
  edit session: Session,
  name: UserName,
  email: Text,
  password: Password,
  code: Text?,
) by anyone {
  safe to repeat

  fail calls.forbidden("You need an invitation to join.")
}

export mutation sign_in(edit session: Session, email: Text, password: Password) by anyone {
  safe to repeat

  backend.sign_in(edit session, email, password, database)
}

export mutation change_password(
  edit session: Session,
  user: User,
  old_password: Password,
  new_password: Password,
) {
  backend.change_password(edit session, user, old_password, new_password, database, (_, _) => {})
}
