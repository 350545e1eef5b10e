// Signing in, and a user's own account. Nobody joins by themselves: people.stet invites them.
import calls
import server/backend { Password, Session, User }
import ../share/permissions { Permission }
import ./access
import ./roles { Role }
import ./rows
import ./state { database, State }

pub type UserName = rows.Name

pub fn name_of(db: State, user_id: Str) -> Text { db.names.get(user_id) else "" }

// The page offers only what's in `may`, so that it doesn't have to test roles itself.
pub data Me { name: Text, role: Role, may: List<Permission> }

export query me(user: User, db: State) -> Me {
  Me {
    name: name_of(db, user.id),
    role: roles.with_rank(user.role),
    may: Permission.all.filter(permission => access.may(user.role, permission)),
  }
}

export mutation sign_in(edit session: Session, email: Text, password: Password) by anyone {
  safe to repeat

  backend.sign_in(edit session, email, password, database)
}

export mutation change_password(
  edit session: Session,
  user: User,
  old_password: Password,
  new_password: Password,
) {
  backend.change_password(edit session, user, old_password, new_password, database, (_, _) => {})
}
