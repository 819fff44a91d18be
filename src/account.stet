// Signing in, and a user's own account.
import server/backend { Password, Session, User }
import ./access { Duty }
import ./rows
import ./state { database, State }

pub type UserName = rows.Name

pub fn name_of(db: State, user_id: Str) -> Text { db.names.get(user_id) else "" }

// `duties` tells the page what to offer, so that it doesn't test roles itself.
pub data Me { name: Text, title: Text, lab: Text?, duties: List<Duty> }

export query me(user: User, db: State) -> Me {
  viewer = access.viewer(db, user)
  lab = db.labs.get(db.memberships.get(user.id) else "")
  duties = Duty.all.filter(duty => viewer.may(duty))
  Me { name: name_of(db, user.id), title: viewer.role.title, lab, duties }
}

export mutation sign_in(edit session: Session, email: Text, password: Password) by anyone {
  safe to repeat

  backend.sign_in(edit session, email, password, database)
}

export mutation change_password(
  edit session: Session,
  user: User,
  old_password: Password,
  new_password: Password,
) {
  backend.change_password(edit session, user, old_password, new_password, database, (_, _) => {})
}
