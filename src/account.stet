// Signing in, and a person's own account. Nobody joins by themselves: a registrar invites them.
import server/backend { Password, Session, User }
import ../share/roster { Kind }
import ./roles
import ./state { database, State }

pub data Me { name: Text, kind: Kind, is_registrar: Bool, league: Text }

export query me(user: User, db: State) -> Me {
  person = db.person(user.id)
  Me {
    name: person.name,
    kind: person.kind,
    is_registrar: roles.is_registrar(user.role),
    league: db.league.name,
  }
}

export mutation sign_in(edit session: Session, email: Text, password: Password) by anyone {
  safe to repeat

  backend.sign_in(edit session, email, password, database)
}

export mutation change_password(
  edit session: Session,
  user: User,
  old_password: Password,
  new_password: Password,
) {
  backend.change_password(edit session, user, old_password, new_password, database, (_, _) => {})
}
