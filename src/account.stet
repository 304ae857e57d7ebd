// Signing in, and a person's own account. Nobody joins by themselves: a registrar invites them.
import time
import server/backend { Now, Password, Session, User }
import ../share/roster { Kind }
import ./roles
import ./state { database, State }

pub data Me { name: Text, kind: Kind, is_registrar: Bool, league: Text }

export query me(user: User, db: State) -> Me {
  person = db.person(user.id)
  Me {
    name: person.name,
    kind: person.kind,
    is_registrar: roles.is_registrar(user.role),
    league: db.league.name,
  }
}

// What the registrar has recorded about someone, so that they can spot a mistake.
pub data Record {
  household: Text,
  check_expires: time.Date?,
  today: time.Date,
  guardians: List<Text>,
  absent_guardians: List<Text>,  // those of them who can't sign in
  children: List<Text>,
}

export query record(user: User, db: State, now: Now) -> Record {
  person = db.person(user.id)
  Record {
    household: db.household_of(person).name,
    check_expires: person.check_expires,
    today: db.today(now),
    guardians: db.names_of(person.guardian_ids),
    absent_guardians: db.names_of(person.guardian_ids.filter(id => not db.can_sign_in(id))),
    children: db.names_of(db.children_of(user.id)),
  }
}

export mutation sign_in(edit session: Session, email: Text, password: Password) by anyone {
  safe to repeat

  backend.sign_in(edit session, email, password, database)
}

export mutation change_password(
  edit session: Session,
  user: User,
  old_password: Password,
  new_password: Password,
) {
  backend.change_password(edit session, user, old_password, new_password, database, (_, _) => {})
}
