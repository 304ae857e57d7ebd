// What the server saves. Rows are held in memory, and each change is synced to a log on disk before
// the reply is sent. rules.stet has the rules that every change has to follow.
part rules

import server/members
import server/saved_state
import server/store
import ../share/roster { Kind, Name, Standing }
import ./roles
import ./roles { Role }

pub data Person { name: Name, kind: Kind, standing: Standing }

pub type State {
  pub people: store.Table<Text, Person> = store.Table(),  // by account id
}

pub State is store.Tables

// For an id that came from a session or from a saved row, and not from a caller.
pub fn State.person(self, id: Str) -> Person {
  @people.get(id) else panic("everyone who has an account is on the roster")
}

pub const database = saved_state.Database<State>.new()

// People sign in with an email address that they've shown is theirs. Their session is in a cookie.
pub const store_options: saved_state.Options = saved_state.Options {
  members: members.Options {
    token_transport: :cookie,
    names: :confirmed_emails,
    top_role: Role.registrar.rank(),  // so that a registrar who leaves can be disabled by another
  },
}
