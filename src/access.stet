// Who may see and do what. Queries and mutations get their conversations from these functions, and
// don't test the caller themselves. The registrars' exports take `Staff` instead.
import calls
import ./state { State }

pub fn is_coach(db: State, user_id: Str) -> Bool { db.people.get(user_id)?.kind == :coach }

pub fn check_is_coach(db: State, user_id: Str) {
  if not is_coach(db, user_id) {
    fail calls.forbidden("Only a coach can start a conversation.")
  }
}
