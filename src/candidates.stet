// Names the adults who could be brought into a conversation, and says which would make it open.
import time { Date }
import extra/text_order
import ./seating
import ./state { State }
import ./supervision
import ./supervision { Adult, Shortfall }

pub data Candidate {
  key id: Text,
  name: Text,
  is_coach: Bool,
  guardian_of: List<Text>,  // the names of their children in the conversation
  may_be_added: Bool,
  would_open: Bool,
  shortfall: Shortfall?,
}

// Every guardian of these players, and every other adult who has a current check, apart from those
// who are `present`. Guardians come first.
pub fn list(db: State, player_ids: [Text], present: [Adult], today: Date) -> List<Candidate> {
  players = player_ids.map(id => db.person(id))
  var found = List<Candidate>()
  for row in db.people.all() {
    (id, person) = (row.key(), row.value())
    guardian_of = players.filter(it => it.guardian_ids.has(id)).map(it => Text(it.name))
    may_be_added = seating.is_welcome(db, id, player_ids, today)
    if present.any(it => it.id == id) or (guardian_of.is_empty() and not may_be_added) { continue }

    adult = seating.as_adult(id, person)
    found.push(Candidate {
      id,
      name: person.name,
      is_coach: adult.is_coach,
      guardian_of,
      may_be_added,
      would_open: may_be_added and supervision.opens_with(present, adult, today),
      shortfall: supervision.shortfall_among(adult, present, today),
    })
  }

  text_order.sort_by(edit found, it => it.name)
  found.sort_by(it => it.guardian_of.is_empty())
  found
}
