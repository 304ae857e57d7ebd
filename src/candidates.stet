// Names the adults who could be brought into a conversation, and says which would make it open.
import time { Date }
import extra/text_order
import ./seating
import ./state { Seat, State }
import ./supervision
import ./supervision { Shortfall }
import ./terms

pub data Candidate {
  key id: Text,
  name: Text,
  is_coach: Bool,
  guardian_of: List<Text>,  // the names of their children in the conversation
  may_be_added: Bool,
  would_open: Bool,
  shortfall: Shortfall?,
}

// Every guardian of these players, and every other adult who has a current check, apart from those
// who have one of `seats`. Guardians come first.
pub fn list(db: State, player_ids: [Text], seats: [Seat], today: Date) -> List<Candidate> {
  claim are_right(db, player_ids, seats, today, result)

  var found = unsorted(db, player_ids, seats, today)
  text_order.sort_by(edit found, it => it.name)
  found.sort_by(it => it.guardian_of.is_empty())
  found
}

// What's said of each is true, and nobody who may be added is missing.
pub spec fn are_right(
  db: State,
  player_ids: [Text],
  seats: [Seat],
  today: Date,
  found: [Candidate],
) -> Bool {
  (every it in found { is_right(db, player_ids, seats, today, it) }) and every id: Text {
    if terms.is_welcome(db, id, player_ids, today) and not terms.has_seat(seats, id) {
      any it in found { it.id == id }
    }
  }
}

spec fn is_right(db: State, player_ids: [Text], seats: [Seat], today: Date, it: Candidate) -> Bool {
  not terms.has_seat(seats, it.id)
    and it.name == terms.name_of(db, it.id)
    and it.guardian_of.is_empty() != terms.is_guardian(db, it.id, player_ids)
    and it.may_be_added == terms.is_welcome(db, it.id, player_ids, today)
    and it.would_open == (it.may_be_added and terms.opens_with(db, seats, it.id, today))
}

fn unsorted(db: State, player_ids: [Text], seats: [Seat], today: Date) -> List<Candidate> {
  claim are_right(db, player_ids, seats, today, result)

  guardian_ids = seating.guardian_ids(db, player_ids)
  db.people.all()
    .keys()
    .filter(
      id => not seats.any(it => it.adult_id == id)
        and (guardian_ids.has(id) or seating.is_welcome(db, id, player_ids, today))
    )
    .map(id => candidate(db, player_ids, seats, today, id, guardian_ids.has(id)))
}

fn candidate(
  db: State,
  player_ids: [Text],
  seats: [Seat],
  today: Date,
  id: Text,
  is_guardian: Bool,
) -> Candidate {
  claim result.id == id
  claim if not terms.has_seat(seats, id) and is_guardian == terms.is_guardian(db, id, player_ids) {
    is_right(db, player_ids, seats, today, result)
  }

  children = if is_guardian { children_among(db, player_ids, id) } else { List<Text>() }
  may_be_added = seating.is_welcome(db, id, player_ids, today)
  person = db.person(id)
  adult = seating.as_adult(id, person)
  Candidate {
    id,
    name: person.name,
    is_coach: adult.is_coach,
    guardian_of: db.names_of(children),
    may_be_added,
    would_open: may_be_added and seating.opens_with(db, seats, id, today),
    shortfall: supervision.shortfall_among(adult, seating.adults_in(db, seats), today),
  }
}

fn children_among(db: State, player_ids: [Text], adult_id: Str) -> List<Text> {
  claim result.is_empty() != terms.is_guardian(db, adult_id, player_ids)

  player_ids.filter(id => db.people.get(id) is some(child) and child.guardian_ids.has(adult_id))
}
