// Applies the league's rule to saved rows. Whether a conversation is open is never saved. It's
// worked out each time, so it follows the roster and the calendar with nothing to keep in step.
import time { Date }
import ../share/roster { is_current }
import ./lists { without_repeats }
import ./state { Conversation, Person, Seat, State }
import ./supervision
import ./supervision { Adult }
import ./terms

pub fn as_adult(id: Str, person: Person) -> Adult {
  claim result.id == id
  claim result.household_id == person.household_id and result.check_expires == person.check_expires
  claim result.is_coach == (person.kind == :coach)
  claim result.can_sign_in == (person.standing == :active)

  Adult {
    id,
    household_id: person.household_id,
    is_coach: person.kind is :coach,
    can_sign_in: person.standing.can_sign_in(),
    check_expires: person.check_expires,
  }
}

pub fn adults_in(db: State, seats: [Seat]) -> List<Adult> {
  seats.map(seat => as_adult(seat.adult_id, db.person(seat.adult_id)))
}

pub fn is_open(db: State, conversation: Conversation, now: Moment) -> Bool {
  claim result == terms.is_open(db, conversation.seats, db.today(now))

  are_open(db, conversation.seats, db.today(now))
}

pub fn are_open(db: State, seats: [Seat], today: Date) -> Bool {
  // The league's rule again, in terms of the saved rows.
  claim result == terms.is_open(db, seats, today)

  supervision.is_open(adults_in(db, seats), today)
}

pub fn opens_with(db: State, seats: [Seat], newcomer_id: Str, today: Date) -> Bool {
  claim result == terms.opens_with(db, seats, newcomer_id, today)

  supervision.opens_with(adults_in(db, seats), as_adult(newcomer_id, db.person(newcomer_id)), today)
}

pub fn opens_without(db: State, seats: [Seat], id: Str, today: Date) -> Bool {
  claim result == terms.opens_without(db, seats, id, today)

  supervision.is_open_without(adults_in(db, seats), id, today)
}

pub fn opens_with_check(db: State, seats: [Seat], id: Str, today: Date) -> Bool {
  claim result == terms.opens_with_check(db, seats, id, today)

  supervision.opens_with_check(adults_in(db, seats), id, today)
}

// Whether each coach in `seats` has a second adult in `witnesses`.
pub fn covers(db: State, witnesses: [Seat], seats: [Seat], today: Date) -> Bool {
  claim result == every coach in seats {
    if terms.is_active_coach(db, coach.adult_id) {
      any second in witnesses {
        terms.is_second_adult(db, second.adult_id, coach.adult_id, today)
      }
    }
  }

  supervision.covers(adults_in(db, witnesses), adults_in(db, seats), today)
}

pub fn second_adult_ids(db: State, seats: [Seat], today: Date) -> List<Text> {
  // The rules and the mutation both call this, so only this claim would notice a mistake in it.
  claim every id: Text {
    result.has(id) == terms.is_second_among(db, id, seats, today)
  }

  supervision.second_adults(adults_in(db, seats), today).map(it => it.id)
}

pub fn is_guardian(db: State, adult_id: Str, player_ids: [Text]) -> Bool {
  player_ids.any(id => db.people.get(id) is some(player) and player.guardian_ids.has(adult_id))
}

pub fn guardian_ids(db: State, player_ids: [Text]) -> List<Text> {
  claim every id: Text { result.has(id) == terms.is_guardian(db, id, player_ids) }

  without_repeats(player_ids.flat_map(id => db.person(id).guardian_ids))
}

// Whether this adult may be brought in with these players. A stranger to them needs a check.
pub fn is_welcome(db: State, adult_id: Str, player_ids: [Text], today: Date) -> Bool {
  // The rules and the mutations both call this, so only this claim would notice a mistake in it.
  claim result == terms.is_welcome(db, adult_id, player_ids, today)

  person = db.people.get(adult_id) else return false
  person.kind is not :player
    and person.standing.can_sign_in()
    and (is_current(person.check_expires, today) or is_guardian(db, adult_id, player_ids))
}
