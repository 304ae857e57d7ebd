// Explains why a conversation is paused, and what would reopen it.
import time { Date }
import ../share/roster
import ./access
import ./candidates
import ./seating
import ./state { Conversation, State }
import ./supervision
import ./supervision { Adult }
import ./terms

pub type Step = comes_back | guardian_joins | gets_checked | leaves

// Something that one adult could do, which would be enough by itself.
pub data Remedy { key adult_id: Text, name: Text, step: Step }

pub data Pause {
  lone_coaches: List<Text>,  // those who have no second adult, which is nobody if there's no coach
  remedies: List<Remedy>,
  other_count: Int,  // how many other checked adults would reopen it by being added
}

// Whether this adult can take this step, and the conversation would then be open.
spec fn reopens(db: State, conversation: Conversation, id: Str, step: Step, today: Date) -> Bool {
  seats = conversation.seats
  match step {
    :guardian_joins => terms.is_guardian(db, id, conversation.player_ids)
      and terms.may_be_added(db, id, conversation, today)
      and terms.opens_with(db, seats, id, today)
    :comes_back => conversation.left_ids.has(id)
      and terms.may_join(db, id, conversation, today)
      and terms.opens_with(db, seats, id, today)
    :gets_checked => terms.has_seat(seats, id) and terms.opens_with_check(db, seats, id, today)
    :leaves => terms.has_seat(seats, id) and terms.opens_without(db, seats, id, today)
  }
}

// Returns none if the conversation is open.
pub fn explain(db: State, conversation: Conversation, today: Date) -> Pause? {
  claim (result is none) == terms.is_open(db, conversation.seats, today)

  // Each remedy works, and none that would is missing.
  claim if result is some(pause) {
    every it in pause.remedies {
      reopens(db, conversation, it.adult_id, it.step, today)
        and it.name == terms.name_of(db, it.adult_id)
    }
  }

  claim if result is some(pause) {
    every id: Text {
      every step: Step {
        if reopens(db, conversation, id, step, today) {
          any it in pause.remedies { it.adult_id == id and it.step == step }
        }
      }
    }
  }

  seats = conversation.seats
  if seating.are_open(db, seats, today) { return none }

  newcomers = candidates.list(db, conversation.player_ids, seats, today)
    .filter(it => it.would_open and not conversation.has_left_or_is_barred(it.id))
  guardian_ids = newcomers.filter(it => not it.guardian_of.is_empty()).map(it => it.id)
  returning_ids = conversation.left_ids.filter(id => {
    access.may_join(db, id, conversation, today) and seating.opens_with(db, seats, id, today)
  })

  seated_ids = seats.map(it => it.adult_id)
  unchecked_ids = seated_ids.filter(id => seating.opens_with_check(db, seats, id, today))

  // A coach who has no second adult holds up another who has one.
  leaving_ids = seated_ids.filter(id => seating.opens_without(db, seats, id, today))

  prove every id: Text {
    guardian_ids.has(id) == reopens(db, conversation, id, :guardian_joins, today)
  }

  prove every id: Text {
    returning_ids.has(id) == reopens(db, conversation, id, :comes_back, today)
  }

  prove every id: Text {
    unchecked_ids.has(id) == reopens(db, conversation, id, :gets_checked, today)
  }

  prove every id: Text {
    leaving_ids.has(id) == reopens(db, conversation, id, :leaves, today)
  }

  lone_coaches = supervision.lone_coaches(seating.adults_in(db, seats), today)
  Pause {
    lone_coaches: db.names_of(lone_coaches.map(it => it.id)),
    remedies: remedies(db, guardian_ids, :guardian_joins)
      + remedies(db, returning_ids, :comes_back)
      + remedies(db, unchecked_ids, :gets_checked)
      + remedies(db, leaving_ids, :leaves),
    other_count: newcomers.size - guardian_ids.size,
  }
}

fn remedies(db: State, ids: [Text], step: Step) -> List<Remedy> {
  claim every it in result {
    ids.has(it.adult_id) and it.step == step and it.name == terms.name_of(db, it.adult_id)
  }

  claim every id in ids {
    any it in result { it.adult_id == id and it.step == step }
  }

  ids.map(adult_id => Remedy { adult_id, name: db.person(adult_id).name, step })
}

// `names` are the second adults whose checks expire on `last_day`.
pub data ComingPause { last_day: Date, names: List<Text> }

// Returns none unless the conversation is open, and will soon pause as a check expires.
pub fn coming(db: State, adults: [Adult], today: Date) -> ComingPause? {
  last_day = try supervision.last_open_day(adults, today)
  if not roster.is_soon(last_day, today) { return none }
  expiring = supervision.second_adults(adults, last_day).filter(it => it.check_expires == last_day)
  ComingPause { last_day, names: db.names_of(expiring.map(it => it.id)) }
}
