// Explains why a conversation is paused, and what would reopen it.
import time { Date }
import ../share/roster
import ./access
import ./candidates
import ./seating
import ./state { Conversation, State }
import ./supervision
import ./supervision { Adult }

pub type Step = comes_back | guardian_joins | gets_checked | leaves

// Something that one adult could do, which would be enough by itself.
pub data Remedy { key adult_id: Text, name: Text, step: Step }

pub data Pause {
  lone_coaches: List<Text>,  // those who have no second adult, which is nobody if there's no coach
  remedies: List<Remedy>,
  other_count: Int,  // how many other checked adults would reopen it by being added
}

// Returns none if the conversation is open.
pub fn explain(db: State, conversation: Conversation, today: Date) -> Pause? {
  adults = seating.adults_in(db, conversation.seats)
  if supervision.is_open(adults, today) { return none }

  newcomers = candidates.list(db, conversation.player_ids, adults, today)
    .filter(it => it.would_open and not conversation.left_ids.has(it.id))
  guardian_ids = newcomers.filter(it => not it.guardian_of.is_empty()).map(it => it.id)
  returning_ids = conversation.left_ids.filter(id => {
    access.may_join(db, id, conversation, today)
      and supervision.opens_with(adults, seating.as_adult(id, db.person(id)), today)
  })

  unchecked_ids =
    adults.map(it => it.id).filter(id => supervision.opens_with_check(adults, id, today))

  // A coach who has no second adult holds up another who has one.
  leaving_ids = adults.map(it => it.id).filter(id => supervision.is_open_without(adults, id, today))

  Pause {
    lone_coaches: db.names_of(supervision.lone_coaches(adults, today).map(it => it.id)),
    remedies: remedies(db, guardian_ids, :guardian_joins)
      + remedies(db, returning_ids, :comes_back)
      + remedies(db, unchecked_ids, :gets_checked)
      + remedies(db, leaving_ids, :leaves),
    other_count: newcomers.size - guardian_ids.size,
  }
}

fn remedies(db: State, ids: [Text], step: Step) -> List<Remedy> {
  ids.map(adult_id => Remedy { adult_id, name: db.person(adult_id).name, step })
}

// `names` are the second adults whose checks expire on `last_day`.
pub data ComingPause { last_day: Date, names: List<Text> }

// Returns none unless the conversation is open, and will soon pause as a check expires.
pub fn coming(db: State, adults: [Adult], today: Date) -> ComingPause? {
  last_day = try supervision.last_open_day(adults, today)
  if not roster.is_soon(last_day, today) { return none }
  expiring = supervision.second_adults(adults, last_day).filter(it => it.check_expires == last_day)
  ComingPause { last_day, names: db.names_of(expiring.map(it => it.id)) }
}
