// A coach starts a conversation.
import calls
import time { Date }
import extra/text_order
import server/backend { Now, Tx, User }
import ../share/writing { Subject }
import ./access
import ./announcements
import ./blanks
import ./candidates
import ./candidates { Candidate }
import ./lists { missing_from, without_repeats }
import ./seating
import ./state { Conversation, Seat, State }
import ./terms

pub data Player { key id: Text, name: Text, household: Text }

export query players(user: User, db: State) -> List<Player> {
  claim if succeeds {
    every id: Text {
      (any it in result { it.id == id }) == may_be_picked(db, user.id, id)
    }
  }

  access.check_is_coach(db, user.id)
  ids = access.ids_in_reach(db, user.id).filter(id => is_playing(db, id))
  prove every id: Text { ids.has(id) == may_be_picked(db, user.id, id) }
  var found = ids.map(id => {
    person = db.person(id)
    Player { id, name: person.name, household: db.household_of(person).name }
  })

  prove every id: Text {
    (any it in found { it.id == id }) == ids.has(id)
  }

  text_order.sort_by(edit found, it => it.name)
  found
}

pub data OwnTeam { key id: Text, name: Text, player_count: Size }

export query own_teams(user: User, db: State) -> List<OwnTeam> {
  access.check_is_coach(db, user.id)
  var found = db.teams.all_with_key(it => it.person, user.id).to_list().map(((id, team)) => {
    OwnTeam { id, name: team.name, player_count: team.player_ids.size }
  })

  text_order.sort_by(edit found, it => it.name)
  found
}

// The players' guardians, and every other checked adult who can sign in. One who wouldn't do alone
// may do with another, as two coaches can for a third who has no check.
export query second_adults(
  user: User,
  db: State,
  now: Now,
  player_ids: List<Text>,
  team_id: Text? = none,
) -> List<Candidate> {
  spec meant_ids = players_meant(db, player_ids, team_id)
  claim succeeds
    == (terms.is_coach(db, user.id) and is_allowed_audience(db, user.id, player_ids, team_id))
  claim if succeeds and not meant_ids.is_empty() {
    every id: Text {
      (any it in result { it.id == id and it.would_open })
        == terms.are_acceptable(db, user.id, meant_ids, [id], db.today(now))
    }
  }

  claim if succeeds and not meant_ids.is_empty() {
    every id: Text {
      (any it in result { it.id == id and it.may_be_added })
        == (id != user.id and terms.is_welcome(db, id, meant_ids, db.today(now)))
    }
  }

  // The harm: a coach mustn't be kept from any choice of adults that the rules allow.
  claim if succeeds and not meant_ids.is_empty() {
    every choice: List<Text> {
      if terms.are_acceptable(db, user.id, meant_ids, choice, db.today(now)) {
        every id in choice {
          id == user.id or any it in result { it.id == id and it.may_be_added }
        }
      }
    }
  }

  access.check_is_coach(db, user.id)
  chosen_ids = checked_players(db, user.id, player_ids, team_id)
  if chosen_ids.is_empty() { return [] }
  (seats, today) = (first_seats([user.id]), db.today(now))
  proof one_adult_is_enough(db, seats, user.id, today)
  candidates.list(db, chosen_ids, seats, today)
}

// Whether these adults, taken together, would do. One of them may be a coach who needs another.
export query is_acceptable(user: User, db: State, now: Now, adult_ids: List<Text>) -> Bool {
  claim succeeds == terms.is_coach(db, user.id)
  claim if succeeds and every id in adult_ids { terms.is_adult(db, id) } {
    result == terms.is_open_for(db, user.id, adult_ids, db.today(now))
  }

  access.check_is_coach(db, user.id)
  known_ids = without_repeats([user.id] + adult_ids).filter(id => db.is_adult(id))
  seats = first_seats(known_ids)
  proof seats_are_theirs(db, seats, user.id, adult_ids, db.today(now))
  seating.are_open(db, seats, db.today(now))
}

// With a `team_id` there are no `player_ids`, since its players are the team's as it's started.
pub data Plan {
  subject: Subject,
  player_ids: List<Text>,
  adult_ids: List<Text>,
  team_id: Text? = none,
}

// Returns the new conversation's id. It has to be open from the start, since even its subject is
// something that the coach says to the players.
export mutation start(edit db: State, edit tx: Tx, plan: Plan) -> Text {
  spec coach_id = (old tx).user_id
  spec meant_ids = players_meant(old db, plan.player_ids, plan.team_id)
  claim succeeds
    == (terms.is_coach(old db, coach_id)
      and blanks.has_content(plan.subject)
      and is_allowed_audience(old db, coach_id, plan.player_ids, plan.team_id)
      and not meant_ids.is_empty()
      and terms.are_acceptable(
        old db,
        coach_id,
        meant_ids,
        plan.adult_ids,
        (old db).today((old tx).now),
      ))

  // The harm: the rules would let it be saved with another child in it, or without a chosen adult.
  claim if succeeds {
    db.conversations.row(result) is some(saved)
      and saved.subject == plan.subject
      and saved.team_id == plan.team_id
      and (every it: Text { saved.player_ids.has(it) == meant_ids.has(it) })
      and every it: Text {
        terms.is_seated(saved, it) == (it == coach_id or plan.adult_ids.has(it))
      }
  }

  blanks.check_subject(plan.subject)
  access.check_is_coach(db, tx.user_id)
  player_ids = checked_players(db, tx.user_id, plan.player_ids, plan.team_id)
  if player_ids.is_empty() {
    fail calls.invalid(
      if plan.team_id is none {
        "Choose at least one player."
      } else {
        "That team has no players yet."
      }
    )
  }

  seats = checked_seats(db, tx, player_ids, plan.adult_ids)
  proof seats_are_theirs(db, seats, tx.user_id, plan.adult_ids, db.today(tx.now))
  conversation = Conversation { subject: plan.subject, player_ids, seats, team_id: plan.team_id }
  if not seating.is_open(db, conversation, tx.now) {
    fail calls.invalid(
      "This needs a second adult who has a current check and doesn't live with the coach."
    )
  }

  id = tx.new_id()
  if db.conversations.has(id) { panic("a new id isn't in use") }
  db.record(tx, id, conversation, :started)
  member_ids = without_repeats(player_ids + plan.adult_ids)
  announcements.queue(edit tx, id, member_ids, :included)
  other_ids = missing_from(seating.guardian_ids(db, player_ids), member_ids)
  announcements.queue(edit tx, id, other_ids, :started_with_child)
  id
}

spec fn players_meant(db: State, picked_ids: [Text], team_id: Text?) -> [Text] {
  if team_id is some(id) and db.teams.row(id) is some(team) { team.player_ids } else { picked_ids }
}

// Whether it's players whom this coach may pick, or else one of their teams.
spec fn is_allowed_audience(db: State, coach_id: Str, picked_ids: [Text], team_id: Text?) -> Bool {
  id = team_id else return every it in picked_ids { may_be_picked(db, coach_id, it) }
  picked_ids.is_empty() and db.teams.row(id) is some(team) and team.coach_ids.has(coach_id)
}

spec fn may_be_picked(db: State, coach_id: Str, id: Str) -> Bool {
  is_playing(db, id) and terms.may_reach(db, coach_id, id)
}

// A player who hasn't accepted their invitation counts, since their guardians can read meanwhile.
fn is_playing(db: State, id: Str) -> Bool {
  claim result == (terms.is_player(db, id) and db.people.row(id)?.standing != :disabled)

  db.people.get(id) is some(person) and person.kind is :player and person.standing is not :disabled
}

// The players who were picked, or else all of the team's, even those who are disabled.
fn checked_players(db: State, coach_id: Str, picked_ids: [Text], team_id: Text?) -> List<Text> {
  spec meant_ids = players_meant(db, picked_ids, team_id)
  claim succeeds == is_allowed_audience(db, coach_id, picked_ids, team_id)
  claim if succeeds {
    every id: Text {
      terms.is_guardian(db, id, result) == terms.is_guardian(db, id, meant_ids)
    }
  }

  claim if succeeds {
    result.is_empty() == meant_ids.is_empty()
      and every id: Text { result.has(id) == meant_ids.has(id) }
  }

  claim if succeeds and team_id is some(id) { db.teams.row(id)?.player_ids == result }
  claim if succeeds {
    every id in result {
      terms.is_player(db, id) and terms.may_reach(db, coach_id, id)
    }
  }

  if team_id is some(id) {
    team = access.team_to_start_with(db, coach_id, id)
    if not picked_ids.is_empty() {
      fail calls.invalid("Choose a team or some players, and not both.")
    }

    if not team.player_ids.all(it => db.is_player(it)) { panic("a team's players are players") }
    return team.player_ids
  }

  access.check_may_reach(db, coach_id, picked_ids)
  if not picked_ids.all(id => is_playing(db, id)) {
    fail calls.invalid("One of those players is no longer in the league.")
  }

  without_repeats(picked_ids)
}

// The coach's seat, and one for each of these adults.
fn checked_seats(db: State, tx: Tx, player_ids: [Text], adult_ids: [Text]) -> List<Seat> {
  claim succeeds == every id in adult_ids {
    id == tx.user_id or terms.is_welcome(db, id, player_ids, db.today(tx.now))
  }

  claim if succeeds {
    every id: Text {
      terms.has_seat(result, id) == (id == tx.user_id or adult_ids.has(id))
    }
  }

  today = db.today(tx.now)
  other_ids = without_repeats(adult_ids).filter(id => id != tx.user_id)
  if not other_ids.all(id => seating.is_welcome(db, id, player_ids, today)) {
    fail calls.invalid(
      "One of those adults can't be added. Each has to have signed in, and be a guardian or have a current check."
    )
  }

  first_seats([tx.user_id] + other_ids)
}

fn first_seats(adult_ids: [Text]) -> List<Seat> {
  claim every id: Text { terms.has_seat(result, id) == adult_ids.has(id) }

  adult_ids.map(adult_id => Seat { adult_id, since: 0 })
}

proof fn seats_are_theirs(
  db: State,
  seats: [Seat],
  coach_id: Text,
  adult_ids: [Text],
  today: Date,
) {
  claim if every id: Text {
    terms.has_seat(seats, id) == (id == coach_id or adult_ids.has(id))
  } {
    terms.is_open(db, seats, today) == terms.is_open_for(db, coach_id, adult_ids, today)
  }

  if every id: Text {
    terms.has_seat(seats, id) == (id == coach_id or adult_ids.has(id))
  } {
    prove terms.has_seat(seats, coach_id)
    prove every id in adult_ids { terms.has_seat(seats, id) }
    prove every seat in seats { terms.has_seat(seats, seat.adult_id) }
    prove every seat in seats { seat.adult_id == coach_id or adult_ids.has(seat.adult_id) }
  }
}

proof fn one_adult_is_enough(db: State, seats: [Seat], coach_id: Text, today: Date) {
  require seats.size == 1 and seats[0].adult_id == coach_id
  claim every id: Text {
    terms.opens_with(db, seats, id, today) == terms.is_open_for(db, coach_id, [id], today)
  }
}
