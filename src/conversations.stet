// How a conversation stands: who is in it, whether it's open, and what the caller may do.
import time { Date }
import server/backend { Now, User }
import ../share/roster { Kind }
import ./access
import ./access { Place }
import ./pauses
import ./pauses { ComingPause, Pause }
import ./seating
import ./state { Conversation, State }
import ./supervision
import ./supervision { Shortfall }
import ./terms

pub data Member {
  key id: Text,
  name: Text,
  kind: Kind,
  is_guardian: Bool = false,
  is_second_adult: Bool = false,
  shortfall: Shortfall? = none,
}

pub data Summary {
  id: Text,
  subject: Text,
  members: List<Member>,
  readers: List<Text>,  // the guardians who aren't members
  pause: Pause?,
  coming_pause: ComingPause?,
  my_id: Text,
  my_place: Place,
  may_join: Bool,
  may_leave: Bool,
  pauses_if_i_leave: Bool,
  may_add: Bool,
}

export query summary(user: User, db: State, now: Now, id: Text) -> Summary {
  claim succeeds
    == (db.conversations.row(id) is some(asked) and terms.may_know_of(db, user.id, asked))
  claim if succeeds {
    db.conversations.row(id) is some(asked)
      and result.subject == asked.subject
      and result.may_leave == terms.is_seated(asked, user.id)
      and result.may_join == terms.may_join(db, user.id, asked, db.today(now))
      and result.pause == pauses.explain(db, asked, db.today(now))
  }

  (conversation, today) = (access.conversation(db, user.id, id), db.today(now))
  adults = seating.adults_in(db, conversation.seats)
  is_seated = conversation.has_adult(user.id)
  Summary {
    id,
    subject: conversation.subject,
    members: members_of(db, conversation, today),
    readers: db.names_of(reader_ids(db, conversation)),
    pause: pauses.explain(db, conversation, today),
    coming_pause: pauses.coming(db, adults, today),
    my_id: user.id,
    my_place: access.place_of(db, user.id, conversation),
    may_join: access.may_join(db, user.id, conversation, today),
    may_leave: is_seated,
    pauses_if_i_leave: supervision.is_open(adults, today)
      and not supervision.is_open_without(adults, user.id, today),
    may_add: is_seated,
  }
}

// The adults, in the order that they came, and then the players.
pub fn members_of(db: State, conversation: Conversation, today: Date) -> List<Member> {
  adults = seating.adults_in(db, conversation.seats)
  second_adults = supervision.second_adults(adults, today)
  seated = adults.map(adult => Member {
    ..plain_member(db, adult.id),
    is_guardian: seating.is_guardian(db, adult.id, conversation.player_ids),
    is_second_adult: second_adults.has(adult),
    shortfall: supervision.shortfall_among(adult, adults, today),
  })

  seated + conversation.player_ids.map(id => plain_member(db, id))
}

pub fn plain_member(db: State, id: Str) -> Member {
  person = db.person(id)
  Member { id, name: person.name, kind: person.kind }
}

fn reader_ids(db: State, conversation: Conversation) -> List<Text> {
  seating.guardian_ids(db, conversation.player_ids)
    .filter(id => not conversation.has_adult(id) and db.person(id).standing is not :disabled)
}
