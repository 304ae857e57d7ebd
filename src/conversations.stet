// How a conversation stands: who is in it, whether it's open, and what the caller may do.
import time { Date }
import server/backend { Now, User }
import ../share/roster { Kind }
import ./access
import ./access { Place }
import ./pauses
import ./pauses { ComingPause, Pause }
import ./seating
import ./state { Conversation, State }
import ./supervision
import ./supervision { Shortfall }
import ./terms

pub data Member {
  key id: Text,
  name: Text,
  kind: Kind,
  is_guardian: Bool = false,
  is_second_adult: Bool = false,
  shortfall: Shortfall? = none,
}

pub data Summary {
  id: Text,
  subject: Text,
  team: Text?,
  my_id: Text,
  my_place: Place,
  my_gone_players: List<Member>,  // the caller or their children, if they've gone from it

  // Someone who is cut off is told none of the rest.
  members: List<Member> = [],
  readers: List<Text> = [],  // the guardians who can sign in, and aren't members
  pause: Pause? = none,
  coming_pause: ComingPause? = none,
  may_join: Bool = false,
  may_leave: Bool = false,
  pauses_if_i_leave: Bool = false,
  may_add: Bool = false,
  may_mail: Bool = false,
}

export query summary(user: User, db: State, now: Now, id: Text) -> Summary {
  claim succeeds
    == (db.conversations.row(id) is some(asked) and terms.may_know_of(db, user.id, asked))
  claim if succeeds {
    db.conversations.row(id) is some(asked)
      and result.subject == asked.subject
      and result.may_leave == terms.is_seated(asked, user.id)
      and result.may_join == terms.may_join(db, user.id, asked, db.today(now))
      and result.may_mail == (terms.is_coach(db, user.id) and terms.is_member(asked, user.id))
      and if terms.may_follow(db, user.id, asked) {
        result.pause == pauses.explain(db, asked, db.today(now))
      } else {
        result.members.is_empty()
          and result.readers.is_empty()
          and result.pause is none
          and result.coming_pause is none
          and not result.pauses_if_i_leave
      }
  }

  // The harm: a child mustn't be told that a parent is watching who can't.
  claim if succeeds
      and db.conversations.row(id) is some(asked)
      and terms.may_follow(db, user.id, asked) {
    every name: Text {
      result.readers.has(name) == any adult_id: Text {
        terms.reads_as_guardian(db, adult_id, asked) and terms.name_of(db, adult_id) == name
      }
    }
  }

  (conversation, today) = (access.conversation(db, user.id, id), db.today(now))
  outline = Summary {
    id,
    subject: conversation.subject,
    team: access.known_to(db, user.id, conversation).team,
    my_id: user.id,
    my_place: access.place_of(db, user.id, conversation),
    my_gone_players: access.cutoffs_of(db, user.id, conversation)
      .map(it => plain_member(db, it.player_id)),
  }

  if outline.my_place is :cut_off { return outline }

  adults = seating.adults_in(db, conversation.seats)
  is_seated = conversation.has_adult(user.id)
  Summary {
    ..outline,
    members: members_of(db, conversation, today),
    readers: db.names_of(reader_ids(db, conversation)),
    pause: pauses.explain(db, conversation, today),
    coming_pause: pauses.coming(db, adults, today),
    may_join: access.may_join(db, user.id, conversation, today),
    may_leave: is_seated,
    pauses_if_i_leave: supervision.is_open(adults, today)
      and not supervision.is_open_without(adults, user.id, today),
    may_add: is_seated,
    may_mail: access.may_mail(db, user.id, conversation),
  }
}

// The adults, in the order that they came, and then the players.
pub fn members_of(db: State, conversation: Conversation, today: Date) -> List<Member> {
  adults = seating.adults_in(db, conversation.seats)
  second_adults = supervision.second_adults(adults, today)
  seated = adults.map(adult => Member {
    ..plain_member(db, adult.id),
    is_guardian: seating.is_guardian(db, adult.id, conversation.player_ids),
    is_second_adult: second_adults.has(adult),
    shortfall: supervision.shortfall_among(adult, adults, today),
  })

  seated + conversation.player_ids.map(id => plain_member(db, id))
}

pub fn plain_member(db: State, id: Str) -> Member {
  person = db.person(id)
  Member { id, name: person.name, kind: person.kind }
}

fn reader_ids(db: State, conversation: Conversation) -> List<Text> {
  claim every id: Text {
    result.has(id) == terms.reads_as_guardian(db, id, conversation)
  }

  seating.guardian_ids(db, conversation.player_ids)
    .filter(id => not conversation.has_adult(id) and db.can_sign_in(id))
}
