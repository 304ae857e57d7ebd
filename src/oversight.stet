// What registrars see of the conversations, which is who is in each, and never what it's about.
import calls
import time { Date }
import server/backend { Now, Staff, Tx }
import ./conversations
import ./conversations { Member }
import ./pauses
import ./removals
import ./seating
import ./state { State }
import ./supervision
import ./terms

pub type Status = open | pauses_after(Date) | paused(lone_coaches: List<Text>)

pub data Overseen {
  key id: Text,
  team: Text?,
  members: List<Member>,
  former: List<Member>,  // the adults who have left, and so may come back
  barred: List<Member>,
  status: Status,
}

// The newest come first.
export query list(_: Staff, db: State, now: Now) -> List<Overseen> {
  claim succeeds and every it in result { overseen(db, it.id, db.today(now)) == it }

  today = db.today(now)
  db.conversations.all().reversed().keys().filter_map(id => overseen(db, id, today))
}

// privacy.stet proves that this doesn't depend on any subject.
pub fn overseen(db: State, id: Text, today: Date) -> Overseen? {
  conversation = try db.conversations.get(id)
  Overseen {
    id,
    team: db.team_name_of(conversation),
    members: conversations.members_of(db, conversation, today),
    former: conversation.left_ids.map(adult_id => conversations.plain_member(db, adult_id)),
    barred: conversation.barred_ids.map(adult_id => conversations.plain_member(db, adult_id)),
    status: status_of(db, seating.adults_in(db, conversation.seats), today),
  }
}

fn status_of(db: State, adults: [supervision.Adult], today: Date) -> Status {
  if not supervision.is_open(adults, today) {
    return :paused(db.names_of(supervision.lone_coaches(adults, today).map(it => it.id)))
  }

  if pauses.coming(db, adults, today) is some(coming) {
    :pauses_after(coming.last_day)
  } else {
    :open
  }
}

// For an adult who shouldn't be there any more, who is then barred. It works on one who has left
// too, who could otherwise come back to read, and leave again before a registrar could act.
export mutation take_out(_: Staff, edit db: State, edit tx: Tx, id: Text, adult_id: Text) {
  claim succeeds
    == (adult_id != tx.user_id
      and (old db).conversations.row(id) is some(asked)
      and terms.is_seated_or_has_left(asked, adult_id))
  claim if succeeds {
    db.conversations.row(id) is some(saved)
      and not terms.is_seated_or_has_left(saved, adult_id)
      and saved.barred_ids.has(adult_id)
  }

  conversation = db.conversations.get(id) else fail calls.not_found()
  if not conversation.is_seated_or_has_left(adult_id) {
    fail calls.invalid("They aren't an adult in that conversation.")
  }

  if adult_id == tx.user_id {
    fail calls.invalid(
      "You can't take yourself out, but you can open the conversation and leave it."
    )
  }

  removals.take_out(edit db, tx, id, [adult_id])
}

// Lifts a bar, and doesn't put them in. They can then be added, or join as a guardian.
export mutation allow_back(_: Staff, edit db: State, edit tx: Tx, id: Text, adult_id: Text) {
  claim succeeds
    == (adult_id != tx.user_id
      and (old db).conversations.row(id) is some(asked)
      and asked.barred_ids.has(adult_id))
  claim if succeeds {
    (old db).conversations.row(id) is some(asked)
      and db.conversations.row(id) is some(saved)
      and saved.seats == asked.seats
      and saved.left_ids == asked.left_ids
      and every it: Text {
        saved.barred_ids.has(it) == (asked.barred_ids.has(it) and it != adult_id)
      }
  }

  var conversation = db.conversations.get(id) else fail calls.not_found()
  if not conversation.barred_ids.has(adult_id) {
    fail calls.invalid("They aren't barred from that conversation.")
  }

  if adult_id == tx.user_id {
    fail calls.forbidden("Another registrar has to allow you back.")
  }

  conversation.barred_ids.retain(it => it != adult_id)
  db.record(tx, id, conversation, :allowed_back(adult_id))
}
