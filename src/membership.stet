// Adults leave a conversation, come back, join their child's, or bring someone in.
import calls
import server/backend { Now, Tx, User }
import ./access
import ./announcements
import ./candidates
import ./candidates { Candidate }
import ./handover
import ./seating
import ./state { State }
import ./terms

// This never depends on who would be left, since nobody can be made to stay as the second adult.
export mutation leave(edit db: State, edit tx: Tx, id: Text) {
  claim succeeds
    == ((old db).conversations.row(id) is some(asked) and terms.is_seated(asked, tx.user_id))
  claim if succeeds {
    db.conversations.row(id) is some(saved) and not terms.is_seated(saved, tx.user_id)
  }

  var conversation = access.conversation_to_leave(db, tx.user_id, id)
  handover.vacate(db, edit conversation, [tx.user_id], tx.now)
  conversation.left_ids.push(tx.user_id)
  db.record(tx, id, conversation, :left)
}

export mutation join(edit db: State, edit tx: Tx, id: Text) {
  claim succeeds
    == ((old db).conversations.row(id) is some(asked)
      and terms.may_join(old db, tx.user_id, asked, (old db).today(tx.now)))
  claim if succeeds {
    db.conversations.row(id) is some(saved) and terms.is_seated(saved, tx.user_id)
  }

  var conversation = access.conversation_to_join(db, tx.user_id, id, db.today(tx.now))
  conversation.seat(tx.user_id)
  conversation.left_ids.retain(it => it != tx.user_id)
  db.record(tx, id, conversation, :joined)
}

// Whom `add` would accept.
export query addable(user: User, db: State, now: Now, id: Text) -> List<Candidate> {
  claim if db.conversations.row(id) is some(asked) and terms.is_seated(asked, user.id) {
    succeeds
      and (every adult_id: Text {
        terms.may_be_added(db, adult_id, asked, db.today(now))
          == any it in result { it.id == adult_id }
      })
      and every it in result {
        it.would_open == terms.opens_with(db, asked.seats, it.id, db.today(now))
      }
  }

  conversation = access.conversation_to_add_to(db, user.id, id)
  candidates.list(db, conversation.player_ids, conversation.seats, db.today(now))
    .filter(it => it.may_be_added and not conversation.has_left_or_is_barred(it.id))
}

export mutation add(edit db: State, edit tx: Tx, id: Text, adult_id: Text) {
  claim succeeds
    == ((old db).conversations.row(id) is some(asked)
      and terms.is_seated(asked, (old tx).user_id)
      and terms.may_be_added(old db, adult_id, asked, (old db).today((old tx).now)))
  claim if succeeds {
    db.conversations.row(id) is some(saved) and terms.is_seated(saved, adult_id)
  }

  var conversation = access.conversation_to_add_to(db, tx.user_id, id)
  if conversation.has_adult(adult_id) {
    fail calls.invalid("They're already in this conversation.")
  }

  if conversation.barred_ids.has(adult_id) {
    fail calls.invalid("A registrar took them out, so it takes a registrar to allow them back.")
  }

  if conversation.left_ids.has(adult_id) {
    fail calls.invalid("They chose to leave, so only they can come back.")
  }

  if not seating.is_welcome(db, adult_id, conversation.player_ids, db.today(tx.now)) {
    fail calls.invalid(
      "They can't be added. An adult has to have signed in, and be a guardian or have a current check."
    )
  }

  conversation.seat(adult_id)
  db.record(tx, id, conversation, :added(adult_id))
  announcements.queue(edit tx, id, [adult_id], :included)
}
