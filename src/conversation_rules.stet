// How a change may alter the conversations. rules.stet says each of these in words.
import server/private_rows { Private }
import server/saved_state { Tx }
import ./access
import ./blanks { has_content }
import ./handover
import ./roles
import ./seating
import ./state { Conversation, Message, State }
import ./terms

// Whether this holds of each message that a change saves, given its conversation's id.
fn all_new_messages(
  before: State,
  after: State,
  holds: fn(Text, Private<Message>) -> Bool,
) -> Bool {
  after.entries.all_changes(before.entries, ((id, _), _, new_entry) => {
    some(:said(stored)) = new_entry?.deed else return true
    holds(id, stored)
  })
}

// The same, of what's inside each. It's false if the caller couldn't read one.
fn all_opened_messages(
  before: State,
  after: State,
  tx: Tx,
  holds: fn(Text, Message) -> Bool,
) -> Bool {
  all_new_messages(before, after, (id, stored) => {
    access.writers_pass(after, tx, id) is some(pass)
      and stored.owner == id
      and holds(id, pass.read(stored))
  })
}

pub fn messages_are_supervised(before: State, after: State, tx: Tx) -> Bool {
  all_new_messages(before, after, (id, _) => {
    after.conversations.get(id) is some(conversation)
      and conversation.has_member(tx.user_id)
      and seating.is_open(after, conversation, tx.now)
  })
}

// A message that had another owner would make its whole conversation unreadable.
pub fn messages_can_be_read(before: State, after: State) -> Bool {
  all_new_messages(before, after, (id, stored) => stored.owner == id)
}

pub fn witnesses_are_real(before: State, after: State, tx: Tx) -> Bool {
  all_opened_messages(before, after, tx, (id, message) => {
    after.conversations.get(id) is some(conversation)
      and message.second_adult_ids
        == seating.second_adult_ids(after, conversation.seats, after.today(tx.now))
  })
}

pub fn only_coaches_mail(before: State, after: State, tx: Tx) -> Bool {
  all_opened_messages(before, after, tx, (_, message) => {
    not message.is_mailed or access.is_coach(before, tx.user_id)
  })
}

pub fn writing_has_content(before: State, after: State, tx: Tx) -> Bool {
  after.conversations.all_changes(before.conversations, (_, old_one, new_one) => {
    (none, some(started)) = (old_one, new_one) else return true
    has_content(started.subject)
  }) and all_opened_messages(before, after, tx, (_, message) => has_content(message.text))
}

pub fn starts_are_open(before: State, after: State, tx: Tx) -> Bool {
  after.conversations.all_changes(before.conversations, (_, old_one, new_one) => {
    (none, some(started)) = (old_one, new_one) else return true
    access.is_coach(before, tx.user_id)
      and started.has_adult(tx.user_id)
      and seating.is_open(after, started, tx.now)
      and started.seats.all(seat => {
        seat.adult_id == tx.user_id
          or seating.is_welcome(before, seat.adult_id, started.player_ids, before.today(tx.now))
      })
  })
}

// Its audience is its team, whose players may change, or else its hand-picked players.
pub fn subject_and_audience_are_kept(before: State, after: State) -> Bool {
  after.conversations.all_changes(before.conversations, (_, old_one, new_one) => {
    previous = old_one else return true
    new_one is some(next)
      and next.subject == previous.subject
      and next.team_id == previous.team_id
      and (next.team_id is not none or next.player_ids == previous.player_ids)
  })
}

pub fn arrivals_are_allowed(before: State, after: State, tx: Tx) -> Bool {
  after.conversations.all_changes(before.conversations, (_, old_one, new_one) => {
    (some(previous), some(next)) = (old_one, new_one) else return true
    next.seats.all(
      it => previous.has_adult(it.adult_id) or may_seat(before, tx, previous, it.adult_id)
    )
  })
}

fn may_seat(db: State, tx: Tx, conversation: Conversation, adult_id: Str) -> Bool {
  today = db.today(tx.now)
  if adult_id == tx.user_id { return access.may_join(db, adult_id, conversation, today) }
  conversation.has_adult(tx.user_id)
    and not conversation.left_ids.has(adult_id)
    and seating.is_welcome(db, adult_id, conversation.player_ids, today)
}

pub fn departures_are_allowed(before: State, after: State, tx: Tx) -> Bool {
  after.conversations.all_changes(before.conversations, (_, old_one, new_one) => {
    (some(previous), some(next)) = (old_one, new_one) else return true
    previous.left_ids.all(
      id => next.left_ids.has(id) or id == tx.user_id or roles.is_registrar(tx.role)
    ) and previous.seats.all(it => next.has_adult(it.adult_id) or may_unseat(tx, next, it.adult_id))
  })
}

fn may_unseat(tx: Tx, next: Conversation, adult_id: Str) -> Bool {
  roles.is_registrar(tx.role) or (adult_id == tx.user_id and next.left_ids.has(adult_id))
}

// Whoever stops being in it or having left is barred, and whoever is barred doesn't come in.
pub fn bars_hold(before: State, after: State) -> Bool {
  after.conversations.all_changes(before.conversations, (_, old_one, new_one) => {
    (some(previous), some(next)) = (old_one, new_one) else return true
    previous.seats.all(
      it => next.is_seated_or_has_left(it.adult_id) or next.barred_ids.has(it.adult_id)
    )
      and previous.left_ids.all(id => next.is_seated_or_has_left(id) or next.barred_ids.has(id))
      and previous.barred_ids.all(id => previous.has_adult(id) or not next.has_adult(id))
  })
}

pub fn bars_are_lifted_by_registrars(before: State, after: State, tx: Tx) -> Bool {
  after.conversations.all_changes(before.conversations, (_, old_one, new_one) => {
    (some(previous), some(next)) = (old_one, new_one) else return true
    previous.barred_ids.all(
      id => next.barred_ids.has(id) or (roles.is_registrar(tx.role) and id != tx.user_id)
    )
  })
}

pub fn handovers_are_remembered(before: State, after: State, tx: Tx) -> Bool {
  after.conversations.all_changes(before.conversations, (_, old_one, new_one) => {
    (some(previous), some(next)) = (old_one, new_one) else return true
    is_handed_over(before, previous, next, tx.now)
  })
}

fn is_handed_over(db: State, previous: Conversation, next: Conversation, now: Moment) -> Bool {
  claim result == terms.is_handed_over(db, previous, next.seats, db.today(now))

  previous.seats.all(gone => {
    if next.has_adult(gone.adult_id) { return true }
    keeper_ids = handover.keeper_ids(db, [gone.adult_id], previous.seats, next.seats, db.today(now))
    next.seats.all(it => keeper_ids.has(it.adult_id) or it.fell_short_at >= previous.entry_count)
  })
}

pub fn entries_are_truthful(before: State, after: State, tx: Tx) -> Bool {
  after.entries.all_changes(before.entries, (_, old_entry, new_entry) => {
    old_entry is none
      and new_entry is some(entry)
      and entry.author_id == tx.user_id
      and entry.at == tx.now
  })
}

// An adult among the players would write with no second adult of their own. A team may be emptied.
pub fn players_are_players(before: State, after: State) -> Bool {
  after.conversations.all_new_values(
    before.conversations,
    it => (it.player_ids, it.team_id),
    ((ids, team_id)) => (team_id is not none or not ids.is_empty())
      and ids.all(id => after.is_player(id)),
  )
}

// A player who had a seat could leave, and add adults.
pub fn adults_are_adults(before: State, after: State) -> Bool {
  after.conversations.all_changes(before.conversations, (_, _, new_one) => {
    next = new_one else return true
    next.seats.all(it => after.is_adult(it.adult_id))
      and next.left_ids.all(id => after.is_adult(id))
  })
}
