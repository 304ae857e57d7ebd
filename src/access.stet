// Who may see and do what. Queries and mutations get their conversations from these functions, and
// don't test the caller themselves. The registrars' exports take `Staff` instead.
import calls
import time { Date }
import server/backend { Tx, User }
import server/private_rows { Private, Reader }
import ./lists { missing_from, without_repeats }
import ./seating
import ./state { Conversation, Cutoff, Message, State, Team }
import ./terms

pub fn is_coach(db: State, user_id: Str) -> Bool {
  claim result == (db.people.row(user_id) is some(person) and person.kind == :coach)

  db.people.get(user_id)?.kind == :coach
}

pub fn check_is_coach(db: State, user_id: Str) {
  if not is_coach(db, user_id) {
    fail calls.forbidden("Only a coach can start a conversation.")
  }
}

pub fn may_mail(db: State, user_id: Str, conversation: Conversation) -> Bool {
  is_coach(db, user_id) and conversation.has_member(user_id)
}

pub fn check_may_mail(db: State, user_id: Str, conversation: Conversation) {
  if not may_mail(db, user_id, conversation) {
    fail calls.forbidden("Your message wasn't sent, because only a coach can send one by email.")
  }
}

// Those whom this coach may be shown, if they're playing. Until there's a team, that's everyone.
pub fn ids_in_reach(db: State, user_id: Str) -> List<Text> {
  claim every id in result { terms.may_reach(db, user_id, id) }
  claim every id: Text {
    if terms.is_player(db, id) and terms.may_reach(db, user_id, id) { result.has(id) }
  }

  if db.has_teams() { without_repeats(db.coached_by(user_id)) } else { db.people.all().keys() }
}

pub fn may_reach(db: State, user_id: Str, player_ids: [Text]) -> Bool {
  // The rules and the mutation both call this, so only this claim would notice a mistake in it.
  claim result == every id in player_ids { terms.may_reach(db, user_id, id) }

  not db.has_teams() or missing_from(player_ids, db.coached_by(user_id)).is_empty()
}

pub fn check_may_reach(db: State, user_id: Str, player_ids: [Text]) {
  if not may_reach(db, user_id, player_ids) {
    fail calls.forbidden("You can only start a conversation with players whom you coach.")
  }
}

pub fn team_to_start_with(db: State, user_id: Str, team_id: Str) -> Team {
  claim succeeds == (db.teams.row(team_id) is some(asked) and asked.coach_ids.has(user_id))
  claim if succeeds { db.teams.row(team_id) == result }

  if db.teams.get(team_id) is some(team) and team.coach_ids.has(user_id) { return team }
  fail calls.forbidden("You can only start a conversation with a team that you coach.")
}

// How someone stands to a conversation. The first that fits applies, so a `guardian` isn't a
// member. A `former` member sees who is in it, so that they can come back, but not what's said.
// Someone is `cut_off` if they or their child has gone from it, and learns nothing later.
pub type Place = member | guardian | former | cut_off | stranger

pub fn place_of(db: State, user_id: Str, conversation: Conversation) -> Place {
  claim (result is :member | :guardian) == terms.may_read(db, user_id, conversation)
  claim (result is :cut_off | :stranger) != terms.may_follow(db, user_id, conversation)
  claim (result is :stranger) != terms.may_know_of(db, user_id, conversation)
  claim (result is :member) == terms.is_member(conversation, user_id)

  if conversation.has_member(user_id) { return :member }
  if seating.is_guardian(db, user_id, conversation.player_ids) { return :guardian }
  if conversation.left_ids.has(user_id) { return :former }
  if cutoffs_of(db, user_id, conversation).is_empty() { :stranger } else { :cut_off }
}

// Their own and their children's.
pub fn cutoffs_of(db: State, user_id: Str, conversation: Conversation) -> List<Cutoff> {
  claim every it: Cutoff {
    result.has(it) == (conversation.cutoffs.has(it) and terms.is_own_cutoff(db, user_id, it))
  }

  claim result.is_empty() != terms.has_cutoff(db, user_id, conversation)

  conversation.cutoffs.filter(
    it => it.player_id == user_id or seating.is_guardian(db, user_id, [it.player_id])
  )
}

fn last_cutoff_of(db: State, user_id: Str, conversation: Conversation) -> Cutoff? {
  cutoffs_of(db, user_id, conversation).max_by(it => it.end)
}

// How far a conversation has got and what its team is called, as far as someone may know.
pub data Known { entry_count: Size, team: Text? }

pub fn known_to(db: State, user_id: Str, conversation: Conversation) -> Known {
  if place_of(db, user_id, conversation) is :cut_off
      and last_cutoff_of(db, user_id, conversation) is some(cutoff) {
    return Known { entry_count: cutoff.end, team: Text(cutoff.team_name) }
  }

  Known { entry_count: conversation.entry_count, team: db.team_name_of(conversation) }
}

// A stranger gets the same answer as if there were no such conversation.
pub fn conversation(db: State, user_id: Str, id: Str) -> Conversation {
  claim succeeds
    == (db.conversations.row(id) is some(asked) and terms.may_know_of(db, user_id, asked))
  claim if succeeds {
    db.conversations.row(id) is some(asked) and identical(result, asked)
  }

  if db.conversations.get(id) is some(found) and place_of(db, user_id, found) is not :stranger {
    return found
  }

  fail calls.not_found("There's no such conversation, or it isn't one of yours.")
}

// Every conversation that they aren't a stranger to, by id.
pub fn conversations_of(db: State, user_id: Str) -> Map<Text, Conversation> {
  claim every id: Text {
    result.has(id) == (db.conversations.row(id) is some(it) and terms.may_know_of(db, user_id, it))
  }

  claim every id, conversation in result { db.conversations.row(id) == conversation }

  ids = family_conversation_ids(db, user_id)
  var found = Map<Text, Conversation>()
  for done, id in ids {
    invariant every earlier in ids[..done] {
      if db.conversations.row(earlier) is some(it) and terms.may_know_of(db, user_id, it) {
        found.has(earlier)
      }
    }

    candidate = db.conversations.get(id) else panic("an index only has rows that exist")
    if place_of(db, user_id, candidate) is not :stranger { found[id] = candidate }
  }

  found
}

fn family_conversation_ids(db: State, user_id: Str) -> List<Text> {
  claim every id: Text {
    if db.conversations.row(id) is some(it) and terms.may_know_of(db, user_id, it) {
      result.has(id)
    }
  }

  var family = db.children_of(user_id)
  family.push(user_id)
  prove every id: Text {
    if db.conversations.row(id) is some(it) and terms.may_know_of(db, user_id, it) {
      any person_id in family { terms.is_named_in(it, person_id) }
    }
  }

  family.flat_map(id => db.conversation_ids_of(id))
}

pub fn conversation_to_write(db: State, user_id: Str, id: Str) -> Conversation {
  found = conversation(db, user_id, id)
  check_not_cut_off(db, user_id, found)
  if not found.has_member(user_id) {
    fail calls.forbidden("Join this conversation to write in it.")
  }

  found
}

fn check_not_cut_off(db: State, user_id: Str, conversation: Conversation) {
  if place_of(db, user_id, conversation) is not :cut_off { return }
  who = if conversation.has_had_player(user_id) { "You're" } else { "Your child is" }
  fail calls.forbidden("{who} no longer on the team, so you can't write in its conversations.")
}

pub fn conversation_to_leave(db: State, user_id: Str, id: Str) -> Conversation {
  // Any adult may leave, whoever would be left and whatever the roster says.
  claim succeeds == (db.conversations.row(id) is some(asked) and asked.has_adult(user_id))

  found = conversation(db, user_id, id)
  if not found.has_adult(user_id) {
    fail calls.forbidden("Only an adult who is in this conversation can leave it.")
  }

  found
}

pub fn conversation_to_add_to(db: State, user_id: Str, id: Str) -> Conversation {
  found = conversation(db, user_id, id)
  if not found.has_adult(user_id) {
    fail calls.forbidden("Only an adult who is in this conversation can add another.")
  }

  found
}

// A coach needed no check to start a conversation, so needs none to come back to it.
pub fn may_join(db: State, user_id: Str, conversation: Conversation, today: Date) -> Bool {
  // The rules and the mutation both call this, so only these claims would notice a mistake in it.
  claim result == terms.may_join(db, user_id, conversation, today)

  // The harm: whoever joins reads everything, so a stranger mustn't, even with a check.
  claim if result {
    conversation.left_ids.has(user_id) or terms.is_guardian(db, user_id, conversation.player_ids)
  }

  if conversation.barred_ids.has(user_id) { return false }
  match place_of(db, user_id, conversation) {
    :guardian => true
    :former =>
      is_coach(db, user_id) or seating.is_welcome(db, user_id, conversation.player_ids, today)
    :member | :cut_off | :stranger => false
  }
}

pub fn conversation_to_join(db: State, user_id: Str, id: Str, today: Date) -> Conversation {
  // Even one who is now a stranger to it is told this, since they know that it exists.
  if db.conversations.get(id) is some(asked) and asked.barred_ids.has(user_id) {
    fail calls.forbidden("A registrar took you out, so it takes a registrar to allow you back.")
  }

  found = conversation(db, user_id, id)
  if found.has_member(user_id) { fail calls.invalid("You're already in this conversation.") }
  check_not_cut_off(db, user_id, found)
  if not may_join(db, user_id, found, today) {
    fail calls.forbidden("You need a current background check to come back.")
  }

  found
}

// The right to read one conversation's messages, in the entries before `end`.
pub check Pass { reader: Reader, pub end: Size }

// This, `writers_pass` and `message_to_mail` are the only ways to a message's text, as a claim in
// main.stet shows.
pub fn pass_for(db: State, user: User, id: Str) -> Pass? {
  // Members, players who have gone and any of their guardians always get one, and nobody else does.
  claim (result is not none)
    == (db.conversations.row(id) is some(asked)
      and (asked.player_ids.has(user.id)
        or (any seat in asked.seats { seat.adult_id == user.id })
        or terms.has_cutoff(db, user.id, asked)
        or any child_id in asked.player_ids {
          db.people.row(child_id) is some(child) and child.guardian_ids.has(user.id)
        }))

  claim if result is some(pass) {
    pass.reader.owner == id
      and db.conversations.row(id) is some(asked)
      and terms.reads_up_to(db, user.id, asked, pass.end)
  }

  end = try readable_end(db, user.id, try db.conversations.get(id))
  Pass { reader: private_rows.read_as(id), end }
}

fn readable_end(db: State, user_id: Str, conversation: Conversation) -> Size? {
  if place_of(db, user_id, conversation) is :member | :guardian { return conversation.entry_count }
  last_cutoff_of(db, user_id, conversation)?.end
}

// A rule has no User, so it looks at a new message with the pass of the member who is saving it.
pub fn writers_pass(db: State, tx: Tx, id: Str) -> Pass? {
  claim (result is not none)
    == (db.conversations.row(id) is some(asked) and terms.is_member(asked, tx.user_id))
  claim if result is some(pass) { pass.reader.owner == id }

  found = try db.conversations.get(id)
  if not found.has_member(tx.user_id) { return none }
  Pass { reader: private_rows.read_as(id), end: found.entry_count }
}

pub fn Pass.read(self, stored: Private<Message>) -> Message {
  stored.read(@reader) else panic("a message is owned by the conversation that it's in")
}

pub data Mailed { subject: Text, writer_id: Text, text: Text }

// Nobody is signed in when a mail is sent, so this gives no pass, but just the message in entry
// `number`, and only if it asked to be mailed, its writer isn't disabled, and this person could
// sign in and read it.
pub fn message_to_mail(db: State, reader_id: Str, id: Str, number: Size) -> Mailed? {
  // The harm: a mail mustn't show anyone what the app wouldn't, or what wasn't meant to be mailed.
  claim if result is some(mailed) {
    terms.can_sign_in(db, reader_id)
      and db.conversations.row(id) is some(asked)
      and terms.may_read_entry(db, reader_id, asked, number)
      and db.entries.row((id, number)) is some(said)
      and said.deed is :said(saved)
      and saved.read(private_rows.read_as(id)) is some(written)
      and written.is_mailed
      and mailed == Mailed { subject: asked.subject, writer_id: said.author_id, text: written.text }
  }

  // The harm: someone whom a registrar has stopped mustn't go on reaching the players.
  claim if result is some(mailed) { terms.can_sign_in(db, mailed.writer_id) }

  // And it's dropped for no other reason.
  claim if terms.can_sign_in(db, reader_id)
      and db.conversations.row(id) is some(asked)
      and terms.may_read_entry(db, reader_id, asked, number)
      and db.entries.row((id, number)) is some(said)
      and terms.can_sign_in(db, said.author_id)
      and said.deed is :said(saved)
      and saved.read(private_rows.read_as(id))?.is_mailed == true {
    result is not none
  }

  if not db.can_sign_in(reader_id) { return none }
  found = try db.conversations.get(id)
  end = try readable_end(db, reader_id, found)
  if number >= end { return none }
  entry = db.entries.get((id, number)) else panic("entries are numbered with no gaps")
  if not db.can_sign_in(entry.author_id) { return none }
  :said(stored) = entry.deed else return none
  message = Pass { reader: private_rows.read_as(id), end }.read(stored)
  if not message.is_mailed { return none }
  Mailed { subject: found.subject, writer_id: entry.author_id, text: message.text }
}
