// Reading a conversation, and writing in it.
import calls
import server/backend { Tx, User }
import server/private_rows { Private }
import ../share/reading { max_lines }
import ../share/writing { MessageText }
import ./access
import ./access { Pass }
import ./blanks
import ./message_mail
import ./seating
import ./state { Conversation, Entry, Message, State }
import ./terms

// `second_adults` are those who were there when it was sent, apart from its writer.
pub type Content = message(text: Text, second_adults: List<Text>, is_mailed: Bool) | notice(Text)

pub data Line { key number: Int, author: Text, is_mine: Bool, at: Moment, content: Content }

// `entry_count` is how many entries the caller may read, including those that `lines` leaves out.
pub data Timeline { lines: List<Line>, entry_count: Size }

// The last `count` entries, or the last before entry `until`, oldest first. An adult who has left
// gets none, unless they're a guardian.
export query timeline(
  user: User,
  db: State,
  id: Text,
  count: Size,
  until: Size? = none,
) -> Timeline {
  claim if db.conversations.row(id) is some(asked)
      and (terms.may_read(db, user.id, asked) or terms.has_cutoff(db, user.id, asked)) {
    succeeds and terms.reads_up_to(db, user.id, asked, result.entry_count)
  } else {
    fails or result.lines.is_empty()
  }

  // The harm: a reply that grew with the conversation would one day be too large to send.
  claim if succeeds { result.lines.size <= max_lines }

  // A reader gets each of those entries, with none skipped.
  claim if succeeds and access.pass_for(db, user, id) is some(their_pass) {
    asked_end = min(until else result.entry_count, result.entry_count)
    result.lines.size == min(min(count, max_lines), asked_end) and every i in 0..result.lines.size {
      result.lines[i].number == asked_end - result.lines.size + i
        and shows(db, their_pass, id, result.lines[i])
    }
  }

  _ = access.conversation(db, user.id, id)
  pass = access.pass_for(db, user, id) else return Timeline { lines: [], entry_count: 0 }
  end = min(until else pass.end, pass.end)
  size = min(min(count, max_lines), end)
  lines = List.filled_by(size, i => line_at(db, user, pass, id, end - size + i))
  Timeline { lines, entry_count: pass.end }
}

// Whether a line has its entry's author and time, and for a message, its text, mark and second
// adults.
spec fn shows(db: State, pass: Pass, id: Text, line: Line) -> Bool {
  entry = db.entries.row((id, line.number)) else return false
  if line.author != terms.name_of(db, entry.author_id) or line.at != entry.at { return false }
  :said(stored) = entry.deed else return line.content is :notice(_)
  message = pass.read(stored)
  line.content is :message(text, names, is_mailed)
    and text == message.text
    and is_mailed == message.is_mailed
    and names == message.second_adult_ids
      .filter(it => it != entry.author_id)
      .map(it => terms.name_of(db, it))
}

fn line_at(db: State, user: User, pass: Pass, id: Text, number: Int) -> Line {
  claim result.number == number and shows(db, pass, id, result)

  entry = db.entries.get((id, number)) else panic("entries are numbered with no gaps")
  Line {
    number,
    author: db.person(entry.author_id).name,
    is_mine: entry.author_id == user.id,
    at: entry.at,
    content: content_of(db, pass, entry),
  }
}

fn content_of(db: State, pass: Pass, entry: Entry) -> Content {
  author = db.person(entry.author_id).name
  match entry.deed {
    :said(stored) => {
      message = pass.read(stored)
      witness_ids = message.second_adult_ids.filter(id => id != entry.author_id)
      :message(message.text, db.names_of(witness_ids), message.is_mailed)
    }
    :started => :notice("{author} started the conversation.")
    :added(adult_id) => :notice("{author} added {db.person(adult_id).name}.")
    :joined => :notice("{author} joined.")
    :left => :notice("{author} left.")
    :took_out(adult_id) => :notice("{author} took {db.person(adult_id).name} out, as registrar.")
    :allowed_back(adult_id) =>
      :notice("{author} allowed {db.person(adult_id).name} back, as registrar.")
    :put_on(player_id) =>
      :notice("{author} put {db.person(player_id).name} on the team, as registrar.")
    :took_off(player_id) =>
      :notice("{author} took {db.person(player_id).name} off the team, as registrar.")
  }
}

// `typed_from` is how many entries the writer's screen had when they began to type.
export mutation post(
  edit db: State,
  edit tx: Tx,
  id: Text,
  typed_from: Size,
  text: MessageText,
  is_mailed: Bool = false,
) {
  // The rules would hold if every message were refused, so this also says when one isn't.
  claim succeeds
    == ((old db).conversations.row(id) is some(asked)
      and blanks.has_content(text)
      and terms.is_member(asked, tx.user_id)
      and (not is_mailed or terms.is_coach(old db, tx.user_id))
      and terms.was_supervised(old db, asked, typed_from, (old db).today(tx.now)))

  // It's then saved as it was written, in the next entry.
  claim if succeeds {
    (old db).conversations.row(id) is some(asked)
      and db.conversations.row(id)?.entry_count == asked.entry_count + 1
      and db.entries.row((id, asked.entry_count))?.deed is some(:said(stored))
      and access.writers_pass(old db, tx, id) is some(pass)
      and pass.read(stored).text == text
      and pass.read(stored).is_mailed == is_mailed
  }

  // Its mails are queued once, and only if it's saved and they were asked for.
  claim message_mail.queue.calls.size == if succeeds and is_mailed { 1 } else { 0 }

  blanks.check_message(text)
  conversation = access.conversation_to_write(db, tx.user_id, id)
  if is_mailed { access.check_may_mail(db, tx.user_id, conversation) }
  check_supervised(db, conversation, typed_from, tx.now)
  second_adult_ids = seating.second_adult_ids(db, conversation.seats, db.today(tx.now))
  message = Message { text, second_adult_ids, is_mailed }
  if is_mailed { message_mail.queue(db, edit tx, id, conversation) }
  db.record(tx, id, conversation, :said(Private(id, message)))
}

fn check_supervised(db: State, conversation: Conversation, typed_from: Size, now: Moment) {
  claim succeeds == terms.was_supervised(db, conversation, typed_from, db.today(now))

  if not seating.is_open(db, conversation, now) {
    fail calls.invalid("Your message wasn't sent, because this conversation has been paused.")
  }

  stayed = conversation.seats.filter(it => it.since < typed_from and it.fell_short_at < typed_from)
  if not seating.covers(db, stayed, conversation.seats, db.today(now)) {
    fail calls.invalid(
      "Your message wasn't sent, because the second adult changed while you were typing. Check who is here now, and then send it again."
    ).with_code("second_adult_changed")
  }
}
