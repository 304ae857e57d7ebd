// The list of someone's conversations.
import server/backend { Now, Tx, User }
import ../share/reading { max_lines, max_unread }
import ./access
import ./access { Place }
import ./seating
import ./state { Conversation, State }
import ./terms

pub data Listed {
  key id: Text,
  subject: Text,
  team: Text?,
  players: List<Text>,
  place: Place,
  is_paused: Bool,
  preview: Text,  // the start of the last message, if there's a recent one that they may read
  last_at: Moment,
  unread_count: Int,
}

const preview_bytes = 160

// The most recent come first.
export query list(user: User, db: State, now: Now) -> List<Listed> {
  // It has every conversation of theirs and their children's, and no subject from any other.
  claim succeeds and every id: Text {
    if db.conversations.row(id) is some(theirs) and terms.may_know_of(db, user.id, theirs) {
      any it in result { it.id == id }
    }
  }

  claim succeeds and every it in result {
    db.conversations.row(it.id) is some(theirs)
      and terms.may_know_of(db, user.id, theirs)
      and it.subject == theirs.subject
  }

  // The harm: a child who has gone mustn't show anyone how it has stood since.
  claim succeeds and every it in result {
    db.conversations.row(it.id) is some(theirs)
      and (terms.may_follow(db, user.id, theirs) or is_as_it_was(db, user.id, theirs, it))
  }

  var listed =
    access.conversations_of(db, user.id).map((id, it) => listed_for(db, user, id, it, now))
  prove every it in listed {
    db.conversations.row(it.id) is some(theirs)
      and terms.may_know_of(db, user.id, theirs)
      and it.subject == theirs.subject
      and (terms.may_follow(db, user.id, theirs) or is_as_it_was(db, user.id, theirs, it))
  }

  listed.sort_by(it => it.last_at)
  listed.reversed()
}

fn listed_for(db: State, user: User, id: Text, conversation: Conversation, now: Moment) -> Listed {
  claim result.id == id and result.subject == conversation.subject
  claim if terms.has_cutoff(db, user.id, conversation)
      and not terms.may_follow(db, user.id, conversation) {
    is_as_it_was(db, user.id, conversation, result)
  }

  place = access.place_of(db, user.id, conversation)
  known = access.known_to(db, user.id, conversation)
  Listed {
    id,
    subject: conversation.subject,
    team: known.team,
    players: if place is :cut_off { [] } else { db.names_of(conversation.player_ids) },
    place,
    is_paused: place is not :cut_off and not seating.is_open(db, conversation, now),
    preview: preview(db, user, id) else "",
    last_at: db.entries.get((id, known.entry_count - 1))?.at else panic("starting makes an entry"),
    unread_count: unread_count(db, user, id),
  }
}

// Whether it has no players and no pause, and has the time and the team's name of a going of
// theirs.
spec fn is_as_it_was(db: State, user_id: Str, conversation: Conversation, listed: Listed) -> Bool {
  listed.players.is_empty() and not listed.is_paused and any cutoff in conversation.cutoffs {
    terms.is_own_cutoff(db, user_id, cutoff)
      and listed.team == Text(cutoff.team_name)
      and db.entries.row((listed.id, cutoff.end - 1))?.at == listed.last_at
  }
}

// `count` is how many entries their screen has shown. Later ones may have come meanwhile.
export mutation mark_seen(edit db: State, edit tx: Tx, id: Text, count: Size) {
  conversation = access.conversation(db, tx.user_id, id)
  seen = min(count, access.known_to(db, tx.user_id, conversation).entry_count)
  if seen > seen_count(db, tx.user_id, id) { db.seen_counts.put((tx.user_id, id), seen) }
}

fn seen_count(db: State, user_id: Str, id: Str) -> Size { db.seen_counts.get((user_id, id)) else 0 }

// Other people's messages that they haven't seen. Past `max_unread`, every entry counts, so that a
// run of notices can't hide a message.
fn unread_count(db: State, user: User, id: Str) -> Int {
  end = access.pass_for(db, user, id)?.end else return 0
  seen = seen_count(db, user.id, id)
  if end - seen > max_unread { return end - seen }

  unseen = db.entries.all().under(id).from((id, seen)).before((id, end)).values()
  unseen.count(entry => entry.deed is :said(_) and entry.author_id != user.id)
}

fn preview(db: State, user: User, id: Str) -> Text? {
  // It's from an entry that they may read.
  claim if result is some(text) {
    access.pass_for(db, user, id) is some(theirs) and any at in 0..theirs.end {
      db.entries.row((id, at)) is some(said)
        and said.deed is :said(message)
        and text
          == "{terms.name_of(db, said.author_id)}: {theirs.read(message).text.first_bytes(preview_bytes)}"
    }
  }

  pass = try access.pass_for(db, user, id)
  for number in reverse max(pass.end - max_lines, 0)..pass.end {
    entry = db.entries.get((id, number)) else panic("entries are numbered with no gaps")
    :said(stored) = entry.deed else continue
    return "{db.person(entry.author_id).name}: {pass.read(stored).text.first_bytes(preview_bytes)}"
  }

  none
}
