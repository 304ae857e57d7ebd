// The list of someone's conversations.
import server/backend { Now, User }
import ./access
import ./access { Place }
import ./seating
import ./state { Conversation, State }

pub data Listed {
  key id: Text,
  subject: Text,
  players: List<Text>,
  place: Place,
  is_paused: Bool,
  preview: Text,  // the start of the last message, if there's one that they may read
  last_at: Moment,
}

const preview_bytes = 160

// The most recent come first.
export query list(user: User, db: State, now: Now) -> List<Listed> {
  var listed = access.conversations_of(db, user.id).map((id, conversation) => Listed {
    id,
    subject: conversation.subject,
    players: db.names_of(conversation.player_ids),
    place: access.place_of(db, user.id, conversation),
    is_paused: not seating.is_open(db, conversation, now),
    preview: preview(db, user, id) else "",
    last_at: last_at(db, id, conversation),
  })

  listed.sort_by(it => it.last_at)
  listed.reversed()
}

fn preview(db: State, user: User, id: Str) -> Text? {
  pass = try access.pass_for(db, user, id)
  for row in db.entries.all().under(id).reversed() {
    entry = row.value()
    :said(stored) = entry.deed else continue
    return "{db.person(entry.author_id).name}: {pass.read(stored).text.first_bytes(preview_bytes)}"
  }

  none
}

fn last_at(db: State, id: Str, conversation: Conversation) -> Moment {
  db.entries.get((id, conversation.entry_count - 1))?.at else panic("starting makes an entry")
}
