// Tells a player's guardians when a save changes who they are, since a guardian can read
// everything and one registrar is enough to name one.
import json { Json }
import server/backend { Tx }
import server/jobs
import ./outbox { Mail }
import ./state { Person, State }
import ./terms

// It's worded as the record is saved. By the time that it's sent, the record may have changed
// again, and someone whom it names may have been renamed or taken off the roster.
data Letter { to_id: Text, text: Text }

Letter is Json { is_saved = true }

data Letters {}

Letters is jobs.Queue {
  name = "guardian_changes"
  Value = Letter
}

// Queues the mails for the caller's edit of a record. A caller who was a guardian gets one too.
pub fn queue(db: State, edit tx: Tx, before: Person, after: Person) {
  from_id = copy tx.user_id
  for letter in letters(db, from_id, before, after) { Letters {}.add(edit tx, from_id, letter) }
}

fn letters(db: State, registrar_id: Str, before: Person, after: Person) -> List<Letter> {
  spec is_changed = any id: Text { before.guardian_ids.has(id) != after.guardian_ids.has(id) }
  claim every id: Text {
    (any it in result { it.to_id == id })
      == (is_changed and before.guardian_ids.has(id) and terms.can_sign_in(db, id))
  }

  // The harm: someone who is removed mustn't learn who has the child now.
  claim every it in result {
    after.guardian_ids.has(it.to_id) or it.text == farewell(before)
  }

  added_ids = after.guardian_ids.filter(id => not before.guardian_ids.has(id))
  removed_ids = before.guardian_ids.filter(id => not after.guardian_ids.has(id))
  if added_ids.is_empty() and removed_ids.is_empty() { return [] }

  var news: Text =
    "{db.person(registrar_id).name}, as registrar, has changed the guardians of {after.name}.\n"
  if not added_ids.is_empty() { news.add("\nAdded: {db.names_of(added_ids).join(", ")}") }
  if not removed_ids.is_empty() { news.add("\nRemoved: {db.names_of(removed_ids).join(", ")}") }

  before.guardian_ids.filter(id => db.can_sign_in(id)).map(to_id => {
    Letter { to_id, text: if removed_ids.has(to_id) { farewell(before) } else { news } }
  })
}

// This takes the record as it was, so that it can't give away even the player's new name.
fn farewell(before: Person) -> Text { "You're no longer recorded as a guardian of {before.name}." }

pub fn send_all() {
  outbox.send(Letters {}, :as_news, (_, letter) => wording(letter))
}

fn wording(letter: Letter) -> Mail {
  Mail { to_id: letter.to_id, subject: "A change to the roster", text: "{letter.text}\n" }
}
