// Mails a coach's message to those who can read it, if the coach asked for that. It's the only mail
// that has a subject or a message from a conversation.
import json { Json }
import server/backend { Tx }
import server/jobs
import ./access
import ./lists { without_repeats }
import ./outbox { Mail }
import ./seating
import ./state { Conversation, State }
import ./terms

// It names the message's entry and doesn't hold its text, since its reader may lose that meanwhile.
data Delivery { conversation_id: Text, number: Size, to_id: Text }

Delivery is Json { is_saved = true }

data Deliveries {}

Deliveries is jobs.Queue {
  name = "mailed_messages"
  Value = Delivery
}

// Queues the mails for the caller's message, which is the entry that's recorded next.
pub fn queue(db: State, edit tx: Tx, conversation_id: Str, conversation: Conversation) {
  // With this, the proofs of the store's rules needn't look inside.
  claim tx.user_id == (old tx).user_id and tx.role == (old tx).role and tx.now == (old tx).now

  (writer_id, number) = (copy tx.user_id, conversation.entry_count)
  for to_id in reader_ids(db, conversation, writer_id) {
    Deliveries {}.add(edit tx, writer_id, Delivery { conversation_id, number, to_id })
  }
}

// Those who have left or been cut off still have it in their list, but can't read a new message.
fn reader_ids(db: State, conversation: Conversation, writer_id: Str) -> List<Text> {
  claim every id: Text {
    result.has(id)
      == (id != writer_id and terms.can_sign_in(db, id) and terms.may_read(db, id, conversation))
  }

  claim every i in 0..result.size {
    every j in 0..i { result[j] != result[i] }
  }

  member_ids = conversation.player_ids + conversation.seats.map(it => it.adult_id)
  ids = member_ids + seating.guardian_ids(db, conversation.player_ids)
  without_repeats(ids.filter(id => id != writer_id and db.can_sign_in(id)))
}

pub fn send_all() { outbox.send_with_link(Deliveries {}, :as_quotation, wording) }

// Returns none if by now its writer is disabled, or its reader can't sign in and read the message.
fn wording(db: State, site_url: Href, delivery: Delivery) -> Mail? {
  Delivery { conversation_id, number, to_id } = delivery
  mailed = try access.message_to_mail(db, to_id, conversation_id, number)
  link: Href = "{site_url}/conversations/{conversation_id}"
  writer = db.person(mailed.writer_id).name
  text: Text = "{writer} wrote:\n\n{mailed.text}\n\n{closing}\n{link}\n"
  Mail { to_id, subject: mailed.subject, text }
}

const closing = "Please answer in the conversation, and not by email:"
