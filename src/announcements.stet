// Mails people when a conversation becomes theirs to read. A second adult who doesn't know of a
// conversation isn't much of one. This mail has no subject or message from it.
import json { Json }
import server/backend { Tx }
import server/jobs
import ./access
import ./outbox { Mail }
import ./state { Conversation, State }

// What its sender did, which the conversation may no longer show by the time that it's sent.
pub type News = included | started_with_child

// `news` is none if it was queued by a release that didn't save that.
data Announcement { conversation_id: Text, from_id: Text, to_id: Text, news: News? = none }

Announcement is Json { is_saved = true }

data Announcements {}

Announcements is jobs.Queue {
  name = "announcements"
  Value = Announcement
}

// Queues a mail to each of these people, apart from the caller.
pub fn queue(edit tx: Tx, conversation_id: Str, person_ids: [Text], news: News) {
  from_id = copy tx.user_id
  for to_id in person_ids {
    if to_id == from_id { continue }
    Announcements {}.add(edit tx, from_id, Announcement { conversation_id, from_id, to_id, news })
  }
}

pub fn send_all() { outbox.send_with_link(Announcements {}, :as_news, wording) }

// Returns none if they can't read the conversation by now.
fn wording(db: State, site_url: Href, announcement: Announcement) -> Mail? {
  Announcement { conversation_id, from_id, to_id, news } = announcement
  conversation = try db.conversations.get(conversation_id)
  sender = db.person(from_id).name
  if access.place_of(db, to_id, conversation) is :former | :stranger { return none }
  told: Text = match news else guessed_news(conversation, to_id) {
    :included => "{sender} has included you in a conversation."
    :started_with_child =>
      "{sender} has started a conversation with your child. You can always read it."
  }

  link: Href = "{site_url}/conversations/{conversation_id}"
  Mail { to_id, subject: "A conversation for you to read", text: "{told}\n\n{link}\n" }
}

fn guessed_news(conversation: Conversation, to_id: Str) -> News {
  is_in = conversation.has_adult(to_id) or conversation.has_had_player(to_id)
  if is_in { :included } else { :started_with_child }
}
