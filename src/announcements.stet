// Mails people when a conversation becomes theirs to read. A second adult who doesn't know of a
// conversation isn't much of one. This mail has no subject or message from it.
import json { Json }
import smtp
import server/backend { Tx }
import server/jobs
import server/mail
import ./access
import ./mail_settings { Mailer }
import ./state { Conversation, database, State }

// What its sender did, which the conversation may no longer show by the time that it's sent.
pub type News = included | started_with_child

// `news` is none if it was queued by a release that didn't save that.
data Announcement { conversation_id: Text, from_id: Text, to_id: Text, news: News? = none }

Announcement is Json { is_saved = true }

data Announcements {}

Announcements is jobs.Queue {
  name = "announcements"
  Value = Announcement
}

// Queues a mail to each of these people, apart from the caller.
pub fn queue(edit tx: Tx, conversation_id: Str, person_ids: [Text], news: News) {
  from_id = copy tx.user_id
  for to_id in person_ids {
    if to_id == from_id { continue }
    Announcements {}.add(edit tx, from_id, Announcement { conversation_id, from_id, to_id, news })
  }
}

// Sends them until the server stops. `account_mail.send_links` logs what's wrong with the settings.
pub fn send_all() {
  mailer = mail_settings.mailer() catch _ { return }
  site_url = mail_settings.site_url() catch _ { return }
  Announcements {}.run_calls(database, :one_peer, job => send(mailer, site_url, job))
}

fn send(mailer: Mailer, site_url: Href, job: jobs.Job<Announcement>) {
  text = wording(database.state(), job.value) else return
  link: Href = "{site_url}/conversations/{job.value.conversation_id}"
  subject = "A conversation for you to read"
  deliver(mailer, job.idempotency_key, job.value.to_id, subject, "{text}\n\n{link}\n")
}

// Mails someone on the roster, from a job whose idempotency key is `key`.
pub fn deliver(mailer: Mailer, key: Str, to_id: Str, subject: Str, text: Str) {
  message = mail_for(mailer, to_id, subject, text) else return
  with mail.Transport = mailer.relay { jobs.require_sent(mail.try_send(key, message)) }
}

// A mail from the league's address to theirs alone.
pub fn mail_for(mailer: Mailer, to_id: Str, subject: Str, text: Str) -> smtp.Mail? {
  member = try database.members().get(to_id)
  address = try smtp.Address.parse_international(member.name)
  smtp.Mail {
    sender: smtp.Mailbox { name: "", address: mailer.sender },
    to: [smtp.Mailbox { name: "", address }],
    subject,
    text,
  }
}

// Returns none if they can't read the conversation by now. That includes someone who hasn't
// accepted their invitation, since their address may have been mistyped.
fn wording(db: State, announcement: Announcement) -> Text? {
  Announcement { conversation_id, from_id, to_id, news } = announcement
  if db.people.get(to_id)?.standing != :active { return none }
  conversation = try db.conversations.get(conversation_id)
  sender = db.person(from_id).name
  if access.place_of(db, to_id, conversation) is :former | :stranger { return none }
  match news else guessed_news(conversation, to_id) {
    :included => "{sender} has included you in a conversation."
    :started_with_child =>
      "{sender} has started a conversation with your child. You can always read it."
  }
}

fn guessed_news(conversation: Conversation, to_id: Str) -> News {
  is_in = conversation.has_adult(to_id) or conversation.has_had_player(to_id)
  if is_in { :included } else { :started_with_child }
}
