// Sends the mail that changes have queued. Each kind has a file, which says who is owed one and
// words it. Any is dropped if its reader can't sign in by then, and this is where they differ:
//
//   Kind            Link   Worded        Dated         Also dropped if
//   announcements   yes    when sent     when sent     its reader has lost the conversation
//   guardian_mail   no     when queued   when sent     (nothing else)
//   message_mail    yes    when sent     when queued   its reader has lost the message, or its
//                                                      writer is disabled
//   team_mail       yes    when sent     when sent     its players are off the team, or no longer
//                                                      its reader's
//
// The links to choose a password have a queue of Stet's own, which account_mail.stet runs. That
// also logs what's wrong with the settings.
import smtp
import server/jobs
import server/mail
import ./mail_settings { Mailer }
import ./state { database, State }

// `to_id` is someone on the roster.
pub data Mail { to_id: Text, subject: Text, text: Text }

// A mail that quotes a conversation is dated when it was queued, so that "tonight" isn't misread
// after an outage. A relay can be slow to begin, so whether to drop it is also asked once more,
// just before the relay has the whole of it.
pub type Handling = as_news | as_quotation

// Sends a queue's mail until the server stops. `wording` is asked at each try, and returns none to
// drop a mail. With no relay or sender in the settings, the mail waits for a restart that has them.
pub fn send<Q: jobs.Queue>(
  queue: Q,
  handling: Handling,
  wording: concurrent fn(State, Q.Value) -> Mail?,
) {
  mailer = mail_settings.mailer() catch _ { return }
  queue.run_calls(database, :one_peer, job => {
    message = addressed(mailer, due(job.value, wording) else return) else return
    jobs.require_sent(match handling {
      :as_news => with mail.Transport = mailer.relay { mail.try_send(job.idempotency_key, message) }
      :as_quotation => mail.try_send_smtp_if(
        mailer.relay,
        job.idempotency_key,
        message,
        date: job.added_at,
        confirm: () => due(job.value, wording) is not none,
      )
    })
  })
}

// The same for mail that has a link, which waits for SITE_URL too. `wording` is given that.
pub fn send_with_link<Q: jobs.Queue>(
  queue: Q,
  handling: Handling,
  wording: concurrent fn(State, Href, Q.Value) -> Mail?,
) {
  site_url = mail_settings.site_url() catch _ { return }
  send(queue, handling, (db, value) => wording(db, site_url, value))
}

// Someone who hasn't accepted their invitation gets none, as their address may have been mistyped.
fn due<V>(value: V, wording: fn(State, V) -> Mail?) -> Mail? {
  db = database.state()
  worded = try wording(db, value)
  if db.can_sign_in(worded.to_id) { worded } else { none }
}

// It's from the league's address to theirs alone.
fn addressed(mailer: Mailer, worded: Mail) -> smtp.Mail? {
  member = try database.members().get(worded.to_id)
  address = try smtp.Address.parse_international(member.name)
  smtp.Mail {
    sender: smtp.Mailbox { name: "", address: mailer.sender },
    to: [smtp.Mailbox { name: "", address }],
    subject: worded.subject,
    text: worded.text,
  }
}
