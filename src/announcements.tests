import server/scenarios { Checkpoint, checkpoint, last_as_reply, wait }
import ./account { address_of }
import ./cast { play_league }
import ./logins { invite_ivy }
import ./membership { adds }
import ./people { amend }
import ./starting { start_with }

with scenarios

// The lines of the one mail that they've been sent, if there is one.
pub fn mail_to(name: Str, since: Checkpoint) -> List<Text> {
  mails = since.outgoing_calls("MAIL {address_of(name)}")
  expect mails.size <= 1
  if mails.is_empty() { [] } else { last_as_reply(mails).body.lines().map(line => Text(line)) }
}

test "a new conversation is announced to its members and guardians, without its subject" {
  play_league(cast => {
    ivy = invite_ivy(cast)
    amend(cast, cast.maya, it => it.guardian_ids.push(ivy))
    wait(1m)
    since = checkpoint()
    id = start_with(cast, [cast.maya], [cast.ngozi], subject: "Stage fright")
    wait(1m)

    link: Text = "https://app.example/conversations/{id}"
    for name in ["Maya", "Ngozi"] {
      expect mail_to(name, since) == ["Cal Rivera has included you in a conversation.", "", link]
    }

    expect mail_to("Ben", since) == [
      "Cal Rivera has started a conversation with your child. You can always read it.",
      "",
      link,
    ]
    for name in ["Cal", "Dana", "Ivy", "Registrar"] { expect mail_to(name, since).is_empty() }

    adds(cast.ngozi, id, cast.dana)
    wait(1m)
    expect mail_to("Dana", since).first() == "Ngozi Okafor has included you in a conversation."
  })
}
