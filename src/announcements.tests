import server/scenarios { Checkpoint, checkpoint, kill, last_as_reply, set_peer, start, wait }
import ./account { address_of }
import ./cast { enroll, play_league }
import ./logins { invite_ivy }
import ./membership { adds, joins, leaves }
import ./people { Details, amend }
import ./starting { start_with }
import ./team_cast { pick, play_club }
import ./households

with scenarios

// The lines of the one mail that they've been sent, if there is one.
pub fn mail_to(name: Str, since: Checkpoint) -> List<Text> {
  mails = since.outgoing_calls("MAIL {address_of(name)}")
  expect mails.size <= 1
  if mails.is_empty() { [] } else { last_as_reply(mails).body.lines().map(line => Text(line)) }
}

test "a new conversation is announced to its members and guardians, without its subject" {
  play_league(cast => {
    ivy = invite_ivy(cast)
    amend(cast, cast.maya, it => it.guardian_ids.push(ivy))
    wait(1m)
    since = checkpoint()
    id = start_with(cast, [cast.maya], [cast.ngozi], subject: "Stage fright")
    wait(1m)

    link: Text = "https://app.example/conversations/{id}"
    for name in ["Maya", "Ngozi"] {
      expect mail_to(name, since) == ["Cal Rivera has included you in a conversation.", "", link]
    }

    expect mail_to("Ben", since) == [
      "Cal Rivera has started a conversation with your child. You can always read it.",
      "",
      link,
    ]
    for name in ["Cal", "Dana", "Ivy", "Registrar"] { expect mail_to(name, since).is_empty() }

    adds(cast.ngozi, id, cast.dana)
    wait(1m)
    expect mail_to("Dana", since).first() == "Ngozi Okafor has included you in a conversation."
  })
}

// The first line of each mail that they've been sent, in alphabetical order.
fn news_for(name: Str, since: Checkpoint) -> List<Text> {
  since.outgoing_calls("MAIL {address_of(name)}").map(it => Text(it.body.lines()[0])).sorted()
}

fn included_by(name: Str) -> Text { "{name} has included you in a conversation." }

const started_by_cal = "Cal has started a conversation with your child. You can always read it."

test "a late mail says what its sender did, though its reader has since joined or left" {
  play_club(club => {
    household_id = club.registrar.send(Server.households.add("Ben"))
    ben = enroll(club.registrar, Details { name: "Ben", kind: :adult, household_id })
    club.amend(club.maya, it => it.guardian_ids.push(ben.id))
    wait(1m)
    since = checkpoint()
    set_peer("smtp", :down)
    id = pick(club.cal, [club.maya], club.dana)
    adds(club.dana, id, ben)
    leaves(ben, id)
    joins(club.ana, id)
    kill()
    start([])
    set_peer("smtp", :ok)
    wait(1h)

    expect news_for("Ana", since) == [started_by_cal]
    expect news_for("Ben", since) == [started_by_cal, included_by("Dana")]
    for name in ["Maya", "Dana"] { expect news_for(name, since) == [included_by("Cal")] }
  })
}
