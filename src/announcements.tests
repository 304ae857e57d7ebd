import random
import server/scenarios { kill, set_peer, start, wait }
import ./households
import ./inbox
import ./people { Details }
import ./starting { Plan }
import ./helpers/accounts { Actor }
import ./helpers/cast { play_league }
import ./helpers/mailbox { first_lines_to, lines_of, mailed_after, quiet_checkpoint }
import ./helpers/registrar { allow_back, amend, enroll, invite_sam, take_out }
import ./helpers/sample { sample_state }
import ./helpers/talking { adds, joins, leaves, start_with }
import ./helpers/team_cast { play_club }

with scenarios

test "a new conversation is announced to its members and guardians, without its subject" {
  play_league(cast => {
    sam = invite_sam(cast.registrar, :adult, is_checked: true)
    amend(cast.registrar, cast.maya, it => it.guardian_ids.push(sam))
    var id = ""
    mails = mailed_after(within: 1m, () => {
      id = start_with(cast.cal, [cast.maya], [cast.ngozi], subject: "Stage fright")
    })

    link: Text = "https://app.example/conversations/{id}"
    expect mails.keys() == ["Maya", "Ngozi", "Ben"]
    for name in ["Maya", "Ngozi"] {
      expect lines_of(mails[name]) == ["Cal Rivera has included you in a conversation.", "", link]
    }

    expect lines_of(mails["Ben"]) == [
      "Cal Rivera has started a conversation with your child. You can always read it.",
      "",
      link,
    ]

    later = mailed_after(within: 1m, () => adds(cast.ngozi, id, cast.dana))
    expect lines_of(later["Dana"])[0] == "Ngozi Okafor has included you in a conversation."
  })
}

fn included_by(name: Str) -> Text { "{name} has included you in a conversation." }

const started_by_cal = "Cal has started a conversation with your child. You can always read it."

test "a late mail says what its sender did, though its reader has since joined or left" {
  play_club(club => {
    household_id = club.registrar.send(Server.households.add("Ben"))
    ben = enroll(club.registrar, Details { name: "Ben", kind: :adult, household_id })
    amend(club.registrar, club.maya, it => it.guardian_ids.push(ben.id))
    since = quiet_checkpoint()
    set_peer("smtp", :down)
    id = start_with(club.cal, [club.maya], [club.dana])
    adds(club.dana, id, ben)
    leaves(ben, id)
    joins(club.ana, id)
    kill()
    start([])
    set_peer("smtp", :ok)
    wait(1h)

    expect first_lines_to("Ana", since) == [started_by_cal]
    expect first_lines_to("Ben", since) == [started_by_cal, included_by("Dana")]
    for name in ["Maya", "Dana"] { expect first_lines_to(name, since) == [included_by("Cal")] }
  })
}

test "whatever happens while the relay is down, each mail says what was done at the time" (
  seed: u64,
) {
  set_time_limit(5m)
  play_club(club => {
    var rng = random.new(seed)
    amend(club.registrar, club.maya, it => it.guardian_ids.push(club.eli.id))
    adults: List<(Text, Actor)> = [("Ana", club.ana), ("Gus", club.gus), ("Eli", club.eli)]
    chosen_ids = adults.filter(_ => rng.below(2) == 0).map(it => it.1.id)
    since = quiet_checkpoint()
    set_peer("smtp", :down)
    id = club.cal.client.send(Server.starting.start(Plan {
      subject: "Saturday",
      player_ids: [],
      adult_ids: chosen_ids + [club.dana.id],
      team_id: club.hawks,
    }))

    var owed = adults.map(((_, who)) => {
      List.filled(1, if chosen_ids.has(who.id) { included_by("Cal") } else { Text(started_by_cal) })
    })

    for _ in 0..16 {
      i = rng.below(adults.size)
      who = adults[i].1
      {
        match rng.below(10) {
          0 | 1 => joins(who, id)
          2 | 3 => leaves(who, id)
          4 => take_out(club.registrar, id, who)
          5 => allow_back(club.registrar, id, who)
          6 => club.take_off(club.hawks, club.leo)
          else => {
            adds(club.dana, id, who)
            owed[i].push(included_by("Dana"))
          }
        }
      } catch refusal {
        expect refusal.kind is :invalid | :forbidden | :not_found
      }
    }

    set_peer("smtp", :ok)
    wait(1h)
    for i, (name, who) in adults {
      can_read = who.client.send(Server.inbox.list()).any(it => it.place is not :former)
      expect first_lines_to(name, since) == if can_read { owed[i].sorted() } else { [] }
    }

    for name in ["Maya", "Leo", "Dana"] {
      expect first_lines_to(name, since) == [included_by("Cal")]
    }
  })
}

test "a mail that an earlier release queued is still sent" {
  (to_id, expected) = each(("kit", "cal has included you"), ("gus", "cal has started"))
  saved = json.fill(`{"conversation_id": "talk", "from_id": "cal", "to_id": ?}`, to_id)
  mail = wording(sample_state(), "https://app.example", json.decode<Announcement>(saved))
  expect mail?.text.starts_with(expected) == true
}
