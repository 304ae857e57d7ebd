// These scenes queue all four kinds of mail together, and look at where the kinds differ.
import test_tabs { css }
import server/scenarios {
  Checkpoint, becomes_true, set_peer, start, start_build, stored_rows, wait,
}
import ./logins
import ./helpers/mailbox { all_names, mails_to, quiet_checkpoint }
import ./helpers/registrar { amend, invite_sam }
import ./helpers/talking { is_paused_for, say, say_by_mail, start_with }
import ./helpers/team_cast { Club, hawks_readers, play_club }

with scenarios

// Cal starts a hand-picked conversation, and sends a ticked message in the team's.
fn cal_writes(club: Club, id: Str) {
  _ = start_with(club.cal, [club.maya], [club.dana])
  say_by_mail(club.cal, id, "Hello")
}

fn make_four_changes(club: Club, id: Str) {
  cal_writes(club, id)
  club.put_on(club.hawks, club.zoe)
  amend(club.registrar, club.leo, it => it.guardian_ids.push(club.ivy.id))
}

// Each kind's subject. A message's is its conversation's.
const announced = "A conversation for you to read"
const messaged = "Saturday"
const welcomed = "A team's conversations for you to read"
const guardians_changed = "A change to the roster"

// Who was sent each mail, by its subject.
fn readers_since(since: Checkpoint) -> List<(Text, List<Text>)> {
  mails = all_names.flat_map(name => mails_to(name, since).map(it => (it.header("subject"), name)))
  expect mails.size == since.outgoing_calls("MAIL").size
  Set.of(mails.map(it => it.0)).map(it => copy it).sorted().map(subject => {
    (subject, mails.filter(it => it.0 == subject).map(it => it.1))
  })
}

const all_eleven: List<(Text, List<Text>)> = [
  (guardians_changed, ["Gus"]),
  (announced, ["Dana", "Maya", "Ana"]),
  (welcomed, ["Zoe", "Ivy"]),
  (messaged, hawks_readers),
]

test "without SITE_URL, only the mail that has no link goes, and the rest waits for it" {
  play_club(club => {
    id = club.start_hawks()
    since = quiet_checkpoint()
    start(["SITE_URL="])
    make_four_changes(club, id)
    wait(1h)
    expect readers_since(since) == [(guardians_changed, ["Gus"])]
    expect invite_sam(club.registrar, :adult) fails e
      and e.message == "This site can't send email yet."

    start(["SITE_URL=https://app.example"])
    wait(1h)
    expect readers_since(since) == all_eleven
  })
}

test "no kind goes to someone who is disabled meanwhile, and only a message's is dated earlier" {
  play_club(club => {
    id = club.start_hawks()
    since = quiet_checkpoint()
    set_peer("smtp", :down)
    make_four_changes(club, id)
    for who in [club.ana, club.gus, club.ivy] {
      club.registrar.send(Server.logins.set_disabled(who.id, true))
    }

    wait(24h)
    set_peer("smtp", :ok)
    wait(1h)
    expect readers_since(since)
      == [(announced, ["Dana", "Maya"]), (welcomed, ["Zoe"]), (messaged, ["Dana", "Maya", "Leo"])]
    for mail in since.outgoing_calls("MAIL") {
      date = if mail.header("subject") == messaged { "01 Mar 2027 09:01" } else { "02 Mar 2027" }
      expect mail.header("date").contains(date)
    }
  })
}

test "every kind outlasts an upgrade, and goes once" {
  play_club(club => {
    id = club.start_hawks()
    since = quiet_checkpoint()
    set_peer("smtp", :down)
    make_four_changes(club, id)

    // Earlier releases saved their waiting mail under these names, so a new name would strand it.
    queues = ["announcements", "mailed_messages", "team_welcomes", "guardian_changes"]
    expect queues.map(name => stored_rows("kit_jobs").count(it => it.key.contains(name)))
      == [3, 5, 2, 1]

    start_build(1, [])
    set_peer("smtp", :ok)
    wait(1h)
    expect readers_since(since) == all_eleven
  })
}

test "disabling a coach drops only his message's mail, and pauses his conversation meanwhile"
    with test_tabs {
  play_club(club => {
    id = club.start_hawks()
    since = quiet_checkpoint()
    set_peer("smtp", :down)
    cal_writes(club, id)
    club.registrar.send(Server.logins.set_disabled(club.cal.id, true))
    set_peer("smtp", :ok)
    wait(1h)
    expect readers_since(since) == [(announced, ["Dana", "Maya", "Ana"])]

    tab = club.maya.client.open_tab("/conversations/{id}")
    expect tab.texts(css(".members .name")) == ["Cal", "Dana", "Maya", "Leo"]
    expect tab.texts(css(".pause h3")) == ["This conversation is paused. There's no coach in it."]
    expect is_paused_for(club.maya, id)

    club.registrar.send(Server.logins.set_disabled(club.cal.id, false))
    say(club.maya, id, "Welcome back")
    expect becomes_true(3s, () => tab.count(css(".pause")) == 0)
  })
}
