import server/scenarios { anonymous, kill, start, wait }
import ./cast { Actor, day, play_league }
import ./logins
import ./people { amend }
import ./starting { start_with }
import ./households

with scenarios

pub fn say(who: Actor, id: Str, text: MessageText) {
  who.client.send(Server.messages.post(id, text))
}

pub fn texts(who: Actor, id: Str, count: Size = 100) -> List<Text> {
  who.client.send(Server.messages.timeline(id, count)).lines.map(line => match line.content {
    :message(text, _) => "{line.author}: {text}"
    :notice(text) => text
  })
}

pub fn is_paused_for(who: Actor, id: Str) -> Bool {
  say(who, id, "Anyone there?") fails e and e.message.contains("paused")
}

test "members write, and a guardian reads without joining, whether or not they're checked" {
  play_league(cast => {
    id = start_with(cast, [cast.maya], [cast.dana])
    say(cast.cal, id, "Saturday at 9?")
    say(cast.maya, id, "Yes")
    for reader in [cast.cal, cast.maya, cast.dana, cast.ngozi, cast.ben] {
      expect texts(reader, id) == [
        "Cal Rivera started the conversation.",
        "Cal Rivera: Saturday at 9?",
        "Maya Okafor: Yes",
      ]
    }

    expect texts(cast.ben, id, count: 1) == ["Maya Okafor: Yes"]
    expect say(cast.ngozi, id, "Hello") fails e
      and e.message == "Join this conversation to write in it."
  })
}

test "nobody else reads or writes, not even the registrar" {
  play_league(cast => {
    id = start_with(cast, [cast.maya], [cast.dana])
    for client in [cast.registrar, cast.rosa.client, cast.leo.client, cast.eli.client] {
      expect texts(Actor { id: "", client }, id) fails e and e.kind is :not_found
      expect say(Actor { id: "", client }, id, "Hello") fails e and e.kind is :not_found
    }

    expect anonymous().send(Server.messages.timeline(id, 1)) fails e and e.kind is :signed_out
  })
}

test "who can read follows the roster's guardians" {
  play_league(cast => {
    id = start_with(cast, [cast.maya], [cast.dana])
    amend(cast, cast.maya, it => it.guardian_ids = [cast.rosa.id])
    expect texts(cast.rosa, id).size == 1
    expect texts(cast.ben, id) fails e and e.kind is :not_found
  })
}

test "a check counts until its last midnight, and renewing it reopens the conversation" {
  play_league(cast => {
    id = start_with(cast, [cast.maya], [cast.dana])
    wait(9 * 24h + 14h + 50m)
    say(cast.cal, id, "Ten to midnight")
    wait(10m)
    for member in [cast.cal, cast.maya, cast.dana] { expect is_paused_for(member, id) }
    expect texts(cast.ben, id).size == 2

    amend(cast, cast.dana, it => it.check_expires = day("2029-03-10"))
    say(cast.cal, id, "Back again")
  })
}

test "a conversation pauses if its second adult moves in with the coach, or is disabled" {
  play_league(cast => {
    id = start_with(cast, [cast.maya], [cast.dana])
    if each(true, false) {
      rivera = cast.registrar.send(Server.households.list()).first_where(it => it.name == "Rivera")
      amend(cast, cast.dana, it => it.household_id = rivera?.id)
    } else {
      cast.registrar.send(Server.logins.set_disabled(cast.dana.id, true))
    }

    expect is_paused_for(cast.cal, id)
  })
}

test "a message is saved once, even if it's sent again after the server is killed" {
  play_league(cast => {
    id = start_with(cast, [cast.maya], [cast.dana])
    same_call = Actor { ..cast.cal, client: cast.cal.client.with_header("idempotency-key", "k1") }
    say(same_call, id, "Bring water")
    kill()
    start([])
    say(same_call, id, "Bring water")
    expect texts(cast.ben, id)[1..] == ["Cal Rivera: Bring water"]
  })
}
