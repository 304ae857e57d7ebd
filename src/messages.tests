import server/scenarios { anonymous, kill, start, wait }
import ./households
import ./logins
import ./helpers/accounts { Actor }
import ./helpers/cast { play_league }
import ./helpers/registrar { amend, day, take_out }
import ./helpers/talking {
  adds, begin_typing, is_paused_for, joins, leaves, say, say_by_mail, start_with, texts,
}

with scenarios

test "members write, and a guardian reads without joining, whether or not they're checked" {
  play_league(cast => {
    id = start_with(cast.cal, [cast.maya], [cast.dana])
    say(cast.cal, id, "Saturday at 9?")
    say(cast.maya, id, "Yes")
    for reader in [cast.cal, cast.maya, cast.dana, cast.ngozi, cast.ben] {
      expect texts(reader, id) == [
        "Cal Rivera started the conversation.",
        "Cal Rivera: Saturday at 9?",
        "Maya Okafor: Yes",
      ]
    }

    expect texts(cast.ben, id, count: 1) == ["Maya Okafor: Yes"]
    expect say(cast.ngozi, id, "Hello") fails e
      and e.message == "Join this conversation to write in it."
  })
}

test "nobody else reads or writes, not even the registrar" {
  play_league(cast => {
    id = start_with(cast.cal, [cast.maya], [cast.dana])
    for client in [cast.registrar, cast.rosa.client, cast.leo.client, cast.eli.client] {
      expect texts(Actor { id: "", client }, id) fails e and e.kind is :not_found
      expect say(Actor { id: "", client }, id, "Hello", typed_from: 1) fails e
        and e.kind is :not_found
    }

    expect anonymous().send(Server.messages.timeline(id, 1)) fails e and e.kind is :signed_out
  })
}

test "a guardian still reads what an adult wrote after that adult is taken out and disabled" {
  play_league(cast => {
    id = start_with(cast.cal, [cast.maya], [cast.dana])
    say(cast.dana, id, "Hello")
    take_out(cast.registrar, id, cast.dana)
    cast.registrar.send(Server.logins.set_disabled(cast.dana.id, true))
    if each(false, true) {
      cast.registrar.send(Server.logins.set_disabled(cast.dana.id, false))
    }

    expect cast.registrar.send(Server.logins.withdraw(cast.dana.id)) fails e and e.kind is :invalid
    expect texts(cast.ben, id)[1..]
      == ["Dana Whitfield: Hello", "Registrar took Dana Whitfield out, as registrar."]
  })
}

test "who can read follows the roster's guardians" {
  play_league(cast => {
    id = start_with(cast.cal, [cast.maya], [cast.dana])
    amend(cast.registrar, cast.maya, it => it.guardian_ids = [cast.rosa.id])
    expect texts(cast.rosa, id).size == 1
    expect texts(cast.ben, id) fails e and e.kind is :not_found
  })
}

test "a check counts until its last midnight, and renewing it reopens the conversation" {
  play_league(cast => {
    id = start_with(cast.cal, [cast.maya], [cast.dana])
    wait(9 * 24h + 14h + 50m)
    say(cast.cal, id, "Ten to midnight")
    wait(10m)
    for member in [cast.cal, cast.maya, cast.dana] { expect is_paused_for(member, id) }
    expect texts(cast.ben, id).size == 2

    amend(cast.registrar, cast.dana, it => it.check_expires = day("2029-03-10"))
    say(cast.cal, id, "Back again")
  })
}

test "a conversation pauses if its second adult moves in with the coach, or is disabled" {
  play_league(cast => {
    id = start_with(cast.cal, [cast.maya], [cast.dana])
    if each(true, false) {
      rivera = cast.registrar.send(Server.households.list()).first_where(it => it.name == "Rivera")
      amend(cast.registrar, cast.dana, it => it.household_id = rivera?.id)
    } else {
      cast.registrar.send(Server.logins.set_disabled(cast.dana.id, true))
    }

    expect is_paused_for(cast.cal, id)
  })
}

test "a message is saved once, even if it's sent again after the server is killed" {
  play_league(cast => {
    id = start_with(cast.cal, [cast.maya], [cast.dana])
    same_call = Actor { ..cast.cal, client: cast.cal.client.with_header("idempotency-key", "k1") }
    say(same_call, id, "Bring water", typed_from: 1)
    kill()
    start([])
    say(same_call, id, "Bring water", typed_from: 1)
    expect texts(cast.ben, id)[1..] == ["Cal Rivera: Bring water"]
  })
}

test "a message is refused if its second adult left while it was being typed" {
  play_league(cast => {
    id = start_with(cast.cal, [cast.maya], [cast.dana])
    writer = each(cast.cal, cast.maya)
    typed_from = begin_typing(writer, id)
    leaves(cast.dana, id)
    expect say(writer, id, "Hello", typed_from: typed_from) fails e and e.message.contains("paused")

    // It makes no difference if the conversation has reopened since.
    if each(true, false) { joins(cast.dana, id) } else { adds(cast.cal, id, cast.ngozi) }
    expect say(writer, id, "Hello", typed_from: typed_from) fails e
      and e.code == "second_adult_changed"
    expect not texts(cast.ben, id).any(it => it.contains("Hello"))
    say(writer, id, "Hello")
  })
}

test "a message is refused if its second adult left, even if an adult who stayed qualifies now" {
  play_league(cast => {
    id = start_with(cast.cal, [cast.maya], [cast.dana, cast.ben])
    typed_from = begin_typing(cast.cal, id)
    if each(false, true) { joins(cast.ngozi, id) }  // With her there, it never pauses.
    if each(true, false) { leaves(cast.dana, id) } else { take_out(cast.registrar, id, cast.dana) }

    amend(cast.registrar, cast.ben, it => it.check_expires = day("2029-03-10"))
    expect say(cast.cal, id, "Hello", typed_from: typed_from) fails e
      and e.code == "second_adult_changed"
    say(cast.cal, id, "Hello")
  })
}

test "a message is refused if its second adult left, even if they'd stopped counting by then" {
  play_league(cast => {
    id = start_with(cast.cal, [cast.maya], [cast.dana, cast.ben])
    typed_from = begin_typing(cast.maya, id)
    match each(0..3) {
      0 => {
        amend(cast.registrar, cast.dana, it => it.check_expires = none)
        leaves(cast.dana, id)
      }
      1 => {
        cast.registrar.send(Server.logins.set_disabled(cast.dana.id, true))
        take_out(cast.registrar, id, cast.dana)
      }
      else => {
        leaves(cast.cal, id)  // With no coach, she's nobody's second adult.
        leaves(cast.dana, id)
        joins(cast.cal, id)
      }
    }

    amend(cast.registrar, cast.ben, it => it.check_expires = day("2029-03-10"))
    expect say(cast.maya, id, "Hello", typed_from: typed_from) fails e
      and e.code == "second_adult_changed"
    say(cast.maya, id, "Hello")
  })
}

test "a message goes through if its second adult stayed, though another adult left" {
  play_league(cast => {
    id = start_with(cast.cal, [cast.maya], [cast.dana, cast.ben])
    typed_from = begin_typing(cast.maya, id)
    leaver = each(cast.ben, cast.cal)
    leaves(leaver, id)
    joins(leaver, id)
    say(cast.maya, id, "Hello", typed_from: typed_from)
  })
}

test "a message goes through if another second adult was there the whole time" {
  play_league(cast => {
    id = start_with(cast.cal, [cast.maya], [cast.dana])
    joins(cast.ngozi, id)
    typed_from = begin_typing(cast.cal, id)
    leaves(cast.dana, id)
    say(cast.cal, id, "Hello", typed_from: typed_from)
  })
}

test "lying about when the typing began doesn't get a message into a paused conversation" {
  play_league(cast => {
    id = start_with(cast.cal, [cast.maya], [cast.dana])
    leaves(cast.dana, id)
    expect say(cast.cal, id, "Hello", typed_from: each(0, 1, 2, 1_000_000)) fails e
      and e.message.contains("paused")
  })
}

test "only a coach's message can ask to be mailed, even if they joined as a guardian" {
  play_league(cast => {
    amend(cast.registrar, cast.maya, it => it.guardian_ids.push(cast.eli.id))
    id = start_with(cast.cal, [cast.maya], [cast.dana, cast.ben])
    for member in [cast.dana, cast.ben, cast.maya] {
      expect say_by_mail(member, id, "Hello") fails e
        and e.message == "Your message wasn't sent, because only a coach can send one by email."
    }

    expect say_by_mail(cast.eli, id, "Hello") fails e
      and e.message == "Join this conversation to write in it."
    joins(cast.eli, id)
    say_by_mail(cast.eli, id, "I can drive")
    expect texts(cast.ben, id)[1..] == ["Eli Novak joined.", "Eli Novak: I can drive"]
  })
}
