// Saving a player's record takes a removed guardian out of their conversations. Ben has no check,
// and Ngozi has one.
import server/scenarios
import ./account { signed_in }
import ./bars { allow_back }
import ./cast { Actor, Cast, day, play_league }
import ./conversations
import ./inbox
import ./logins
import ./membership { adds, joins, leaves }
import ./messages { begin_typing, is_paused_for, say, texts }
import ./oversight
import ./people { amend }
import ./starting { start_with }

with scenarios

fn remove_guardian(cast: Cast, player: Actor, guardian: Actor) {
  amend(cast, player, it => it.guardian_ids.retain(id => id != guardian.id))
}

fn barred_from(cast: Cast, id: Str) -> List<Text> {
  overseen = cast.registrar.send(Server.oversight.list()).first_where(it => it.id == id) else never
  overseen.barred.map(it => it.name)
}

fn is_lost_to(who: Actor, id: Str) -> Bool {
  not who.client.send(Server.inbox.list()).any(it => it.id == id)
    and (texts(who, id) fails reading and reading.kind is :not_found)
    and (say(who, id, "Hello", typed_from: 1) fails writing and writing.kind is :not_found)
    and (joins(who, id) fails joining and joining.message.contains("takes a registrar"))
}

test "a guardian who is removed loses the conversation that they'd joined, which stays open" {
  play_league(cast => {
    id = start_with(cast, [cast.maya], [cast.dana])
    joins(cast.ben, id)
    say(cast.ben, id, "I'll drive")
    remove_guardian(cast, cast.maya, cast.ben)
    say(cast.maya, id, "I'm at Grandma's")

    expect is_lost_to(cast.ben, id)
    expect texts(cast.maya, id)[2..] == [
      "Ben Okafor: I'll drive",
      "Registrar took Ben Okafor out, as registrar.",
      "Maya Okafor: I'm at Grandma's",
    ]
  })
}

test "removing the only second adult pauses it, and refuses a message that was being typed" {
  play_league(cast => {
    id = start_with(cast, [cast.maya], [cast.ngozi])
    typed_from = begin_typing(cast.cal, id)
    remove_guardian(cast, cast.maya, cast.ngozi)

    // The two others are Dana and Eli.
    pause = cast.cal.client.send(Server.conversations.summary(id)).pause
    expect pause?.remedies == some([]) and pause?.other_count == 2
    expect adds(cast.cal, id, cast.ngozi) fails e and e.message.contains("takes a registrar")
    adds(cast.cal, id, cast.dana)
    expect say(cast.cal, id, "Hello", typed_from: typed_from) fails e
      and e.code == "second_adult_changed"
    say(cast.cal, id, "Hello")
  })
}

test "a removed guardian keeps a conversation only while they have another child in it" {
  play_league(cast => {
    amend(cast, cast.leo, it => it.guardian_ids.push(cast.ngozi.id))
    both = start_with(cast, [cast.maya, cast.leo], [cast.ngozi])
    alone = start_with(cast, [cast.maya], [cast.ngozi])
    leaves(cast.ngozi, alone)

    remove_guardian(cast, cast.maya, cast.ngozi)
    say(cast.ngozi, both, "Still here")
    expect texts(cast.ngozi, both)[1..] == ["Ngozi Okafor: Still here"]
    expect is_lost_to(cast.ngozi, alone) and barred_from(cast, alone) == ["Ngozi Okafor"]

    remove_guardian(cast, cast.leo, cast.ngozi)
    expect is_lost_to(cast.ngozi, both)
  })
}

test "a registrar who removes himself as a guardian is barred, until another allows him back" {
  play_league(cast => {
    cast.registrar.send(Server.logins.set_role(cast.ben.id, :registrar))
    ben = Actor { id: cast.ben.id, client: signed_in("Ben") }
    id = start_with(cast, [cast.maya], [cast.dana])
    joins(ben, id)
    if each(false, true) { leaves(ben, id) }
    remove_guardian(Cast { ..cast, registrar: ben.client }, cast.maya, ben)

    expect is_lost_to(ben, id)
    expect texts(cast.maya, id).last() == "Ben Okafor took Ben Okafor out, as registrar."
    expect allow_back(ben.client, id, ben) fails e and e.kind is :forbidden
    allow_back(cast.registrar, id, ben)
    expect barred_from(cast, id).is_empty()
  })
}

test "one save takes out two guardians, but clearing a check takes out nobody" {
  play_league(cast => {
    id = start_with(cast, [cast.maya], [cast.dana])
    for guardian in [cast.ngozi, cast.ben] { joins(guardian, id) }
    amend(cast, cast.maya, it => it.guardian_ids = [])
    expect is_lost_to(cast.ngozi, id) and is_lost_to(cast.ben, id)

    amend(cast, cast.dana, it => it.check_expires = none)
    expect is_paused_for(cast.dana, id)
    expect barred_from(cast, id) == ["Ngozi Okafor", "Ben Okafor"]
    amend(cast, cast.dana, it => it.check_expires = day("2029-03-10"))
    say(cast.dana, id, "Renewed")
    expect texts(cast.maya, id)[3..] == [
      "Registrar took Ngozi Okafor out, as registrar.",
      "Registrar took Ben Okafor out, as registrar.",
      "Dana Whitfield: Renewed",
    ]
  })
}
