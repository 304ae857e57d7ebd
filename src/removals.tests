// Saving a player's record takes a removed guardian out of their conversations. Ben has no check,
// and Ngozi has one.
import calls { Edit }
import random
import tasks
import test_tabs { css }
import server/scenarios { TestClient }
import ./conversations
import ./inbox
import ./logins
import ./membership
import ./oversight { Overseen }
import ./people { Details }
import ./helpers/accounts { Actor, signed_in }
import ./helpers/cast { Cast, play_league }
import ./helpers/registrar { allow_back, amend, barred_from, day, overview_of, record_of }
import ./helpers/talking {
  adds, begin_typing, is_paused_for, joins, leaves, say, start_with, texts,
}

with scenarios

fn remove_guardian(registrar: TestClient, player: Actor, guardian: Actor) {
  amend(registrar, player, it => it.guardian_ids.retain(id => id != guardian.id))
}

fn is_lost_to(who: Actor, id: Str) -> Bool {
  not who.client.send(Server.inbox.list()).any(it => it.id == id)
    and (texts(who, id) fails reading and reading.kind is :not_found)
    and (say(who, id, "Hello", typed_from: 1) fails writing and writing.kind is :not_found)
    and (joins(who, id) fails joining and joining.message.contains("takes a registrar"))
}

test "a guardian who is removed loses the conversation that they'd joined, which stays open" {
  play_league(cast => {
    id = start_with(cast.cal, [cast.maya], [cast.dana])
    joins(cast.ben, id)
    say(cast.ben, id, "I'll drive")
    remove_guardian(cast.registrar, cast.maya, cast.ben)
    say(cast.maya, id, "I'm at Grandma's")

    expect is_lost_to(cast.ben, id)
    expect texts(cast.maya, id)[2..] == [
      "Ben Okafor: I'll drive",
      "Registrar took Ben Okafor out, as registrar.",
      "Maya Okafor: I'm at Grandma's",
    ]
  })
}

test "removing the only second adult pauses it, and refuses a message that was being typed" {
  play_league(cast => {
    id = start_with(cast.cal, [cast.maya], [cast.ngozi])
    typed_from = begin_typing(cast.cal, id)
    remove_guardian(cast.registrar, cast.maya, cast.ngozi)

    // The two others are Dana and Eli.
    pause = cast.cal.client.send(Server.conversations.summary(id)).pause
    expect pause?.remedies == some([]) and pause?.other_count == 2
    expect adds(cast.cal, id, cast.ngozi) fails e and e.message.contains("takes a registrar")
    adds(cast.cal, id, cast.dana)
    expect say(cast.cal, id, "Hello", typed_from: typed_from) fails e
      and e.code == "second_adult_changed"
    say(cast.cal, id, "Hello")
  })
}

test "a removed guardian keeps a conversation only while they have another child in it" {
  play_league(cast => {
    amend(cast.registrar, cast.leo, it => it.guardian_ids.push(cast.ngozi.id))
    both = start_with(cast.cal, [cast.maya, cast.leo], [cast.ngozi])
    alone = start_with(cast.cal, [cast.maya], [cast.ngozi])
    leaves(cast.ngozi, alone)

    remove_guardian(cast.registrar, cast.maya, cast.ngozi)
    say(cast.ngozi, both, "Still here")
    expect texts(cast.ngozi, both)[1..] == ["Ngozi Okafor: Still here"]
    expect is_lost_to(cast.ngozi, alone) and barred_from(cast.registrar, alone) == ["Ngozi Okafor"]

    remove_guardian(cast.registrar, cast.leo, cast.ngozi)
    expect is_lost_to(cast.ngozi, both)
  })
}

test "a registrar who removes himself as a guardian is barred, until another allows him back" {
  play_league(cast => {
    cast.registrar.send(Server.logins.set_role(cast.ben.id, :registrar))
    ben = Actor { id: cast.ben.id, client: signed_in("Ben") }
    id = start_with(cast.cal, [cast.maya], [cast.dana])
    joins(ben, id)
    if each(false, true) { leaves(ben, id) }
    remove_guardian(ben.client, cast.maya, ben)

    expect is_lost_to(ben, id)
    expect texts(cast.maya, id).last() == "Ben Okafor took Ben Okafor out, as registrar."
    expect allow_back(ben.client, id, ben) fails e and e.kind is :forbidden
    allow_back(cast.registrar, id, ben)
    expect barred_from(cast.registrar, id).is_empty()
  })
}

test "one save takes out two guardians, but clearing a check takes out nobody" {
  play_league(cast => {
    id = start_with(cast.cal, [cast.maya], [cast.dana])
    for guardian in [cast.ngozi, cast.ben] { joins(guardian, id) }
    amend(cast.registrar, cast.maya, it => it.guardian_ids = [])
    expect is_lost_to(cast.ngozi, id) and is_lost_to(cast.ben, id)

    amend(cast.registrar, cast.dana, it => it.check_expires = none)
    expect is_paused_for(cast.dana, id)
    expect barred_from(cast.registrar, id) == ["Ngozi Okafor", "Ben Okafor"]
    amend(cast.registrar, cast.dana, it => it.check_expires = day("2029-03-10"))
    say(cast.dana, id, "Renewed")
    expect texts(cast.maya, id)[3..] == [
      "Registrar took Ngozi Okafor out, as registrar.",
      "Registrar took Ben Okafor out, as registrar.",
      "Dana Whitfield: Renewed",
    ]
  })
}

test "a coach and a second adult who are removed in one save go at once, in either order" {
  play_league(cast => {
    guardian_ids: List<Text> = each([cast.cal.id, cast.ngozi.id], [cast.ngozi.id, cast.cal.id])
    amend(cast.registrar, cast.maya, it => it.guardian_ids = copy guardian_ids)
    id = start_with(cast.cal, [cast.maya], [cast.ngozi, cast.dana])
    typed_from = begin_typing(cast.maya, id)
    amend(cast.registrar, cast.maya, it => it.guardian_ids = [])

    // Dana stayed, but it was paused from the moment that Ngozi went.
    adds(cast.dana, id, cast.eli)
    expect say(cast.maya, id, "Hello", typed_from: typed_from) fails e
      and e.code == "second_adult_changed"
    say(cast.maya, id, "Hello")
  })
}

test "the form warns of the takings out before it's saved, and only then" with test_tabs {
  play_league(cast => {
    id = start_with(cast.cal, [cast.maya], [cast.dana, cast.ben])
    tab = cast.registrar.open_tab("/people/{cast.maya.id}")
    tab.type("Guardians", "dana")
    tab.click("Dana Whitfield")
    expect tab.count(css("form .warning")) == 0

    tab.click(css(".chip:nth-child(2) .chip-remove"))
    expect tab.has_text(
      css("form .warning"),
      "Saving takes Ben Okafor out of each conversation with Maya Okafor",
    )
    expect tab.has_text(
      css("form .warning"),
      "With a current check, they can still be added to Maya Okafor's other conversations, unless their account is disabled.",
    )
    say(cast.ben, id, "Not saved yet")
    tab.click("Save")
    expect is_lost_to(cast.ben, id) and tab.count(css("form .warning")) == 0
  })
}

fn without_ben(cast: Cast) -> Edit<Details> {
  saved = record_of(cast.registrar, cast.maya)
  Edit.of(saved, Details { ..saved, guardian_ids: [cast.ngozi.id] })
}

test "the record and its takings out are saved together, even if the server crashes" {
  set_time_limit(5m)
  play_league(cast => {
    ids = List.filled_by(2, _ => start_with(cast.cal, [cast.maya], [cast.dana, cast.ben]))
    removing = Server.people.update(cast.maya.id, without_ben(cast))
    reply = simulate(() => cast.registrar.post_call(removing))
    is_removed = not record_of(cast.registrar, cast.maya).guardian_ids.has(cast.ben.id)
    for id in ids { expect is_lost_to(cast.ben, id) == is_removed }
    expect is_removed or reply.end is not :status(200)
  })
}

test "a guardian who joins or is added just as they're removed doesn't stay in" {
  play_league(cast => {
    id = start_with(cast.cal, [cast.maya], [cast.dana])
    removing = Server.people.update(cast.maya.id, without_ben(cast))
    simulate(only: [], () => {
      _ = tasks.map_index(3, i => match i {
        0 => cast.ben.client.post_call(Server.membership.join(id)).status()
        1 => cast.registrar.post_call(removing).status()
        else => cast.cal.client.post_call(Server.membership.add(id, cast.ben.id)).status()
      })
    })

    expect texts(cast.ben, id) fails e and e.kind is :not_found
  })
}

fn member_or_former_ids(overseen: Overseen) -> List<Text> {
  (overseen.members + overseen.former).map(it => it.id)
}

test "a save takes out just the removed guardians who have no other child there" (seed: u64) {
  set_time_limit(5m)
  play_league(cast => {
    var rng = random.new(seed)
    (adults, players) =
      ([cast.cal, cast.dana, cast.ngozi, cast.ben, cast.eli], [cast.maya, cast.leo])
    var guardians: List<List<Text>> = [[cast.ngozi.id, cast.ben.id], [cast.cal.id, cast.rosa.id]]
    groups: List<List<Int>> = [[0], [1], [0, 1]]
    ids = groups.map(group => start_with(cast.cal, group.map(i => players[i]), [
      cast.dana,
      cast.ngozi,
    ]))
    for _ in 0..6 {
      for id in ids {
        adult = adults[rng.below(adults.size)]
        {
          if rng.below(3) == 0 { leaves(adult, id) } else { joins(adult, id) }
        } catch refusal {
          expect refusal.kind is :invalid | :forbidden | :not_found
        }
      }

      earlier = List.filled_by(
        3,
        i => (overview_of(cast.registrar, ids[i]), texts(players[groups[i][0]], ids[i])),
      )
      child = rng.below(2)
      old_ids =
        replace(edit guardians[child], adults.filter(_ => rng.below(2) == 0).map(it => it.id))
      amend(cast.registrar, players[child], it => it.guardian_ids = copy guardians[child])

      for i, (before, lines) in earlier {
        losers = adults.filter(adult => {
          groups[i].has(child)
            and old_ids.has(adult.id)
            and not groups[i].any(it => guardians[it].has(adult.id))
        })

        for loser in losers { expect texts(loser, ids[i]) fails e and e.kind is :not_found }
        taken_ids = losers.map(it => it.id).filter(id => member_or_former_ids(before).has(id))
        after = overview_of(cast.registrar, ids[i])
        expect member_or_former_ids(after)
          == member_or_former_ids(before).filter(id => not taken_ids.has(id))
        expect after.barred.map(it => it.id).sorted()
          == (before.barred.map(it => it.id) + taken_ids).sorted()
        expect texts(players[groups[i][0]], ids[i]).size == lines.size + taken_ids.size
      }
    }
  })
}
