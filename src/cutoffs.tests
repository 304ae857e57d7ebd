// A player who has gone from a team conversation, and their guardians, read up to their going.
import test_tabs { css }
import server/scenarios { kill, start, wait }
import server/two_worlds
import ./conversations { Summary }
import ./inbox { Listed }
import ./main { play }
import ./membership
import ./messages { Timeline }
import ./helpers/accounts { Actor }
import ./helpers/registrar { amend, barred_from, members_of }
import ./helpers/talking { adds, joins, leaves, say, start_with, texts }
import ./helpers/team_cast { club_without_teams, play_club, with_teams }

const until_going: List<Text> = [
  "Cal started the conversation.",
  "Cal: before",
  "Registrar took Maya off the team, as registrar.",
]

// All that the server sends them about a conversation.
fn sent_to(who: Actor, id: Str) -> (List<Listed>, Summary, List<Timeline>) {
  var timelines = List<Timeline>()
  ends: List<Size?> = [none, 0, 2, 4, 5, 6, 1_000]
  for until in ends {
    for count in [0, 1, 1_000] {
      timelines.push(who.client.send(Server.messages.timeline(id, Size(count), until)))
    }
  }

  (
    who.client.send(Server.inbox.list()),
    who.client.send(Server.conversations.summary(id)),
    timelines,
  )
}

test "a player who has gone and her guardian read up to her going, and can't write or join"
    with scenarios {
  play_club(club => {
    id = club.start_hawks()
    say(club.cal, id, "before")
    club.take_off(club.hawks, club.maya)
    say(club.cal, id, "after")

    for reader in [club.maya, club.ana] {
      expect texts(reader, id) == until_going
      expect say(reader, id, "Hello") fails e and e.message.contains("no longer on the team")
      expect joins(reader, id) fails e and e.message.contains("no longer on the team")
      listed = copy reader.client.send(Server.inbox.list())[0]
      expect listed.preview == "Cal: before"
        and listed.unread_count == 1
        and listed.players.is_empty()
    }

    expect adds(club.cal, id, club.ana) fails e and e.message.starts_with("They can't be added.")
    expect club.cal.client.send(Server.conversations.summary(id)).readers == ["Gus"]
  })
}

test "nothing later changes what they're sent, even after a restart, until she's put back"
    with scenarios {
  play_club(club => {
    id = club.start_hawks()
    if each(false, true) { joins(club.ana, id) }
    say(club.cal, id, "before")
    club.take_off(club.hawks, club.maya)
    earlier = [sent_to(club.maya, id), sent_to(club.ana, id)]

    wait(1h)
    say(club.cal, id, "after")
    club.put_on(club.hawks, club.zoe)
    club.edit_team(club.hawks, it => it.name = "Falcons")
    leaves(club.dana, id)
    expect [sent_to(club.maya, id), sent_to(club.ana, id)] == earlier
    kill()
    start([])
    expect [sent_to(club.maya, id), sent_to(club.ana, id)] == earlier

    // She can't mark as read what she hasn't been able to see.
    club.maya.client.send(Server.inbox.mark_seen(id, 1_000))
    club.put_on(club.hawks, club.maya)
    for reader in [club.maya, club.ana] { expect texts(reader, id).has("Cal: after") }
    expect club.maya.client.send(Server.inbox.list())[0].unread_count == 1
  })
}

test "no route tells them what has happened since" with scenarios {
  set_time_limit(5m)
  two_worlds.run(play, worlds => {
    club = with_teams(club_without_teams())
    id = club.start_hawks()
    joins(club.ana, id)
    club.take_off(club.hawks, club.maya)
    _ = worlds.secretly(
      owner: club.dana.client,
      outsiders: [club.maya.client, club.ana.client],
      () => {
        say(club.cal, id, "after")
        club.put_on(club.hawks, club.zoe)
        club.dana.client.post_call(Server.membership.leave(id))
      },
    )
    for outsider in [club.maya, club.ana] {
      _ = outsider.client.post_call(Server.membership.add(id, club.dana.id))
    }
  })
}

test "a guardian reads up to the last of their children's goings" with scenarios {
  play_club(club => {
    amend(club.registrar, club.maya, it => it.guardian_ids.push(club.gus.id))
    id = club.start_hawks()
    club.put_on(club.hawks, club.zoe)
    (first, second) = each((club.maya, club.leo), (club.leo, club.maya))
    club.take_off(club.hawks, first)
    say(club.cal, id, "between")
    club.take_off(club.hawks, second)
    say(club.cal, id, "after")

    expect texts(first, id).size == 3 and texts(second, id).size == 5
    expect texts(club.gus, id) == texts(second, id)
  })
}

test "a player who is swapped for another isn't told who came, and can go a second time"
    with scenarios {
  play_club(club => {
    id = club.start_hawks()
    say(club.cal, id, "before")
    club.edit_team(club.hawks, it => it.player_ids = [club.zoe.id, club.leo.id])
    expect texts(club.ana, id) == until_going

    club.put_on(club.hawks, club.maya)
    say(club.maya, id, "I'm back")
    club.take_off(club.hawks, club.maya)
    say(club.cal, id, "after")
    expect texts(club.ana, id)[5..] == ["Maya: I'm back", until_going[2]]
  })
}

test "an adult who left, and whose child has gone, still reads only up to the going"
    with scenarios {
  play_club(club => {
    id = club.start_hawks()
    say(club.cal, id, "before")
    club.take_off(club.hawks, club.maya)
    amend(club.registrar, club.maya, it => it.guardian_ids.push(club.dana.id))
    say(club.cal, id, "after")
    club.dana.client.send(Server.inbox.mark_seen(id, 4))
    leaves(club.dana, id)

    expect texts(club.dana, id) == until_going
    listed = copy club.dana.client.send(Server.inbox.list())[0]
    expect listed.place is :former and listed.preview == "Cal: before" and listed.unread_count == 0
    joins(club.dana, id)
    expect texts(club.dana, id).has("Cal: after")
  })
}

// ## When her guardians change

test "a removed guardian loses a conversation that she has gone from, and a new one reads to her going"
    with scenarios {
  play_club(club => {
    amend(club.registrar, club.maya, it => it.guardian_ids.push(club.gus.id))
    id = club.start_hawks()
    joins(club.gus, id)
    picked = [
      start_with(club.cal, [club.maya], [club.dana]),
      start_with(club.cal, [club.maya, club.leo], [club.dana]),
    ]
    club.take_off(club.hawks, club.maya)
    say(club.cal, id, "after")
    expect club.ana.client.send(Server.inbox.list()).size == 3
    amend(club.registrar, club.maya, it => it.guardian_ids = [club.gus.id, club.ivy.id])

    expect club.ana.client.send(Server.inbox.list()).is_empty()
    for lost in [id, picked[0], picked[1]] {
      expect texts(club.ana, lost) fails e and e.kind is :not_found
    }

    expect texts(club.ivy, id) == [until_going[0], "Gus joined.", until_going[2]]
  })
}

test "a removed guardian who is in it is taken out, unless another child of theirs is there now"
    with scenarios {
  play_club(club => {
    id = club.start_hawks()
    club.take_off(club.hawks, club.maya)
    amend(club.registrar, club.maya, it => it.guardian_ids += [club.dana.id, club.gus.id])
    joins(club.gus, id)

    // Dana may do it herself, as a registrar.
    desk = if each(false, true) { club.kept_by(club.dana) } else { club }
    amend(desk.registrar, club.maya, it => it.guardian_ids = [])
    expect barred_from(club.registrar, id) == ["Dana"]
      and members_of(club.registrar, id) == ["Cal", "Gus", "Leo"]
    expect texts(club.dana, id) fails e and e.kind is :not_found
  })
}

test "a child who has gone doesn't keep a guardian in who loses their other child" with scenarios {
  play_club(club => {
    amend(club.registrar, club.maya, it => it.guardian_ids.push(club.gus.id))
    id = club.start_hawks()
    say(club.cal, id, "before")
    club.take_off(club.hawks, club.maya)
    joins(club.gus, id)
    amend(club.registrar, club.leo, it => it.guardian_ids = [])
    expect barred_from(club.registrar, id) == ["Gus"] and texts(club.gus, id) == until_going
  })
}

// ## Through the page

test "the screen says that she's no longer on the team, and shows nobody who is"
    with scenarios, test_tabs {
  play_club(club => {
    id = club.start_hawks()
    say(club.cal, id, "before")
    (reader, who) = each((club.maya, "You're"), (club.ana, "Maya is"))
    tab = reader.client.open_tab("/conversations/{id}")
    club.take_off(club.hawks, club.maya)
    say(club.cal, id, "after")
    wait(4s)

    expect tab.texts(css(".gone"))
      == ["{who} no longer on the team. You can still read what was said until then."]
    expect tab.texts(css(".bubble")) == ["before"]
      and tab.texts(css(".notice")).last() == until_going[2]
    expect tab.texts(css(".listing .players")) == ["Hawks"]
      and tab.texts(css(".listing .badge")) == ["Off the team"]
    expect tab.count(css("textarea, aside, .join-bar, .show-members")) == 0

    club.put_on(club.hawks, club.maya)
    wait(4s)
    expect tab.texts(css(".bubble")) == ["before", "after"] and tab.count(css(".gone")) == 0
  })
}

test "an adult who left is told of their child's going, but not one who has another child there"
    with scenarios, test_tabs {
  play_club(club => {
    id = club.start_hawks()
    club.take_off(club.hawks, club.maya)
    amend(club.registrar, club.maya, it => it.guardian_ids += [club.dana.id, club.gus.id])
    leaves(club.dana, id)
    for (reader, is_told) in [(club.dana, true), (club.gus, false)] {
      tab = reader.client.open_tab("/conversations/{id}")
      expect tab.has_text(css("article"), "Maya is no longer on the team.") == is_told
      expect tab.count(css("aside, .join-bar, .pause")) == 3
    }
  })
}
