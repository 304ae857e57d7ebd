// Saving a team takes out the adults whose last tie to a conversation it ends.
import calls { Edit }
import test_tabs { css }
import server/scenarios
import ./conversations
import ./main { play }
import ./teams { Lineup }
import ./helpers/registrar { allow_back, amend, barred_from, day, members_of, players_in }
import ./helpers/talking { adds, is_paused_for, joins, leaves, say, start_with, texts }
import ./helpers/team_cast { club_without_teams, play_club, with_teams }

with scenarios

test "a guardian whose child is taken off is taken out, and stays barred when the child is back" {
  play_club(club => {
    id = club.start_hawks()
    joins(club.ana, id)
    if each(false, true) { leaves(club.ana, id) }
    say(club.cal, id, "before")
    club.take_off(club.hawks, club.maya)
    say(club.cal, id, "after")

    going = "Registrar took Maya off the team, as registrar."
    expect barred_from(club.registrar, id) == ["Ana"]
    expect texts(club.ana, id, count: 2) == ["Cal: before", going]
    expect say(club.ana, id, "Hello") fails e and e.message.contains("no longer on the team")

    club.put_on(club.hawks, club.maya)
    expect texts(club.ana, id, count: 4)[..3]
      == [going, "Registrar took Ana out, as registrar.", "Cal: after"]
    expect joins(club.ana, id) fails e and e.message.contains("takes a registrar")
  })
}

test "an adult keeps just the conversations in which they still have a player" {
  play_club(club => {
    amend(club.registrar, club.maya, it => it.guardian_ids.push(club.gus.id))
    id = club.start_hawks()
    joins(club.gus, id)
    alone = start_with(club.cal, [club.maya], [club.dana])
    both = start_with(club.cal, [club.maya, club.leo], [club.dana])
    club.take_off(club.hawks, club.maya)

    say(club.cal, id, "later")
    expect texts(club.gus, id).last() == "Cal: later"
    expect members_of(club.registrar, id) == ["Cal", "Dana", "Gus", "Leo"]
    expect members_of(club.registrar, alone) == ["Dana", "Maya"]
      and barred_from(club.registrar, alone) == ["Cal"]
    expect is_paused_for(club.maya, alone)
    expect members_of(club.registrar, both) == ["Cal", "Dana", "Maya", "Leo"]
  })
}

test "a coach who is replaced is taken out, unless he's a player's guardian, and can't start another" {
  play_club(club => {
    is_guardian = each(false, true)
    if is_guardian {
      amend(club.registrar, club.leo, it => it.guardian_ids.push(club.cal.id))
    }

    id = club.start_hawks()
    club.edit_team(club.hawks, it => it.coach_ids = [club.eli.id])

    for player in [club.maya, club.leo] {
      expect start_with(club.cal, [player], [club.dana]) fails e and e.kind is :forbidden
    }

    if is_guardian {
      expect members_of(club.registrar, id) == ["Cal", "Dana", "Maya", "Leo"]
    } else {
      expect members_of(club.registrar, id) == ["Dana", "Maya", "Leo"]
        and barred_from(club.registrar, id) == ["Cal"]
      expect is_paused_for(club.maya, id)
      adds(club.dana, id, club.eli)
    }

    say(club.maya, id, "Hello")
  })
}

test "a coach stays if he coaches the player on another team, or never coached her" {
  play(() => {
    early = club_without_teams()
    untied = start_with(early.eli, [early.maya], [early.dana])
    club = with_teams(early)
    tied = start_with(club.cal, [club.maya], [club.dana])
    lineup = Lineup { name: "Larks", coach_ids: [club.cal.id], player_ids: [club.maya.id] }
    larks = club.registrar.send(Server.teams.add(lineup))

    club.take_off(club.hawks, club.maya)
    expect barred_from(club.registrar, tied).is_empty()
    club.take_off(larks, club.maya)
    expect barred_from(club.registrar, tied) == ["Cal"]
      and barred_from(club.registrar, untied).is_empty()
  })
}

test "the registrar who saves the team is taken out too, until another allows them back" {
  play_club(club => {
    id = club.start_hawks()
    joins(club.ana, id)
    who = each(club.cal, club.ana)
    desk = club.kept_by(who)
    desk.edit_team(club.hawks, it => if who.id == club.cal.id {
      it.coach_ids = []
    } else {
      it.player_ids = [club.leo.id]
    })

    name = if who.id == club.cal.id { "Cal" } else { "Ana" }
    expect texts(club.leo, id).last() == "{name} took {name} out, as registrar."
    expect allow_back(desk.registrar, id, who) fails e and e.kind is :forbidden
    allow_back(club.registrar, id, who)
  })
}

test "the team and all that follows are saved together, even if the server crashes" {
  set_time_limit(5m)
  play_club(club => {
    (id, picked) = (club.start_hawks(), start_with(club.cal, [club.maya], [club.dana]))
    saved = club.lineup(club.hawks)
    edited = Lineup { ..saved, player_ids: [club.leo.id, club.zoe.id] }
    reply = simulate(
      () => club.registrar.post_call(Server.teams.update(club.hawks, Edit.of(saved, edited)))
    )

    is_saved = club.lineup(club.hawks) == edited
    expect is_saved or reply.end is not :status(200)
    expect players_in(club.registrar, id) == if is_saved { ["Leo", "Zoe"] } else { ["Maya", "Leo"] }
    expect barred_from(club.registrar, picked).has("Cal") == is_saved
  })
}

test "the form names a second adult who'd be taken out, and her going refuses what's being typed"
    with test_tabs {
  play_club(club => {
    amend(club.registrar, club.ana, it => it.check_expires = day("2029-01-01"))
    id = start_with(club.cal, [], [club.ana], team_id: club.hawks)
    coach = club.cal.client.open_tab("/conversations/{id}")
    coach.type("Message", "Hello")

    tab = club.registrar.open_tab("/teams/{club.hawks}")
    expect tab.count(css("form .warning")) == 0
    tab.click(css(".players .chip:nth-child(1) .chip-remove"))
    expect tab.has_text(css("form .warning"), "Saving takes Ana out of each conversation")
    expect barred_from(club.registrar, id).is_empty()
    tab.click("Save")
    expect barred_from(club.registrar, id) == ["Ana"] and tab.count(css("form .warning")) == 0

    // The two others are Dana and Eli.
    pause = club.cal.client.send(Server.conversations.summary(id)).pause
    expect pause?.remedies == some([]) and pause?.other_count == 2
    adds(club.cal, id, club.dana)
    scenarios.wait(4s)
    coach.click("Send")
    expect coach.has_text(css(".composer"), "the second adult changed while you were typing")
    coach.click("Send")
    expect texts(club.leo, id).filter(it => it == "Cal: Hello").size == 1
  })
}
