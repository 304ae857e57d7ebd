import test_tabs { css }
import server/scenarios { wait }
import ./logins
import ./main { play }
import ./people
import ./starting
import ./helpers/accounts { Actor }
import ./helpers/registrar { amend, invite_sam }
import ./helpers/talking { say, shown_to, start_with }
import ./helpers/team_cast { Club, club_without_teams, play_club, with_teams }

with scenarios

// Returns why a change is refused, once it has seen that the teams and the roster are as they were.
fn refusal(club: Club, change: fn() fails calls.CallError) -> Text {
  (teams, people) = (Server.teams.list(), Server.people.list())
  earlier = (club.registrar.send(teams), club.registrar.send(people))
  change() catch e {
    expect (club.registrar.send(teams), club.registrar.send(people)) == earlier
    return e.message
  }

  "It wasn't refused."
}

fn add_team(club: Club, lineup: Lineup) { _ = club.registrar.send(Server.teams.add(lineup)) }

test "anyone may be on several teams, and is on each just once" {
  play_club(club => {
    club.edit_team(club.owls, it => {
      it.coach_ids += [club.cal.id, club.eli.id]
      it.player_ids += [club.maya.id, club.maya.id]
    })

    expect club.lineup(club.owls) == Lineup {
      name: "Owls",
      coach_ids: [club.eli.id, club.cal.id],
      player_ids: [club.zoe.id, club.maya.id],
    }

    expect club.lineup(club.hawks).player_ids == [club.maya.id, club.leo.id]
  })
}

test "no two teams have the same name, however it's typed" {
  play_club(club => {
    taken = "A team already has that name."
    expect refusal(club, () => add_team(club, Lineup { name: "hawks" })) == taken
    expect refusal(club, () => club.edit_team(club.owls, it => it.name = " HAWKS ")) == taken
    club.edit_team(club.hawks, it => it.name = "HAWKS")
  })
}

test "a team's coaches are coaches, and its players are players" {
  play_club(club => {
    for id in [club.dana.id, club.zoe.id, Text("nobody")] {
      expect refusal(club, () => club.edit_team(club.hawks, it => it.coach_ids.push(id)))
        == "A team's coach has to be a coach on the roster."
    }

    for id in [club.ana.id, club.eli.id, Text("nobody")] {
      expect refusal(club, () => add_team(club, Lineup { name: "Larks", player_ids: [id] }))
        == "A team's player has to be a player on the roster."
    }

    expect refusal(club, () => amend(club.registrar, club.cal, it => it.kind = :adult))
      == "They coach a team. Take them off it first."
    club.edit_team(club.hawks, it => it.coach_ids = [])
    amend(club.registrar, club.cal, it => it.kind = :adult)
  })
}

test "a coach can't change a team, and a registrar can't put themselves on one" {
  play_club(club => {
    for coach in [club.cal, club.eli] {
      saved = club.lineup(club.hawks)
      change = Edit.of(saved, Lineup { ..saved, player_ids: [club.zoe.id] })
      expect coach.client.send(Server.teams.update(club.hawks, change)) fails e
        and e.kind is :forbidden
    }

    desk = club.kept_by(club.eli)
    reason = "Another registrar has to put you on a team."
    expect refusal(desk, () => desk.edit_team(club.hawks, it => it.coach_ids.push(club.eli.id)))
      == reason
    expect refusal(desk, () => add_team(desk, Lineup { name: "Larks", coach_ids: [club.eli.id] }))
      == reason
    desk.edit_team(club.owls, it => it.name = "Barn Owls")
  })
}

test "only an empty team can be removed" {
  play_club(club => {
    removing = Server.teams.remove(club.owls)
    club.edit_team(club.owls, it => if each(true, false) {
      it.coach_ids = []
    } else {
      it.player_ids = []
    })

    expect refusal(club, () => club.registrar.send(removing))
      == "Someone is on that team. Take them off it first."

    club.edit_team(club.owls, it => it = Lineup { name: "Owls" })
    club.registrar.send(removing)
    expect club.registrar.send(Server.teams.list()).map(it => it.id) == [club.hawks]
  })
}

test "an invitation can't be withdrawn while its person is on a team" {
  play_club(club => {
    is_coach = each(true, false)
    sam = invite_sam(club.registrar, if is_coach { :coach } else { :player })
    club.edit_team(club.owls, it => if is_coach {
      it.coach_ids = [sam]
    } else {
      it.player_ids = [sam]
    })

    expect refusal(club, () => club.registrar.send(Server.logins.withdraw(sam)))
      == "They're on a team. Take them off it first."

    club.edit_team(club.owls, it => it = Lineup { name: "Owls" })
    club.registrar.send(Server.logins.withdraw(sam))
  })
}

// ## Who a coach reaches

test "once there are teams a coach reaches only their own players, but an old conversation carries on" {
  play(() => {
    early = club_without_teams()
    expect shown_to(early.eli) == ["Leo", "Maya", "Zoe"]
    id = start_with(early.eli, [early.maya], [early.dana])

    club = with_teams(early)
    say(club.eli, id, "Still here")
    expect shown_to(club.eli) == ["Zoe"]
    reason = "You can only start a conversation with players whom you coach."
    players: List<Actor> = each([club.maya], [club.maya, club.zoe])
    expect start_with(club.eli, players, [club.dana]) fails e and e.message == reason
    expect club.eli.client.send(Server.starting.second_adults(players.map(it => it.id))) fails e
      and e.message == reason
    _ = start_with(club.cal, [club.maya], [club.eli])
  })
}

test "a coach is shown each player of their teams once, and nobody who has no team" {
  play_club(club => {
    _ = invite_sam(club.registrar, :player)
    club.edit_team(club.owls, it => {
      it.coach_ids = [club.cal.id]
      it.player_ids.push(club.maya.id)
    })

    expect shown_to(club.cal) == ["Leo", "Maya", "Zoe"] and shown_to(club.eli).is_empty()
    _ = start_with(club.cal, [club.leo, club.zoe], [club.dana])
    club.registrar.send(Server.logins.set_disabled(club.leo.id, true))
    expect shown_to(club.cal) == ["Maya", "Zoe"]
  })
}

// ## Through the page

test "the registrar adds a team, empties it and removes it" with test_tabs {
  play_club(club => {
    tab = club.registrar.open_tab("/")
    tab.click("Teams")
    tab.click("Add a team")
    tab.type("Name", "hawks")
    tab.type("Coaches", "e")
    tab.click("Eli")
    tab.type("Players", "may")
    tab.click("Maya (Ana)")
    tab.click("Add team")
    expect tab.has_text(css("form"), "A team already has that name.")
    tab.type("Name", "Larks")
    tab.click("Add team")
    expect tab.texts(css("tbody td"))
      == ["Hawks", "Cal", "Maya, Leo", "Larks", "Eli", "Maya", "Owls", "Eli", "Zoe"]

    tab.click("Larks")
    expect not tab.is_visible("Remove the team")
    tab.click(css(".coaches .chip-remove"))
    tab.click(css(".players .chip-remove"))
    tab.click("Save")
    tab.click("Remove the team")
    expect tab.texts(css("tbody a")) == ["Hawks", "Owls"]
  })
}

test "the overview lists the players and coaches who have no team" with test_tabs {
  play_club(club => {
    tab = club.registrar.open_tab("/overview")
    expect tab.is_visible("Every player and coach has a team.")

    _ = invite_sam(club.registrar, :player)
    club.edit_team(club.owls, it => it = Lineup { name: "Owls" })
    wait(4s)
    expect tab.texts(css(".teamless a")) == ["Eli", "Sam", "Zoe"]
    club.registrar.send(Server.logins.set_disabled(club.zoe.id, true))
    wait(4s)
    expect tab.texts(css(".teamless a")) == ["Eli", "Sam"]
  })
}
