// A team conversation's players follow the team's.
import calls { Edit }
import tasks
import test_tabs { css }
import server/scenarios { wait }
import ./inbox
import ./logins
import ./oversight
import ./starting { Plan }
import ./teams { Lineup }
import ./helpers/registrar { invite_sam, players_in }
import ./helpers/talking { begin_typing, say, shown_to, start_with, texts }
import ./helpers/team_cast { play_club }

with scenarios

test "only a team's own coach starts a conversation with it, and only if it has players" {
  play_club(club => {
    // Eli now coaches each of the Hawks, but on another team.
    if each(false, true) {
      club.edit_team(club.owls, it => it.player_ids = [club.maya.id, club.leo.id])
    }

    for team_id in [copy club.hawks, Text("nowhere")] {
      expect start_with(club.eli, [], [club.dana], team_id: team_id) fails e
        and e.message == "You can only start a conversation with a team that you coach."
      expect club.eli.client.send(Server.starting.second_adults([], team_id)) fails e
        and e.kind is :forbidden
    }

    both = Plan {
      subject: "Hi",
      player_ids: [club.leo.id],
      adult_ids: [club.dana.id],
      team_id: club.hawks,
    }

    expect club.cal.client.send(Server.starting.start(both)) fails e
      and e.message == "Choose a team or some players, and not both."

    club.edit_team(club.hawks, it => it.player_ids = [])
    expect club.start_hawks() fails e and e.message == "That team has no players yet."
    expect club.registrar.send(Server.oversight.list()).is_empty()
  })
}

test "a player who is put on a team enters each of its conversations, and reads from the start" {
  play_club(club => {
    ids = List.filled_by(2, _ => club.start_hawks())
    picked = start_with(club.cal, [club.maya, club.leo], [club.dana])
    say(club.cal, ids[0], "Earlier")
    typed_from = begin_typing(club.cal, ids[0])
    club.put_on(club.hawks, club.zoe)
    say(club.cal, ids[0], "Welcome", typed_from: typed_from)
    say(club.zoe, ids[1], "Hello")

    (start, notice) =
      ("Cal started the conversation.", "Registrar put Zoe on the team, as registrar.")
    for reader in [club.zoe, club.ivy] {
      expect texts(reader, ids[0]) == [start, "Cal: Earlier", notice, "Cal: Welcome"]
      expect texts(reader, ids[1]) == [start, notice, "Zoe: Hello"]
      expect texts(reader, picked) fails e and e.kind is :not_found
    }
  })
}

test "a player who is taken off goes from the team's conversations, but not a hand-picked one" {
  play_club(club => {
    (id, picked) = (club.start_hawks(), start_with(club.cal, [club.maya, club.leo], [club.dana]))
    typed_from = begin_typing(club.leo, id)
    club.edit_team(club.hawks, it => it.player_ids = [club.zoe.id, club.leo.id])
    say(club.leo, id, "Bye", typed_from: typed_from)

    expect players_in(club.registrar, id) == ["Zoe", "Leo"]
      and players_in(club.registrar, picked) == ["Maya", "Leo"]
    expect texts(club.leo, id)[1..] == [
      "Registrar took Maya off the team, as registrar.",
      "Registrar put Zoe on the team, as registrar.",
      "Leo: Bye",
    ]
  })
}

test "a team that has a conversation stays, and so does an invited player who has gone from one" {
  play_club(club => {
    sam = invite_sam(club.registrar, :player)
    club.edit_team(club.hawks, it => it.player_ids.push(sam))
    id = club.start_hawks()
    club.edit_team(club.hawks, it => it = Lineup { name: "Hawks" })

    expect players_in(club.registrar, id).is_empty()
    expect club.registrar.send(Server.teams.remove(club.hawks)) fails e
      and e.message == "That team has a conversation, so it can't be removed."
    expect club.registrar.send(Server.logins.withdraw(sam)) fails e
      and e.message == "They've already been in a conversation. Disable their account instead."
    expect club.registrar.send(Server.teams.list()).size == 2
    expect texts(club.dana, id).has("Registrar took Sam off the team, as registrar.")
  })
}

test "a conversation that's started just as its team is saved has the team's players" {
  play_club(club => {
    saved = club.lineup(club.hawks)
    change = Edit.of(saved, Lineup { ..saved, player_ids: [club.leo.id, club.zoe.id] })
    plan = Plan { subject: "Hi", player_ids: [], adult_ids: [club.dana.id], team_id: club.hawks }
    statuses = simulate(only: [], () => tasks.map_index(3, i => match i {
      1 => club.registrar.post_call(Server.teams.update(club.hawks, change)).status()
      else => club.cal.client.post_call(Server.starting.start(plan)).status()
    }))

    expect statuses == [200, 200, 200]
    ids = club.registrar.send(Server.oversight.list()).map(it => it.id)
    expect ids.map(id => players_in(club.registrar, id)) == [["Leo", "Zoe"], ["Leo", "Zoe"]]
  })
}

// ## Through the page

test "a conversation starts with the team as it is then, after two registrars have edited it"
    with test_tabs {
  play_club(club => {
    club.registrar.send(Server.logins.set_disabled(club.leo.id, true))
    coach = club.cal.client.open_tab("/conversations/new")
    expect coach.texts(css(".teams .person")) == ["Hawks", "Players that I pick"]
    coach.type("Subject", "Stage fright")
    coach.click(css("input[aria-label=Hawks]"))
    expect coach.texts(css(".guardians .name")) == ["Ana", "Gus"]
    coach.click(css("input[aria-label=Dana]"))

    first = club.registrar.open_tab("/teams/{club.hawks}")
    second = club.kept_by(club.eli).registrar.open_tab("/teams/{club.hawks}")
    second.type("Name", "Falcons")
    first.type("Players", "zo")
    first.click("Zoe (Ivy)")
    first.click("Save")
    if each(false, true) { wait(4s) }

    // The form stops once, to show what the other registrar has changed.
    second.click("Save")
    expect club.lineup(club.hawks).name == "Hawks" and second.count(css(".players .chip")) == 3
    second.click("Save")

    coach.click("Start conversation")
    expect coach.texts(css(".listing .players")) == ["Falcons"]
    expect coach.texts(css("hgroup .team")) == ["Falcons"]
    expect coach.texts(css(".members .name")) == ["Cal", "Dana", "Maya", "Leo", "Zoe"]
    id = copy club.gus.client.send(Server.inbox.list())[0].id
    expect texts(club.gus, id) == ["Cal started the conversation."]

    _ = invite_sam(club.registrar, :player)
    first.visit("/overview")
    expect first.texts(css("tbody .team")) == ["Falcons"]
    expect first.texts(css("tbody .detail")) == ["Maya, Leo, Zoe"]
    expect first.texts(css(".teamless a")) == ["Sam"]
    expect not first.received_text().contains("Stage fright")
    expect shown_to(club.cal) == ["Maya", "Zoe"] and shown_to(club.eli) == ["Zoe"]
  })
}

test "a coach who chose the whole team can go back to picking players" with test_tabs {
  play_club(club => {
    tab = club.cal.client.open_tab("/conversations/new")
    tab.type("Subject", "Boots")
    tab.type("Players", "le")
    tab.click("Leo (Gus)")
    tab.click(css("input[aria-label=Hawks]"))
    tab.click(css("input[aria-label=Dana]"))
    is_picked = each(false, true)
    if is_picked { tab.click("Players that I pick") }
    expect tab.count(css(".teams :checked")) == 1
    tab.click("Start conversation")
    expect tab.texts(css(".listing .players")) == [if is_picked { "Leo" } else { "Hawks" }]
  })
}

test "after a reload, the choice that's shown is the one that counts" with test_tabs {
  play_club(club => {
    tab = club.cal.client.open_tab("/conversations/new")
    tab.type("Subject", "Boots")
    tab.click(css("input[aria-label=Hawks]"))
    wait(2s)
    tab.reload()
    expect tab.is_checked(css("input[aria-label=Hawks]")) == (tab.count(css(".guardians")) == 1)
    expect tab.count(css(".teams :checked")) == 1
  })
}

test "a coach who is taken off the team that he chose is asked to pick players again"
    with test_tabs {
  play_club(club => {
    tab = club.cal.client.open_tab("/conversations/new")
    tab.click(css("input[aria-label=Hawks]"))
    club.edit_team(club.hawks, it => it.coach_ids = [])
    wait(4s)
    expect tab.count(css(".teams, .guardians")) == 0 and tab.count(css("#players")) == 1
  })
}
