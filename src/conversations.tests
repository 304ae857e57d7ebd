import test_tabs { css }
import server/scenarios { becomes_true, wait }
import ./logins
import ./membership
import ./helpers/accounts { Actor }
import ./helpers/cast { play_league }
import ./helpers/registrar { amend, day, record_of }
import ./helpers/talking { adds, is_paused_for, joins, leaves, say, start_with }
import ./helpers/team_cast { play_club }

with scenarios

fn seen_by(who: Actor, id: Str) -> Summary { who.client.send(Server.conversations.summary(id)) }

fn remedies(who: Actor, id: Str) -> List<Text> {
  pause = seen_by(who, id).pause else return []
  pause.remedies.map(it => "{it.name} {it.step.name}") + ["{pause.other_count} others"]
}

test "a pause names each way to reopen the conversation, and each of them works" {
  play_league(cast => {
    id = start_with(cast.cal, [cast.maya], [cast.dana, cast.ben, cast.rosa])
    expect seen_by(cast.maya, id).pause is none
    leaves(cast.dana, id)

    // Rosa lives with Cal, so no check would help her. The other adult is Eli.
    expect remedies(cast.maya, id) == [
      "Ngozi Okafor guardian_joins",
      "Dana Whitfield comes_back",
      "Ben Okafor gets_checked",
      "1 others",
    ]
    match each(0..4) {
      0 => joins(cast.ngozi, id)
      1 => joins(cast.dana, id)
      2 => amend(cast.registrar, cast.ben, it => it.check_expires = day("2027-03-01"))
      else => adds(cast.cal, id, cast.eli)
    }

    expect seen_by(cast.maya, id).pause is none and not is_paused_for(cast.maya, id)
  })
}

test "an adult who left isn't named once their return wouldn't be enough" {
  play_league(cast => {
    id = start_with(cast.cal, [cast.leo], [cast.dana])
    leaves(cast.dana, id)
    wait(10 * 24h)
    expect remedies(cast.cal, id) == ["2 others"]
    expect not seen_by(cast.dana, id).may_join
  })
}

test "with no coach, it takes a coach to reopen" {
  play_league(cast => {
    id = start_with(cast.cal, [cast.maya], [cast.dana])
    leaves(cast.cal, id)
    expect seen_by(cast.dana, id).pause?.lone_coaches == some([])
    expect remedies(cast.dana, id) == ["Cal Rivera comes_back", "1 others"]
    leaves(cast.dana, id)
    expect remedies(cast.maya, id) == ["0 others"]
  })
}

test "members are warned of a pause that's coming, unless another adult outlasts it" {
  play_league(cast => {
    id = start_with(cast.cal, [cast.maya], [cast.dana])
    expect seen_by(cast.cal, id).coming_pause?.last_day == day("2027-03-10")
    joins(cast.ngozi, id)
    expect seen_by(cast.cal, id).coming_pause is none
  })
}

test "each person is offered just what the server allows them" {
  play_league(cast => {
    id = start_with(cast.cal, [cast.maya], [cast.dana, cast.rosa])
    leaves(cast.rosa, id)
    who = each(cast.cal, cast.maya, cast.ben, cast.rosa)
    offered = seen_by(who, id)
    match each(0..3) {
      0 => expect offered.may_join != (joins(who, id) fails _)
      1 => expect offered.may_leave != (leaves(who, id) fails _)
      else => {
        addable = if offered.may_add { who.client.send(Server.membership.addable(id)) } else { [] }
        for adult in [cast.eli, cast.rosa, cast.dana, cast.leo, cast.ngozi] {
          expect addable.any(it => it.id == adult.id) != (adds(who, id, adult) fails _)
        }
      }
    }
  })
}

test "only an adult who is needed is warned that leaving would pause it" {
  play_league(cast => {
    id = start_with(cast.cal, [cast.maya], [cast.dana, cast.ben])
    expect [cast.cal, cast.dana, cast.ben].map(it => seen_by(it, id).pauses_if_i_leave)
      == [true, true, false]
    joins(cast.ngozi, id)
    expect not seen_by(cast.dana, id).pauses_if_i_leave
  })
}

test "a guardian who has been disabled isn't listed as a reader" {
  play_league(cast => {
    id = start_with(cast.cal, [cast.maya], [cast.dana])
    cast.registrar.send(Server.logins.set_disabled(cast.ben.id, true))
    expect seen_by(cast.maya, id).readers == ["Ngozi Okafor"]
  })
}

// ## Through the page

test "the members' panel says who qualifies, who doesn't and why, and who else reads"
    with test_tabs {
  play_league(cast => {
    id = start_with(cast.cal, [cast.maya], [cast.rosa, cast.ben, cast.dana])
    tab = cast.maya.client.open_tab("/conversations/{id}")
    expect tab.texts(css(".members .name"))
      == ["Cal Rivera", "Rosa Rivera", "Ben Okafor", "Dana Whitfield", "Maya Okafor"]
    expect tab.texts(css(".members small")) == ["Coach", "Adult", "Guardian", "Adult", "Player"]
    expect tab.texts(css(".members .badge"))
      == ["Lives with the coach", "No background check", "Second adult"]
    expect tab.texts(css(".readers div")) == ["Ngozi Okafor"]
    expect tab.has_text(css(".alert"), "The check for Dana Whitfield expires on Mar 10, 2027.")
    expect not tab.is_visible("Leave conversation") and not tab.is_visible("Add an adult")
  })
}

test "on a phone the members are in a sheet, which gives way to adding an adult" with test_tabs {
  play_league(cast => {
    id = start_with(cast.cal, [cast.maya], [cast.dana])
    tab = cast.cal.client.open_tab("/conversations/{id}")
    tab.resize(390, 800)
    tab.click("Show members")
    expect tab.texts(css("dialog .name")) == ["Cal Rivera", "Dana Whitfield", "Maya Okafor"]
    tab.click("Close")
    expect tab.count(css("dialog")) == 0

    tab.click("Show members")
    tab.click("Add an adult")
    expect tab.count(css("dialog .members")) == 0
    tab.click("Add Eli Novak")
    expect tab.count(css("dialog")) == 0 and tab.texts(css(".show-members")) == ["4"]
  })
}

test "the second adult leaves, and the coach is told why it's paused and adds a guardian"
    with test_tabs {
  play_league(cast => {
    id = start_with(cast.cal, [cast.maya], [cast.dana])
    say(cast.cal, id, "Saturday at 9?")
    (cal, dana) = (
      cast.cal.client.open_tab("/conversations/{id}"),
      cast.dana.client.open_tab("/conversations/{id}"),
    )
    dana.click("Leave conversation")
    expect dana.has_text(css("dialog"), "It will pause without you.")
    dana.click("Leave")
    expect dana.is_visible("Come back") and not dana.has_text(css("body"), "Saturday at 9?")

    expect becomes_true(3s, () => cal.is_disabled("Send"))
    expect cal.texts(css(".pause h3"))
      == ["This conversation is paused. Cal Rivera has no second adult."]
    expect cal.texts(css(".pause li span")) == [
      "Ngozi Okafor, a guardian, joins it.",
      "Dana Whitfield chooses to come back.",
      "Another checked adult is added. There is 1 who would qualify.",
    ]
    wait(1s)
    cal.click("Add Ngozi Okafor now")
    expect cal.is_enabled("Send") and cal.texts(css(".standing")) == ["Second adult: Ngozi Okafor"]
  })
}

test "a coach who has no second adult is told that leaving would reopen it for the other"
    with test_tabs {
  play_league(cast => {
    id = start_with(cast.cal, [cast.maya, cast.leo], [cast.eli, cast.rosa])
    amend(cast.registrar, cast.eli, it => it.check_expires = none)

    // Rosa is Eli's second adult, but lives with Cal.
    expect remedies(cast.maya, id)
      == ["Ngozi Okafor guardian_joins", "Eli Novak gets_checked", "Cal Rivera leaves", "1 others"]
    tab = cast.cal.client.open_tab("/conversations/{id}")
    expect tab.texts(css(".pause li span")).has("You leave it.")
    leaves(cast.cal, id)
    say(cast.eli, id, "I'll take it from here")
  })
}

test "a guardian who coaches pauses it by joining, if he has no second adult" with test_tabs {
  play_club(club => {
    id = club.start_hawks()
    amend(club.registrar, club.cal, it => it.check_expires = none)
    leaves(club.cal, id)
    joins(club.cal, id)
    expect seen_by(club.maya, id).pause is none

    danas = record_of(club.registrar, club.dana).household_id
    amend(club.registrar, club.gus, it => {
      it.kind = :coach
      it.household_id = copy danas
    })

    joins(club.gus, id)
    tab = club.maya.client.open_tab("/conversations/{id}")
    expect tab.texts(css(".pause h3")) == ["This conversation is paused. Gus has no second adult."]
    expect tab.texts(css(".pause li span")) == [
      "The registrar records a current check for Cal.",
      "Gus leaves it.",
      "Another checked adult is added. There is 1 who would qualify.",
    ]
  })
}

test "when it takes two adults coming back to reopen it, the pause says that they can"
    with test_tabs {
  play_league(cast => {
    amend(cast.registrar, cast.maya, it => it.guardian_ids = [])
    id = start_with(cast.cal, [cast.maya], [cast.dana])
    for adult in [cast.dana, cast.cal] { leaves(adult, id) }
    tab = cast.maya.client.open_tab("/conversations/{id}")
    expect tab.has_text(css(".pause"), "An adult who left can come back.")
    for adult in [cast.dana, cast.cal] { joins(adult, id) }
    say(cast.maya, id, "Welcome back")
  })
}

test "the coach picks from the adults who would reopen it" with test_tabs {
  play_league(cast => {
    id = start_with(cast.cal, [cast.maya], [cast.dana])
    leaves(cast.dana, id)
    tab = cast.cal.client.open_tab("/conversations/{id}")
    tab.click("Choose who")
    expect tab.texts(css(".choices .badge"))
      == ["Would reopen it", "Would reopen it", "No background check", "Lives with the coach"]
    tab.click("Add Eli Novak")
    expect tab.texts(css(".standing")) == ["Second adults: Cal Rivera and Eli Novak"]
  })
}

test "an open screen pauses by itself at midnight, and a guardian joins to reopen it"
    with test_tabs {
  play_league(cast => {
    id = start_with(cast.cal, [cast.maya], [cast.dana])
    wait(9 * 24h + 14h + 58m)
    tab = cast.ngozi.client.open_tab("/conversations/{id}")
    expect tab.count(css(".pause")) == 0
    wait(2m)
    expect becomes_true(3s, () => tab.count(css(".pause")) == 1)  // The page asks every 2 seconds.
    wait(1s)
    expect tab.texts(css(".pause li span"))[..2]
      == ["You join it.", "The registrar records a current check for Dana Whitfield."]
    tab.click("Join")
    expect tab.is_enabled("Send") and tab.is_visible("Check has expired")
  })
}
