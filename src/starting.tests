import test_tabs { css }
import server/scenarios { wait }
import ./households
import ./helpers/accounts { Actor }
import ./helpers/cast { Cast, play_league }
import ./helpers/registrar { adult, amend, enroll, enroll_checked, invite_sam }
import ./helpers/talking { say, start_with }
import ./helpers/team_cast { play_club }

with scenarios

fn offered(cast: Cast, player: Actor) -> List<Text> {
  cast.cal.client.send(Server.starting.second_adults([player.id])).map(it => {
    if it.would_open { it.name } else { "not {it.name}: {it.shortfall?.name else ""}" }
  })
}

test "the guardians are named first, and then the other checked adults" {
  play_league(cast => {
    expect offered(cast, cast.maya) == [
      "not Ben Okafor: no_check",
      "Ngozi Okafor",
      "Dana Whitfield",
      "Eli Novak",
      "not Rosa Rivera: same_household",
    ]
    expect offered(cast, cast.leo)
      == ["not Rosa Rivera: same_household", "Dana Whitfield", "Eli Novak", "Ngozi Okafor"]
  })
}

test "a conversation starts with just those adults who were named as making it acceptable" {
  play_league(cast => {
    // With no check of his own, Cal can't cover Eli, who is a coach too.
    if each(false, true) {
      amend(cast.registrar, cast.cal, it => it.check_expires = none)
    }

    wait(each(0s, 10 * 24h))
    named = cast.cal.client.send(Server.starting.second_adults([cast.maya.id]))
    for adult in [cast.cal, cast.rosa, cast.ngozi, cast.ben, cast.dana, cast.eli, cast.leo] {
      is_refused = start_with(cast.cal, [cast.maya], [adult]) fails _
      expect is_refused != named.any(it => it.id == adult.id and it.would_open)
    }
  })
}

test "a coach can't start alone, with no player, or with an adult who isn't really there" {
  play_league(cast => {
    expect start_with(cast.cal, [cast.maya], []) fails e
      and e.message.starts_with("This needs a second adult")
    expect start_with(cast.cal, [], [cast.dana]) fails e
      and e.message == "Choose at least one player."
    expect start_with(cast.cal, [cast.ben], [cast.dana]) fails e and e.kind is :invalid

    sam = Actor { ..cast.dana, id: invite_sam(cast.registrar, :adult, is_checked: true) }
    expect start_with(cast.cal, [cast.maya], [sam]) fails e
      and e.message.contains("has to have signed in")
  })
}

test "an adult with no check can only be brought in with their own child" {
  play_league(cast => {
    _ = start_with(cast.cal, [cast.maya], [cast.dana, cast.ben])
    expect start_with(cast.cal, [cast.leo], [cast.dana, cast.ben]) fails e and e.kind is :invalid
  })
}

test "only a coach can start a conversation, or list the players" {
  play_league(cast => {
    plan = Plan {
      subject: "Hello",
      player_ids: [cast.maya.id],
      adult_ids: [cast.cal.id, cast.eli.id],
    }

    for client in [cast.dana.client, cast.leo.client, cast.registrar] {
      expect client.send(Server.starting.start(plan)) fails e and e.kind is :forbidden
      expect client.send(Server.starting.players()) fails e and e.kind is :forbidden
      expect client.send(Server.starting.second_adults([cast.maya.id])) fails e
        and e.kind is :forbidden
    }
  })
}

test "an adult who qualifies alone isn't enough if a coach from their household comes too" {
  play_league(cast => {
    novak = cast.registrar.send(Server.households.list()).first_where(it => it.name == "Novak")
    amend(cast.registrar, cast.dana, it => it.household_id = novak?.id)
    amend(cast.registrar, cast.cal, it => it.check_expires = none)
    expect cast.cal.client.send(Server.starting.is_acceptable([cast.dana.id]))
    expect not cast.cal.client.send(Server.starting.is_acceptable([cast.dana.id, cast.eli.id]))
    expect start_with(cast.cal, [cast.maya], [cast.dana, cast.eli]) fails e and e.kind is :invalid
  })
}

// ## Through the page

test "a coach is shown who would qualify, is refused without one, and then starts" with test_tabs {
  play_league(cast => {
    tab = cast.cal.client.open_tab("/")
    tab.click("New conversation")
    tab.type("Subject", "Goalkeeping")
    tab.type("Players", "may")
    tab.click("Maya Okafor")
    expect tab.texts(css(".guardians .name")) == ["Ben Okafor", "Ngozi Okafor"]
    expect tab.texts(css(".guardians .badge")) == ["No background check", "Qualifies"]
    expect tab.texts(css(".others .name")) == ["Dana Whitfield", "Eli Novak", "Rosa Rivera"]

    tab.click(css("input[aria-label='Ben Okafor']"))
    expect tab.is_visible("This still needs a second adult.")
    tab.click("Start conversation")
    expect tab.has_text(css("form"), "This needs a second adult who has a current check")

    tab.click(css("input[aria-label='Ngozi Okafor']"))
    expect tab.is_visible("This has a second adult.")
    tab.click("Start conversation")
    expect tab.texts(css(".members .name"))
      == ["Cal Rivera", "Ben Okafor", "Ngozi Okafor", "Maya Okafor"]
    expect tab.title() == "Goalkeeping"
  })
}

test "a coach with no check is offered two adults who only do together" with test_tabs {
  play_club(club => {
    for who in [club.cal, club.dana] { amend(club.registrar, who, it => it.check_expires = none) }
    (other, lack) = each(("Fay", "Needs a second adult too"), ("Rosa", "Lives with the coach"))
    if other == "Fay" {
      _ = enroll_checked(club.registrar, "Fay", :coach)
    } else {
      home = club.registrar.send(Server.households.list()).first_where(it => it.name == "Cal")
      _ = enroll(club.registrar, adult("Rosa", :adult, home?.id else never, "2029-01-01"))
    }

    tab = club.cal.client.open_tab("/conversations/new")
    tab.type("Subject", "Saturday")
    tab.click(css("input[aria-label=Hawks]"))
    expect tab.texts(css(".others .name")) == ["Eli", other]
    expect tab.texts(css(".others .badge")) == ["Needs a second adult too", lack]

    boxes = [css("input[aria-label=Eli]"), css("input[aria-label={other}]")]
    for box in boxes {
      tab.click(box)
      tab.click("Start conversation")
      expect tab.has_text(css("form"), "This needs a second adult who has a current check")
      tab.click(box)
    }

    for box in boxes { tab.click(box) }
    tab.click("Start conversation")
    expect tab.texts(css(".members .name")) == ["Cal", "Eli", other, "Maya", "Leo"]
    say(club.cal, tab.address().cut_last('/').1 else never, "Hello")
  })
}

test "a search of the adults can still be cleared once their list is short" with test_tabs {
  play_league(cast => {
    _ = enroll_checked(cast.registrar, "Fay", :adult)
    _ = enroll_checked(cast.registrar, "Kim", :adult)
    tab = cast.cal.client.open_tab("/conversations/new")
    tab.type("Players", "leo")
    tab.click("Leo Rivera")
    tab.type("Search checked adults", "Jo")

    // Ngozi moves to the guardians, which leaves four others.
    tab.type("Players", "may")
    tab.click("Maya Okafor")
    expect tab.is_visible("Search checked adults")
    tab.type("Search checked adults", "")
    expect tab.texts(css(".others .name")) == ["Dana Whitfield", "Eli Novak", "Fay", "Kim"]
  })
}

test "only a coach is offered a new conversation" with test_tabs {
  play_league(cast => {
    tab = cast.dana.client.open_tab("/")
    expect not tab.is_visible("New conversation")
    tab.visit("/conversations/new")
    expect tab.is_visible("Only a coach can start a conversation.")
  })
}
