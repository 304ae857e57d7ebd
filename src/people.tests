import test_tabs { css }
import server/scenarios { wait }
import ./account
import ./helpers/cast { play_league }
import ./helpers/registrar { amend, day, record_of, the_registrar }

with scenarios

test "only a registrar invites people, and each address only once" {
  play_league(cast => {
    zoe = Details { name: "Zoe", household_id: record_of(cast.registrar, cast.maya).household_id }
    expect cast.cal.client.send(Server.people.invite("zoe@example.com", zoe)) fails e
      and e.kind is :forbidden
    _ = cast.registrar.send(Server.people.invite("zoe@example.com", zoe))
    expect cast.registrar.send(Server.people.invite("ZOE@example.com", zoe)) fails e
      and e.message == "Someone on the roster already has that address."
  })
}

test "a record that makes no sense is refused, with the reason" {
  play_league(cast => {
    expect amend(cast.registrar, cast.dana, it => it.household_id = "nowhere") fails e
      and e.message == "Choose their household."
    expect amend(cast.registrar, cast.dana, it => it.check_expires = day("2207-01-01")) fails e
      and e.message == "That's over 10 years away. Check the year."
    expect amend(cast.registrar, cast.maya, it => it.kind = :adult) fails e
      and e.message == "A player can't become an adult, or an adult a player."
    expect amend(cast.registrar, cast.maya, it => it.guardian_ids = [cast.leo.id]) fails e
      and e.message == "A guardian has to be an adult on the roster."
  })
}

test "a check can expire in the tenth year from now, and no later" {
  play_league(cast => {
    amend(cast.registrar, cast.dana, it => it.check_expires = day("2037-12-31"))
    expect amend(cast.registrar, cast.dana, it => it.check_expires = day("2038-01-01")) fails e
      and e.message == "That's over 10 years away. Check the year."
    expect record_of(cast.registrar, cast.dana).check_expires == day("2037-12-31")
  })
}

test "a registrar can change their own name, but can't vouch for themselves" {
  play_league(cast => {
    me = the_registrar(cast.registrar)
    amend(cast.registrar, me, it => it.name = "Reggie")
    expect cast.registrar.send(Server.account.me()).name == "Reggie"
    expect amend(cast.registrar, me, it => it.check_expires = day("2028-01-01")) fails e
      and e.kind is :forbidden
    expect amend(cast.registrar, cast.maya, it => it.guardian_ids.push(me.id)) fails e
      and e.message == "Another registrar has to record you as a guardian."
  })
}

test "a form that's out of date can't bring back a check that has been withdrawn" {
  play_league(cast => {
    stale = record_of(cast.registrar, cast.dana)
    amend(cast.registrar, cast.dana, it => it.check_expires = none)
    renaming = Edit.of(stale, Details { ..stale, name: "Dana W" })
    expect cast.registrar.send(Server.people.update(cast.dana.id, renaming)) fails e
      and e.code == "changed_elsewhere"
  })
}

// ## Through the page

test "the roster shows how each check stands, up to the day after it expires" with test_tabs {
  play_league(cast => {
    tab = cast.registrar.open_tab("/people")
    expect tab.texts(css("tbody .row-link")) == [
      "Ben Okafor", "Cal Rivera", "Dana Whitfield", "Eli Novak", "Leo Rivera", "Maya Okafor",
      "Ngozi Okafor", "Registrar", "Rosa Rivera",
    ]
    expect tab.texts(css("tbody .badge"))[..4]
      == ["No check", "Current to Jun 30, 2028", "Expires Mar 10, 2027", "Current to Jan 31, 2028"]
    expect tab.is_visible("Ngozi Okafor, Ben Okafor")

    tab.close()
    wait(9 * 24h)
    expect cast.registrar.open_tab("/people").is_visible("Expires Mar 10, 2027")
    wait(15h)
    expect cast.registrar.open_tab("/people").is_visible("Expired Mar 10, 2027")
  })
}

test "the registrar adds a player, with a new household and a guardian" with test_tabs {
  play_league(cast => {
    tab = cast.registrar.open_tab("/people")
    tab.click("Add a person")
    tab.type("Name", "Zoe Archer")
    tab.type("Email", "zoe@example.com")
    tab.click("New household")
    tab.type("Household name", "Archer")
    tab.click("Add household")
    expect tab.value("Household") == "Archer"
    tab.type("Guardians", "dana")
    tab.click("Dana Whitfield")
    tab.click("Add and invite")

    zoe = cast.registrar.send(Server.people.list()).last() else never
    expect zoe.household == "Archer" and zoe.details.guardian_ids == [cast.dana.id]
    expect tab.address() == "/people" and tab.is_visible("Invited")
  })
}

test "a household that's added from someone's record isn't theirs until that's saved"
    with test_tabs {
  play_league(cast => {
    tab = cast.registrar.open_tab("/people/{cast.dana.id}")
    tab.click("New household")
    tab.click("Cancel")
    expect tab.count(css("dialog")) == 0 and tab.value("Household") == "Whitfield"

    tab.click("New household")
    tab.type("Household name", "Archer")
    tab.click("Add household")
    expect tab.count(css("dialog")) == 0 and tab.value("Household") == "Archer"
    expect cast.dana.client.send(Server.account.record()).household == "Whitfield"
    tab.click("Save")
    expect cast.dana.client.send(Server.account.record()).household == "Archer"
  })
}

test "the registrar renews a check and moves someone, and a coach can't open the roster"
    with test_tabs {
  play_league(cast => {
    tab = cast.registrar.open_tab("/people")
    tab.click("Dana Whitfield")
    tab.type("Background check expires", "2029-03-10")
    expect tab.value("Household") == "Whitfield"
    tab.type("Household", "nov")
    tab.click("Novak")
    tab.click("Save")
    expect cast.dana.client.send(Server.account.record()).household == "Novak"
    tab.click("People")
    expect tab.is_visible("Current to Mar 10, 2029")
    expect not cast.cal.client.open_tab("/people").has_text(css("body"), "Dana")
  })
}
