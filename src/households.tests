import test_tabs { css }
import server/scenarios
import ./people
import ./helpers/cast { play_league }

with scenarios

test "no two households have the same name, however it's typed" {
  play_league(cast => {
    expect cast.registrar.send(Server.households.add(" RIVERA ")) fails e
      and e.message.starts_with("A household already has that name.")
    id = cast.registrar.send(Server.households.add("Archer"))
    expect cast.registrar.send(Server.households.rename(id, Edit.of("Archer", "rivera"))) fails e
      and e.message.starts_with("A household already has that name.")
    expect cast.registrar.send(Server.households.rename(id, Edit.of("Archer", "ARCHER")))
      == "ARCHER"
  })
}

test "only an empty household can be removed" {
  play_league(cast => {
    _ = cast.registrar.send(Server.households.add("Archer"))
    for household in cast.registrar.send(Server.households.list()) {
      is_refused = cast.registrar.send(Server.households.remove(household.id)) fails _
      expect is_refused == (household.name != "Archer")
    }
  })
}

test "the registrar sees who lives where, and adds, renames and removes a household"
    with test_tabs {
  play_league(cast => {
    tab = cast.registrar.open_tab("/households")
    expect tab.texts(css("[aria-label=Rivera] li a")) == ["Cal Rivera", "Leo Rivera", "Rosa Rivera"]
    expect not tab.is_visible("Remove Rivera")

    tab.click("Add a household")
    tab.type("Household name", "Archr")
    tab.click("Add household")
    tab.click("Rename Archr")
    tab.type("New name", "Archer")
    tab.click("Save")
    expect tab.texts(css("h2"))
      == ["Archer", "League office", "Novak", "Okafor", "Rivera", "Whitfield"]
    tab.click("Remove Archer")
    tab.type("Search households", "r")
    expect tab.texts(css("h2")) == ["Okafor", "Rivera"]

    tab.click("Add a person to Okafor")
    tab.type("Name", "Zoe Okafor")
    tab.type("Email", "zoe@example.com")
    tab.click("Add and invite")
    expect cast.registrar.send(Server.people.list()).last()?.household == "Okafor"
  })
}
