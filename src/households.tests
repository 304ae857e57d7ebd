import server/scenarios
import ./cast { play_league }

with scenarios

test "no two households have the same name, however it's typed" {
  play_league(cast => {
    expect cast.registrar.send(Server.households.add(" RIVERA ")) fails e
      and e.message.starts_with("A household already has that name.")
    id = cast.registrar.send(Server.households.add("Archer"))
    expect cast.registrar.send(Server.households.rename(id, Edit.of("Archer", "rivera"))) fails e
      and e.message.starts_with("A household already has that name.")
    expect cast.registrar.send(Server.households.rename(id, Edit.of("Archer", "ARCHER")))
      == "ARCHER"
  })
}

test "only an empty household can be removed" {
  play_league(cast => {
    _ = cast.registrar.send(Server.households.add("Archer"))
    for household in cast.registrar.send(Server.households.list()) {
      is_refused = cast.registrar.send(Server.households.remove(household.id)) fails _
      expect is_refused == (household.name != "Archer")
    }
  })
}
