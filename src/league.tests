import test_tabs { css }
import server/scenarios { wait }
import ./main { play }
import ./helpers/accounts { signed_in }
import ./helpers/cast { play_league }
import ./helpers/talking { is_paused_for, start_with }

test "the registrar names the league, and its time zone decides the date"
    with scenarios, test_tabs {
  play(() => {
    registrar = signed_in("registrar")
    tab = registrar.open_tab("/league")
    expect tab.is_visible("Today is Mar 1, 2027 there.")
    tab.type("League name", "Riverside Youth Soccer")
    tab.type("Time zone", "honol")
    tab.click("Pacific/Honolulu")
    tab.click("Save")
    expect tab.texts(css(".brand")) == ["Riverside Youth Soccer"]
    expect tab.is_visible("Today is Feb 28, 2027 there.")

    saved = registrar.send(Server.league.settings())
    moving = Edit.of(saved, Settings { ..saved, time_zone: "Mars/Olympus" })
    expect registrar.send(Server.league.update(moving)) fails e and e.kind is :invalid
  })
}

test "a check counts until midnight in the league's time zone, and not in UTC" with scenarios {
  play_league(cast => {
    saved = cast.registrar.send(Server.league.settings())
    _ = cast.registrar.send(Server.league.update(Edit.of(saved, Settings {
      ..saved,
      time_zone: "America/Chicago",
    })))

    id = start_with(cast.cal, [cast.maya], [cast.dana])
    wait(9 * 24h + 20h + 50m)  // March 11 at 05:50 in UTC, which is six hours ahead
    expect not is_paused_for(cast.cal, id)
    wait(10m)
    expect is_paused_for(cast.cal, id)
  })
}
