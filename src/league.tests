import test_tabs { css }
import server/scenarios
import ./account { signed_in }
import ./main { play }

test "the registrar names the league, and its time zone decides the date"
    with scenarios, test_tabs {
  play(() => {
    registrar = signed_in("registrar")
    tab = registrar.open_tab("/league")
    expect tab.is_visible("Today is Mar 1, 2027 there.")
    tab.type("League name", "Riverside Youth Soccer")
    tab.type("Time zone", "Pacific/Honolulu")
    tab.click("Save")
    expect tab.texts(css(".brand")) == ["Riverside Youth Soccer"]
    expect tab.is_visible("Today is Feb 28, 2027 there.")

    saved = registrar.send(Server.league.settings())
    moving = Edit.of(saved, Settings { ..saved, time_zone: "Mars/Olympus" })
    expect registrar.send(Server.league.update(moving)) fails e and e.kind is :invalid
  })
}
