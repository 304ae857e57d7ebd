import test_tabs { css }
import server/scenarios
import ./logins
import ./helpers/cast { play_league }
import ./helpers/registrar { amend, day, invite_sam, take_out }
import ./helpers/talking { is_paused_for, joins, leaves, say, start_with, texts }

with scenarios

test "the overview counts and lists what needs attention, but shows no subject" with test_tabs {
  play_league(cast => {
    amend(cast.registrar, cast.maya, it => it.guardian_ids = [cast.ben.id])
    _ = start_with(cast.cal, [cast.maya], [cast.dana], subject: "Stage fright")
    leaves(cast.ngozi, start_with(cast.cal, [cast.leo], [cast.ngozi]))
    _ = start_with(cast.cal, [cast.maya, cast.leo], [cast.ngozi])
    amend(cast.registrar, cast.eli, it => it.check_expires = none)
    amend(cast.registrar, cast.rosa, it => it.check_expires = day("2027-02-28"))
    cast.registrar.send(Server.logins.set_disabled(cast.ben.id, true))
    _ = invite_sam(cast.registrar, :adult, is_checked: true)

    tab = cast.registrar.open_tab("/overview")

    // Cal, Dana, Ngozi and Sam have current checks.
    expect tab.texts(css(".stats dd")) == ["2", "1", "4", "1"]
    expect tab.texts(css(".checks a")) == ["Eli Novak", "Rosa Rivera", "Dana Whitfield"]
    expect tab.texts(css(".unguarded a")) == ["Maya Okafor"]
    expect tab.texts(css("tbody .status")) == ["Paused", "Pauses soon", "Open"]
    expect tab.texts(css("tbody .detail"))
      == ["Cal Rivera has no second adult.", "After Mar 10, 2027"]
    expect not tab.received_text().contains("Stage fright")
  })
}

test "the registrar takes out a former guardian, who then can't read or come back" with test_tabs {
  play_league(cast => {
    amend(cast.registrar, cast.maya, it => it.guardian_ids = [cast.ben.id])
    id = start_with(cast.cal, [cast.maya], [cast.ngozi])
    if each(false, true) { leaves(cast.ngozi, id) }
    tab = cast.registrar.open_tab("/overview")
    tab.click("Adults with Maya Okafor")
    tab.click("Take Ngozi Okafor out")
    tab.click(css("dialog.confirm .danger"))

    expect texts(cast.maya, id).last() == "Registrar took Ngozi Okafor out, as registrar."
    expect is_paused_for(cast.cal, id)
    expect texts(cast.ngozi, id) fails e and e.kind is :not_found
    expect joins(cast.ngozi, id) fails e and e.kind is :forbidden
  })
}

test "the overview shows who is barred from each conversation, and allows them back"
    with test_tabs {
  play_league(cast => {
    _ = start_with(cast.cal, [cast.leo], [cast.dana])
    id = start_with(cast.cal, [cast.maya], [cast.ngozi, cast.dana, cast.eli])
    for adult in [cast.dana, cast.eli] { take_out(cast.registrar, id, adult) }

    tab = cast.registrar.open_tab("/overview")
    expect tab.texts(css("tbody .barred")) == ["", "Dana Whitfield, Eli Novak"]
    tab.click("Adults with Maya Okafor")
    expect tab.texts(css("dialog .person small")) == ["Coach", "Guardian", "Barred", "Barred"]
    tab.click("Allow Dana Whitfield back")
    tab.click("Allow back")

    expect texts(cast.maya, id).last() == "Registrar allowed Dana Whitfield back, as registrar."
    expect tab.texts(css("dialog .person a")) == ["Cal Rivera", "Ngozi Okafor", "Eli Novak"]
    expect tab.texts(css("tbody .barred")) == ["", "Eli Novak"]
  })
}

test "only a registrar takes anyone out, and never a player" {
  play_league(cast => {
    id = start_with(cast.cal, [cast.maya], [cast.dana, cast.ngozi])
    expect cast.cal.client.send(Server.oversight.take_out(id, cast.ngozi.id)) fails e
      and e.kind is :forbidden
    expect take_out(cast.registrar, id, cast.maya) fails e and e.kind is :invalid
    say(cast.maya, id, "Still here")
  })
}
