// These scenes use the composer's checkbox, which sends a message by email too.
import test_tabs { css }
import server/scenarios { becomes_true, wait }
import ./helpers/mailbox { messages_mailed_after }
import ./helpers/registrar { amend, day }
import ./helpers/talking { adds, joins, leaves, texts }
import ./helpers/team_cast { hawks_readers, play_club }

with scenarios, test_tabs

const checkbox = "Also send by email"

test "the checkbox starts unticked, and is unticked again after each message" {
  play_club(club => {
    id = club.start_hawks()
    tab = club.cal.client.open_tab("/conversations/{id}")
    expect not tab.is_checked(checkbox)
    ticked = messages_mailed_after(within: 1m, () => {
      tab.click(checkbox)
      tab.type("Message", "Practice is off tonight.")
      tab.set_network(each(:ok, :lost_reply(1), :repeat(5s)))
      tab.click("Send")
    })

    expect ticked.keys() == hawks_readers and not tab.is_checked(checkbox)
    tab.set_network(:ok)
    unticked = messages_mailed_after(within: 1m, () => {
      tab.type("Message", "See you Saturday.")
      tab.click("Send")
    })

    expect unticked.is_empty()
    expect tab.texts(css(".message")).map(it => it.contains("Also sent by email")) == [true, false]
  })
}

test "only the coaches have the checkbox" {
  play_club(club => {
    id = club.start_hawks()
    joins(club.ana, id)
    adds(club.dana, id, club.eli)
    for member in [club.ana, club.dana, club.maya, club.eli] {
      tab = member.client.open_tab("/conversations/{id}")
      expect tab.is_visible("Send") and tab.is_visible(checkbox) == (member.id == club.eli.id)
    }
  })
}

test "a refused message keeps its tick with its text, even through a reload in the pause" {
  play_club(club => {
    id = club.start_hawks()
    tab = club.cal.client.open_tab("/conversations/{id}")
    refused = messages_mailed_after(within: 1m, () => {
      tab.click(checkbox)
      tab.type("Message", "Practice is off tonight.")
      tab.set_network(:late_request(2s))
      tab.click("Send")
      amend(club.registrar, club.dana, it => it.check_expires = none)
      tab.set_network(:ok)
      expect becomes_true(10s, () => tab.has_text(css(".composer"), "has been paused"))
    })

    expect refused.is_empty()
    if each(false, true) { tab.reload() }
    amend(club.registrar, club.dana, it => it.check_expires = day("2029-01-01"))
    expect becomes_true(3s, () => not tab.is_disabled("Send"))
    expect tab.value("Message") == "Practice is off tonight." and tab.is_checked(checkbox)
    expect messages_mailed_after(within: 1m, () => tab.click("Send")).keys() == hawks_readers
  })
}

test "a tick doesn't let a message be begun during a pause" {
  play_club(club => {
    id = club.start_hawks()
    tab = club.cal.client.open_tab("/conversations/{id}")
    leaves(club.dana, id)
    expect becomes_true(3s, () => tab.is_disabled("Send"))
    for is_ticked in [true, false] {
      tab.click(checkbox)
      if each(false, true) { tab.reload() }
      wait(2s)
      expect tab.is_checked(checkbox) == is_ticked
        and tab.attribute("Message", "readonly") is not none
    }
  })
}

test "someone who stops being a coach after ticking can still send, and mails nobody" {
  play_club(club => {
    id = club.start_hawks()
    adds(club.dana, id, club.eli)
    tab = club.eli.client.open_tab("/conversations/{id}")
    tab.click(checkbox)
    tab.type("Message", "I can drive")
    club.edit_team(club.owls, it => it.coach_ids = [])
    amend(club.registrar, club.eli, it => it.kind = :adult)
    expect becomes_true(3s, () => not tab.is_visible(checkbox))
    if each(false, true) { tab.reload() }
    expect messages_mailed_after(within: 1m, () => tab.click("Send")).is_empty()
    expect texts(club.ana, id).last() == "Eli: I can drive"
  })
}
