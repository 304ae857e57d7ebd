// These scenes write in the page's composer. email_checkbox.tests and typing.tests have more.
import test_tabs { css, open_blank_tab }
import server/scenarios { becomes_true, wait }
import ./helpers/accounts { sign_in_by_form }
import ./helpers/cast { play_league }
import ./helpers/registrar { take_out }
import ./helpers/talking { joins, leaves, start_with, texts }
import ./helpers/team_cast { play_club }

with scenarios, test_tabs

test "a message is sent once, whatever the network does" {
  play_league(cast => {
    id = start_with(cast.cal, [cast.maya], [cast.dana])
    tab = cast.cal.client.open_tab("/conversations/{id}")
    tab.type("Message", "Bring water")
    tab.set_network(each(:lost_request(1), :lost_reply(1), :repeat(5s)))
    tab.click("Send")
    wait(45s)
    expect texts(cast.maya, id)[1..] == ["Cal Rivera: Bring water"] and tab.value("Message") == ""
  })
}

test "a message that's overtaken by its second adult's leaving is refused, and stays in the box" {
  play_league(cast => {
    id = start_with(cast.cal, [cast.maya], [cast.dana])
    tab = cast.cal.client.open_tab("/conversations/{id}")
    tab.type("Message", "See you at 9")
    tab.set_network(:late_request(2s))
    tab.click("Send")
    leaves(cast.dana, id)
    tab.set_network(:ok)
    expect becomes_true(
      10s,
      () => tab.has_text(
        css(".composer"),
        "Your message wasn't sent, because this conversation has been paused.",
      ),
    )
    expect tab.value("Message") == "See you at 9" and tab.count(css(".bubble")) == 0
  })
}

test "typing outlasts a pause, and its writer is told of the new second adult before it's sent" {
  play_league(cast => {
    id = start_with(cast.cal, [cast.maya], [cast.dana])
    tab = cast.maya.client.open_tab("/conversations/{id}")
    tab.type("Message", "See you")
    leaves(cast.dana, id)
    expect becomes_true(3s, () => tab.has_text(css(".composer"), "This hasn't been sent."))
    joins(cast.ngozi, id)
    wait(4s)

    tab.type("Message", "See you at 9")
    tab.click("Send")
    expect tab.has_text(css(".composer"), "the second adult changed while you were typing")
    wait(1s)
    tab.click("Send")
    expect tab.texts(css(".bubble")) == ["See you at 9"]
    expect tab.texts(css(".witnesses")) == ["With Ngozi Okafor present"]
  })
}

test "a message is refused if its second adult left, even if the page has been reloaded since" {
  play_league(cast => {
    id = start_with(cast.cal, [cast.maya], [cast.dana])
    tab = cast.cal.client.open_tab("/conversations/{id}")
    tab.type("Message", "See you at 9")
    leaves(cast.dana, id)
    joins(cast.ngozi, id)
    tab.reload()

    tab.click("Send")
    expect tab.has_text(css(".composer"), "the second adult changed while you were typing")
    expect tab.value("Message") == "See you at 9" and tab.count(css(".bubble")) == 0
  })
}

test "a message is refused again if the adult whom its writer was told of leaves too" {
  play_league(cast => {
    id = start_with(cast.cal, [cast.maya], [cast.dana])
    tab = cast.cal.client.open_tab("/conversations/{id}")
    tab.type("Message", "See you at 9")
    for (leaver, joiner) in [(cast.dana, cast.ngozi), (cast.ngozi, cast.dana)] {
      leaves(leaver, id)
      joins(joiner, id)
      wait(4s)
      tab.click("Send")
      expect tab.count(css(".bubble")) == 0
    }
  })
}

test "a message that's waiting out a pause is still there after a reload" {
  play_league(cast => {
    id = start_with(cast.cal, [cast.maya], [cast.dana])
    tab = cast.cal.client.open_tab("/conversations/{id}")
    tab.type("Message", "See you at 9")
    leaves(cast.dana, id)
    tab.reload()
    expect tab.value("Message") == "See you at 9"
    expect tab.has_text(css(".composer"), "This hasn't been sent.")
  })
}

test "a second tab can begin a message during a pause if the first has one, but neither is sent" {
  play_club(club => {
    id = club.start_hawks()
    first = club.cal.client.open_tab("/conversations/{id}")
    first.type("Message", "first")
    leaves(club.dana, id)
    second = club.cal.client.open_tab("/conversations/{id}")
    second.type("Message", "second")
    second.press_in("Message", "enter")
    wait(4s)

    expect first.value("Message") == "first" and second.value("Message") == "second"
    expect first.is_disabled("Send") and second.is_disabled("Send")
    expect texts(club.maya, id) == ["Cal started the conversation.", "Dana left."]
  })
}

test "an adult who leaves or is taken out can still copy what they were typing" {
  play_league(cast => {
    id = start_with(cast.cal, [cast.maya], [cast.dana])
    tab = cast.dana.client.open_tab("/conversations/{id}")
    tab.type("Message", "Bring water")
    if each(true, false) { leaves(cast.dana, id) } else { take_out(cast.registrar, id, cast.dana) }

    wait(4s)
    expect not tab.is_visible("Send") and tab.has_text(css("main"), "Bring water")
  })
}

test "an empty box takes no typing during a pause, and an unsent message doesn't outlast a sign-out" {
  play_league(cast => {
    id = start_with(cast.cal, [cast.maya], [cast.dana])
    tab = open_blank_tab()
    tab.visit("/conversations/{id}")
    sign_in_by_form(tab, "Maya", "a-password")
    tab.type("Message", "I'm nervous")
    leaves(cast.dana, id)
    tab.click("Your account")
    tab.click("Sign out")

    tab.visit("/conversations/{id}")
    sign_in_by_form(tab, "Maya", "a-password")
    expect tab.value("Message") == "" and not tab.screen().contains("nervous")
    expect tab.attribute("Message", "readonly") is not none
  })
}
