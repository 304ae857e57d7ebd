// These scenes read a conversation's messages on the page, and turn its pages.
import test_tabs { BrowserTab, css, open_blank_tab }
import server/scenarios { becomes_true, kill, start, wait }
import ./helpers/accounts { sign_in_by_form }
import ./helpers/cast { play_league }
import ./helpers/registrar { amend }
import ./helpers/talking { say, say_by_mail, start_with }

with scenarios, test_tabs

test "a message reaches the other screens, with who was present, and a guardian only reads" {
  play_league(cast => {
    id = start_with(cast.cal, [cast.maya], [cast.dana, cast.ben])
    maya = cast.maya.client.open_tab("/conversations/{id}")
    ngozi = cast.ngozi.client.open_tab("/conversations/{id}")
    expect maya.texts(css(".standing")) == ["Second adult: Dana Whitfield"]
    maya.type("Message", "What time?")
    maya.press_in("Message", "enter")
    expect maya.value("Message") == ""

    expect becomes_true(3s, () => ngozi.texts(css(".bubble")) == ["What time?"])
    expect ngozi.texts(css(".byline strong")) == ["Maya Okafor"]
    expect ngozi.texts(css(".witnesses")) == ["With Dana Whitfield present"]
    expect not ngozi.is_visible("Send")
  })
}

test "a message that asked to be mailed is marked for every reader, also after a restart" {
  play_league(cast => {
    id = start_with(cast.cal, [cast.maya], [cast.dana])
    say_by_mail(cast.cal, id, "Practice is off tonight.")
    say(cast.cal, id, "See you Saturday.")
    if each(false, true) {
      kill()
      start([])
    }

    for reader in [cast.cal, cast.ben] {
      tab = reader.client.open_tab("/conversations/{id}")
      expect tab.texts(css(".message")).map(it => it.contains("Also sent by email"))
        == [true, false]
    }
  })
}

test "a second adult is named as present even if the writer has the same name" {
  play_league(cast => {
    // She's named after her mother.
    amend(cast.registrar, cast.maya, it => it.name = "Ngozi Okafor")
    id = start_with(cast.cal, [cast.maya], [cast.ngozi])
    say(cast.maya, id, "From the player")
    say(cast.ngozi, id, "From her mother")
    tab = cast.ben.client.open_tab("/conversations/{id}")
    expect tab.texts(css(".witnesses")) == ["With Ngozi Okafor present"]
  })
}

test "messages come under their day in the reader's time zone, and their own are set apart" {
  play_league(cast => {
    id = start_with(cast.cal, [cast.maya], [cast.dana])
    say(cast.cal, id, "Morning")
    wait(2h)
    say(cast.maya, id, "Hello")
    say(cast.dana, id, "Hi both")

    tab = open_blank_tab()
    tab.set_time_zone("Pacific/Honolulu")
    tab.visit("/conversations/{id}")
    sign_in_by_form(tab, "Maya", "a-password")
    expect tab.texts(css(".day")) == ["Sunday, February 28, 2027", "Monday, March 1, 2027"]
    expect tab.texts(css(".byline time")) == ["11:00 PM", "1:00 AM", "1:00 AM"]
    expect tab.texts(css(".mine .bubble")) == ["Hello"]
    expect tab.count(css(".witnesses")) == 2  // Dana isn't named as present at her own message.
  })
}

test "a long conversation shows its end, and then earlier messages" {
  play_league(cast => {
    id = start_with(cast.cal, [cast.maya], [cast.dana])
    for number in 1..=5 { say(cast.cal, id, "Drill {number}") }
    tab = cast.maya.client.open_tab("/conversations/{id}?shown=2")
    expect tab.texts(css(".bubble")) == ["Drill 4", "Drill 5"]
    tab.click("Show earlier messages")
    expect tab.count(css(".bubble")) == 5 and not tab.is_visible("Show earlier messages")
  })
}

test "a conversation that's longer than a screen holds is read a page at a time, with none skipped" {
  set_time_limit(2m)
  play_league(cast => {
    id = start_with(cast.cal, [cast.maya], [cast.dana])
    for number in 1..=1_100 { say(cast.cal, id, "{number}", typed_from: 1) }
    tab = cast.maya.client.open_tab("/conversations/{id}?shown=500&until=1050")
    expect tab.texts(css(".unread")) == ["99+ unread"]
    expect_messages(tab, 550, 1_049)
    for (button, first, last) in [
      ("Show earlier messages", 50, 549),
      ("Show earlier messages", 1, 49),
      ("Show later messages", 50, 549),
      ("Show later messages", 550, 1_049),
      ("Show later messages", 601, 1_100),
    ] {
      tab.click(button)
      expect_messages(tab, first, last)
    }

    expect not tab.is_visible("Show later messages")
    expect becomes_true(3s, () => tab.count(css(".unread")) == 0)

    // Writing goes back to the end.
    tab.click("Show earlier messages")
    tab.type("Message", "1101")
    tab.click("Send")
    expect_messages(tab, 602, 1_101)
  })
}

fn expect_messages(tab: BrowserTab, first: Size, last: Size) {
  expect tab.texts(css(".bubble")) == List.filled_by(last - first + 1, i => Text("{first + i}"))
}
