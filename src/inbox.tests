// These scenes read and write through the page.
import test_tabs { BrowserTab, css, open_blank_tab }
import server/scenarios { becomes_true, kill, start, wait }
import ./helpers/accounts { sign_in_by_form }
import ./helpers/cast { play_league }
import ./helpers/registrar { amend, take_out }
import ./helpers/talking { joins, leaves, say, say_by_mail, start_with, texts }

with scenarios, test_tabs

test "each person's list has their conversations and their children's, the latest first" {
  play_league(cast => {
    mayas = start_with(cast.cal, [cast.maya], [cast.dana], subject: "Goalkeeping")
    leos = start_with(cast.cal, [cast.leo], [cast.dana], subject: "Lost boots")
    _ = start_with(cast.cal, [cast.maya, cast.leo], [cast.ngozi], subject: "Saturday")
    say(cast.cal, leos, "Found them")
    leaves(cast.dana, leos)
    say(cast.maya, mayas, "Can I try?")

    cal = cast.cal.client.open_tab("/")
    expect cal.texts(css(".subject")) == ["Goalkeeping", "Lost boots", "Saturday"]
    expect cal.texts(css(".players")) == ["Maya Okafor", "Leo Rivera", "Maya Okafor and Leo Rivera"]
    expect cal.texts(css(".preview")) == ["Maya Okafor: Can I try?", "Cal Rivera: Found them"]
    cal.type("Search conversations", "leo")
    expect cal.texts(css(".subject")) == ["Lost boots", "Saturday"]

    ngozi = cast.ngozi.client.open_tab("/")
    expect ngozi.texts(css(".subject")) == ["Goalkeeping", "Saturday"]
    expect ngozi.texts(css(".listing .badge")) == ["Reading"]

    dana = cast.dana.client.open_tab("/")
    expect dana.texts(css(".listing .badge")) == ["You left", "Paused"]
    expect not dana.received_text().contains("Found them")
    expect cast.eli.client.open_tab("/").is_visible("You have no conversations yet.")
  })
}

test "a message reaches the other screens, with who was present, and a guardian only reads" {
  play_league(cast => {
    id = start_with(cast.cal, [cast.maya], [cast.dana, cast.ben])
    maya = cast.maya.client.open_tab("/conversations/{id}")
    ngozi = cast.ngozi.client.open_tab("/conversations/{id}")
    expect maya.texts(css(".standing")) == ["Second adult: Dana Whitfield"]
    maya.type("Message", "What time?")
    maya.press_in("Message", "enter")
    expect maya.value("Message") == ""

    expect becomes_true(3s, () => ngozi.texts(css(".bubble")) == ["What time?"])
    expect ngozi.texts(css(".byline strong")) == ["Maya Okafor"]
    expect ngozi.texts(css(".witnesses")) == ["With Dana Whitfield present"]
    expect not ngozi.is_visible("Send")
  })
}

test "a message that asked to be mailed is marked for every reader, also after a restart" {
  play_league(cast => {
    id = start_with(cast.cal, [cast.maya], [cast.dana])
    say_by_mail(cast.cal, id, "Practice is off tonight.")
    say(cast.cal, id, "See you Saturday.")
    if each(false, true) {
      kill()
      start([])
    }

    for reader in [cast.cal, cast.ben] {
      tab = reader.client.open_tab("/conversations/{id}")
      expect tab.texts(css(".message")).map(it => it.contains("Also sent by email"))
        == [true, false]
    }
  })
}

test "a second adult is named as present even if the writer has the same name" {
  play_league(cast => {
    // She's named after her mother.
    amend(cast.registrar, cast.maya, it => it.name = "Ngozi Okafor")
    id = start_with(cast.cal, [cast.maya], [cast.ngozi])
    say(cast.maya, id, "From the player")
    say(cast.ngozi, id, "From her mother")
    tab = cast.ben.client.open_tab("/conversations/{id}")
    expect tab.texts(css(".witnesses")) == ["With Ngozi Okafor present"]
  })
}

test "a message is sent once, whatever the network does" {
  play_league(cast => {
    id = start_with(cast.cal, [cast.maya], [cast.dana])
    tab = cast.cal.client.open_tab("/conversations/{id}")
    tab.type("Message", "Bring water")
    tab.set_network(each(:lost_request(1), :lost_reply(1), :repeat(5s)))
    tab.click("Send")
    wait(45s)
    expect texts(cast.maya, id)[1..] == ["Cal Rivera: Bring water"] and tab.value("Message") == ""
  })
}

test "a long conversation shows its end, and then earlier messages" {
  play_league(cast => {
    id = start_with(cast.cal, [cast.maya], [cast.dana])
    for number in 1..=5 { say(cast.cal, id, "Drill {number}") }
    tab = cast.maya.client.open_tab("/conversations/{id}?shown=2")
    expect tab.texts(css(".bubble")) == ["Drill 4", "Drill 5"]
    tab.click("Show earlier messages")
    expect tab.count(css(".bubble")) == 5 and not tab.is_visible("Show earlier messages")
  })
}

test "a conversation that's longer than a screen holds is read a page at a time, with none skipped" {
  set_time_limit(2m)
  play_league(cast => {
    id = start_with(cast.cal, [cast.maya], [cast.dana])
    for number in 1..=1_100 { say(cast.cal, id, "{number}", typed_from: 1) }
    tab = cast.maya.client.open_tab("/conversations/{id}?shown=500&until=1050")
    expect tab.texts(css(".unread")) == ["99+ unread"]
    expect_messages(tab, 550, 1_049)
    for (button, first, last) in [
      ("Show earlier messages", 50, 549),
      ("Show earlier messages", 1, 49),
      ("Show later messages", 50, 549),
      ("Show later messages", 550, 1_049),
      ("Show later messages", 601, 1_100),
    ] {
      tab.click(button)
      expect_messages(tab, first, last)
    }

    expect not tab.is_visible("Show later messages")
    expect becomes_true(3s, () => tab.count(css(".unread")) == 0)

    // Writing goes back to the end.
    tab.click("Show earlier messages")
    tab.type("Message", "1101")
    tab.click("Send")
    expect_messages(tab, 602, 1_101)
  })
}

fn expect_messages(tab: BrowserTab, first: Size, last: Size) {
  expect tab.texts(css(".bubble")) == List.filled_by(last - first + 1, i => Text("{first + i}"))
}

test "a run of notices doesn't hide an unread message" {
  play_league(cast => {
    id = start_with(cast.cal, [cast.maya], [cast.dana])
    say(cast.cal, id, "Our secret")
    for _ in 0..48 {
      leaves(cast.cal, id)
      joins(cast.cal, id)
    }

    tab = cast.ben.client.open_tab("/")
    leaves(cast.cal, id)
    expect becomes_true(3s, () => tab.is_visible("Paused"))
    expect tab.texts(css(".unread")) == ["1 unread"]
    joins(cast.cal, id)
    expect becomes_true(3s, () => tab.texts(css(".unread")) == ["99+ unread"])
  })
}

test "a message that's overtaken by its second adult's leaving is refused, and stays in the box" {
  play_league(cast => {
    id = start_with(cast.cal, [cast.maya], [cast.dana])
    tab = cast.cal.client.open_tab("/conversations/{id}")
    tab.type("Message", "See you at 9")
    tab.set_network(:late_request(2s))
    tab.click("Send")
    leaves(cast.dana, id)
    tab.set_network(:ok)
    expect becomes_true(
      10s,
      () => tab.has_text(
        css(".composer"),
        "Your message wasn't sent, because this conversation has been paused.",
      ),
    )
    expect tab.value("Message") == "See you at 9" and tab.count(css(".bubble")) == 0
  })
}

test "typing outlasts a pause, and its writer is told of the new second adult before it's sent" {
  play_league(cast => {
    id = start_with(cast.cal, [cast.maya], [cast.dana])
    tab = cast.maya.client.open_tab("/conversations/{id}")
    tab.type("Message", "See you")
    leaves(cast.dana, id)
    expect becomes_true(3s, () => tab.has_text(css(".composer"), "This hasn't been sent."))
    joins(cast.ngozi, id)
    wait(4s)

    tab.type("Message", "See you at 9")
    tab.click("Send")
    expect tab.has_text(css(".composer"), "the second adult changed while you were typing")
    wait(1s)
    tab.click("Send")
    expect tab.texts(css(".bubble")) == ["See you at 9"]
    expect tab.texts(css(".witnesses")) == ["With Ngozi Okafor present"]
  })
}

test "a message is refused if its second adult left, even if the page has been reloaded since" {
  play_league(cast => {
    id = start_with(cast.cal, [cast.maya], [cast.dana])
    tab = cast.cal.client.open_tab("/conversations/{id}")
    tab.type("Message", "See you at 9")
    leaves(cast.dana, id)
    joins(cast.ngozi, id)
    tab.reload()

    tab.click("Send")
    expect tab.has_text(css(".composer"), "the second adult changed while you were typing")
    expect tab.value("Message") == "See you at 9" and tab.count(css(".bubble")) == 0
  })
}

test "a message is refused again if the adult whom its writer was told of leaves too" {
  play_league(cast => {
    id = start_with(cast.cal, [cast.maya], [cast.dana])
    tab = cast.cal.client.open_tab("/conversations/{id}")
    tab.type("Message", "See you at 9")
    for (leaver, joiner) in [(cast.dana, cast.ngozi), (cast.ngozi, cast.dana)] {
      leaves(leaver, id)
      joins(joiner, id)
      wait(4s)
      tab.click("Send")
      expect tab.count(css(".bubble")) == 0
    }
  })
}

test "a message that's waiting out a pause is still there after a reload" {
  play_league(cast => {
    id = start_with(cast.cal, [cast.maya], [cast.dana])
    tab = cast.cal.client.open_tab("/conversations/{id}")
    tab.type("Message", "See you at 9")
    leaves(cast.dana, id)
    tab.reload()
    expect tab.value("Message") == "See you at 9"
    expect tab.has_text(css(".composer"), "This hasn't been sent.")
  })
}

test "an adult who leaves or is taken out can still copy what they were typing" {
  play_league(cast => {
    id = start_with(cast.cal, [cast.maya], [cast.dana])
    tab = cast.dana.client.open_tab("/conversations/{id}")
    tab.type("Message", "Bring water")
    if each(true, false) { leaves(cast.dana, id) } else { take_out(cast.registrar, id, cast.dana) }

    wait(4s)
    expect not tab.is_visible("Send") and tab.has_text(css("main"), "Bring water")
  })
}

test "nothing can be begun during a pause, and an unsent message doesn't outlast a sign-out" {
  play_league(cast => {
    id = start_with(cast.cal, [cast.maya], [cast.dana])
    tab = open_blank_tab()
    tab.visit("/conversations/{id}")
    sign_in_by_form(tab, "Maya", "a-password")
    tab.type("Message", "I'm nervous")
    leaves(cast.dana, id)
    tab.click("Your account")
    tab.click("Sign out")

    tab.visit("/conversations/{id}")
    sign_in_by_form(tab, "Maya", "a-password")
    expect tab.value("Message") == "" and not tab.screen().contains("nervous")
    expect tab.attribute("Message", "readonly") is not none
  })
}

test "each reader has their own count of other people's messages that they haven't seen" {
  play_league(cast => {
    id = start_with(cast.cal, [cast.maya], [cast.dana])
    say(cast.cal, id, "Saturday at 9?")
    say(cast.maya, id, "Yes")
    joins(cast.ngozi, id)
    ben = cast.ben.client.open_tab("/")
    expect ben.texts(css(".unread")) == ["2 unread"]
    expect cast.maya.client.send(Server.inbox.list())[0].unread_count == 1

    ben.visit("/conversations/{id}")
    expect becomes_true(3s, () => ben.count(css(".unread")) == 0)
    ben.hide()
    say(cast.cal, id, "Bring water")
    wait(5s)
    expect cast.ben.client.send(Server.inbox.list())[0].unread_count == 1

    // An old screen can't make messages unread again, and a future one can't hide the next.
    cast.ben.client.send(Server.inbox.mark_seen(id, 1_000))
    cast.ben.client.send(Server.inbox.mark_seen(id, 1))
    say(cast.cal, id, "And a hat")
    expect cast.ben.client.send(Server.inbox.list())[0].unread_count == 1
  })
}

test "messages come under their day in the reader's time zone, and their own are set apart" {
  play_league(cast => {
    id = start_with(cast.cal, [cast.maya], [cast.dana])
    say(cast.cal, id, "Morning")
    wait(2h)
    say(cast.maya, id, "Hello")
    say(cast.dana, id, "Hi both")

    tab = open_blank_tab()
    tab.set_time_zone("Pacific/Honolulu")
    tab.visit("/conversations/{id}")
    sign_in_by_form(tab, "Maya", "a-password")
    expect tab.texts(css(".day")) == ["Sunday, February 28, 2027", "Monday, March 1, 2027"]
    expect tab.texts(css(".byline time")) == ["11:00 PM", "1:00 AM", "1:00 AM"]
    expect tab.texts(css(".mine .bubble")) == ["Hello"]
    expect tab.count(css(".witnesses")) == 2  // Dana isn't named as present at her own message.
  })
}
