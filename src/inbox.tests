// These scenes look at someone's list of conversations, and its unread counts.
import test_tabs { css }
import server/scenarios { becomes_true, wait }
import ./helpers/cast { play_league }
import ./helpers/talking { joins, leaves, say, start_with }

with scenarios, test_tabs

test "each person's list has their conversations and their children's, the latest first" {
  play_league(cast => {
    mayas = start_with(cast.cal, [cast.maya], [cast.dana], subject: "Goalkeeping")
    leos = start_with(cast.cal, [cast.leo], [cast.dana], subject: "Lost boots")
    _ = start_with(cast.cal, [cast.maya, cast.leo], [cast.ngozi], subject: "Saturday")
    say(cast.cal, leos, "Found them")
    leaves(cast.dana, leos)
    say(cast.maya, mayas, "Can I try?")

    cal = cast.cal.client.open_tab("/")
    expect cal.texts(css(".subject")) == ["Goalkeeping", "Lost boots", "Saturday"]
    expect cal.texts(css(".players")) == ["Maya Okafor", "Leo Rivera", "Maya Okafor and Leo Rivera"]
    expect cal.texts(css(".preview")) == ["Maya Okafor: Can I try?", "Cal Rivera: Found them"]
    cal.type("Search conversations", "leo")
    expect cal.texts(css(".subject")) == ["Lost boots", "Saturday"]

    ngozi = cast.ngozi.client.open_tab("/")
    expect ngozi.texts(css(".subject")) == ["Goalkeeping", "Saturday"]
    expect ngozi.texts(css(".listing .badge")) == ["Reading"]

    dana = cast.dana.client.open_tab("/")
    expect dana.texts(css(".listing .badge")) == ["You left", "Paused"]
    expect not dana.received_text().contains("Found them")
    expect cast.eli.client.open_tab("/").is_visible("You have no conversations yet.")
  })
}

test "a run of notices doesn't hide an unread message" {
  play_league(cast => {
    id = start_with(cast.cal, [cast.maya], [cast.dana])
    say(cast.cal, id, "Our secret")
    for _ in 0..48 {
      leaves(cast.cal, id)
      joins(cast.cal, id)
    }

    tab = cast.ben.client.open_tab("/")
    leaves(cast.cal, id)
    expect becomes_true(3s, () => tab.is_visible("Paused"))
    expect tab.texts(css(".unread")) == ["1 unread"]
    joins(cast.cal, id)
    expect becomes_true(3s, () => tab.texts(css(".unread")) == ["99+ unread"])
  })
}

test "each reader has their own count of other people's messages that they haven't seen" {
  play_league(cast => {
    id = start_with(cast.cal, [cast.maya], [cast.dana])
    say(cast.cal, id, "Saturday at 9?")
    say(cast.maya, id, "Yes")
    joins(cast.ngozi, id)
    ben = cast.ben.client.open_tab("/")
    expect ben.texts(css(".unread")) == ["2 unread"]
    expect cast.maya.client.send(Server.inbox.list())[0].unread_count == 1

    ben.visit("/conversations/{id}")
    expect becomes_true(3s, () => ben.count(css(".unread")) == 0)
    ben.hide()
    say(cast.cal, id, "Bring water")
    wait(5s)
    expect cast.ben.client.send(Server.inbox.list())[0].unread_count == 1

    // An old screen can't make messages unread again, and a future one can't hide the next.
    cast.ben.client.send(Server.inbox.mark_seen(id, 1_000))
    cast.ben.client.send(Server.inbox.mark_seen(id, 1))
    say(cast.cal, id, "And a hat")
    expect cast.ben.client.send(Server.inbox.list())[0].unread_count == 1
  })
}
