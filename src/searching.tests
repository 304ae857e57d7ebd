// These scenes press Enter in the boxes that search.
import test_tabs { BrowserTab, css }
import server/scenarios { checkpoint, wait }
import ./inbox
import ./people
import ./team_cast { Club, enroll_checked, play_club }

with scenarios, test_tabs

// With this many, the form for a new conversation has a search of them.
fn add_volunteers(club: Club) {
  _ = enroll_checked(club.registrar, "Fay", :adult)
  _ = enroll_checked(club.registrar, "Kim", :adult)
  _ = enroll_checked(club.registrar, "Pat", :adult)
  _ = enroll_checked(club.registrar, "Ray", :adult)
}

fn search(tab: BrowserTab, box: Str, text: Str) {
  tab.type(box, text)
  tab.press_in(box, "enter")
}

test "a coach's search starts no conversation, and Enter picks a player who matches" {
  play_club(club => {
    add_volunteers(club)
    wait(1m)
    since = checkpoint()
    tab = club.cal.client.open_tab("/conversations/new")
    tab.type("Subject", "Boots")
    search(tab, "Players", "Maya")
    dana = css("input[aria-label=Dana]")
    tab.click(dana)
    for (box, text) in [("Players", "Loe"), ("Players", ""), ("Search checked adults", "Jo")] {
      search(tab, box, text)
      wait(1m)
      expect tab.address() == "/conversations/new"
      expect tab.value("Subject") == "Boots" and tab.is_checked(dana)
      expect tab.texts(css(".guardians .name")) == ["Ana"]
    }

    expect club.cal.client.send(Server.inbox.list()).is_empty()
    expect since.outgoing_calls("MAIL").is_empty()

    search(tab, "Players", "Leo")
    tab.click("Start conversation")
    expect tab.texts(css(".members .name")) == ["Cal", "Dana", "Maya", "Leo"]
  })
}

test "a search doesn't save a team, but Enter in its name does" {
  play_club(club => {
    tab = club.registrar.open_tab("/teams/{club.hawks}")
    tab.click(css(".players .chip:nth-child(2) .chip-remove"))
    search(tab, "Players", "Zeo")
    expect club.lineup(club.hawks).player_ids == [club.maya.id, club.leo.id]
    tab.press_in("Name", "enter")
    expect club.lineup(club.hawks).player_ids == [club.maya.id]
  })
}

test "a search doesn't save a record, or invite anyone" {
  play_club(club => {
    roster = club.registrar.send(Server.people.list())
    tab = club.registrar.open_tab("/people/{club.maya.id}")
    tab.click(css(".chip-remove"))
    search(tab, "Guardians", "Guss")
    search(tab, "Household", "Gus")
    expect club.registrar.send(Server.people.list()) == roster

    tab.visit("/people/new")
    tab.type("Name", "Sam")
    tab.type("Email", "sam@example.com")
    search(tab, "Household", "Ana")
    search(tab, "Guardians", "Anna")
    expect club.registrar.send(Server.people.list()) == roster
  })
}
