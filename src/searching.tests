// These scenes press Enter in the boxes that search.
import test_tabs { BrowserTab, css }
import server/scenarios { wait }
import ./inbox
import ./main { saved_rows }
import ./people
import ./helpers/mailbox { quiet_checkpoint }
import ./helpers/registrar { enroll_checked }
import ./helpers/team_cast { Club, play_club }

with scenarios, test_tabs

// With this many, the form for a new conversation has a search of them.
fn add_volunteers(club: Club) {
  _ = enroll_checked(club.registrar, "Fay", :adult)
  _ = enroll_checked(club.registrar, "Kim", :adult)
  _ = enroll_checked(club.registrar, "Pat", :adult)
  _ = enroll_checked(club.registrar, "Ray", :adult)
}

fn search(tab: BrowserTab, box: Str, text: Str) {
  tab.type(box, text)
  tab.press_in(box, "enter")
}

test "a coach's search starts no conversation, and Enter picks a player who matches" {
  play_club(club => {
    add_volunteers(club)
    since = quiet_checkpoint()
    tab = club.cal.client.open_tab("/conversations/new")
    tab.type("Subject", "Boots")
    search(tab, "Players", "Maya")
    dana = css("input[aria-label=Dana]")
    tab.click(dana)
    for (box, text) in [("Players", "Loe"), ("Players", ""), ("Search checked adults", "Jo")] {
      search(tab, box, text)
      wait(1m)
      expect tab.address() == "/conversations/new"
      expect tab.value("Subject") == "Boots" and tab.is_checked(dana)
      expect tab.texts(css(".guardians .name")) == ["Ana"]
    }

    expect club.cal.client.send(Server.inbox.list()).is_empty()
    expect since.outgoing_calls("MAIL").is_empty()

    search(tab, "Players", "Leo")
    tab.click("Start conversation")
    expect tab.texts(css(".members .name")) == ["Cal", "Dana", "Maya", "Leo"]
  })
}

test "after a search is erased, a click or an arrow lists everyone again" {
  play_club(club => {
    tab = club.registrar.open_tab("/teams/new")
    tab.type("Players", "Loe")
    search(tab, "Players", "")
    if each(true, false) { tab.click("Players") } else { tab.press("down") }
    expect tab.texts(css("[role=option]")) == ["Leo (Gus)", "Maya (Ana)", "Zoe (Ivy)"]
    tab.press("enter")
    expect tab.count(css(".chip")) == 1 and tab.has_text(css(".chip"), "Leo")
  })
}

test "a search doesn't save a team, but Enter in its name does" {
  play_club(club => {
    tab = club.registrar.open_tab("/teams/{club.hawks}")
    tab.click(css(".players .chip:nth-child(2) .chip-remove"))
    search(tab, "Players", "Zeo")
    expect club.lineup(club.hawks).player_ids == [club.maya.id, club.leo.id]
    tab.press_in("Name", "enter")
    expect club.lineup(club.hawks).player_ids == [club.maya.id]
  })
}

test "a search doesn't save a record, or invite anyone" {
  play_club(club => {
    roster = club.registrar.send(Server.people.list())
    tab = club.registrar.open_tab("/people/{club.maya.id}")
    tab.click(css(".chip-remove"))
    search(tab, "Guardians", "Guss")
    search(tab, "Household", "Gus")
    expect club.registrar.send(Server.people.list()) == roster

    tab.visit("/people/new")
    tab.type("Name", "Sam")
    tab.type("Email", "sam@example.com")
    search(tab, "Household", "Ana")
    search(tab, "Guardians", "Anna")
    expect club.registrar.send(Server.people.list()) == roster
  })
}

// Tabs through a screen, and presses Enter in each box that searches. Returns how many there were.
fn search_everywhere(tab: BrowserTab) -> Int {
  box = css("input:is([role=combobox], [type=search]):focus")
  (title, rows) = (tab.title(), saved_rows())
  var names = Set<Text>()
  for _ in 0..40 {
    tab.press("tab")
    if tab.count(box) == 0 or names.has(tab.name_of(box)) { continue }
    names.add(tab.name_of(box))
    for key in ["enter", "shift+enter", "ctrl+enter"] {
      for text in ["a", "", "nobody", tab.value(box)] {
        tab.type(box, text)
        tab.press(key)
        expect tab.title() == title and saved_rows() == rows

        // A form that's sent may also be refused, or have nothing to change.
        expect tab.count(css(".field-error, .form-error")) == 0 and not tab.is_visible("Saved.")
      }
    }
  }

  names.size
}

test "on every screen, Enter in a box that searches sends no form" {
  set_time_limit(5m)
  play_club(club => {
    add_volunteers(club)
    _ = club.start_hawks()
    wait(1m)
    screens: List<(Text, Int)> = [
      ("/people/new", 2),
      ("/people/{club.maya.id}", 2),
      ("/people/{club.dana.id}", 1),
      ("/teams/new", 2),
      ("/teams/{club.hawks}", 2),
      ("/league", 1),
      ("/households", 1),
    ]

    for (address, box_count) in screens {
      expect search_everywhere(club.registrar.open_tab(address)) == box_count
    }

    tab = club.cal.client.open_tab("/conversations/new")
    tab.type("Subject", "Boots")
    search(tab, "Players", "Maya")
    tab.click(css("input[aria-label=Dana]"))
    expect search_everywhere(tab) == 3
  })
}
