// This follows the example in README.md, step by step, so change the two together.
import test_tabs { BrowserTab, css, open_tab }
import server/scenarios { checkpoint }
import ./main { play }
import ./helpers/accounts { address_of, mailed_code, sign_in_by_form }

const password = "blue-corner-flag"

fn add_person(tab: BrowserTab, name: Str, role: Str, household: Str, check_expires: Str? = none) {
  tab.click("People")
  tab.click("Add a person")
  tab.type("Name", name)
  tab.type("Email", address_of(name))
  tab.click(role)
  tab.click("New household")
  tab.type("Household name", household)
  tab.click("Add household")
  if check_expires is some(date) { tab.type("Background check expires", date) }
  tab.click("Add and invite")
}

test "the README's example runs from the first sign-in to a pause and its reopening"
    with scenarios, test_tabs {
  set_time_limit(2m)
  play(() => {
    (tab, since) = (open_tab("/"), checkpoint())
    sign_in_by_form(tab, "registrar", "a-password")
    add_person(tab, "Cal", "Coach", "Rivera")
    add_person(tab, "Dana", "Adult", "Whitfield", check_expires: "2028-06-30")
    add_person(tab, "Maya", "Player", "Okafor")
    for name in ["Dana", "Cal"] {
      tab.visit("/reset#{mailed_code(name, since)}")
      tab.type("Password", password)
      tab.click("Set password")
    }

    tab.click("Sign in with it")
    sign_in_by_form(tab, "Cal", password)
    tab.click("New conversation")
    tab.type("Subject", "Saturday")
    tab.type("Players", "Maya")
    tab.click("Maya (Okafor)")
    expect tab.texts(css(".others .badge")) == ["Qualifies"]
    tab.click(css("input[aria-label=Dana]"))
    tab.click("Start conversation")
    tab.type("Message", "Practice is at 9.")
    tab.click("Send")
    expect tab.texts(css(".bubble, .witnesses")) == ["Practice is at 9.", "With Dana present"]

    tab.click("Your account")
    tab.click("Sign out")
    sign_in_by_form(tab, "Dana", password)
    tab.click(css(".subject", text: "Saturday"))
    tab.click("Leave conversation")
    tab.click("Leave")
    expect tab.texts(css(".pause h3")) == ["This conversation is paused. Cal has no second adult."]

    tab.click("Come back")
    tab.type("Message", "See you there.")
    tab.click("Send")
    expect tab.texts(css(".bubble")).last() == "See you there." and tab.count(css(".pause")) == 0
  })
}
