import test_tabs { css, open_tab }
import server/scenarios
import ./main { play }
import ./helpers/accounts { sign_in_by_form }
import ./helpers/cast { play_league }

test "signing in takes the right password, which its owner can change" with scenarios, test_tabs {
  play(() => {
    tab = open_tab("/")
    sign_in_by_form(tab, "registrar", "a-wrong-one")
    expect tab.is_visible("Those details don't match an account.")
    sign_in_by_form(tab, "registrar", "a-password")
    tab.click("Your account")
    tab.type("Current password", "a-password")
    tab.type("New password", "another-password")
    tab.click("Change password")
    expect tab.is_visible("Your password has been changed.")
    tab.click("Sign out")
    expect tab.is_visible("Sign in")
  })
}

test "each person sees what the registrar has recorded about them" with scenarios, test_tabs {
  play_league(cast => {
    facts = css(".record li > span")
    expect cast.ngozi.client.open_tab("/account").texts(facts)
      == ["Okafor", "Current to Nov 15, 2027", "Maya Okafor"]
    expect cast.leo.client.open_tab("/account").texts(facts)
      == ["Rivera", "Cal Rivera and Rosa Rivera"]
  })
}
