import test_tabs
import server/scenarios { anonymous, checkpoint }
import ./account
import ./households
import ./people
import ./reset
import ./helpers/accounts { Actor, mailed_code }
import ./helpers/cast { Cast, play_league }
import ./helpers/registrar { amend, invite_sam, player, the_registrar }
import ./helpers/talking { adds, say, start_with, texts }

with scenarios

fn standing(cast: Cast, id: Str) -> Standing? {
  cast.registrar.send(Server.people.list()).first_where(it => it.id == id)?.standing
}

test "the registrar promotes someone, demotes them, and disables them" with test_tabs {
  play_league(cast => {
    (tab, dana) = (cast.registrar.open_tab("/people/{cast.dana.id}"), cast.dana.client)
    tab.click("Make a registrar")
    tab.click("Make registrar")
    expect dana.send(Server.people.list()).size == 9
    tab.click("Remove as registrar")
    expect dana.send(Server.people.list()) fails e and e.kind is :forbidden
    tab.click("Disable the account")
    tab.click("Disable")
    expect dana.send(Server.account.me()) fails e and e.kind is :signed_out
    tab.click("Enable the account")
    expect tab.is_visible("They can sign in.")
  })
}

test "a player can't be a registrar, and a registrar can disable another but not themselves" {
  play_league(cast => {
    for id in [cast.maya.id, invite_sam(cast.registrar, :adult, is_checked: true)] {
      expect cast.registrar.send(Server.logins.set_role(id, :registrar)) fails e
        and e.message == "Only an adult who can sign in can be a registrar."
    }

    cast.registrar.send(Server.logins.set_role(cast.dana.id, :registrar))
    cast.dana.client.send(Server.logins.set_disabled(the_registrar(cast.registrar).id, true))
    expect cast.registrar.send(Server.people.list()) fails e and e.kind is :signed_out
    expect cast.dana.client.send(Server.logins.set_disabled(cast.dana.id, true)) fails e
      and e.kind is :forbidden
  })
}

test "someone stays invited until they accept, even if they're disabled and enabled" {
  play_league(cast => {
    first = checkpoint()
    sam = invite_sam(cast.registrar, :adult, is_checked: true)
    _ = mailed_code("Sam", first)
    cast.registrar.send(Server.logins.set_disabled(sam, true))
    cast.registrar.send(Server.logins.set_disabled(sam, false))
    expect standing(cast, sam) == :invited

    second = checkpoint()
    cast.registrar.send(Server.logins.invite_again(sam))
    anonymous().send(Server.reset.set_password(mailed_code("Sam", second), "a-password"))
    expect standing(cast, sam) == :active
    expect cast.registrar.send(Server.logins.withdraw(sam)) fails e and e.kind is :invalid
  })
}

test "an invitation can be withdrawn once no player has them as a guardian" with test_tabs {
  play_league(cast => {
    sam = invite_sam(cast.registrar, :adult, is_checked: true)
    amend(cast.registrar, cast.maya, it => it.guardian_ids = [sam])
    expect cast.registrar.send(Server.logins.withdraw(sam)) fails e
      and e.message.starts_with("They're a player's guardian.")
    amend(cast.registrar, cast.maya, it => it.guardian_ids = [])

    tab = cast.registrar.open_tab("/people/{sam}")
    tab.click("Withdraw the invitation")
    tab.click("Withdraw")
    expect standing(cast, sam) is none and tab.address() == "/people"
  })
}

test "a player who is in a conversation stays on the roster, even if they've never signed in" {
  play_league(cast => {
    zoe = player("Zoe Archer", cast.registrar.send(Server.households.add("Archer")), [cast.ben.id])
    zoe_id = cast.registrar.send(Server.people.invite("zoe@example.com", zoe))
    id = start_with(cast.cal, [Actor { ..cast.maya, id: zoe_id }], [cast.dana])
    expect texts(cast.ben, id).size == 1
    expect cast.registrar.send(Server.logins.withdraw(zoe_id)) fails e
      and e.message.starts_with("They've already been in a conversation.")
  })
}

test "a disabled adult can't read, write or add anyone" {
  play_league(cast => {
    id = start_with(cast.cal, [cast.maya], [cast.dana, cast.ngozi])
    cast.registrar.send(Server.logins.set_disabled(cast.dana.id, true))
    expect texts(cast.dana, id) fails e and e.kind is :signed_out
    expect say(cast.dana, id, "Hello", typed_from: 1) fails e and e.kind is :signed_out
    expect adds(cast.dana, id, cast.eli) fails e and e.kind is :signed_out
  })
}
