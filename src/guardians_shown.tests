// What a child, a coach and a registrar are told about a guardian who can't sign in.
import test_tabs { css }
import server/scenarios { anonymous, checkpoint }
import ./account
import ./logins
import ./reset
import ./helpers/accounts { address_of, mailed_code }
import ./helpers/registrar { amend, invite_sam }
import ./helpers/talking { say }
import ./helpers/team_cast { Club, play_club }

with scenarios, test_tabs

fn readers_shown(club: Club, id: Str) -> List<Text> {
  club.maya.client.open_tab("/conversations/{id}").texts(css(".readers div"))
}

fn players_listed(club: Club) -> List<Text> {
  club.registrar.open_tab("/overview").texts(css(".unguarded a"))
}

test "a guardian only counts as reading from when they accept until they're disabled" {
  set_time_limit(2m)
  play_club(club => {
    id = club.start_hawks()
    since = checkpoint()
    sam_id = invite_sam(club.registrar, :adult)
    amend(club.registrar, club.leo, it => it.guardian_ids = [sam_id])
    amend(club.registrar, club.maya, it => it.guardian_ids.push(sam_id))
    expect readers_shown(club, id) == ["Ana"] and players_listed(club) == ["Leo"]
    expect club.registrar.open_tab("/overview").texts(css(".unguarded h2"))
      == ["Players with no guardian who can sign in"]
    say(club.cal, id, "Hello")

    anonymous().send(Server.reset.set_password(mailed_code("Sam", since), "a-password"))
    expect readers_shown(club, id) == ["Ana", "Sam"] and players_listed(club).is_empty()

    club.registrar.send(Server.logins.set_disabled(sam_id, true))
    expect readers_shown(club, id) == ["Ana"] and players_listed(club) == ["Leo"]
    club.registrar.send(Server.logins.set_disabled(club.leo.id, true))
    expect players_listed(club).is_empty()
  })
}

test "every screen counts on a guardian just if they can really sign in" {
  set_time_limit(2m)
  play_club(club => {
    since = checkpoint()
    sam_id = invite_sam(club.registrar, :adult)
    amend(club.registrar, club.maya, it => it.guardian_ids = [sam_id])
    club.take_off(club.hawks, club.leo)
    id = club.start_hawks()
    if each(false, true) {
      anonymous().send(Server.reset.set_password(mailed_code("Sam", since), "a-password"))
    }

    disablings: List<Bool> = [true, false]
    for is_disabled in disablings[..each(0..=2)] {
      club.registrar.send(Server.logins.set_disabled(sam_id, is_disabled))
    }

    signing_in = Server.account.sign_in(address_of("Sam"), "a-password")
    can_sign_in = anonymous().post_call(signing_in).status() < 300

    record = club.maya.client.open_tab("/account")
    expect record.is_visible("They can read all of your conversations.") == can_sign_in
    expect record.has_text(css(".record"), "Sam can't sign in.") != can_sign_in
    form = club.cal.client.open_tab("/conversations/new")
    form.click(css("input[aria-label=Hawks]"))
    expect form.is_visible("They can read it whether or not you add them.") == can_sign_in
    expect readers_shown(club, id).has("Sam") == can_sign_in
    expect players_listed(club).has("Maya") != can_sign_in
  })
}
