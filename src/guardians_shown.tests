// What a child, a coach and a registrar are told about a guardian who can't sign in.
import test_tabs { css }
import server/scenarios { anonymous, checkpoint }
import ./account { mailed_code }
import ./logins
import ./messages { say }
import ./reset
import ./team_cast { Club, play_club }

with scenarios, test_tabs

fn readers_shown(club: Club, id: Str) -> List<Text> {
  club.maya.client.open_tab("/conversations/{id}").texts(css(".readers div"))
}

fn players_listed(club: Club) -> List<Text> {
  club.registrar.open_tab("/overview").texts(css(".unguarded a"))
}

test "a guardian only counts as reading from when they accept until they're disabled" {
  play_club(club => {
    id = club.start_hawks()
    since = checkpoint()
    sam_id = club.invite_sam(:adult)
    club.amend(club.leo, it => it.guardian_ids = [sam_id])
    club.amend(club.maya, it => it.guardian_ids.push(sam_id))
    expect readers_shown(club, id) == ["Ana"] and players_listed(club) == ["Leo"]
    expect club.registrar.open_tab("/overview").texts(css(".unguarded h2"))
      == ["Players with no guardian who can sign in"]
    say(club.cal, id, "Hello")

    anonymous().send(Server.reset.set_password(mailed_code("Sam", since), "a-password"))
    expect readers_shown(club, id) == ["Ana", "Sam"] and players_listed(club).is_empty()

    club.registrar.send(Server.logins.set_disabled(sam_id, true))
    expect readers_shown(club, id) == ["Ana"] and players_listed(club) == ["Leo"]
    club.registrar.send(Server.logins.set_disabled(club.leo.id, true))
    expect players_listed(club).is_empty()
  })
}
