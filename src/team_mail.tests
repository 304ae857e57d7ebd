import server/scenarios { kill, set_peer, start }
import ./logins
import ./helpers/accounts { Actor }
import ./helpers/mailbox { lines_of, mailed_after }
import ./helpers/registrar { amend, invite_sam }
import ./helpers/talking { start_with }
import ./helpers/team_cast { play_club }

with scenarios

const reading = "You can read all that's been said in that team's conversations."

test "a new player and her guardian get one mail each, and nobody else gets any" {
  play_club(club => {
    _ = (
      club.start_hawks(),
      club.start_hawks(),
      start_with(club.cal, [club.maya, club.leo], [club.dana]),
    )
    mails = mailed_after(() => club.put_on(club.hawks, club.zoe))
    expect mails.keys() == ["Zoe", "Ivy"]
    expect lines_of(mails["Zoe"])
      == ["Registrar, as registrar, has put you on Hawks. {reading}", "", "https://app.example"]
    expect lines_of(mails["Ivy"])[0] == "Registrar, as registrar, has put Zoe on Hawks. {reading}"
  })
}

test "a guardian of two new players gets one mail, even if she saved it, and an invited player none" {
  play_club(club => {
    sam = Actor { ..club.zoe, id: invite_sam(club.registrar, :player) }
    amend(club.registrar, sam, it => it.guardian_ids = [club.ivy.id])
    club.registrar.send(Server.logins.set_disabled(club.zoe.id, true))
    _ = club.start_hawks()
    desk = club.kept_by(club.ivy)
    mails =
      mailed_after(() => desk.edit_team(club.hawks, it => it.player_ids += [club.zoe.id, sam.id]))
    expect mails.keys() == ["Ivy"]
    expect lines_of(mails["Ivy"])[0] == "Ivy, as registrar, has put Zoe and Sam on Hawks. {reading}"
  })
}

test "nobody is mailed if the team has no conversation, or no new player" {
  play_club(club => {
    _ = (club.start_hawks(), start_with(club.eli, [club.zoe], [club.dana]))
    mails = mailed_after(() => {
      club.put_on(club.owls, club.maya)
      club.edit_team(club.hawks, it => it.coach_ids.push(club.eli.id))
      club.take_off(club.hawks, club.maya)
    })

    expect mails.is_empty()
  })
}

test "a mail outlasts an outage, unless its reader has lost the player by then" {
  play_club(club => {
    _ = club.start_hawks()
    is_on_team = each(true, false)
    mails = mailed_after(() => {
      set_peer("smtp", :down)
      club.put_on(club.hawks, club.zoe)
      if is_on_team {
        amend(club.registrar, club.zoe, it => it.guardian_ids = [])
      } else {
        club.take_off(club.hawks, club.zoe)
      }

      kill()
      start([])
      set_peer("smtp", :ok)
    })

    expect mails.filter((_, mail) => lines_of(mail)[0].contains("Hawks")).size
      == if is_on_team { 1 } else { 0 }
    expect mails.has("Zoe") == is_on_team
  })
}
