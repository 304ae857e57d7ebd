import server/scenarios { kill, set_peer, start, wait }
import ./logins
import ./helpers/accounts { signed_in }
import ./helpers/cast { play_league }
import ./helpers/mailbox { lines_of, mailed_after, mails_to, quiet_checkpoint }
import ./helpers/registrar { amend, invite_sam, the_registrar }

with scenarios

const headline = "Registrar, as registrar, has changed the guardians of Maya Okafor."
const farewell_line = "You're no longer recorded as a guardian of Maya Okafor."

test "guardians who stay are told who came and went, and one who goes only that they've gone" {
  play_league(cast => {
    sam = invite_sam(cast.registrar, :adult, is_checked: true)
    amend(cast.registrar, cast.maya, it => it.guardian_ids.push(sam))
    mails = mailed_after(
      within: 1m,
      () => amend(cast.registrar, cast.maya, it => it.guardian_ids = [
        cast.ngozi.id,
        sam,
        cast.dana.id,
      ]),
    )

    expect mails.keys() == ["Ngozi", "Ben"]
    expect lines_of(mails["Ngozi"])
      == [headline, "", "Added: Dana Whitfield", "Removed: Ben Okafor"]
    expect lines_of(mails["Ben"]) == [farewell_line]
  })
}

test "a save that leaves the guardians as they were mails nobody, and nor does a refusal" {
  play_league(cast => {
    me = the_registrar(cast.registrar)
    mails = mailed_after(within: 1m, () => {
      amend(cast.registrar, cast.maya, it => it.name = "Maya O")
      amend(cast.registrar, cast.maya, it => it.guardian_ids = [
        cast.ben.id,
        cast.ngozi.id,
        cast.ben.id,
      ])
      expect amend(cast.registrar, cast.maya, it => it.guardian_ids = [me.id]) fails e
        and e.kind is :forbidden
    })

    expect mails.size == 0
  })
}

test "a disabled guardian isn't mailed, and everyone who is added is named" {
  play_league(cast => {
    cast.registrar.send(Server.logins.set_disabled(cast.ben.id, true))
    mails = mailed_after(
      within: 1m,
      () => amend(cast.registrar, cast.maya, it => it.guardian_ids += [cast.dana.id, cast.eli.id]),
    )

    expect mails.keys() == ["Ngozi"]
    expect lines_of(mails["Ngozi"]) == [headline, "", "Added: Dana Whitfield, Eli Novak"]
  })
}

test "a registrar who removes himself is mailed too, and isn't told the player's new name" {
  play_league(cast => {
    cast.registrar.send(Server.logins.set_role(cast.ben.id, :registrar))
    mails = mailed_after(within: 1m, () => amend(signed_in("Ben"), cast.maya, it => {
      it.name = "Maya Lund"
      it.guardian_ids = [cast.ngozi.id]
    }))

    expect mails.keys() == ["Ngozi", "Ben"] and lines_of(mails["Ben"]) == [farewell_line]
    expect lines_of(mails["Ngozi"]) == [
      "Ben Okafor, as registrar, has changed the guardians of Maya Lund.",
      "",
      "Removed: Ben Okafor",
    ]
  })
}

test "the family is told of a guardian who has come and gone before any mail could be sent" {
  play_league(cast => {
    sam = invite_sam(cast.registrar, :adult, is_checked: true)
    since = quiet_checkpoint()
    set_peer("smtp", :down)
    amend(cast.registrar, cast.maya, it => it.guardian_ids.push(sam))
    amend(cast.registrar, cast.maya, it => it.guardian_ids.retain(id => id != sam))
    cast.registrar.send(Server.logins.withdraw(sam))
    cast.registrar.send(Server.logins.set_disabled(cast.ben.id, true))
    kill()
    start([])
    set_peer("smtp", :ok)
    wait(1h)

    mails = mails_to("Ngozi", since)
    expect mails.map(it => Text(it.body.lines()[2])).sorted() == ["Added: Sam", "Removed: Sam"]
    expect mails_to("Ben", since).is_empty()
  })
}
