import server/scenarios
import ./cast { Actor, Cast, day, play_league }
import ./account

with scenarios

fn record_of(cast: Cast, who: Actor) -> Details {
  everyone = cast.registrar.send(Server.people.list())
  copy (everyone.first_where(it => it.id == who.id) else panic("not listed")).details
}

// Has the registrar edit someone's record.
pub fn amend(cast: Cast, who: Actor, make_edit: fn(edit Details)) {
  saved = record_of(cast, who)
  var edited = copy saved
  make_edit(edit edited)
  _ = cast.registrar.send(Server.people.update(who.id, Edit.of(saved, edited)))
}

fn the_registrar(cast: Cast) -> Actor {
  me = cast.registrar.send(Server.people.list()).first_where(it => it.is_me)
    else panic("not listed")
  Actor { id: me.id, client: cast.registrar }
}

test "only a registrar invites people, and each address only once" {
  play_league(cast => {
    zoe = Details { name: "Zoe", household_id: record_of(cast, cast.maya).household_id }
    expect cast.cal.client.send(Server.people.invite("zoe@example.com", zoe)) fails e
      and e.kind is :forbidden
    _ = cast.registrar.send(Server.people.invite("zoe@example.com", zoe))
    expect cast.registrar.send(Server.people.invite("ZOE@example.com", zoe)) fails e
      and e.message == "Someone on the roster already has that address."
  })
}

test "a record that makes no sense is refused, with the reason" {
  play_league(cast => {
    expect amend(cast, cast.dana, it => it.household_id = "nowhere") fails e
      and e.message == "Choose their household."
    expect amend(cast, cast.dana, it => it.check_expires = day("2207-01-01")) fails e
      and e.message == "That's over 10 years away. Check the year."
    expect amend(cast, cast.maya, it => it.kind = :adult) fails e
      and e.message == "A player can't become an adult, or an adult a player."
    expect amend(cast, cast.maya, it => it.guardian_ids = [cast.leo.id]) fails e
      and e.message == "A guardian has to be an adult on the roster."
  })
}

test "a registrar can change their own name, but can't vouch for themselves" {
  play_league(cast => {
    me = the_registrar(cast)
    amend(cast, me, it => it.name = "Reggie")
    expect cast.registrar.send(Server.account.me()).name == "Reggie"
    expect amend(cast, me, it => it.check_expires = day("2028-01-01")) fails e
      and e.kind is :forbidden
    expect amend(cast, cast.maya, it => it.guardian_ids.push(me.id)) fails e
      and e.message == "Another registrar has to record you as a guardian."
  })
}

test "a form that's out of date can't bring back a check that has been withdrawn" {
  play_league(cast => {
    stale = record_of(cast, cast.dana)
    amend(cast, cast.dana, it => it.check_expires = none)
    renaming = Edit.of(stale, Details { ..stale, name: "Dana W" })
    expect cast.registrar.send(Server.people.update(cast.dana.id, renaming)) fails e
      and e.code == "changed_elsewhere"
  })
}
