// What a registrar does and sees in a scene, in either league.
import calls { Edit }
import time
import server/scenarios { TestClient, anonymous, checkpoint }
import ../../share/roster { Kind, Name }
import ../households
import ../oversight
import ../people { Details }
import ../reset
import ./accounts { Actor, address_of, mailed_code, signed_in }
import ./cast { Cast }

pub fn adult(name: Name, kind: Kind, household_id: Str, check_expires: Str) -> Details {
  Details { name, kind, household_id: Text(household_id), check_expires: day(check_expires) }
}

pub fn player(name: Name, household_id: Str, guardian_ids: List<Text>) -> Details {
  Details { name, kind: :player, household_id: Text(household_id), guardian_ids }
}

pub fn day(text: Str) -> time.Date { time.Date.parse(text) else panic("not a date") }

// Has the registrar invite someone, who accepts.
pub fn enroll(registrar: TestClient, details: Details) -> Actor {
  since = checkpoint()
  id = registrar.send(Server.people.invite(address_of(details.name), details))
  anonymous().send(Server.reset.set_password(mailed_code(details.name, since), "a-password"))
  Actor { id, client: signed_in(details.name) }
}

pub fn enroll_checked(registrar: TestClient, name: Name, kind: Kind) -> Actor {
  household_id = registrar.send(Server.households.add(name))
  enroll(registrar, Details { name, kind, household_id, check_expires: day("2029-01-01") })
}

// Invites Ivy, who is checked but hasn't accepted, and returns her id.
pub fn invite_ivy(cast: Cast) -> Text {
  ivy = adult("Ivy Lund", :adult, cast.registrar.send(Server.households.add("Lund")), "2029-01-01")
  cast.registrar.send(Server.people.invite("ivy@example.com", ivy))
}

pub fn the_registrar(cast: Cast) -> Actor {
  me = cast.registrar.send(Server.people.list()).first_where(it => it.is_me)
    else panic("not listed")
  Actor { id: me.id, client: cast.registrar }
}

pub fn record_of(cast: Cast, who: Actor) -> Details {
  everyone = cast.registrar.send(Server.people.list())
  copy (everyone.first_where(it => it.id == who.id) else panic("not listed")).details
}

// Has the registrar edit someone's record.
pub fn amend(cast: Cast, who: Actor, make_edit: fn(edit Details)) {
  saved = record_of(cast, who)
  var edited = copy saved
  make_edit(edit edited)
  _ = cast.registrar.send(Server.people.update(who.id, Edit.of(saved, edited)))
}

pub fn allow_back(registrar: TestClient, id: Str, adult: Actor) {
  registrar.send(Server.oversight.allow_back(id, adult.id))
}
