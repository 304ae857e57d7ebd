// What a registrar does and sees in a scene, in either league.
import calls { Edit }
import time
import server/scenarios { TestClient, anonymous, checkpoint }
import ../../share/roster { Kind, Name }
import ../households
import ../oversight { Overseen }
import ../people { Details }
import ../reset
import ./accounts { Actor, address_of, mailed_code, signed_in }

// ## The roster

pub fn adult(name: Name, kind: Kind, household_id: Str, check_expires: Str) -> Details {
  Details { name, kind, household_id: Text(household_id), check_expires: day(check_expires) }
}

pub fn player(name: Name, household_id: Str, guardian_ids: List<Text>) -> Details {
  Details { name, kind: :player, household_id: Text(household_id), guardian_ids }
}

pub fn day(text: Str) -> time.Date { time.Date.parse(text) else panic("not a date") }

// Has the registrar invite someone, who accepts.
pub fn enroll(registrar: TestClient, details: Details) -> Actor {
  since = checkpoint()
  id = registrar.send(Server.people.invite(address_of(details.name), details))
  anonymous().send(Server.reset.set_password(mailed_code(details.name, since), "a-password"))
  Actor { id, client: signed_in(details.name) }
}

pub fn enroll_checked(registrar: TestClient, name: Name, kind: Kind) -> Actor {
  household_id = registrar.send(Server.households.add(name))
  enroll(registrar, Details { name, kind, household_id, check_expires: day("2029-01-01") })
}

// Invites Sam, who is in neither league until then, and hasn't accepted. Returns his id.
pub fn invite_sam(registrar: TestClient, kind: Kind, is_checked: Bool = false) -> Text {
  household_id = registrar.send(Server.households.add("Sam"))
  check_expires = if is_checked { some(day("2029-01-01")) } else { none }
  sam = Details { name: "Sam", kind, household_id, check_expires }
  registrar.send(Server.people.invite(address_of(sam.name), sam))
}

pub fn the_registrar(registrar: TestClient) -> Actor {
  me = registrar.send(Server.people.list()).first_where(it => it.is_me) else panic("not listed")
  Actor { id: me.id, client: registrar }
}

pub fn record_of(registrar: TestClient, who: Actor) -> Details {
  everyone = registrar.send(Server.people.list())
  copy (everyone.first_where(it => it.id == who.id) else panic("not listed")).details
}

// Has the registrar edit someone's record.
pub fn amend(registrar: TestClient, who: Actor, make_edit: fn(edit Details)) {
  saved = record_of(registrar, who)
  var edited = copy saved
  make_edit(edit edited)
  _ = registrar.send(Server.people.update(who.id, Edit.of(saved, edited)))
}

// ## Overseeing conversation `id`

pub fn take_out(registrar: TestClient, id: Str, who: Actor) {
  registrar.send(Server.oversight.take_out(id, who.id))
}

pub fn allow_back(registrar: TestClient, id: Str, who: Actor) {
  registrar.send(Server.oversight.allow_back(id, who.id))
}

pub fn overview_of(registrar: TestClient, id: Str) -> Overseen {
  registrar.send(Server.oversight.list()).first_where(it => it.id == id) else panic("not listed")
}

pub fn members_of(registrar: TestClient, id: Str) -> List<Text> {
  overview_of(registrar, id).members.map(it => it.name)
}

pub fn players_in(registrar: TestClient, id: Str) -> List<Text> {
  overview_of(registrar, id).members.filter(it => it.kind is :player).map(it => it.name)
}

pub fn barred_from(registrar: TestClient, id: Str) -> List<Text> {
  overview_of(registrar, id).barred.map(it => it.name)
}
