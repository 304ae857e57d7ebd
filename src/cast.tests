// The league that most scenes are played in. It's chosen so that each adult is a different case.
import time
import server/scenarios { TestClient, anonymous, checkpoint }
import ../share/roster { Kind, Name }
import ./account { address_of, mailed_code, signed_in }
import ./main { play }
import ./households
import ./people { Details }
import ./reset

// Someone in a scene, who is signed in.
pub data Actor { id: Text, client: TestClient }

pub data Cast {
  registrar: TestClient,
  cal: Actor,    // a coach
  rosa: Actor,   // checked, but lives with Cal
  leo: Actor,    // a player, whose guardians are Cal and Rosa
  maya: Actor,   // a player, whose guardians are Ngozi and Ben
  ngozi: Actor,  // checked
  ben: Actor,    // has no check
  dana: Actor,   // a volunteer, whose check expires on March 10, nine days into a scene
  eli: Actor,    // another coach, who is checked
}

pub fn play_league(scene: fn(Cast)) { play(() => scene(assemble())) }

pub fn assemble() -> Cast {
  registrar = signed_in("registrar")
  rivera = registrar.send(Server.households.add("Rivera"))
  okafor = registrar.send(Server.households.add("Okafor"))
  whitfield = registrar.send(Server.households.add("Whitfield"))
  novak = registrar.send(Server.households.add("Novak"))

  cal = enroll(registrar, adult("Cal Rivera", :coach, rivera, "2028-06-30"))
  rosa = enroll(registrar, adult("Rosa Rivera", :adult, rivera, "2028-06-30"))
  ngozi = enroll(registrar, adult("Ngozi Okafor", :adult, okafor, "2027-11-15"))
  ben = enroll(registrar, Details { name: "Ben Okafor", kind: :adult, household_id: okafor })
  Cast {
    leo: enroll(registrar, player("Leo Rivera", rivera, [cal.id, rosa.id])),
    maya: enroll(registrar, player("Maya Okafor", okafor, [ngozi.id, ben.id])),
    dana: enroll(registrar, adult("Dana Whitfield", :adult, whitfield, "2027-03-10")),
    eli: enroll(registrar, adult("Eli Novak", :coach, novak, "2028-01-31")),
    registrar,
    cal,
    rosa,
    ngozi,
    ben,
  }
}

pub fn adult(name: Name, kind: Kind, household_id: Str, check_expires: Str) -> Details {
  Details { name, kind, household_id: Text(household_id), check_expires: day(check_expires) }
}

pub fn player(name: Name, household_id: Str, guardian_ids: List<Text>) -> Details {
  Details { name, kind: :player, household_id: Text(household_id), guardian_ids }
}

pub fn day(text: Str) -> time.Date { time.Date.parse(text) else panic("not a date") }

// Has the registrar invite someone, who accepts.
pub fn enroll(registrar: TestClient, details: Details) -> Actor {
  since = checkpoint()
  id = registrar.send(Server.people.invite(address_of(details.name), details))
  anonymous().send(Server.reset.set_password(mailed_code(details.name, since), "a-password"))
  Actor { id, client: signed_in(details.name) }
}
