// The league that most scenes are played in. It's chosen so that each adult is a different case.
import server/scenarios { TestClient }
import ../households
import ../main { play }
import ../people { Details }
import ./accounts { Actor, signed_in }
import ./registrar { adult, enroll, player }

pub data Cast {
  registrar: TestClient,
  cal: Actor,    // a coach
  rosa: Actor,   // checked, but lives with Cal
  leo: Actor,    // a player, whose guardians are Cal and Rosa
  maya: Actor,   // a player, whose guardians are Ngozi and Ben
  ngozi: Actor,  // checked
  ben: Actor,    // has no check
  dana: Actor,   // a volunteer, whose check expires on March 10, nine days into a scene
  eli: Actor,    // another coach, who is checked
}

pub fn play_league(scene: fn(Cast)) { play(() => scene(assemble())) }

pub fn assemble() -> Cast {
  registrar = signed_in("registrar")
  rivera = registrar.send(Server.households.add("Rivera"))
  okafor = registrar.send(Server.households.add("Okafor"))
  whitfield = registrar.send(Server.households.add("Whitfield"))
  novak = registrar.send(Server.households.add("Novak"))

  cal = enroll(registrar, adult("Cal Rivera", :coach, rivera, "2028-06-30"))
  rosa = enroll(registrar, adult("Rosa Rivera", :adult, rivera, "2028-06-30"))
  ngozi = enroll(registrar, adult("Ngozi Okafor", :adult, okafor, "2027-11-15"))
  ben = enroll(registrar, Details { name: "Ben Okafor", kind: :adult, household_id: okafor })
  Cast {
    leo: enroll(registrar, player("Leo Rivera", rivera, [cal.id, rosa.id])),
    maya: enroll(registrar, player("Maya Okafor", okafor, [ngozi.id, ben.id])),
    dana: enroll(registrar, adult("Dana Whitfield", :adult, whitfield, "2027-03-10")),
    eli: enroll(registrar, adult("Eli Novak", :coach, novak, "2028-01-31")),
    registrar,
    cal,
    rosa,
    ngozi,
    ben,
  }
}
