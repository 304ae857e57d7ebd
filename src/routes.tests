import server/access_test { Customer }
import server/scenarios { anonymous }
import server/two_worlds
import ../share/roster { Name }
import ./account { signed_in }
import ./cast { adult, assemble, enroll }
import ./main { play }
import ./people { Details }

// This fails if someone can see or change what's another's, or use what's only for registrars. It
// finds each export by itself.
test "each route keeps people apart" with scenarios {
  set_time_limit(5m)
  access_test.run(play, set_up_users, [
    :shared("/_calls/reset/*"),
    :shared("/_calls/starting/*"),  // Any coach may start a conversation with any player.
  ])
}

// This plays a scene twice, changing only a secret, and fails if any route then sends an outsider
// something different.
test "only a registrar can tell what someone's email address is" with scenarios {
  set_time_limit(5m)
  two_worlds.run(play, worlds => {
    cast = assemble()
    registrar = cast.registrar
    ann = Details { name: "Ann", household_id: registrar.send(Server.households.add("Archer")) }
    _ = worlds.secretly_either(
      owner: registrar,
      outsiders: [cast.cal.client, anonymous()],
      () => registrar.post_call(Server.people.invite("ann@example.com", ann)),
      () => registrar.post_call(Server.people.invite("amy@example.com", ann)),
    )
  })
}

// This is called for each of two users, on one server.
fn set_up_users(name: Str) -> Customer {
  registrar = signed_in("registrar")
  title = Name.of("{name}") else never
  household_id = registrar.send(Server.households.add(title))
  user = enroll(registrar, Details { name: title, kind: :coach, household_id })
  signed_out = signed_in(name)
  expect signed_out.post("/_calls/sign_out", "").status() == 204
  leaver =
    enroll(registrar, adult(Name.of("left-{name}") else never, :adult, household_id, "2028-01-01"))
  registrar.send(Server.logins.set_role(leaver.id, :registrar))
  Customer {
    people: [user.client],
    staff: [registrar],
    staff_only: [
      "/_calls/people/*", "/_calls/households/*", "/_calls/league/*", "/_calls/logins/*",
    ],
    refused: [(signed_out, "/_calls/account/me")],
    leavers: [(leaver.client, registrar.new_call(Server.logins.set_disabled(leaver.id, true)))],
  }
}
