import server/access_test { Customer }
import server/scenarios { anonymous }
import server/two_worlds
import ../share/roster { Name }
import ./account { signed_in }
import ./main { play }
import ./people { Details, enroll }

// This fails if someone can see or change what's another's, or use what's only for registrars. It
// finds each export by itself.
test "each route keeps people apart" with scenarios {
  set_time_limit(5m)
  access_test.run(play, set_up_users, [:shared("/_calls/reset/*")])
}

// This plays a scene twice, changing only a secret, and fails if any route then sends an outsider
// something different.
test "only a registrar can tell what someone's email address is" with scenarios {
  set_time_limit(5m)
  two_worlds.run(play, worlds => {
    registrar = signed_in("registrar")
    cal = enroll(registrar, Details { name: "Cal", kind: :coach })
    ann = Details { name: "Ann", kind: :adult }
    _ = worlds.secretly_either(
      owner: registrar,
      outsiders: [cal.client, anonymous()],
      () => registrar.post_call(Server.people.invite("ann@example.com", ann)),
      () => registrar.post_call(Server.people.invite("amy@example.com", ann)),
    )
  })
}

// This is called for each of two users, on one server.
fn set_up_users(name: Str) -> Customer {
  registrar = signed_in("registrar")
  user = enroll(registrar, Details { name: Name.of("{name}") else never, kind: :coach })
  signed_out = signed_in(name)
  expect signed_out.post("/_calls/sign_out", "").status() == 204
  Customer {
    people: [user.client],
    staff: [registrar],
    staff_only: ["/_calls/people/*"],
    refused: [(signed_out, "/_calls/account/me")],
  }
}
