import calls { Edit }
import server/access_test { Customer }
import server/request_search
import server/scenarios { anonymous }
import server/two_worlds
import ../share/roster { Name }
import ../share/writing { MessageText, Subject }
import ./main { play }
import ./people { Details }
import ./starting { Plan }
import ./teams { Lineup }
import ./helpers/accounts { Actor, address_of, signed_in }
import ./helpers/cast { Cast, assemble }
import ./helpers/registrar { adult, amend, enroll, player, take_out }
import ./helpers/talking { adds, joins, leaves, say, start_with, texts }

// This fails if someone can see or change what's another's, or use what's only for registrars. It
// finds each export by itself.
test "each route keeps people apart" with scenarios {
  set_time_limit(5m)
  access_test.run(play, set_up_users, [
    :shared("/_calls/reset/*"),

    // A coach reaches only their own players, but any checked adult may be the second adult.
    :shared_reply("POST /_calls/starting/second_adults"),
    :shared_input("POST /_calls/starting/is_acceptable", "adult_ids"),
    :shared_input("POST /_calls/starting/start", "adult_ids"),

    // A conversation's adults are shown every checked adult in the league, and may add any.
    :shared_reply("POST /_calls/membership/addable"),
    :shared_input("POST /_calls/membership/add", "adult_id"),
  ])
}

// This plays a scene twice, changing only a secret, and fails if any route then sends an outsider
// something different.
test "only a registrar can tell what someone's email address is" with scenarios {
  set_time_limit(5m)
  two_worlds.run(play, worlds => {
    cast = assemble()
    registrar = cast.registrar
    ann = Details { name: "Ann", household_id: registrar.send(Server.households.add("Archer")) }
    _ = worlds.secretly_either(
      owner: registrar,
      outsiders: [cast.cal.client, anonymous()],
      () => registrar.post_call(Server.people.invite("ann@example.com", ann)),
      () => registrar.post_call(Server.people.invite("amy@example.com", ann)),
    )
    have_coach_start(cast, cast.cal)
  })
}

test "only its readers can tell what's been said in a conversation" with scenarios {
  set_time_limit(5m)
  two_worlds.run(play, worlds => {
    cast = assemble()
    id = start_with(cast.cal, [cast.maya], [cast.dana, cast.rosa])
    leaves(cast.rosa, id)

    // or she could come back, and read
    amend(cast.registrar, cast.rosa, it => it.check_expires = none)
    _ = worlds.secretly_either(
      owner: cast.cal.client,
      outsiders: [cast.registrar, cast.eli.client, cast.leo.client, cast.rosa.client, anonymous()],
      () => cast.cal.client.post_call(Server.messages.post(id, 1, "You're in goal")),
      () => cast.cal.client.post_call(Server.messages.post(id, 1, "You're on the bench")),
    )
    have_coach_start(cast, cast.eli)
  })
}

// Rosa was in it until a registrar took her out, and Leo is another player of the same coach.
test "only those who belong to a conversation can tell what its subject is" with scenarios {
  set_time_limit(5m)
  two_worlds.run(play, worlds => {
    cast = assemble()
    plan = Plan {
      subject: "Nerves",
      player_ids: [cast.maya.id],
      adult_ids: [cast.dana.id, cast.rosa.id],
    }

    _ = worlds.secretly_either(
      owner: cast.cal.client,
      outsiders: [cast.registrar, cast.eli.client, cast.leo.client, cast.rosa.client, anonymous()],
      () => cast.cal.client.post_call(Server.starting.start(plan)),
      () => cast.cal.client.post_call(Server.starting.start(Plan {
        ..plan,
        subject: "A word about your boots",
      })),
    )
    id = cast.cal.client.send(Server.inbox.list())[0].id
    take_out(cast.registrar, id, cast.rosa)
    leaves(cast.dana, id)
    have_coach_start(cast, cast.eli)
  })
}

// The tests above can't make up this call, since its inputs have to agree with one another.
fn have_coach_start(cast: Cast, coach: Actor) {
  _ = start_with(coach, [cast.maya], [cast.ngozi], subject: "Hello")
}

// This is called twice on one server. Each time it adds a team's coach and player and a second
// adult, who have two conversations.
fn set_up_users(name: Str) -> Customer {
  registrar = signed_in("registrar")
  (home, away) = (
    registrar.send(Server.households.add(named("home", name))),
    registrar.send(Server.households.add(named("away", name))),
  )
  coach = enroll(registrar, adult(named("coach", name), :coach, home, "2028-01-01"))
  parent = enroll(registrar, adult(named("parent", name), :adult, away, "2028-01-01"))
  child = enroll(registrar, player(named("child", name), away, [parent.id]))
  leaver = enroll(registrar, adult(named("leaver", name), :adult, away, "2028-01-01"))
  registrar.send(Server.logins.set_role(leaver.id, :registrar))

  lineup = Lineup { name: named("team", name), coach_ids: [coach.id], player_ids: [child.id] }
  team_id = registrar.send(Server.teams.add(lineup))
  renamed = Lineup { ..lineup, name: named("squad", name) }
  _ = registrar.send(Server.teams.update(team_id, Edit.of(lineup, renamed)))

  plan = Plan {
    subject: Subject.of("About {name}") else never,
    player_ids: [child.id],
    adult_ids: [parent.id],
  }

  _ = coach.client.send(Server.starting.second_adults([], team_id))
  _ = coach.client.send(Server.starting.start(Plan { ..plan, player_ids: [], team_id }))
  id = coach.client.send(Server.starting.start(plan))
  adds(coach, id, leaver)
  leaves(parent, id)
  joins(parent, id)
  say(coach, id, MessageText.of("Hello from {name}") else never)

  expect texts(parent, id).size == 5

  signed_out = signed_in(named("coach", name))
  expect signed_out.post("/_calls/sign_out", "").status() == 204
  Customer {
    people: [coach.client, parent.client, child.client],
    staff: [copy registrar],
    staff_only: [
      "/_calls/people/*", "/_calls/households/*", "/_calls/league/*", "/_calls/logins/*",
      "/_calls/oversight/*", "/_calls/teams/*",
    ],
    refused: [(signed_out, "/_calls/account/me"), (child.client, "/_calls/starting/*")],
    leavers: [(leaver.client, registrar.new_call(Server.logins.set_disabled(leaver.id, true)))],
  }
}

fn named(part: Str, name: Str) -> Name {
  Name.of("{part}-{name}") else panic("that's short enough")
}

test "no request breaks a rule" (seed: request_search.Seed) with scenarios {
  set_time_limit(10m)
  request_search.run(play, seed, set_up_users_and_roster)
}

// The search can't make up an edit, an open invitation or a bar, so this shows it one of each.
fn set_up_users_and_roster(name: Str) -> Customer {
  customer = set_up_users(name)
  registrar = signed_in("registrar")
  (old_name, new_name) = (named("flat", name), named("house", name))
  household_id = registrar.send(Server.households.add(old_name))
  _ = registrar.send(Server.households.rename(household_id, Edit.of(old_name, new_name)))

  team_id = registrar.send(Server.teams.add(Lineup { name: named("reserves", name) }))
  registrar.send(Server.teams.remove(team_id))

  guest = Details { name: named("guest", name), household_id }
  id = registrar.send(Server.people.invite(address_of(guest.name), guest))
  _ = registrar.send(Server.people.update(id, Edit.of(guest, Details { ..guest, name: "Guest" })))
  registrar.send(Server.logins.invite_again(id))
  registrar.send(Server.logins.withdraw(id))

  talk = copy registrar.send(Server.oversight.list())[0]
  parent = talk.members.first_where(it => it.is_guardian) else never
  registrar.send(Server.oversight.take_out(talk.id, parent.id))
  registrar.send(Server.oversight.allow_back(talk.id, parent.id))
  customer.people[0].send(Server.membership.add(talk.id, parent.id))

  squad = registrar.send(Server.teams.list())
      .first_where(it => it.lineup.name == named("squad", name))
    else never
  signing = registrar.send(Server.people.invite(address_of(named("signing", name)), Details {
    ..guest,
    name: "Signing",
  }))

  longer = Lineup { ..squad.lineup, player_ids: squad.lineup.player_ids + [signing] }
  _ = registrar.send(Server.teams.update(squad.id, Edit.of(squad.lineup, longer)))
  _ = registrar.send(Server.teams.update(squad.id, Edit.of(longer, squad.lineup)))
  customer
}
