// Leagues for the tests that call the mutations directly, with no server. It's always 1970-01-01.
import random
import time { Date }
import ../../share/roster { Name, Standing }
import ../membership
import ../messages
import ../state { Conversation, Person, Seat, State }
import ./registrar { day }
import ./sample { tx_of }

pub const adult_ids: List<Text> = ["ann", "bo", "cy", "di", "ed", "flo"]

pub fn today() -> Date { day("1970-01-01") }

// Six adults share three households, and the conversation "talk" has one player or two.
pub fn random_league(edit rng: random.Rng) -> State {
  checks: List<Date?> = [none, day("1969-12-31"), today(), day("1971-01-01")]
  standings: List<Standing> = [:active, :active, :active, :active, :invited, :disabled]
  var db = State {}
  var talk = Conversation { subject: "Practice", player_ids: ["kit"], seats: [] }
  if rng.below(2) == 0 { talk.player_ids.push("pip") }

  for id in adult_ids {
    db.people.insert(id, Person {
      name: Name.of(id) else never,
      kind: if rng.below(2) == 0 { :coach } else { :adult },
      standing: standings[rng.below(standings.size)],
      household_id: "home {rng.below(3)}",
      check_expires: checks[rng.below(checks.size)],
    })

    match rng.below(10) {
      0..=3 => talk.seats.push(Seat { adult_id: id, since: 0 })
      4 | 5 => talk.left_ids.push(id)
      6 => talk.barred_ids.push(id)
      else => {}
    }
  }

  for id in ["kit", "pip"] {
    guardian_ids = adult_ids.filter(_ => rng.below(4) == 0)
    name = Name.of(id) else never
    db.people.insert(id, Person {
      name,
      kind: :player,
      standing: :active,
      household_id: "home 0",
      guardian_ids,
    })
  }

  db.record(tx_of("ann"), "talk", talk, :started)
  db
}

pub fn talk_in(db: State) -> Conversation { db.conversations.get("talk") else never }
pub fn can_sign_in(db: State, id: Str) -> Bool { db.person(id).standing is :active }

pub fn takes_messages(league: State) -> Bool {
  var db = copy league
  var tx = tx_of("kit")
  messages.post(edit db, edit tx, "talk", talk_in(db).entry_count, "Hello") succeeds
}

// Returns the league once a member has added this adult, or none if no member can.
pub fn after_adding(league: State, id: Text) -> State? {
  var db = copy league
  adder = try talk_in(db).seats.first_where(it => can_sign_in(db, it.adult_id))
  var tx = tx_of(adder.adult_id)
  membership.add(edit db, edit tx, "talk", id) catch _ { return none }
  db
}
