// These try each step for real, in random leagues, and compare what works with what's named.
import random
import server/backend
import ./membership
import ./messages
import ./starting { Plan }
import ./helpers/random_leagues { adult_ids, can_sign_in, random_league, talk_in, today }
import ./helpers/sample { tx_of }

const leagues_per_seed = 5

fn takes_messages(league: State) -> Bool {
  var db = copy league
  var tx = tx_of("kit")
  messages.post(edit db, edit tx, "talk", talk_in(db).entry_count, "Hello") succeeds
}

// This and the next return the league after the step, or none if it can't be taken.
fn after_step(league: State, id: Text, step: Step) -> State? {
  var db = copy league
  var tx = tx_of(id)
  if step is not :gets_checked and not can_sign_in(db, id) { return none }
  if (step is :comes_back) != talk_in(db).left_ids.has(id) { return none }
  match step {
    :comes_back | :guardian_joins => membership.join(edit db, edit tx, "talk") catch _ {
      return none
    }
    :leaves => membership.leave(edit db, edit tx, "talk") catch _ { return none }
    :gets_checked => _ = db.people.update(id, it => it.check_expires = today())
  }

  db
}

fn after_adding(league: State, id: Text) -> State? {
  var db = copy league
  adder = try talk_in(db).seats.first_where(it => can_sign_in(db, it.adult_id))
  var tx = tx_of(adder.adult_id)
  membership.add(edit db, edit tx, "talk", id) catch _ { return none }
  db
}

fn ends_open(after: State?) -> Bool { after is some(db) and takes_messages(db) }

test "a pause names each step that would reopen it, and no other" (seed: u64) {
  var rng = random.new(seed)
  for _ in 0..leagues_per_seed {
    db = random_league(edit rng)
    pause = explain(db, talk_in(db), today())
    expect (pause is none) == takes_messages(db)
    Pause { remedies: named, other_count, .. } = pause else continue

    var working = List<Remedy>(), working_count = 0
    for id in adult_ids {
      steps = Step.all.filter(step => ends_open(after_step(db, id, step)))
      expect steps.size <= 1  // The page keys a remedy by its adult.
      for step in steps { working.push(Remedy { adult_id: id, name: id, step }) }

      // The page offers to add a guardian who is named, and counts the rest.
      reopens_if_added = ends_open(after_adding(db, id))
      if steps.has(:guardian_joins) {
        expect reopens_if_added
      } else if reopens_if_added {
        working_count += 1
      }
    }

    expect named.sorted_by(it => it.adult_id) == working
    expect other_count == working_count
  }
}

test "the adults who are offered can each be added, with the effect that's shown" (seed: u64) {
  var rng = random.new(seed)
  for _ in 0..leagues_per_seed {
    db = random_league(edit rng)
    adder = talk_in(db).seats.first_where(it => can_sign_in(db, it.adult_id)) else continue
    offered = membership.addable(backend.fake_user(adder.adult_id), db, Moment.epoch(), "talk")
    expect offered.map(it => (it.id, it.would_open)).sorted()
      == adult_ids.filter_map(id => after_adding(db, id).map(after => (id, takes_messages(after))))
  }
}

fn can_start(league: State, coach_id: Str, chosen_ids: List<Text>) -> Bool {
  var db = copy league
  var tx = tx_of(coach_id)
  plan = Plan { subject: "Hello", player_ids: talk_in(db).player_ids, adult_ids: chosen_ids }
  starting.start(edit db, edit tx, plan) succeeds
}

test "a coach is told just which adults would make a new conversation acceptable" (seed: u64) {
  var rng = random.new(seed)
  for _ in 0..leagues_per_seed {
    db = random_league(edit rng)
    coach_id =
      adult_ids.first_where(id => access.is_coach(db, id) and can_sign_in(db, id)) else continue
    coach = backend.fake_user(coach_id)
    named = starting.second_adults(coach, db, Moment.epoch(), talk_in(db).player_ids)
    expect named.filter(it => it.would_open).map(it => it.id).sorted()
      == adult_ids.filter(id => can_start(db, coach_id, [id]))

    // The page lets them tick any of those who may be added.
    ticked_ids = named.filter(it => it.may_be_added and rng.below(2) == 0).map(it => it.id)
    expect starting.is_acceptable(coach, db, Moment.epoch(), ticked_ids)
      == can_start(db, coach_id, ticked_ids)
  }
}
