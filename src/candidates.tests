// These add and start for real, in random leagues, and compare what works with who is offered.
import random
import server/backend
import ./access
import ./membership
import ./starting { Plan }
import ./helpers/random_leagues {
  adult_ids, after_adding, can_sign_in, random_league, takes_messages, talk_in,
}
import ./helpers/sample { tx_of }

const leagues_per_seed = 5

test "the adults who are offered can each be added, with the effect that's shown" (seed: u64) {
  var rng = random.new(seed)
  for _ in 0..leagues_per_seed {
    db = random_league(edit rng)
    adder = talk_in(db).seats.first_where(it => can_sign_in(db, it.adult_id)) else continue
    offered = membership.addable(backend.fake_user(adder.adult_id), db, Moment.epoch(), "talk")
    expect offered.map(it => (it.id, it.would_open)).sorted()
      == adult_ids.filter_map(id => after_adding(db, id).map(after => (id, takes_messages(after))))
  }
}

fn can_start(league: State, coach_id: Str, chosen_ids: List<Text>) -> Bool {
  var db = copy league
  var tx = tx_of(coach_id)
  plan = Plan { subject: "Hello", player_ids: talk_in(db).player_ids, adult_ids: chosen_ids }
  starting.start(edit db, edit tx, plan) succeeds
}

test "a coach is told just which adults would make a new conversation acceptable" (seed: u64) {
  var rng = random.new(seed)
  for _ in 0..leagues_per_seed {
    db = random_league(edit rng)
    coach_id =
      adult_ids.first_where(id => access.is_coach(db, id) and can_sign_in(db, id)) else continue
    coach = backend.fake_user(coach_id)
    named = starting.second_adults(coach, db, Moment.epoch(), talk_in(db).player_ids)
    expect named.filter(it => it.would_open).map(it => it.id).sorted()
      == adult_ids.filter(id => can_start(db, coach_id, [id]))

    // The page lets them tick any of those who may be added.
    ticked_ids = named.filter(it => it.may_be_added and rng.below(2) == 0).map(it => it.id)
    expect starting.is_acceptable(coach, db, Moment.epoch(), ticked_ids)
      == can_start(db, coach_id, ticked_ids)
  }
}
