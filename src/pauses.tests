// These try each step for real, in random leagues, and compare what works with what's named.
import random
import ./membership
import ./helpers/random_leagues {
  adult_ids, after_adding, can_sign_in, random_league, takes_messages, talk_in, today,
}
import ./helpers/sample { tx_of }

const leagues_per_seed = 5

// Returns the league after the step, or none if it can't be taken.
fn after_step(league: State, id: Text, step: Step) -> State? {
  var db = copy league
  var tx = tx_of(id)
  if step is not :gets_checked and not can_sign_in(db, id) { return none }
  if (step is :comes_back) != talk_in(db).left_ids.has(id) { return none }
  match step {
    :comes_back | :guardian_joins => membership.join(edit db, edit tx, "talk") catch _ {
      return none
    }
    :leaves => membership.leave(edit db, edit tx, "talk") catch _ { return none }
    :gets_checked => _ = db.people.update(id, it => it.check_expires = today())
  }

  db
}

fn ends_open(after: State?) -> Bool { after is some(db) and takes_messages(db) }

test "a pause names each step that would reopen it, and no other" (seed: u64) {
  var rng = random.new(seed)
  for _ in 0..leagues_per_seed {
    db = random_league(edit rng)
    pause = explain(db, talk_in(db), today())
    expect (pause is none) == takes_messages(db)
    Pause { remedies: named, other_count, .. } = pause else continue

    var working = List<Remedy>(), working_count = 0
    for id in adult_ids {
      steps = Step.all.filter(step => ends_open(after_step(db, id, step)))
      expect steps.size <= 1  // The page keys a remedy by its adult.
      for step in steps { working.push(Remedy { adult_id: id, name: id, step }) }

      // The page offers to add a guardian who is named, and counts the rest.
      reopens_if_added = ends_open(after_adding(db, id))
      if steps.has(:guardian_joins) {
        expect reopens_if_added
      } else if reopens_if_added {
        working_count += 1
      }
    }

    expect named.sorted_by(it => it.adult_id) == working
    expect other_count == working_count
  }
}
