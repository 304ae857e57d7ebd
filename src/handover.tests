// Adults come and go at random while Kit types. The model keeps no entry numbers. It just remembers
// who has been watching since Kit began, so it checks what the claims take those numbers to mean.
import random
import server/backend
import ./membership
import ./messages { Content }
import ./helpers/random_leagues { adult_ids, can_sign_in, random_league, talk_in, today }
import ./helpers/sample { tx_of }

const leagues_per_seed = 60

fn present_in(db: State) -> List<Text> { talk_in(db).seats.map(it => it.adult_id) }

fn is_coaching(db: State, id: Str) -> Bool { db.person(id).kind is :coach and can_sign_in(db, id) }

fn is_second_for(db: State, id: Str, coach_id: Str) -> Bool {
  can_sign_in(db, id)
    and db.person(id).household_id != db.person(coach_id).household_id
    and db.person(id).check_expires is some(last_day)
    and last_day >= today()
}

fn seconds_among(db: State, present: [Text]) -> List<Text> {
  present.filter(
    id => present.any(coach => is_coaching(db, coach) and is_second_for(db, id, coach))
  )
}

fn are_watched(db: State, present: [Text], watching: [Text]) -> Bool {
  coaches = present.filter(id => is_coaching(db, id))
  not coaches.is_empty() and coaches.all(coach => watching.any(id => is_second_for(db, id, coach)))
}

fn on_watch(db: State, present: [Text]) -> List<Text> {
  if are_watched(db, present, present) { seconds_among(db, present) } else { [] }
}

test "a message is sent just if its second adults watched throughout, and a guardian reads it all" (
  seed: u64,
) {
  var rng = random.new(seed)
  var db = random_league(edit rng)
  _ = db.people.update("kit", it => it.guardian_ids = ["flo"])
  var present = present_in(db)
  var watching = copy present, typed_from = talk_in(db).entry_count
  var story: List<Content> = [:notice("ann started the conversation.")]

  for _ in 0..40 {
    var trial = copy db, tx = tx_of("kit")
    would_be_sent = messages.post(edit trial, edit tx, "talk", typed_from, "Hello") succeeds
    expect would_be_sent == are_watched(db, present, watching)

    id = adult_ids[rng.below(adult_ids.size)]
    tx = tx_of(id)
    match rng.below(7) {
      0 | 1 => {
        membership.leave(edit db, edit tx, "talk") catch _ { continue }
        earlier = if seconds_among(db, present).has(id) { [] } else { on_watch(db, present) }
        present.retain(it => it != id)
        watching.retain(it => earlier.has(it) or on_watch(db, present).has(it))
        story.push(:notice("{id} left."))
      }
      2 => {
        membership.join(edit db, edit tx, "talk") catch _ { continue }
        present.push(id)
        story.push(:notice("{id} joined."))
      }
      3 => {
        added_id = adult_ids[rng.below(adult_ids.size)]
        membership.add(edit db, edit tx, "talk", added_id) catch _ { continue }
        present.push(added_id)
        story.push(:notice("{id} added {added_id}."))
      }
      4 | 5 => _ = db.people.update(
        id,
        it => it.check_expires = if rng.below(3) == 0 { none } else { today() },
      )
      else => {
        if would_be_sent {
          db = trial
          story.push(:message("Hello", seconds_among(db, present), false))
        }

        (watching, typed_from) = (copy present, talk_in(db).entry_count)
      }
    }
  }

  shown = messages.timeline(backend.fake_user("flo"), db, "talk", 100)
  expect shown.lines.map(it => it.content) == story
}

// This knows nothing of how a departure is remembered, or of what has become of the leaver.
test "no message outlasts its second adult, unless another was one too when they left" (seed: u64) {
  var rng = random.new(seed)
  for _ in 0..leagues_per_seed {
    var db = random_league(edit rng)
    (began_with, typed_from) = (seconds_among(db, present_in(db)), talk_in(db).entry_count)
    if began_with.is_empty() { continue }
    first_ids = present_in(db)
    var cover = copy first_ids

    for _ in 0..20 {
      id = first_ids[rng.below(first_ids.size)]
      var tx = tx_of(id)
      match rng.below(4) {
        0 => {
          seconds = seconds_among(db, present_in(db))
          membership.leave(edit db, edit tx, "talk") catch _ { continue }
          cover.retain(it => it != id and (seconds.has(it) or not began_with.has(id)))
        }
        1 => membership.join(edit db, edit tx, "talk") catch _ { continue }
        else => _ = db.people.update(id, it => {
          it.check_expires = if it.check_expires is none { today() } else { none }
          it.standing = if rng.below(6) == 0 { :disabled } else { :active }
          it.household_id = "home {rng.below(3)}"
        })
      }

      var trial = copy db
      tx = tx_of("kit")
      if messages.post(edit trial, edit tx, "talk", typed_from, "Hello") succeeds {
        expect seconds_among(db, present_in(db)).any(it => cover.has(it))
      }
    }
  }
}
