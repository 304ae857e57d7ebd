// An adult whom a registrar takes out of a conversation is barred from it.
import random
import test_tabs { css }
import server/scenarios { kill, start }
import ./conversations
import ./logins
import ./membership
import ./oversight
import ./helpers/accounts { signed_in }
import ./helpers/cast { play_league }
import ./helpers/registrar { allow_back, amend, day, take_out }
import ./helpers/talking { adds, is_paused_for, joins, leaves, say, start_with, texts }

with scenarios

const adding_refusal = "A registrar took them out, so it takes a registrar to allow them back."
const joining_refusal = "A registrar took you out, so it takes a registrar to allow you back."

test "a coach who is taken out isn't offered and can't be added back, even after a restart" {
  play_league(cast => {
    id = start_with(cast.cal, [cast.maya], [cast.dana])
    if each(false, true) { leaves(cast.cal, id) }
    take_out(cast.registrar, id, cast.cal)
    if each(false, true) {
      kill()
      start([])
    }

    expect adds(cast.dana, id, cast.cal) fails e and e.message == adding_refusal
    expect joins(cast.cal, id) fails e and e.message == joining_refusal
    expect cast.dana.client.send(Server.membership.addable(id)).map(it => it.name)
      == ["Ben Okafor", "Ngozi Okafor", "Eli Novak", "Rosa Rivera"]
    expect texts(cast.cal, id) fails e and e.kind is :not_found
    expect is_paused_for(cast.dana, id)
  })
}

test "a guardian who is taken out reads it all, but no change to the roster lets them back in" {
  play_league(cast => {
    id = start_with(cast.cal, [cast.maya], [cast.dana])
    say(cast.maya, id, "Before")
    joins(cast.ben, id)
    take_out(cast.registrar, id, cast.ben)
    say(cast.cal, id, "After")
    match each(0..4) {
      0 => {}
      1 => amend(cast.registrar, cast.ben, it => it.check_expires = day("2029-01-01"))
      2 => amend(cast.registrar, cast.ben, it => it.kind = :coach)
      else => {
        amend(cast.registrar, cast.maya, it => it.guardian_ids = [cast.ngozi.id])
        amend(cast.registrar, cast.maya, it => it.guardian_ids.push(cast.ben.id))
      }
    }

    expect joins(cast.ben, id) fails e and e.message == joining_refusal
    expect adds(cast.cal, id, cast.ben) fails e and e.message == adding_refusal
    expect say(cast.ben, id, "Hello") fails e and e.kind is :forbidden
    expect texts(cast.ben, id) == [
      "Cal Rivera started the conversation.",
      "Maya Okafor: Before",
      "Ben Okafor joined.",
      "Registrar took Ben Okafor out, as registrar.",
      "Cal Rivera: After",
    ]

    allow_back(cast.registrar, id, cast.ben)
    joins(cast.ben, id)
  })
}

test "a registrar allows a coach back, which leaves a notice and doesn't put him in" {
  play_league(cast => {
    id = start_with(cast.cal, [cast.maya], [cast.dana])
    take_out(cast.registrar, id, cast.cal)
    for who in [cast.dana, cast.cal] {
      expect allow_back(who.client, id, cast.cal) fails e and e.kind is :forbidden
    }

    allow_back(cast.registrar, id, cast.cal)
    expect texts(cast.maya, id).last() == "Registrar allowed Cal Rivera back, as registrar."
    expect texts(cast.cal, id) fails e and e.kind is :not_found
    expect joins(cast.cal, id) fails e and e.kind is :not_found
    expect is_paused_for(cast.dana, id)
    expect allow_back(cast.registrar, id, cast.cal) fails e
      and e.message == "They aren't barred from that conversation."

    adds(cast.dana, id, cast.cal)
    say(cast.cal, id, "Thanks")
  })
}

test "a barred registrar needs another to allow them back" {
  play_league(cast => {
    id = start_with(cast.cal, [cast.maya], [cast.dana])
    cast.registrar.send(Server.logins.set_role(cast.dana.id, :registrar))
    take_out(cast.registrar, id, cast.dana)
    expect allow_back(signed_in("Dana"), id, cast.dana) fails e
      and e.message == "Another registrar has to allow you back."
  })
}

test "a pause doesn't name or count a barred adult, who isn't offered Join" with test_tabs {
  play_league(cast => {
    id = start_with(cast.cal, [cast.maya], [cast.ngozi, cast.eli])
    for adult in [cast.ngozi, cast.eli] { take_out(cast.registrar, id, adult) }
    tab = cast.ngozi.client.open_tab("/conversations/{id}")

    // That one is Dana.
    expect tab.texts(css(".pause li span"))
      == ["Another checked adult is added. There is 1 who would qualify."]
    expect tab.has_text(css(".join-bar"), "it takes a registrar to allow you back.")
    expect not tab.is_visible("Join")
  })
}

// This knows nothing of how a bar is saved. It remembers who was taken out, and looks for them.
test "whatever anyone does, an adult who is taken out stays out until allowed back" (seed: u64) {
  set_time_limit(5m)
  play_league(cast => {
    var rng = random.new(seed), taken_out = Set<Text>()
    adults = [cast.cal, cast.dana, cast.ngozi, cast.ben, cast.eli]
    id = start_with(cast.cal, [cast.maya, cast.leo], [cast.dana, cast.ngozi, cast.ben])
    for _ in 0..30 {
      (adult, other) = (adults[rng.below(adults.size)], adults[rng.below(adults.size)])
      step = rng.below(9)
      {
        match step {
          0 => leaves(adult, id)
          1 | 2 => joins(adult, id)
          3 | 4 => adds(other, id, adult)
          5 => amend(cast.registrar, adult, it => it.check_expires = day("2029-01-01"))
          6 => amend(cast.registrar, cast.leo, it => it.guardian_ids.push(adult.id))
          7 => {
            allow_back(cast.registrar, id, adult)
            expect taken_out.swap_remove(adult.id)
          }
          else => {
            take_out(cast.registrar, id, adult)
            taken_out.add(adult.id)
          }
        }
      } catch refusal {
        expect refusal.kind is :invalid | :forbidden | :not_found
      }

      members = cast.maya.client.send(Server.conversations.summary(id)).members
      expect not members.any(it => taken_out.has(it.id))
    }

    barred = cast.registrar.send(Server.oversight.list())[0].barred
    expect barred.size == taken_out.size and barred.all(it => taken_out.has(it.id))
    for guardian in [cast.cal, cast.ngozi, cast.ben] {
      expect texts(guardian, id) == texts(cast.maya, id)
    }
  })
}
