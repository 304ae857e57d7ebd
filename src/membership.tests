import tasks
import server/scenarios
import ./messages
import ./helpers/cast { play_league }
import ./helpers/registrar { amend }
import ./helpers/talking { adds, is_paused_for, joins, leaves, say, start_with, texts }

with scenarios

test "the second adult leaves, which pauses the conversation until another comes" {
  play_league(cast => {
    id = start_with(cast.cal, [cast.maya], [cast.dana])
    leaves(cast.dana, id)
    expect is_paused_for(cast.cal, id) and is_paused_for(cast.maya, id)
    expect texts(cast.dana, id).is_empty()

    joins(cast.ben, id)
    adds(cast.cal, id, cast.rosa)
    expect is_paused_for(cast.cal, id)
    adds(cast.ben, id, cast.ngozi)
    say(cast.cal, id, "Thanks")
    expect texts(cast.maya, id)[1..] == [
      "Dana Whitfield left.",
      "Ben Okafor joined.",
      "Cal Rivera added Rosa Rivera.",
      "Ben Okafor added Ngozi Okafor.",
      "Cal Rivera: Thanks",
    ]
  })
}

test "if the coach leaves, the second adult isn't left to talk with the player alone" {
  play_league(cast => {
    id = start_with(cast.cal, [cast.maya], [cast.dana])
    leaves(cast.cal, id)
    expect is_paused_for(cast.dana, id)
    joins(cast.cal, id)
    say(cast.dana, id, "Welcome back")
  })
}

test "only the adult who left can undo that, and not once their check has gone" {
  play_league(cast => {
    id = start_with(cast.cal, [cast.maya], [cast.dana])
    leaves(cast.dana, id)
    expect adds(cast.cal, id, cast.dana) fails e
      and e.message == "They chose to leave, so only they can come back."
    joins(cast.dana, id)
    say(cast.cal, id, "Thanks")

    leaves(cast.dana, id)
    amend(cast.registrar, cast.dana, it => it.check_expires = none)
    expect joins(cast.dana, id) fails e
      and e.message == "You need a current background check to come back."
  })
}

test "a guardian who leaves can still read" {
  play_league(cast => {
    id = start_with(cast.cal, [cast.maya], [cast.ngozi, cast.dana])
    leaves(cast.ngozi, id)
    say(cast.cal, id, "Still here")
    expect texts(cast.ngozi, id).last() == "Cal Rivera: Still here"
  })
}

test "the server refuses what the page doesn't offer" {
  play_league(cast => {
    id = start_with(cast.cal, [cast.leo], [cast.dana])
    expect leaves(cast.leo, id) fails e
      and e.message == "Only an adult who is in this conversation can leave it."
    expect leaves(cast.rosa, id) fails e and e.kind is :forbidden
    for who in [cast.leo, cast.rosa] {
      expect adds(who, id, cast.eli) fails e and e.kind is :forbidden
    }

    for who in [cast.ben, cast.maya, cast.dana] {
      expect adds(cast.cal, id, who) fails e and e.kind is :invalid
    }

    for who in [cast.leo, cast.dana] {
      expect joins(who, id) fails e and e.message == "You're already in this conversation."
    }

    expect joins(cast.eli, id) fails e and e.kind is :not_found
    expect adds(cast.eli, id, cast.eli) fails e and e.kind is :not_found
  })
}

test "when two second adults leave while two people write, nothing is said after both have gone" {
  play_league(cast => {
    simulate(only: [], () => {
      id = start_with(cast.cal, [cast.maya], [cast.dana, cast.ngozi])
      (posting, leaving) = (Server.messages.post(id, 1, "Hello"), Server.membership.leave(id))
      calls = [
        (cast.cal, posting),
        (cast.dana, leaving),
        (cast.maya, posting),
        (cast.ngozi, leaving),
      ]
      statuses = tasks.map_index(4, i => calls[i].0.client.post_call(calls[i].1).status())

      lines = texts(cast.ben, id)
      expect lines.count(it => it.ends_with("left.")) == 2
        and (lines.last() else never).ends_with("left.")
      expect lines.size == 1 + statuses.count(it => it < 300)
    })
  })
}

test "a departure is saved whole or not at all, even if the server crashes or its disk fails" {
  play_league(cast => {
    id = start_with(cast.cal, [cast.maya], [cast.dana])
    reply = simulate(() => cast.dana.client.post_call(Server.membership.leave(id)))
    has_left = texts(cast.maya, id).has("Dana Whitfield left.")
    expect is_paused_for(cast.cal, id) == has_left
    expect has_left or reply.end is not :status(200)
  })
}
