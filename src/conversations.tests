import server/scenarios { wait }
import ./cast { Actor, day, play_league }
import ./membership { adds, joins, leaves }
import ./messages { is_paused_for }
import ./people { amend }
import ./starting { start_with }

with scenarios

fn seen_by(who: Actor, id: Str) -> Summary { who.client.send(Server.conversations.summary(id)) }

fn remedies(who: Actor, id: Str) -> List<Text> {
  pause = seen_by(who, id).pause else return []
  pause.remedies.map(it => "{it.name} {it.step.name}") + ["{pause.other_count} others"]
}

test "a pause names each way to reopen the conversation, and each of them works" {
  play_league(cast => {
    id = start_with(cast, [cast.maya], [cast.dana, cast.ben, cast.rosa])
    expect seen_by(cast.maya, id).pause is none
    leaves(cast.dana, id)

    // Rosa lives with Cal, so no check would help her. The other adult is Eli.
    expect remedies(cast.maya, id) == [
      "Ngozi Okafor guardian_joins",
      "Dana Whitfield comes_back",
      "Ben Okafor gets_checked",
      "1 others",
    ]
    match each(0..4) {
      0 => joins(cast.ngozi, id)
      1 => joins(cast.dana, id)
      2 => amend(cast, cast.ben, it => it.check_expires = day("2027-03-01"))
      else => adds(cast.cal, id, cast.eli)
    }

    expect seen_by(cast.maya, id).pause is none and not is_paused_for(cast.maya, id)
  })
}

test "an adult who left isn't named once their return wouldn't be enough" {
  play_league(cast => {
    id = start_with(cast, [cast.leo], [cast.dana])
    leaves(cast.dana, id)
    wait(10 * 24h)
    expect remedies(cast.cal, id) == ["2 others"]
    expect not seen_by(cast.dana, id).may_join
  })
}

test "with no coach, it takes a coach to reopen" {
  play_league(cast => {
    id = start_with(cast, [cast.maya], [cast.dana])
    leaves(cast.cal, id)
    expect seen_by(cast.dana, id).pause?.lone_coaches == some([])
    expect remedies(cast.dana, id) == ["Cal Rivera comes_back", "1 others"]
    leaves(cast.dana, id)
    expect remedies(cast.maya, id) == ["0 others"]
  })
}

test "members are warned of a pause that's coming, unless another adult outlasts it" {
  play_league(cast => {
    id = start_with(cast, [cast.maya], [cast.dana])
    expect seen_by(cast.cal, id).pauses_after == day("2027-03-10")
    joins(cast.ngozi, id)
    expect seen_by(cast.cal, id).pauses_after is none
  })
}

test "each person is offered just what the server allows them" {
  play_league(cast => {
    id = start_with(cast, [cast.maya], [cast.dana, cast.rosa])
    leaves(cast.rosa, id)
    who = each(cast.cal, cast.maya, cast.ben, cast.rosa)
    offered = seen_by(who, id)
    match each(0..3) {
      0 => expect offered.may_join != (joins(who, id) fails _)
      1 => expect offered.may_leave != (leaves(who, id) fails _)
      else => {
        addable = if offered.may_add { who.client.send(Server.membership.addable(id)) } else { [] }
        for adult in [cast.eli, cast.rosa, cast.dana, cast.leo, cast.ngozi] {
          expect addable.any(it => it.id == adult.id) != (adds(who, id, adult) fails _)
        }
      }
    }
  })
}
