// These break each rule about teams on purpose, in the sample that state.tests sets up.
import ./state {
  Conversation, Team, add_person, broken_rule, conversation_of, sample_state, start_talk,
}

// The sample, in which Cal now coaches Kit on the Hawks. Pip is a player who has no team.
fn with_hawks() -> State {
  var sample = sample_state()
  add_person(edit sample, "pip", :player, standing: :invited)
  sample.teams.insert("hawks", Team { name: "Hawks", coach_ids: ["cal"], player_ids: ["kit"] })
  sample
}

fn edit_hawks(user_id: Str, take sample: State? = none, make_edit: fn(edit Team)) -> Text? {
  broken_rule(
    user_id,
    sample: sample else with_hawks(),
    db => _ = db.teams.update("hawks", it => make_edit(edit it)),
  )
}

test "only a registrar keeps the teams" {
  expect edit_hawks("reg", it => it.player_ids.push("pip")) is none
  expect edit_hawks("cal", it => it.player_ids.push("pip")) == "only a registrar keeps the roster"
}

test "nobody puts themselves on a team" {
  var sample = with_hawks()
  _ = sample.people.update("reg", it => it.kind = :coach)
  expect edit_hawks("reg", sample: sample, it => it.coach_ids.push("reg"))
    == "nobody puts themselves on a team"
}

test "a team's coaches are coaches on the roster, and its players are players" {
  rule = "a team's coaches are coaches on the roster, and its players are players"
  expect edit_hawks("reg", it => it.coach_ids.push(each("dee", "pip", "nobody"))) == rule
  expect edit_hawks("reg", it => it.player_ids.push(each("gus", "nobody"))) == rule

  var sample = with_hawks()
  _ = sample.teams.update("hawks", it => it.player_ids.push("pip"))
  expect broken_rule("reg", sample: copy sample, db => db.people.remove("pip")) == rule
  expect broken_rule(
    "reg",
    sample: sample,
    db => _ = db.people.update("cal", it => it.kind = :adult),
  ) == rule
}

test "while there are teams, a coach only starts a conversation with players whom they coach" {
  talk = conversation_of(["cal", "dee"])
  expect start_talk("cal", talk, sample: with_hawks()) is none

  with_pip = Conversation { ..talk, player_ids: each(["pip"], ["kit", "pip"]) }
  expect start_talk("cal", with_pip, sample: with_hawks())
    == "while there are teams, a coach only starts a conversation with players whom they coach"
}
