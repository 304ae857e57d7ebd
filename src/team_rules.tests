// These break each rule about teams on purpose.
import ./state { Conversation, Cutoff, Deed, Team }
import ./helpers/sample {
  add_person, broken_rule, conversation_of, edit_talk, record_edit, sample_state, start_talk,
}

// The sample, in which Cal now coaches Kit on the Hawks. Pip is a player who has no team.
fn with_hawks() -> State {
  var sample = sample_state()
  add_person(edit sample, "pip", :player, standing: :invited)
  sample.teams.insert("hawks", Team { name: "Hawks", coach_ids: ["cal"], player_ids: ["kit"] })
  sample
}

fn edit_hawks(user_id: Str, take sample: State? = none, make_edit: fn(edit Team)) -> Text? {
  broken_rule(
    user_id,
    sample: sample else with_hawks(),
    db => _ = db.teams.update("hawks", it => make_edit(edit it)),
  )
}

test "only a registrar keeps the teams" {
  expect edit_hawks("reg", it => it.player_ids.push("pip")) is none
  expect edit_hawks("cal", it => it.player_ids.push("pip")) == "only a registrar keeps the roster"
}

test "nobody puts themselves on a team" {
  var sample = with_hawks()
  _ = sample.people.update("reg", it => it.kind = :coach)
  expect edit_hawks("reg", sample: sample, it => it.coach_ids.push("reg"))
    == "nobody puts themselves on a team"
}

test "a team's coaches are coaches on the roster, and its players are players" {
  rule = "a team's coaches are coaches on the roster, and its players are players"
  expect edit_hawks("reg", it => it.coach_ids.push(each("dee", "pip", "nobody"))) == rule
  expect edit_hawks("reg", it => it.player_ids.push(each("gus", "nobody"))) == rule

  var sample = with_hawks()
  _ = sample.teams.update("hawks", it => it.player_ids.push("pip"))
  expect broken_rule("reg", sample: copy sample, db => db.people.remove("pip")) == rule
  expect broken_rule(
    "reg",
    sample: sample,
    db => _ = db.people.update("cal", it => it.kind = :adult),
  ) == rule
}

test "while there are teams, a coach only starts a conversation with their own players or team" {
  talk = conversation_of(["cal", "dee"])
  expect start_talk("cal", talk, sample: with_hawks()) is none

  with_pip = Conversation { ..talk, player_ids: each(["pip"], ["kit", "pip"]) }
  expect start_talk("cal", with_pip, sample: with_hawks())
    == "while there are teams, a coach only starts a conversation with their own players or team"
}

test "a team conversation is started by that team's coach, while it has players" {
  var sample = with_hawks()
  sample.teams.insert("owls", Team { name: "Owls", coach_ids: [], player_ids: ["kit"] })
  sample.teams.insert("larks", Team { name: "Larks", coach_ids: ["cal"], player_ids: [] })
  talk = Conversation { ..conversation_of(["cal", "dee"]), team_id: "hawks" }
  expect start_talk("cal", talk, sample: copy sample) is none

  other = each(
    Conversation { ..talk, team_id: "owls" },
    Conversation { ..talk, team_id: "larks", player_ids: [] },
  )
  expect start_talk("cal", other, sample: sample)
    == "while there are teams, a coach only starts a conversation with their own players or team"
}

// The sample, in which "talk" is the Hawks' conversation.
fn with_team_talk() -> State {
  var sample = with_hawks()
  _ = sample.conversations.update("talk", it => it.team_id = "hawks")
  sample
}

test "a team conversation's players are exactly the team's" {
  rule = "a team conversation's players are exactly the team's"
  expect edit_hawks("reg", sample: with_team_talk(), it => it.player_ids = each([], ["kit", "pip"]))
    == rule
  expect broken_rule("reg", sample: with_team_talk(), db => db.teams.remove("hawks")) == rule
  expect record_edit(
    "reg",
    :put_on("pip"),
    sample: with_team_talk(),
    it => it.player_ids.push("pip"),
  ) == rule
}

test "a player doesn't enter without an entry that says so, or have one without entering" {
  expect edit_talk("reg", sample: with_team_talk(), it => it.player_ids.push("pip"))
    == "a player doesn't enter without an entry that says so"
  deed: Deed = each(:put_on("pip"), :put_on("kit"), :took_off("pip"), :took_off("kit"))
  expect record_edit("reg", deed, sample: with_team_talk(), _ => {})
    == "a notice says what really happened"
}

test "a player who goes is cut off at the notice of their going, until they're put back" {
  rule = "a player who goes is cut off at the notice of their going, until they're put back"
  exact = Cutoff { player_id: "kit", end: 2, team_name: "Hawks" }
  wrong: List<Cutoff> = each(
    [],
    [Cutoff { ..exact, end: 1 }],
    [Cutoff { ..exact, end: 3 }],
    [exact, Cutoff { ..exact, player_id: "pip" }],
  )
  var sample = with_team_talk()
  _ = sample.teams.update("hawks", it => it.player_ids = [])
  for cutoffs in [[exact], wrong] {
    broken = record_edit("reg", :took_off("kit"), sample: copy sample, it => {
      it.player_ids = []
      it.cutoffs = copy cutoffs
    })

    expect if cutoffs == wrong { broken == rule } else { broken is none }
  }

  // Nor is it moved or forgotten later.
  _ = sample.conversations.update("talk", it => it = Conversation {
    ..it,
    player_ids: [],
    cutoffs: [exact],
  })

  expect edit_talk("reg", sample: sample, it => it.cutoffs = copy wrong) == rule
}

test "a removed guardian loses a conversation that the child has gone from" {
  var sample = with_team_talk()
  _ = sample.teams.update("hawks", it => it.player_ids = [])
  _ = sample.conversations.update("talk", it => {
    it.player_ids = []
    it.cutoffs = [Cutoff { player_id: "kit", end: 1, team_name: "Hawks" }]
    it.seat("gus")
  })

  expect broken_rule(
    "reg",
    sample: sample,
    db => _ = db.people.update("kit", it => it.guardian_ids = []),
  )
    == "a removed guardian loses each of that child's conversations that has no other child of theirs"
}
