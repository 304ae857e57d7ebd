// These break each rule about the roster on purpose.
import time
import ./state { Household, Team }
import ./helpers/sample { broken_rule, sample_state }

fn edit_person(user_id: Str, id: Str, make_edit: fn(edit Person)) -> Text? {
  broken_rule(user_id, db => _ = db.people.update(id, person => make_edit(edit person)))
}

test "only a registrar keeps the roster" {
  rule = "only a registrar keeps the roster"
  expect edit_person("reg", "sam", it => it.kind = :coach) is none
  expect edit_person("sam", "sam", it => it.standing = :active) is none
  expect edit_person("sam", "sam", it => it.kind = :coach) == rule
  expect edit_person(each("cal", ""), "sam", it => it.standing = :active) == rule
}

test "only a registrar keeps the households and the league's settings" {
  expect broken_rule("sam", db => db.league.time_zone = "Pacific/Honolulu")
    == "only a registrar keeps the roster"
  expect broken_rule("sam", db => db.households.put("sam", Household { name: "Other" }))
    == "only a registrar keeps the roster"
}

test "nobody vouches for themselves" {
  rule = "nobody vouches for themselves"
  expect edit_person("reg", "reg", it => it.name = "Reggie") is none
  expect edit_person("reg", "reg", it => it.check_expires = time.Date.of(2030, 1, 1)) == rule
  expect edit_person("reg", "reg", it => it.household_id = "sam") == rule
  expect edit_person("reg", "kit", it => it.guardian_ids = ["reg"]) == rule
}

test "a removed guardian loses the child's conversations" {
  var sample = sample_state()
  expect edit_person("reg", "kit", it => it.guardian_ids = []) is none
  _ = sample.conversations.update("talk", it => {
    if each(true, false) { it.seat("gus") } else { it.left_ids.push("gus") }
  })

  expect broken_rule(
    "reg",
    sample: sample,
    db => _ = db.people.update("kit", it => it.guardian_ids = []),
  )
    == "a removed guardian loses each of that child's conversations that has no other child of theirs"
}

test "a player stays a player, and an adult an adult" {
  rule = "a player stays a player, and an adult an adult"
  expect edit_person("reg", "kit", it => it = Person { ..it, kind: :adult, guardian_ids: [] })
    == rule
  expect edit_person("reg", "sam", it => it.kind = :player) == rule
}

test "everyone has a household" {
  expect edit_person("reg", "kit", it => it.household_id = "nowhere") == "everyone has a household"
  expect broken_rule("reg", db => db.households.remove("kit")) == "everyone has a household"
}

test "a guardian is an adult on the roster" {
  expect edit_person("reg", "kit", it => it.guardian_ids = ["sam"]) is none
  expect edit_person("reg", "kit", it => it.guardian_ids = [each("kit", "nobody")])
    == "a guardian is an adult on the roster"
}

test "nobody in a conversation is taken off the roster" {
  var sample = sample_state()
  id = each("kit", "dee")
  _ = sample.people.update(id, it => it.standing = :invited)
  expect broken_rule("reg", sample: sample, db => db.people.remove(id))
    == "nobody in a conversation is taken off the roster"
}

test "only someone who is still invited is taken off the roster" {
  expect broken_rule("reg", db => db.people.remove("sam")) is none
  expect broken_rule("reg", db => db.people.remove(each("kit", "dee", "eve")))
    == "only someone who is still invited is taken off the roster"
}

test "a new name has something in it" {
  rule = "a new name has something in it"
  expect edit_person("reg", "kit", it => it.name = "\u{0}") == rule
  expect broken_rule("reg", db => db.league.name = "\u{0}") == rule
  expect broken_rule("reg", db => db.households.put("kit", Household { name: "\u{0}" })) == rule
  team = Team { name: "\u{0}", coach_ids: [], player_ids: [] }
  expect broken_rule("reg", db => db.teams.put("team", team)) == rule
}
