// These tests break each rule in rules.stet on purpose. The mutations never do, so nothing else
// would notice if a rule were weakened or removed.

// Reg is the registrar. Ivy hasn't accepted her invitation.
fn sample_state() -> State {
  var sample = State {}
  sample.people.insert("reg", Person { name: "Reg", kind: :adult, standing: :active })
  sample.people.insert("ivy", Person { name: "Ivy", kind: :adult, standing: :invited })
  sample
}

// Returns the name of the first rule that stops `user_id` from making this edit, if any does.
fn broken_rule(user_id: Str, make_edit: fn(edit State)) -> Text? {
  before = sample_state()
  role: Role = if user_id == "reg" { :registrar } else { :member }
  var after = copy before, tx = saved_state.fake_tx(user_id, Moment.epoch(), role.rank())
  make_edit(edit after)
  saved_state.run_rules(before, after, edit tx)
  tx.broken_rule.map(error => "{error.text()}")
}

fn edit_person(user_id: Str, id: Str, make_edit: fn(edit Person)) -> Text? {
  broken_rule(user_id, db => _ = db.people.update(id, person => make_edit(edit person)))
}

test "only a registrar keeps the roster" {
  rule = "only a registrar keeps the roster"
  expect edit_person("reg", "ivy", it => it.kind = :coach) is none
  expect edit_person("ivy", "ivy", it => it.standing = :active) is none
  expect edit_person("ivy", "ivy", it => it.kind = :coach) == rule
  expect edit_person(each("cal", ""), "ivy", it => it.standing = :active) == rule
}
