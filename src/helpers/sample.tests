// A small saved league, in which the tests of the store's rules break each one on purpose. The
// mutations never do, so nothing else would notice if a rule were weakened or removed.
import time
import server/saved_state
import ../../share/roster { Kind, Name, Standing }
import ../handover
import ../roles { Role }
import ../state { Conversation, Deed, Entry, Household, Person, Seat, State }

// Reg is the registrar, and Sam hasn't accepted his invitation. Coach Cal has a conversation with
// Kit, a player, in which Dee is the second adult. Gus is Kit's guardian, and has no check.
pub fn sample_state() -> State {
  var sample = State {}
  add_person(edit sample, "reg", :adult)
  add_person(edit sample, "kit", :player)
  add_person(edit sample, "sam", :adult, standing: :invited)
  add_person(edit sample, "cal", :coach)
  for id in ["dee", "eve", "gus"] { add_person(edit sample, Name.of(id) else never, :adult) }
  for id in ["dee", "eve"] {
    _ = sample.people.update(id, it => { it.check_expires = time.Date.of(2030, 1, 1) })
  }

  _ = sample.people.update("kit", it => { it.guardian_ids = ["gus"] })
  sample.record(tx_of("cal"), "talk", conversation_of(["cal", "dee"]), :started)
  sample
}

// Everyone has a household of their own, under their id.
pub fn add_person(edit db: State, id: Name, kind: Kind, standing: Standing = :active) {
  db.households.insert(id, Household { name: id })
  db.people.insert(id, Person { name: id, kind, standing, household_id: id })
}

pub fn conversation_of(adult_ids: [Str]) -> Conversation {
  seats = adult_ids.map(adult_id => Seat { adult_id, since: 0 })
  Conversation { subject: "Practice", player_ids: ["kit"], seats }
}

// The sample, after Dee has left.
pub fn without_dee() -> State {
  var sample = sample_state()
  talk = Conversation { ..conversation_of(["cal"]), left_ids: ["dee"], entry_count: 1 }
  sample.record(tx_of("dee"), "talk", talk, :left)
  sample
}

// The sample, after Reg has taken Dee out.
pub fn with_dee_barred() -> State {
  var sample = sample_state()
  talk = Conversation { ..conversation_of(["cal"]), barred_ids: ["dee"], entry_count: 1 }
  sample.record(tx_of("reg"), "talk", talk, :took_out("dee"))
  sample
}

// Makes the edit that taking an adult out should.
pub fn bar(edit talk: Conversation, adult_id: Text) {
  handover.vacate(sample_state(), edit talk, [adult_id], Moment.epoch())
  talk.left_ids.retain(it => it != adult_id)
  talk.barred_ids.push(adult_id)
}

pub fn entry_by(author_id: Str, deed: Deed) -> Entry {
  Entry { author_id, at: Moment.epoch(), deed }
}

pub fn tx_of(user_id: Str) -> saved_state.Tx {
  role: Role = if user_id == "reg" { :registrar } else { :member }
  saved_state.fake_tx(user_id, Moment.epoch(), role.rank())
}

// ## Trying an edit

// Returns the name of the first rule that stops `user_id` from making this edit, if any does.
pub fn broken_rule(user_id: Str, sample: State? = none, make_edit: fn(edit State)) -> Text? {
  before = sample else sample_state()
  var after = copy before, tx = tx_of(user_id)
  make_edit(edit after)
  saved_state.run_rules(before, after, edit tx)
  tx.broken_rule.map(error => "{error.text()}")
}

pub fn start_talk(user_id: Str, conversation: Conversation, sample: State? = none) -> Text? {
  broken_rule(
    user_id,
    sample: sample,
    db => db.record(tx_of(user_id), "new", conversation, :started),
  )
}

pub fn edit_talk(user_id: Str, sample: State? = none, make_edit: fn(edit Conversation)) -> Text? {
  broken_rule(
    user_id,
    sample: sample,
    db => _ = db.conversations.update("talk", it => make_edit(edit it)),
  )
}

// Like `edit_talk`, but with an entry for the edit.
pub fn record_edit(
  user_id: Str,
  deed: Deed,
  sample: State? = none,
  make_edit: fn(edit Conversation),
) -> Text? {
  broken_rule(user_id, sample: sample, db => {
    var talk = db.conversations.get("talk") else never
    make_edit(edit talk)
    db.record(tx_of(user_id), "talk", talk, deed)
  })
}
