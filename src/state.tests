// These tests break each rule in rules.stet on purpose. The mutations never do, so nothing else
// would notice if a rule were weakened or removed.
import ./handover

// Reg is the registrar, and Sam hasn't accepted his invitation. Coach Cal has a conversation with
// Kit, a player, in which Dee is the second adult. Gus is Kit's guardian, and has no check.
pub fn sample_state() -> State {
  var sample = State {}
  add_person(edit sample, "reg", :adult)
  add_person(edit sample, "kit", :player)
  add_person(edit sample, "sam", :adult, standing: :invited)
  add_person(edit sample, "cal", :coach)
  for id in ["dee", "eve", "gus"] { add_person(edit sample, Name.of(id) else never, :adult) }
  for id in ["dee", "eve"] {
    _ = sample.people.update(id, it => { it.check_expires = time.Date.of(2030, 1, 1) })
  }

  _ = sample.people.update("kit", it => { it.guardian_ids = ["gus"] })
  sample.record(tx_of("cal"), "talk", conversation_of(["cal", "dee"]), :started)
  sample
}

pub fn conversation_of(adult_ids: [Str]) -> Conversation {
  seats = adult_ids.map(adult_id => Seat { adult_id, since: 0 })
  Conversation { subject: "Practice", player_ids: ["kit"], seats }
}

// The sample, after Dee has left.
pub fn without_dee() -> State {
  var sample = sample_state()
  talk = Conversation { ..conversation_of(["cal"]), left_ids: ["dee"], entry_count: 1 }
  sample.record(tx_of("dee"), "talk", talk, :left)
  sample
}

// The sample, after Reg has taken Dee out.
pub fn with_dee_barred() -> State {
  var sample = sample_state()
  talk = Conversation { ..conversation_of(["cal"]), barred_ids: ["dee"], entry_count: 1 }
  sample.record(tx_of("reg"), "talk", talk, :took_out("dee"))
  sample
}

// Makes the edit that taking an adult out should.
pub fn bar(edit talk: Conversation, adult_id: Text) {
  handover.vacate(sample_state(), edit talk, [adult_id], Moment.epoch())
  talk.left_ids.retain(it => it != adult_id)
  talk.barred_ids.push(adult_id)
}

pub fn entry_by(author_id: Str, deed: Deed) -> Entry {
  Entry { author_id, at: Moment.epoch(), deed }
}

// Everyone has a household of their own, under their id.
pub fn add_person(edit db: State, id: Name, kind: Kind, standing: Standing = :active) {
  db.households.insert(id, Household { name: id })
  db.people.insert(id, Person { name: id, kind, standing, household_id: id })
}

fn tx_of(user_id: Str) -> saved_state.Tx {
  role: Role = if user_id == "reg" { :registrar } else { :member }
  saved_state.fake_tx(user_id, Moment.epoch(), role.rank())
}

// Returns the name of the first rule that stops `user_id` from making this edit, if any does.
pub fn broken_rule(user_id: Str, sample: State? = none, make_edit: fn(edit State)) -> Text? {
  before = sample else sample_state()
  var after = copy before, tx = tx_of(user_id)
  make_edit(edit after)
  saved_state.run_rules(before, after, edit tx)
  tx.broken_rule.map(error => "{error.text()}")
}

fn edit_person(user_id: Str, id: Str, make_edit: fn(edit Person)) -> Text? {
  broken_rule(user_id, db => _ = db.people.update(id, person => make_edit(edit person)))
}

test "only a registrar keeps the roster" {
  rule = "only a registrar keeps the roster"
  expect edit_person("reg", "sam", it => it.kind = :coach) is none
  expect edit_person("sam", "sam", it => it.standing = :active) is none
  expect edit_person("sam", "sam", it => it.kind = :coach) == rule
  expect edit_person(each("cal", ""), "sam", it => it.standing = :active) == rule
}

test "only a registrar keeps the households and the league's settings" {
  expect broken_rule("sam", db => db.league.time_zone = "Pacific/Honolulu")
    == "only a registrar keeps the roster"
  expect broken_rule("sam", db => db.households.put("sam", Household { name: "Other" }))
    == "only a registrar keeps the roster"
}

test "nobody vouches for themselves" {
  rule = "nobody vouches for themselves"
  expect edit_person("reg", "reg", it => it.name = "Reggie") is none
  expect edit_person("reg", "reg", it => it.check_expires = time.Date.of(2030, 1, 1)) == rule
  expect edit_person("reg", "reg", it => it.household_id = "sam") == rule
  expect edit_person("reg", "kit", it => it.guardian_ids = ["reg"]) == rule
}

test "a removed guardian loses the child's conversations" {
  var sample = sample_state()
  expect edit_person("reg", "kit", it => it.guardian_ids = []) is none
  _ = sample.conversations.update("talk", it => {
    if each(true, false) { it.seat("gus") } else { it.left_ids.push("gus") }
  })

  expect broken_rule(
    "reg",
    sample: sample,
    db => _ = db.people.update("kit", it => it.guardian_ids = []),
  )
    == "a removed guardian loses each of that child's conversations that has no other child of theirs"
}

test "a player stays a player, and an adult an adult" {
  rule = "a player stays a player, and an adult an adult"
  expect edit_person("reg", "kit", it => it = Person { ..it, kind: :adult, guardian_ids: [] })
    == rule
  expect edit_person("reg", "sam", it => it.kind = :player) == rule
}

test "everyone has a household" {
  expect edit_person("reg", "kit", it => it.household_id = "nowhere") == "everyone has a household"
  expect broken_rule("reg", db => db.households.remove("kit")) == "everyone has a household"
}

test "a guardian is an adult on the roster" {
  expect edit_person("reg", "kit", it => it.guardian_ids = ["sam"]) is none
  expect edit_person("reg", "kit", it => it.guardian_ids = [each("kit", "nobody")])
    == "a guardian is an adult on the roster"
}

pub fn start_talk(user_id: Str, conversation: Conversation, sample: State? = none) -> Text? {
  broken_rule(
    user_id,
    sample: sample,
    db => db.record(tx_of(user_id), "new", conversation, :started),
  )
}

test "a coach starts a conversation, and is in it with a second adult" {
  rule = "a coach starts a conversation, and is in it with a second adult"
  expect start_talk("cal", conversation_of(["cal", "eve"])) is none
  expect start_talk("cal", conversation_of(["cal", "gus"])) == rule
  expect start_talk("cal", conversation_of(["cal", "eve", "reg"])) == rule
  expect start_talk("eve", conversation_of(["cal", "eve"])) == rule
}

test "a coach can't start a conversation for another coach" {
  var sample = sample_state()
  add_person(edit sample, "col", :coach)
  _ = sample.people.update("cal", it => it.check_expires = time.Date.of(2030, 1, 1))
  expect start_talk("col", conversation_of(["cal", "eve"]), sample: sample)
    == "a coach starts a conversation, and is in it with a second adult"
}

test "a conversation has players, who are all players" {
  player_ids: List<Text> = each([], ["eve"], ["kit", "gus"], ["kit", "nobody"])
  expect start_talk("cal", Conversation { ..conversation_of(["cal", "dee"]), player_ids })
    == "a conversation has players, who are all players"
}

// Like `edit_talk`, but with an entry for the edit.
pub fn record_edit(
  user_id: Str,
  deed: Deed,
  sample: State? = none,
  make_edit: fn(edit Conversation),
) -> Text? {
  broken_rule(user_id, sample: sample, db => {
    var talk = db.conversations.get("talk") else never
    make_edit(edit talk)
    db.record(tx_of(user_id), "talk", talk, deed)
  })
}

pub fn edit_talk(user_id: Str, sample: State? = none, make_edit: fn(edit Conversation)) -> Text? {
  broken_rule(
    user_id,
    sample: sample,
    db => _ = db.conversations.update("talk", it => make_edit(edit it)),
  )
}

// The other rules would let a player in if the roster had them as a guardian.
test "a conversation's adults are adults" {
  var sample = sample_state()
  add_person(edit sample, "pip", :player)
  _ = sample.people.update("kit", it => it.guardian_ids = ["pip"])
  expect record_edit("pip", :joined, sample: sample, it => it.seat("pip"))
    == "a conversation's adults are adults"
}

test "a conversation keeps its subject, and its team or its hand-picked players" {
  rule = "a conversation keeps its subject, and its team or its hand-picked players"
  expect broken_rule(each("cal", "reg"), db => db.conversations.remove("talk")) == rule
  expect edit_talk("cal", it => it.player_ids = []) == rule
  expect edit_talk("reg", it => it.team_id = "hawks") == rule
  expect edit_talk("cal", it => it.subject = "Meet me alone") == rule
}

test "an entry has its real author and time, and is never changed" {
  rule = "an entry has its real author and time, and is never changed"
  expect broken_rule("cal", db => db.entries.remove(("talk", 0))) == rule
  expect broken_rule("dee", db => db.entries.put(("talk", 0), entry_by("dee", :started))) == rule
  expect broken_rule("cal", db => db.entries.put(("talk", 1), entry_by("dee", :started))) == rule
  backdated = Entry { ..entry_by("cal", :started), at: Moment.epoch() - 1h }
  expect broken_rule("cal", db => db.entries.put(("talk", 1), backdated)) == rule
}

test "nobody in a conversation is taken off the roster" {
  var sample = sample_state()
  id = each("kit", "dee")
  _ = sample.people.update(id, it => it.standing = :invited)
  expect broken_rule("reg", sample: sample, db => db.people.remove(id))
    == "nobody in a conversation is taken off the roster"
}

test "only someone who is still invited is taken off the roster" {
  expect broken_rule("reg", db => db.people.remove("sam")) is none
  expect broken_rule("reg", db => db.people.remove(each("kit", "dee", "eve")))
    == "only someone who is still invited is taken off the roster"
}

fn write(
  author_id: Str,
  sample: State? = none,
  owner: Str = "talk",
  second_adult_ids: List<Text> = ["dee"],
  is_mailed: Bool = false,
  text: MessageText = "Hello",
) -> Text? {
  message = Private(owner, Message { text, second_adult_ids, is_mailed })
  record_edit(author_id, :said(message), sample: sample, _ => {})
}

test "only a member writes, and only with a second adult there" {
  rule = "only a member writes, and only with a second adult there"
  member = each("cal", "kit", "dee")
  expect write(member) is none
  expect write("gus") == rule
  expect write(member, sample: without_dee()) == rule
}

test "a message belongs to the conversation that it's in" {
  expect write("cal", owner: each("cal", "other"))
    == "a message belongs to the conversation that it's in"
}

test "a message names the second adults who were there, and nobody else" {
  rule = "a message names the second adults who were there, and nobody else"
  var sample = sample_state()
  _ = sample.conversations.update("talk", it => it.seat("gus"))
  expect write("kit", sample: copy sample) is none

  // Eve is checked but isn't there, and Gus is there but isn't checked.
  ids: List<Text> = each([], ["eve"], ["dee", "eve"], ["dee", "gus"], ["cal", "dee"])
  expect write("kit", sample: sample, second_adult_ids: ids) == rule
}

test "a new subject or message has something in it" {
  rule = "a new subject or message has something in it"
  expect write("cal", text: "\u{0}") == rule
  talk = Conversation { ..conversation_of(["cal", "dee"]), subject: "\u{0}" }
  expect broken_rule("cal", db => db.record(tx_of("cal"), "other", talk, :started)) == rule
}

test "a new name has something in it" {
  rule = "a new name has something in it"
  expect edit_person("reg", "kit", it => it.name = "\u{0}") == rule
  expect broken_rule("reg", db => db.league.name = "\u{0}") == rule
  expect broken_rule("reg", db => db.households.put("kit", Household { name: "\u{0}" })) == rule
  team = Team { name: "\u{0}", coach_ids: [], player_ids: [] }
  expect broken_rule("reg", db => db.teams.put("team", team)) == rule
}

test "only a coach's message is sent by email too" {
  expect write("cal", is_mailed: true) is none
  expect write(each("kit", "dee"), is_mailed: true) == "only a coach's message is sent by email too"
}

test "an adult only comes in if they're entitled to, or a member adds them" {
  rule = "an adult only comes in if they're entitled to, or a member adds them"
  expect record_edit("cal", :added("gus"), it => it.seat("gus")) is none
  expect record_edit("gus", :joined, it => it.seat("gus")) is none
  expect record_edit("dee", :added("eve"), it => it.seat("eve")) is none
  expect edit_talk(each("eve", "kit", "gus", "reg"), it => it.seat("eve")) == rule
  expect edit_talk("cal", it => it.seat(each("reg", "sam", "kit"))) == rule
  expect record_edit("dee", :joined, sample: without_dee(), it => it.seat("dee")) is none
  expect edit_talk("cal", sample: without_dee(), it => it.seat("dee")) == rule
}

test "an adult who left only comes back while they're checked and can sign in" {
  var sample = without_dee()
  _ = sample.people.update("dee", it => {
    if each(true, false) { it.check_expires = none } else { it.standing = :disabled }
  })

  expect edit_talk("dee", sample: sample, it => it.seat("dee"))
    == "an adult only comes in if they're entitled to, or a member adds them"
}

test "only a registrar takes an adult out, and leaving is remembered" {
  rule = "only a registrar takes an adult out, and leaving is remembered"
  expect record_edit("dee", :left, it => {
    handover.vacate(sample_state(), edit it, ["dee"], Moment.epoch())
    it.left_ids.push("dee")
  }) is none

  expect edit_talk("cal", it => {
    it.unseat(["dee"])
    it.left_ids.push("dee")
  }) == rule

  expect edit_talk("dee", it => it.unseat(["dee"])) == rule
  expect record_edit("reg", :took_out("dee"), it => bar(edit it, "dee")) is none
  expect edit_talk("cal", sample: without_dee(), it => it.left_ids = []) == rule
}

test "an adult who is taken out is barred, and stays out" {
  rule = "an adult who is taken out is barred, and stays out"
  sample = if each(true, false) { sample_state() } else { without_dee() }
  expect record_edit("reg", :took_out("dee"), sample: sample, it => {
    bar(edit it, "dee")
    it.barred_ids = []
  }) == rule

  expect record_edit("cal", :added("dee"), sample: with_dee_barred(), it => it.seat("dee")) == rule
}

test "only a registrar lifts a bar, and never their own" {
  rule = "only a registrar lifts a bar, and never their own"
  var sample = with_dee_barred()
  expect record_edit("reg", :allowed_back("dee"), sample: copy sample, it => it.barred_ids = [])
    is none
  expect edit_talk(each("cal", "dee"), sample: copy sample, it => it.barred_ids = []) == rule

  _ = sample.conversations.update("talk", it => it.barred_ids = ["reg"])
  expect record_edit("reg", :allowed_back("reg"), sample: sample, it => it.barred_ids = []) == rule
}

fn bar_unmarked(edit talk: Conversation, adult_id: Text) {
  talk.unseat([adult_id])
  talk.barred_ids.push(adult_id)
}

test "when an adult goes, it's remembered who wasn't watching" {
  expect record_edit("reg", :took_out("dee"), it => bar_unmarked(edit it, "dee"))
    == "when an adult goes, it's remembered who wasn't watching"

  // That goes for an adult whose check has lapsed too.
  var sample = sample_state()
  _ = sample.people.update("dee", it => it.check_expires = none)
  expect record_edit(
    "reg",
    :took_out("dee"),
    sample: copy sample,
    it => bar_unmarked(edit it, "dee"),
  ) == "when an adult goes, it's remembered who wasn't watching"

  // Nor is it forgotten later.
  _ = sample.conversations.update("talk", it => it.seats[0].fell_short_at = 1)
  expect edit_talk("cal", sample: sample, it => it.seats[0].fell_short_at = 0)
    == "a seat dates from the entry that brought its adult in"
}

test "nobody marks a message as read for someone else" {
  expect broken_rule("gus", db => db.seen_counts.put(("gus", "talk"), 1)) is none
  expect broken_rule("cal", db => db.seen_counts.put(("gus", "talk"), 1))
    == "nobody marks a message as read for someone else"
}
