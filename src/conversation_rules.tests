// These break each rule about the conversations on purpose.
import time
import server/private_rows { Private }
import ../share/writing { MessageText }
import ./state { Entry, Message }
import ./helpers/sample {
  add_person, bar, broken_rule, conversation_of, edit_talk, entry_by, record_edit, sample_state,
  start_talk, tx_of, with_dee_barred, without_dee,
}

test "a coach starts a conversation, and is in it with a second adult" {
  rule = "a coach starts a conversation, and is in it with a second adult"
  expect start_talk("cal", conversation_of(["cal", "eve"])) is none
  expect start_talk("cal", conversation_of(["cal", "gus"])) == rule
  expect start_talk("cal", conversation_of(["cal", "eve", "reg"])) == rule
  expect start_talk("eve", conversation_of(["cal", "eve"])) == rule
}

test "a coach can't start a conversation for another coach" {
  var sample = sample_state()
  add_person(edit sample, "col", :coach)
  _ = sample.people.update("cal", it => it.check_expires = time.Date.of(2030, 1, 1))
  expect start_talk("col", conversation_of(["cal", "eve"]), sample: sample)
    == "a coach starts a conversation, and is in it with a second adult"
}

test "a conversation's players are players, and a hand-picked one has at least one" {
  player_ids: List<Text> = each([], ["eve"], ["kit", "gus"], ["kit", "nobody"])
  expect start_talk("cal", Conversation { ..conversation_of(["cal", "dee"]), player_ids })
    == "a conversation's players are players, and a hand-picked one has at least one"
}

// The other rules would let a player in if the roster had them as a guardian.
test "a conversation's adults are adults" {
  var sample = sample_state()
  add_person(edit sample, "pip", :player)
  _ = sample.people.update("kit", it => it.guardian_ids = ["pip"])
  expect record_edit("pip", :joined, sample: sample, it => it.seat("pip"))
    == "a conversation's adults are adults"
}

test "a conversation keeps its subject, and its team or its hand-picked players" {
  rule = "a conversation keeps its subject, and its team or its hand-picked players"
  expect broken_rule(each("cal", "reg"), db => db.conversations.remove("talk")) == rule
  expect edit_talk("cal", it => it.player_ids = []) == rule
  expect edit_talk("reg", it => it.team_id = "hawks") == rule
  expect edit_talk("cal", it => it.subject = "Meet me alone") == rule
}

test "an entry has its real author and time, and is never changed" {
  rule = "an entry has its real author and time, and is never changed"
  expect broken_rule("cal", db => db.entries.remove(("talk", 0))) == rule
  expect broken_rule("dee", db => db.entries.put(("talk", 0), entry_by("dee", :started))) == rule
  expect broken_rule("cal", db => db.entries.put(("talk", 1), entry_by("dee", :started))) == rule
  backdated = Entry { ..entry_by("cal", :started), at: Moment.epoch() - 1h }
  expect broken_rule("cal", db => db.entries.put(("talk", 1), backdated)) == rule
}

fn write(
  author_id: Str,
  sample: State? = none,
  owner: Str = "talk",
  second_adult_ids: List<Text> = ["dee"],
  is_mailed: Bool = false,
  text: MessageText = "Hello",
) -> Text? {
  message = Private(owner, Message { text, second_adult_ids, is_mailed })
  record_edit(author_id, :said(message), sample: sample, _ => {})
}

test "only a member writes, and only with a second adult there" {
  rule = "only a member writes, and only with a second adult there"
  member = each("cal", "kit", "dee")
  expect write(member) is none
  expect write("gus") == rule
  expect write(member, sample: without_dee()) == rule
}

test "a message belongs to the conversation that it's in" {
  expect write("cal", owner: each("cal", "other"))
    == "a message belongs to the conversation that it's in"
}

test "a message names the second adults who were there, and nobody else" {
  rule = "a message names the second adults who were there, and nobody else"
  var sample = sample_state()
  _ = sample.conversations.update("talk", it => it.seat("gus"))
  expect write("kit", sample: copy sample) is none

  // Eve is checked but isn't there, and Gus is there but isn't checked.
  ids: List<Text> = each([], ["eve"], ["dee", "eve"], ["dee", "gus"], ["cal", "dee"])
  expect write("kit", sample: sample, second_adult_ids: ids) == rule
}

test "a new subject or message has something in it" {
  rule = "a new subject or message has something in it"
  expect write("cal", text: "\u{0}") == rule
  talk = Conversation { ..conversation_of(["cal", "dee"]), subject: "\u{0}" }
  expect broken_rule("cal", db => db.record(tx_of("cal"), "other", talk, :started)) == rule
}

test "only a coach's message is sent by email too" {
  expect write("cal", is_mailed: true) is none
  expect write(each("kit", "dee"), is_mailed: true) == "only a coach's message is sent by email too"
}

test "an adult only comes in if they're entitled to, or a member adds them" {
  rule = "an adult only comes in if they're entitled to, or a member adds them"
  expect record_edit("cal", :added("gus"), it => it.seat("gus")) is none
  expect record_edit("gus", :joined, it => it.seat("gus")) is none
  expect record_edit("dee", :added("eve"), it => it.seat("eve")) is none
  expect edit_talk(each("eve", "kit", "gus", "reg"), it => it.seat("eve")) == rule
  expect edit_talk("cal", it => it.seat(each("reg", "sam", "kit"))) == rule
  expect record_edit("dee", :joined, sample: without_dee(), it => it.seat("dee")) is none
  expect edit_talk("cal", sample: without_dee(), it => it.seat("dee")) == rule
}

test "an adult who left only comes back while they're checked and can sign in" {
  var sample = without_dee()
  _ = sample.people.update("dee", it => {
    if each(true, false) { it.check_expires = none } else { it.standing = :disabled }
  })

  expect edit_talk("dee", sample: sample, it => it.seat("dee"))
    == "an adult only comes in if they're entitled to, or a member adds them"
}

test "only a registrar takes an adult out, and leaving is remembered" {
  rule = "only a registrar takes an adult out, and leaving is remembered"
  expect record_edit("dee", :left, it => {
    handover.vacate(sample_state(), edit it, ["dee"], Moment.epoch())
    it.left_ids.push("dee")
  }) is none

  expect edit_talk("cal", it => {
    it.unseat(["dee"])
    it.left_ids.push("dee")
  }) == rule

  expect edit_talk("dee", it => it.unseat(["dee"])) == rule
  expect record_edit("reg", :took_out("dee"), it => bar(edit it, "dee")) is none
  expect edit_talk("cal", sample: without_dee(), it => it.left_ids = []) == rule
}

test "an adult who is taken out is barred, and stays out" {
  rule = "an adult who is taken out is barred, and stays out"
  sample = if each(true, false) { sample_state() } else { without_dee() }
  expect record_edit("reg", :took_out("dee"), sample: sample, it => {
    bar(edit it, "dee")
    it.barred_ids = []
  }) == rule

  expect record_edit("cal", :added("dee"), sample: with_dee_barred(), it => it.seat("dee")) == rule
}

test "only a registrar lifts a bar, and never their own" {
  rule = "only a registrar lifts a bar, and never their own"
  var sample = with_dee_barred()
  expect record_edit("reg", :allowed_back("dee"), sample: copy sample, it => it.barred_ids = [])
    is none
  expect edit_talk(each("cal", "dee"), sample: copy sample, it => it.barred_ids = []) == rule

  _ = sample.conversations.update("talk", it => it.barred_ids = ["reg"])
  expect record_edit("reg", :allowed_back("reg"), sample: sample, it => it.barred_ids = []) == rule
}

fn bar_unmarked(edit talk: Conversation, adult_id: Text) {
  talk.unseat([adult_id])
  talk.barred_ids.push(adult_id)
}

test "when an adult goes, it's remembered who wasn't watching" {
  expect record_edit("reg", :took_out("dee"), it => bar_unmarked(edit it, "dee"))
    == "when an adult goes, it's remembered who wasn't watching"

  // That goes for an adult whose check has lapsed too.
  var sample = sample_state()
  _ = sample.people.update("dee", it => it.check_expires = none)
  expect record_edit(
    "reg",
    :took_out("dee"),
    sample: copy sample,
    it => bar_unmarked(edit it, "dee"),
  ) == "when an adult goes, it's remembered who wasn't watching"

  // Nor is it forgotten later.
  _ = sample.conversations.update("talk", it => it.seats[0].fell_short_at = 1)
  expect edit_talk("cal", sample: sample, it => it.seats[0].fell_short_at = 0)
    == "a seat dates from the entry that brought its adult in"
}
