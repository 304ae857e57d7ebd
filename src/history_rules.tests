// These break each rule about the entries on purpose.
import server/private_rows { Private }
import ./state { Conversation, Message }
import ./helpers/sample {
  bar, broken_rule, conversation_of, edit_talk, entry_by, record_edit, start_talk, with_dee_barred,
  without_dee,
}

fn dee_leaves(edit conversation: Conversation) {
  conversation.unseat(["dee"])
  conversation.left_ids.push("dee")
}

test "entries are numbered in order, with no gaps" {
  rule = "entries are numbered in order, with no gaps"
  expect edit_talk("cal", it => it.entry_count = each(0, 2)) == rule
  message =
    entry_by("cal", :said(Private("talk", Message { text: "Hi", second_adult_ids: ["dee"] })))
  expect broken_rule("cal", db => db.entries.put(("talk", each(1, -1)), message)) == rule
}

test "a seat dates from the entry that brought its adult in" {
  rule = "a seat dates from the entry that brought its adult in"
  expect edit_talk("cal", it => it.seat("eve")) == rule
  expect record_edit("cal", :added("gus"), it => it.seat("eve")) == rule
  expect record_edit("cal", :joined, it => it.seat("eve")) == rule

  // Entry 0 did bring Dee in, but she has been away since.
  backdated = Seat { adult_id: "dee", since: 0 }
  expect record_edit("dee", :joined, sample: without_dee(), it => it.seats.push(backdated)) == rule
  expect edit_talk("cal", it => it.seats[1].since = 1) == rule
  expect broken_rule("cal", db => db.conversations.put("new", conversation_of(["cal", "eve"])))
    == rule
}

test "an adult doesn't go without an entry that says so" {
  rule = "an adult doesn't go without an entry that says so"
  expect edit_talk("dee", it => dee_leaves(edit it)) == rule
  expect edit_talk("reg", it => bar(edit it, "dee")) == rule
  expect record_edit("reg", :took_out("cal"), it => bar(edit it, "dee")) == rule
  expect edit_talk("reg", sample: without_dee(), it => bar(edit it, "dee")) == rule
}

test "a stranger isn't counted as having left, which would let them come back" {
  rule = "an adult doesn't go without an entry that says so"
  expect edit_talk(each("cal", "eve", "reg"), it => it.left_ids.push("eve")) == rule
  expect start_talk("cal", Conversation { ..conversation_of(["cal", "dee"]), left_ids: ["eve"] })
    == rule
  expect record_edit("eve", :left, it => it.left_ids.push("eve"))
    == "a notice says what really happened"
}

test "a bar doesn't begin or end without an entry that says so" {
  rule = "a bar doesn't begin or end without an entry that says so"
  expect edit_talk(each("cal", "reg"), it => it.barred_ids.push("gus")) == rule
  expect start_talk("cal", Conversation { ..conversation_of(["cal", "dee"]), barred_ids: ["gus"] })
    == rule
  expect edit_talk("reg", sample: with_dee_barred(), it => it.barred_ids = []) == rule
}

test "a registrar only takes themselves out by ceasing to be a guardian, or losing their tie" {
  var sample = without_dee()
  _ = sample.conversations.update("talk", it => it.seat("reg"))
  _ = sample.people.update("kit", it => it.guardian_ids = each(["gus"], ["reg"]))
  expect record_edit("reg", :took_out("reg"), sample: sample, it => bar(edit it, "reg"))
    == "a notice says what really happened"
}

test "a notice says what really happened" {
  rule = "a notice says what really happened"
  expect record_edit("dee", each(:started, :joined, :left, :added("eve"), :added("cal")), _ => {})
    == rule
  expect broken_rule("cal", db => db.entries.put(("other", 0), entry_by("cal", :left))) == rule
  expect record_edit("reg", :took_out(each("dee", "eve")), _ => {}) == rule
  expect record_edit("reg", :allowed_back(each("dee", "eve")), sample: with_dee_barred(), _ => {})
    == rule
  expect record_edit("gus", each(:started, :added("gus")), it => it.seat("gus")) == rule
  expect record_edit("reg", :took_out("dee"), sample: without_dee(), it => bar(edit it, "dee"))
    is none
}
