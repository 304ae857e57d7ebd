// This breaks the one rule that rules.stet spells out itself. Each of the others is tested beside
// the file that has it.
import ./helpers/sample { broken_rule }

test "nobody marks a message as read for someone else" {
  expect broken_rule("gus", db => db.seen_counts.put(("gus", "talk"), 1)) is none
  expect broken_rule("cal", db => db.seen_counts.put(("gus", "talk"), 1))
    == "nobody marks a message as read for someone else"
}
