// Keeps out names, subjects and messages that have nothing in them. Their types can't, since they
// also have to hold what earlier releases saved.
import calls
import json { Json }
import ../share/roster { Name }
import ../share/writing { MessageText, Subject }

const name_refusal = refusal_of<Name>()
const subject_refusal = refusal_of<Subject>()
const message_refusal = refusal_of<MessageText>()

// What a type says to an empty text. A `where` can't take its message from a constant, so the
// constants take theirs from it, as the program is built.
fn refusal_of<T: Json + Owned>() -> Text {
  _ = json.decode<T>(`""`) catch refusal { return "{refusal.reason}" }
  panic("each of these types refuses an empty text")
}

// Whether it has anything but control characters and blanks.
pub fn has_content(text: Str) -> Bool {
  // The rules and the mutations both call this, so only this claim would notice a mistake in it.
  claim result == any code in utf8_chars(text) {
    not (code <= 0x1f or 0x7f <= code <= 0x9f or is_blank_char(code))
  }

  for char in text.chars {
    if char is not '\u{0}'..='\u{1f}' | '\u{7f}'..='\u{9f}' and not "{char}".is_blank() {
      return true
    }
  }

  false
}

// A record that was saved with such a name can still be edited in other ways.
pub fn check_name(name: Str, saved: Str? = none, field: Text? = "name") {
  if name != saved and not has_content(name) { fail calls.invalid(name_refusal, field: field) }
}

pub fn check_subject(subject: Str) {
  if not has_content(subject) { fail calls.invalid(subject_refusal, field: "subject") }
}

pub fn check_message(text: Str) {
  if not has_content(text) { fail calls.invalid(message_refusal, field: "text") }
}
