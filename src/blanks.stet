// Keeps out names, subjects and messages that have nothing in them. Their types can't, since they
// also have to hold what earlier releases saved. Each refusal is worded as its type's is.
import calls

// Whether it has anything but control characters and blanks.
pub fn has_content(text: Str) -> Bool {
  // The rules and the mutations both call this, so only this claim would notice a mistake in it.
  claim result == any code in utf8_chars(text) {
    not (code <= 0x1f or 0x7f <= code <= 0x9f or is_blank_char(code))
  }

  for char in text.chars {
    if char is not '\u{0}'..='\u{1f}' | '\u{7f}'..='\u{9f}' and not "{char}".is_blank() {
      return true
    }
  }

  false
}

// A record that was saved with such a name can still be edited in other ways.
pub fn check_name(name: Str, saved: Str? = none, field: Text? = "name") {
  if name != saved and not has_content(name) {
    fail calls.invalid("Enter a name of up to 100 characters.", field: field)
  }
}

pub fn check_subject(subject: Str) {
  if not has_content(subject) {
    fail calls.invalid("Enter a subject of up to 120 characters.", field: "subject")
  }
}

pub fn check_message(text: Str) {
  if not has_content(text) {
    fail calls.invalid("Write a message of up to 4,000 characters.", field: "text")
  }
}
