// Keeps out names, subjects and messages that have nothing in them. Their types can't, since they
// also have to hold what earlier releases saved.

// Whether it has anything but control characters and blanks.
pub fn has_content(text: Str) -> Bool {
  for char in text.chars {
    if char is not '\u{0}'..='\u{1f}' | '\u{7f}'..='\u{9f}' and not "{char}".is_blank() {
      return true
    }
  }

  false
}
