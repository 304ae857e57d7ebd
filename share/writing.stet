// What people write. A form shows the message that follows each `where`.

pub type Subject = Text
  where not it.is_blank() and it.char_count() <= 120, "Enter a subject of up to 120 characters."

pub type MessageText = Text
  where not it.is_blank() and it.char_count() <= 4_000, "Write a message of up to 4,000 characters."
