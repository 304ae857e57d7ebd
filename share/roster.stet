// The words that the roster uses for people, on the server and on the page.

// A form shows the message that follows each `where`.
pub type Name = Text
  where not it.is_blank() and it.char_count() <= 100, "Enter a name of up to 100 characters."

// Being a guardian isn't a kind, since a coach can be one too. A player's record names theirs.
pub table Kind | label: Str {
  player       | "Player"
  adult        | "Adult"
  coach        | "Coach"
}

// Only someone who is active can sign in.
pub type Standing = invited | active | disabled
