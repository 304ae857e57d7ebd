// The words that the roster uses for people, on the server and on the page.
import time

// A form shows the message that follows each `where`.
pub type Name = Text
  where not it.is_blank() and it.char_count() <= 100, "Enter a name of up to 100 characters."

// Being a guardian isn't a kind, since a coach can be one too. A player's record names theirs.
pub table Kind | label: Str {
  player       | "Player"
  adult        | "Adult"
  coach        | "Coach"
}

pub type Standing = invited | active | disabled

pub fn Standing.can_sign_in(self) -> Bool { self is :active }

// A check is still current on the day that it expires.
pub fn is_current(check_expires: time.Date?, today: time.Date) -> Bool {
  claim result == (check_expires is some(day) and day.day_number() >= today.day_number())

  check_expires is some(last_day) and today.day_number() <= last_day.day_number()
}

// Whether `last_day` is near enough that people should be warned of it.
pub fn is_soon(last_day: time.Date, today: time.Date) -> Bool {
  time.days_between(today, last_day) <= 30
}

expect is_soon(
  time.Date { year: 2027, month: 3, day: 31 },
  time.Date { year: 2027, month: 3, day: 1 },
)

expect not is_soon(
  time.Date { year: 2027, month: 4, day: 1 },
  time.Date { year: 2027, month: 3, day: 1 },
)
