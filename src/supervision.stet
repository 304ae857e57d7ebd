// The league's rule, on plain values: who counts as a second adult, and when a conversation is
// open.
import time { Date }
import ../share/roster { is_current }

// What the rule needs to know about an adult.
pub data Adult {
  id: Text,
  household_id: Text,
  is_coach: Bool,
  can_sign_in: Bool,
  check_expires: Date?,
}

// Why an adult can't be a coach's second adult.
pub type Shortfall = cannot_sign_in | same_household | no_check | expired_check

pub fn shortfall(adult: Adult, coach: Adult, today: Date) -> Shortfall? {
  if not adult.can_sign_in { return :cannot_sign_in }
  if adult.household_id == coach.household_id { return :same_household }
  if adult.check_expires is none { return :no_check }
  if not is_current(adult.check_expires, today) { return :expired_check }
  none
}

pub fn qualifies(adult: Adult, coach: Adult, today: Date) -> Bool {
  claim result
    == (adult.can_sign_in
      and adult.household_id != coach.household_id
      and is_current(adult.check_expires, today))

  shortfall(adult, coach, today) is none
}

// A coach whose account has been disabled isn't there to write, so needs no second adult.
pub fn Adult.is_coaching(self) -> Bool { @is_coach and @can_sign_in }

// Whether each coach among `adults` has a second adult among `witnesses`.
pub fn covers(witnesses: [Adult], adults: [Adult], today: Date) -> Bool {
  adults.all(coach => not coach.is_coaching() or witnesses.any(it => qualifies(it, coach, today)))
}

// Whether a conversation that has these adults in it takes messages.
pub fn is_open(adults: [Adult], today: Date) -> Bool {
  claim result
    == ((any coach in adults { coach.is_coach and coach.can_sign_in }) and every coach in adults {
      if coach.is_coach and coach.can_sign_in {
        any second in adults { qualifies(second, coach, today) }
      }
    })

  // The harm: no adult, coach or not, has a player to themselves or to their own household.
  claim if result {
    every one in adults {
      any other in adults { other.can_sign_in and other.household_id != one.household_id }
    }
  }

  adults.any(it => it.is_coaching()) and covers(adults, adults, today)
}

// Those who are the second adult for some coach.
pub fn second_adults(adults: [Adult], today: Date) -> List<Adult> {
  adults.filter(
    adult => adults.any(coach => coach.is_coaching() and qualifies(adult, coach, today))
  )
}

// The coaches who have no second adult.
pub fn lone_coaches(adults: [Adult], today: Date) -> List<Adult> {
  adults.filter(coach => not covers(adults, [coach], today))
}

// Why `adult` is nobody's second adult among `adults`. It's none if they are, or would be.
pub fn shortfall_among(adult: Adult, adults: [Adult], today: Date) -> Shortfall? {
  coaches = adults.filter(it => it.is_coaching() and it.id != adult.id)
  if coaches.any(coach => qualifies(adult, coach, today)) { return none }
  shortfall(adult, try coaches.first(), today)
}

// Whether the conversation would be open with `newcomer` in it too.
pub fn opens_with(adults: [Adult], newcomer: Adult, today: Date) -> Bool {
  claim result
    == ((if newcomer.is_coaching() {
      any second in adults { qualifies(second, newcomer, today) }
    } else {
      any coach in adults { coach.is_coaching() }
    })
      and every coach in adults {
        if coach.is_coaching() {
          qualifies(newcomer, coach, today)
            or any second in adults { qualifies(second, coach, today) }
        }
      })

  var together = List<Adult>()
  together.extend(adults)
  together.push(newcomer)
  is_open(together, today)
}

// Whether the conversation would be open if the adult `id` had a current check.
pub fn opens_with_check(adults: [Adult], id: Str, today: Date) -> Bool {
  is_open(
    adults.map(it => if it.id == id { Adult { ..it, check_expires: today } } else { it }),
    today,
  )
}

pub fn is_open_without(adults: [Adult], id: Str, today: Date) -> Bool {
  claim result
    == ((any coach in adults { coach.id != id and coach.is_coaching() }) and every coach in adults {
      if coach.id != id and coach.is_coaching() {
        any second in adults { second.id != id and qualifies(second, coach, today) }
      }
    })

  is_open(adults.filter(it => it.id != id), today)
}

// The last day on which the conversation is open if nothing changes, or none if it's paused today.
pub fn last_open_day(adults: [Adult], today: Date) -> Date? {
  if not is_open(adults, today) { return none }
  expiry_days = adults.filter_map(it => it.check_expires)
  expiry_days.filter(day => is_open(adults, day)).max_by(day => day.day_number())
}

pub proof fn waiting_never_reopens(adults: [Adult], today: Date, later: Date) {
  claim if today.day_number() <= later.day_number() and is_open(adults, later) {
    is_open(adults, today)
  }
}
