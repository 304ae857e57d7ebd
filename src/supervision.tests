// The day `number` days after March 1.
fn day(number: Int) -> Date { Date.parse("2027-03-01")?.plus_days(number) else never }

fn adult(id: Str, household: Str, expires: Int?, is_coach: Bool = false) -> Adult {
  check_expires = expires.map(number => day(number))
  Adult { id, household_id: household, is_coach, can_sign_in: true, check_expires }
}

fn cal() -> Adult { adult("cal", "rivera", 100, is_coach: true) }

test "a second adult needs a current check, another household and a way to sign in" {
  dana = adult("dana", "whitfield", 9)
  expect shortfall(dana, cal(), day(each(0, 9))) is none
  expect shortfall(dana, cal(), day(10)) == :expired_check
  expect shortfall(adult("ben", "okafor", none), cal(), day(0)) == :no_check
  expect shortfall(adult("rosa", "rivera", 100), cal(), day(0)) == :same_household
  expect shortfall(Adult { ..dana, can_sign_in: false }, cal(), day(0)) == :cannot_sign_in
}

test "a conversation with no adults, a lone coach or no coach is paused" {
  expect not is_open([], day(0))
  expect not is_open([cal()], day(0)) and not is_open([cal(), cal()], day(0))
  expect not is_open([adult("dana", "whitfield", 9), adult("ngozi", "okafor", 9)], day(0))
}

test "two coaches cover each other only while both are checked" {
  eli = adult("eli", "novak", 5, is_coach: true)
  expect is_open([cal(), eli], day(5)) and not is_open([cal(), eli], day(6))
  expect opens_with_check([cal(), eli], "eli", day(6))
  expect not opens_with_check([cal(), eli], "cal", day(6))

  // Once Eli's check has expired, it's Cal who needs someone, and that can't be Rosa.
  expect not opens_with([cal(), eli], adult("rosa", "rivera", 100), day(6))
  expect opens_with([cal(), eli], adult("dana", "whitfield", 9), day(6))
}

type Small = Int where 0 <= it <= 3
data Drawn { household: Small, expires: Small?, is_coach: Bool, can_sign_in: Bool }

test "the last open day is the one that counting the days finds" (
  drawn: List<Drawn>,
  start: Small,
) {
  adults = drawn.map(it => Adult {
    ..adult(
      "someone",
      "{it.household}",
      it.expires.map(number => Int(number)),
      is_coach: it.is_coach,
    ),
    can_sign_in: it.can_sign_in,
  })

  var expected: Date? = none
  for number in Int(start)..10 {
    if not is_open(adults, day(number)) { break }
    expected = day(number)
  }

  expect last_open_day(adults, day(start)) == expected
}
