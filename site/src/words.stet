// How several screens describe people.
import locale
import ../../src/candidates { Candidate }
import ../../src/conversations { Member }
import ../../src/supervision { Shortfall }

pub table shortfall_text(shortfall: Shortfall) -> Str {
  :cannot_sign_in => "Can't sign in"
  :same_household => "Lives with the coach"
  :no_check       => "No background check"
  :expired_check  => "Check has expired"
}

// A name to pick from a list. The household tells namesakes apart, unless it adds nothing.
pub fn with_household(name: Str, household: Str) -> Text {
  if name.contains(household) { name } else { "{name} ({household})" }
}

expect with_household("Maya Okafor", "Okafor") == "Maya Okafor"
expect with_household("Maya Okafor", "Okafor, Elm St") == "Maya Okafor (Okafor, Elm St)"

pub fn member_role(member: Member) -> Text {
  match (member.kind, member.is_guardian) {
    (:coach, true) => "Coach and guardian"
    (:adult, true) => "Guardian"
    else => member.kind.label
  }
}

pub fn candidate_role(candidate: Candidate) -> Text {
  if not candidate.guardian_of.is_empty() {
    return "Guardian of {locale.list(candidate.guardian_of)}"
  }

  if candidate.is_coach { "Coach with a current check" } else { "Has a current check" }
}

// Why a conversation is paused, given the coaches who have no second adult.
pub fn pause_reason(lone_coaches: [Text]) -> Text {
  match lone_coaches.size {
    0 => "There's no coach in it."
    1 => "{lone_coaches[0]} has no second adult."
    else => "{locale.list(lone_coaches)} have no second adult."
  }
}
