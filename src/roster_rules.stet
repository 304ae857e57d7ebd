// How a change may alter the roster. rules.stet says each of these in words.
import ./blanks { has_content }
import ./seating
import ./state { Person, State }
import ./terms

// Whether nothing has changed, unless it's that the caller has accepted their invitation.
pub fn is_left_alone(before: State, after: State, user_id: Str) -> Bool {
  after.league == before.league
    and after.households.all_changes(before.households, (_, _, _) => false)
    and after.teams.all_changes(before.teams, (_, _, _) => false)
    and after.people.all_changes(before.people, (id, old_person, new_person) => {
      previous = old_person else return false
      id == user_id
        and previous.standing is :invited
        and new_person == Person { ..previous, standing: :active }
    })
}

// Whether the caller has neither made themselves a guardian, nor changed their own check, household
// or kind.
pub fn is_impartial(before: State, after: State, user_id: Str) -> Bool {
  after.people.all_changes(before.people, (id, old_person, new_person) => {
    next = new_person else return true
    was_guardian = old_person is some(previous) and previous.guardian_ids.has(user_id)
    if next.guardian_ids.has(user_id) and not was_guardian { return false }
    if id != user_id { return true }

    match old_person {
      some(previous) => next == Person { ..previous, name: next.name, standing: next.standing }
      none => next.check_expires is none
    }
  })
}

pub fn names_have_content(before: State, after: State) -> Bool {
  State { league, households, people, teams, .. } = after
  (league.name == before.league.name or has_content(league.name))
    and households.all_new_values(before.households, it => it.name, name => has_content(name))
    and people.all_new_values(before.people, it => it.name, name => has_content(name))
    and teams.all_new_values(before.teams, it => it.name, name => has_content(name))
}

pub fn removed_guardians_are_out(before: State, after: State) -> Bool {
  after.people.all_changes(before.people, (id, old_person, new_person) => {
    (some(previous), some(next)) = (old_person, new_person) else return true
    previous.guardian_ids.all(
      adult_id => next.guardian_ids.has(adult_id) or is_out(after, id, adult_id)
    )
  })
}

fn is_out(db: State, player_id: Str, adult_id: Str) -> Bool {
  claim result == every id: Text {
    if db.conversations.row(id) is some(it)
        and terms.has_had_player(it, player_id)
        and terms.is_seated_or_has_left(it, adult_id) {
      terms.is_guardian(db, adult_id, it.player_ids)
    }
  }

  db.conversation_ids_of(player_id).all(id => {
    conversation = db.conversations.get(id) else return true
    not conversation.has_had_player(player_id)
      or not conversation.is_seated_or_has_left(adult_id)
      or seating.is_guardian(db, adult_id, conversation.player_ids)
  })
}

pub fn players_stay_players(before: State, after: State) -> Bool {
  after.people.all_changes(before.people, (_, old_person, new_person) => {
    (some(previous), some(next)) = (old_person, new_person) else return true
    (previous.kind is :player) == (next.kind is :player)
  })
}

// A conversation's entries name people who are no longer in it, and can't be shown without them.
pub fn only_invitations_are_withdrawn(before: State, after: State) -> Bool {
  after.people.all_changes(before.people, (_, old_person, new_person) => {
    new_person is not none or old_person?.standing == :invited
  })
}

pub fn households_exist(before: State, after: State) -> Bool {
  State { households, people, .. } = after
  people.all_new_values(before.people, it => it.household_id, id => households.has(id))
    and households.all_changes(before.households, (id, _, _) => {
      households.has(id) or people.count_by(it => it.household, id) == 0
    })
}

pub fn guardians_are_adults(before: State, after: State) -> Bool {
  people = after.people
  people.all_new_values(
    before.people,
    it => it.guardian_ids,
    ids => ids.all(id => after.is_adult(id)),
  )
    and people.all_changes(before.people, (id, _, _) => {
      people.has(id) or people.count_by(it => it.guardian, id) == 0
    })
}

pub fn members_stay(before: State, after: State) -> Bool {
  after.people.all_changes(before.people, (id, _, _) => {
    after.people.has(id) or after.conversations.count_by(it => it.person, id) == 0
  })
}
