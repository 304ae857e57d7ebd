// How a change may alter the teams, and what has to follow. rules.stet says each of these in words.
import ./access
import ./state { State }

pub fn is_impartial(before: State, after: State, user_id: Str) -> Bool {
  after.teams.all_changes(before.teams, (_, old_team, new_team) => {
    next = new_team else return true
    not next.coach_ids.has(user_id)
      or (old_team is some(previous) and previous.coach_ids.has(user_id))
  })
}

pub fn members_are_on_roster(before: State, after: State) -> Bool {
  State { teams, people, .. } = after
  teams.all_new_values(
    before.teams,
    it => it.coach_ids,
    ids => ids.all(id => access.is_coach(after, id)),
  )
    and teams.all_new_values(
      before.teams,
      it => it.player_ids,
      ids => ids.all(id => after.is_player(id)),
    )
    and people.all_changes(before.people, (id, old_person, new_person) => {
      old_person is none or new_person?.kind == old_person?.kind or not after.is_on_a_team(id)
    })
}

pub fn starts_are_in_reach(before: State, after: State, user_id: Str) -> Bool {
  after.conversations.all_changes(before.conversations, (_, old_one, new_one) => {
    (none, some(started)) = (old_one, new_one) else return true
    access.may_reach(before, user_id, started.player_ids)
  })
}
