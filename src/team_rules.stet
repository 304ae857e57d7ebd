// How a change may alter the teams, and what has to follow. rules.stet says each of these in words.
import ./access
import ./state { State }

pub fn is_impartial(before: State, after: State, user_id: Str) -> Bool {
  after.teams.all_changes(before.teams, (_, old_team, new_team) => {
    next = new_team else return true
    not next.coach_ids.has(user_id)
      or (old_team is some(previous) and previous.coach_ids.has(user_id))
  })
}

pub fn members_are_on_roster(before: State, after: State) -> Bool {
  State { teams, people, .. } = after
  teams.all_new_values(
    before.teams,
    it => it.coach_ids,
    ids => ids.all(id => access.is_coach(after, id)),
  )
    and teams.all_new_values(
      before.teams,
      it => it.player_ids,
      ids => ids.all(id => after.is_player(id)),
    )
    and people.all_changes(before.people, (id, old_person, new_person) => {
      old_person is none or new_person?.kind == old_person?.kind or not after.is_on_a_team(id)
    })
}

pub fn starts_are_in_reach(before: State, after: State, user_id: Str) -> Bool {
  after.conversations.all_changes(before.conversations, (_, old_one, new_one) => {
    (none, some(started)) = (old_one, new_one) else return true
    access.may_reach(before, user_id, started.player_ids)
      and is_hand_picked_or_own_team(before, started.team_id, user_id)
  })
}

// A team also has to have a player.
fn is_hand_picked_or_own_team(db: State, chosen_id: Text?, user_id: Str) -> Bool {
  team_id = chosen_id else return true
  db.teams.get(team_id) is some(team)
    and team.coach_ids.has(user_id)
    and not team.player_ids.is_empty()
}

// This has two halves, since a change to either the conversation or the team could break it.
pub fn players_are_the_teams(before: State, after: State) -> Bool {
  State { conversations, teams, .. } = after
  conversations.all_new_values(
    before.conversations,
    it => (it.team_id, it.player_ids),
    ((chosen_id, player_ids)) => {
      team_id = chosen_id else return true
      teams.get(team_id)?.player_ids == player_ids
    },
  )
    and teams.all_changes(before.teams, (team_id, old_team, new_team) => {
      old_team is none
        or new_team?.player_ids == old_team?.player_ids
        or after.conversation_ids_of_team(team_id)
          .all(id => conversations.get(id)?.player_ids == new_team?.player_ids)
    })
}
