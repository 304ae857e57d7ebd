// An adult is tied to a conversation while they coach, or are the guardian of, a player who is in
// it. Saving a team and the form's warning both ask here who would lose their last tie.
import ./lists { have_overlap, without_repeats }
import ./seating
import ./state { State, Team }
import ./terms

pub fn is_tied(db: State, adult_id: Str, player_ids: [Text]) -> Bool {
  claim result == terms.is_tied(db, adult_id, player_ids)

  seating.is_guardian(db, adult_id, player_ids) or have_overlap(player_ids, db.coached_by(adult_id))
}

// The conversations that saving this team could change, which are its own and its players'.
pub fn affected_ids(db: State, team_id: Str) -> List<Text> {
  team = db.teams.get(team_id) else panic("the caller has found it")
  players_ids = team.player_ids.flat_map(id => db.conversation_ids_of(id))
  without_repeats(db.conversation_ids_of_team(team_id) + players_ids)
}

// The adults who are in conversation `id` or have left it, and whose last tie to it would end.
pub fn loser_ids(db: State, id: Str, team_id: Str, edited: Team) -> List<Text> {
  conversation = db.conversations.get(id) else panic("an index only has rows that exist")
  player_ids = if conversation.team_id == team_id {
    edited.player_ids
  } else {
    conversation.player_ids
  }

  (conversation.seats.map(it => it.adult_id) + conversation.left_ids).filter(adult_id => {
    is_tied(db, adult_id, conversation.player_ids)
      and not would_be_tied(db, adult_id, player_ids, team_id, edited)
  })
}

fn would_be_tied(db: State, adult_id: Str, player_ids: [Text], team_id: Str, edited: Team) -> Bool {
  seating.is_guardian(db, adult_id, player_ids)
    or coaches_any(edited, adult_id, player_ids)
    or db.teams
      .all_with_key(it => it.person, adult_id)
      .to_list()
      .any(((id, team)) => { id != team_id and coaches_any(team, adult_id, player_ids) })
}

fn coaches_any(team: Team, adult_id: Str, player_ids: [Text]) -> Bool {
  team.coach_ids.has(adult_id) and have_overlap(player_ids, team.player_ids)
}
