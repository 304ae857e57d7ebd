// Saving a team, with all that follows from it in the conversations.
import server/backend { Tx }
import ../share/roster { Name }
import ./lists { missing_from }
import ./state { Cutoff, Deed, State, Team }

pub fn save(edit db: State, tx: Tx, team_id: Text, edited: Team) {
  saved = db.teams.get(team_id) else panic("the caller has found it")
  if edited.player_ids != saved.player_ids {
    for id in db.conversation_ids_of_team(team_id) {
      set_players(edit db, tx, id, edited.player_ids, saved.name)
    }
  }

  db.teams.put(team_id, edited)
}

// Those who go have their notices first, so that they aren't told who replaces them.
fn set_players(edit db: State, tx: Tx, id: Text, player_ids: List<Text>, team_name: Name) {
  var conversation = db.conversations.get(id) else panic("an index only has rows that exist")
  going_ids = missing_from(conversation.player_ids, player_ids)
  coming_ids = missing_from(player_ids, conversation.player_ids)
  cutoffs = List.filled_by(going_ids.size, i => {
    Cutoff { player_id: going_ids[i], end: conversation.entry_count + i + 1, team_name }
  })

  conversation.player_ids = player_ids
  conversation.cutoffs =
    conversation.cutoffs.filter(it => not player_ids.has(it.player_id)) + cutoffs
  deeds = going_ids.map(it => Deed.took_off(it)) + coming_ids.map(it => Deed.put_on(it))
  db.record_all(tx, id, conversation, deeds)
}
