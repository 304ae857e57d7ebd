// Saving a team, with all that follows from it in the conversations.
import server/backend { Tx }
import ../share/roster { Name }
import ./lists { missing_from }
import ./removals
import ./state { Cutoff, Deed, State, Team }
import ./ties

pub fn save(edit db: State, tx: Tx, team_id: Text, edited: Team) {
  for id in ties.affected_ids(db, team_id) { follow(edit db, tx, id, team_id, edited) }
  db.teams.put(team_id, edited)
}

// Brings one conversation into line with a team that's about to be saved.
fn follow(edit db: State, tx: Tx, id: Text, team_id: Text, edited: Team) {
  loser_ids = ties.loser_ids(db, id, team_id, edited)
  conversation = db.conversations.get(id) else panic("an index only has rows that exist")
  if conversation.team_id == team_id and conversation.player_ids != edited.player_ids {
    team_name = db.teams.get(team_id)?.name else panic("the caller has found it")
    set_players(edit db, tx, id, edited.player_ids, team_name)
  }

  if not loser_ids.is_empty() { removals.take_out(edit db, tx, id, loser_ids) }
}

// Those who go have their notices first, so that they aren't told who replaces them.
fn set_players(edit db: State, tx: Tx, id: Text, player_ids: List<Text>, team_name: Name) {
  var conversation = db.conversations.get(id) else panic("an index only has rows that exist")
  going_ids = missing_from(conversation.player_ids, player_ids)
  coming_ids = missing_from(player_ids, conversation.player_ids)
  cutoffs = List.filled_by(going_ids.size, i => {
    Cutoff { player_id: going_ids[i], end: conversation.entry_count + i + 1, team_name }
  })

  conversation.player_ids = player_ids
  conversation.cutoffs =
    conversation.cutoffs.filter(it => not player_ids.has(it.player_id)) + cutoffs
  deeds = going_ids.map(it => Deed.took_off(it)) + coming_ids.map(it => Deed.put_on(it))
  db.record_all(tx, id, conversation, deeds)
}
