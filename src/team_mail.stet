// Tells a team's new players and their guardians that its conversations are now theirs to read.
// Each gets one mail for the save, however many conversations or children it covers.
import json { Json }
import server/backend { Tx }
import server/jobs
import ./lists { missing_from, without_repeats }
import ./outbox { Mail }
import ./seating
import ./state { State, Team }
import ./terms

// `player_ids` are those of the new players who are its reader, or its reader's children.
data Welcome { team_id: Text, from_id: Text, to_id: Text, player_ids: List<Text> }

Welcome is Json { is_saved = true }

data Welcomes {}

Welcomes is jobs.Queue {
  name = "team_welcomes"
  Value = Welcome
}

// Queues the mails for the caller's edit of a team. A caller who is a guardian gets one too.
pub fn queue(db: State, edit tx: Tx, team_id: Str, before: Team, after: Team) {
  // With this, the proofs of the store's rules needn't look inside.
  claim tx.user_id == (old tx).user_id and tx.role == (old tx).role and tx.now == (old tx).now

  from_id = copy tx.user_id
  new_ids = missing_from(after.player_ids, before.player_ids)
  for to_id in reader_ids(db, team_id, new_ids) {
    family = db.children_of(to_id) + [to_id]
    player_ids = new_ids.filter(id => family.has(id))
    Welcomes {}.add(edit tx, from_id, Welcome { team_id, from_id, to_id, player_ids })
  }
}

fn reader_ids(db: State, team_id: Str, new_ids: List<Text>) -> List<Text> {
  spec has_conversation = any id: Text { terms.is_of_team(db, id, team_id) }
  claim every id: Text {
    result.has(id) == (has_conversation and (new_ids.has(id) or terms.is_guardian(db, id, new_ids)))
  }

  claim every i in 0..result.size {
    every j in 0..i { result[j] != result[i] }
  }

  if db.conversation_ids_of_team(team_id).is_empty() { return [] }
  without_repeats(new_ids + seating.guardian_ids(db, new_ids))
}

pub fn send_all() { outbox.send_with_link(Welcomes {}, :as_news, wording) }

// Returns none if by now none of those players is theirs and on the team.
fn wording(db: State, site_url: Href, welcome: Welcome) -> Mail? {
  Welcome { team_id, from_id, to_id, player_ids } = welcome
  team = try db.teams.get(team_id)
  own_ids = player_ids.filter(id => {
    team.player_ids.has(id) and (id == to_id or seating.is_guardian(db, to_id, [id]))
  })

  if own_ids.is_empty() { return none }
  who: Text = if own_ids.has(to_id) { "you" } else { db.names_of(own_ids).join(" and ") }
  Mail {
    to_id,
    subject: "A team's conversations for you to read",
    text: "{db.person(from_id).name}, as registrar, has put {who} on {team.name}. {closing}\n\n{site_url}\n",
  }
}

const closing = "You can read all that's been said in that team's conversations."
