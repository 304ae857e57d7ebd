// An adult is tied to a conversation while they coach, or are the guardian of, a player who is in
// it. Saving a team and the form's warning both ask here who would lose their last tie.
import ./lists { have_overlap, without_repeats }
import ./seating
import ./state { Conversation, State, Team }
import ./terms

pub fn is_tied(db: State, adult_id: Str, player_ids: [Text]) -> Bool {
  claim result == terms.is_tied(db, adult_id, player_ids)

  seating.is_guardian(db, adult_id, player_ids) or have_overlap(player_ids, db.coached_by(adult_id))
}

// The conversations that saving this team could change, which are its own and its players'.
pub fn affected_ids(db: State, team_id: Str) -> List<Text> {
  claim every id: Text {
    if db.conversations.row(id) is some(it)
        and db.teams.row(team_id) is some(saved)
        and (it.team_id == team_id
          or any player_id in it.player_ids { saved.player_ids.has(player_id) }) {
      result.has(id)
    }
  }

  claim every i in 0..result.size {
    every j in 0..i { result[j] != result[i] }
  }

  team = db.teams.get(team_id) else panic("the caller has found it")
  players_ids = team.player_ids.flat_map(id => db.conversation_ids_of(id))
  without_repeats(db.conversation_ids_of_team(team_id) + players_ids)
}

// The adults who are in conversation `id` or have left it, and whose last tie to it would end.
pub fn loser_ids(db: State, id: Str, team_id: Str, edited: Team) -> List<Text> {
  claim every it: Text {
    result.has(it) == would_lose_tie(db, it, id, team_id, edited)
  }

  conversation = db.conversations.get(id) else panic("an index only has rows that exist")
  player_ids = if conversation.team_id == team_id {
    edited.player_ids
  } else {
    conversation.player_ids
  }

  (conversation.seats.map(it => it.adult_id) + conversation.left_ids).filter(adult_id => {
    is_tied(db, adult_id, conversation.player_ids)
      and not would_be_tied(db, adult_id, player_ids, team_id, edited)
  })
}

fn would_be_tied(db: State, adult_id: Str, player_ids: [Text], team_id: Str, edited: Team) -> Bool {
  claim result == is_tied_with(db, adult_id, player_ids, team_id, edited)

  seating.is_guardian(db, adult_id, player_ids)
    or coaches_any(edited, adult_id, player_ids)
    or db.teams
      .all_with_key(it => it.person, adult_id)
      .to_list()
      .any(((id, team)) => { id != team_id and coaches_any(team, adult_id, player_ids) })
}

fn coaches_any(team: Team, adult_id: Str, player_ids: [Text]) -> Bool {
  team.coach_ids.has(adult_id) and have_overlap(player_ids, team.player_ids)
}

pub spec fn would_lose_tie(db: State, adult_id: Str, id: Str, team_id: Str, edited: Team) -> Bool {
  conversation = db.conversations.row(id) else return false
  terms.is_seated_or_has_left(conversation, adult_id)
    and terms.is_tied(db, adult_id, conversation.player_ids)
    and not is_tied_with(db, adult_id, players_with(conversation, team_id, edited), team_id, edited)
}

// Its players, once `edited` has taken that team's place.
pub spec fn players_with(conversation: Conversation, team_id: Str, edited: Team) -> [Text] {
  if conversation.team_id == team_id { edited.player_ids } else { conversation.player_ids }
}

// Whether they'd be tied to these players, once `edited` has taken that team's place.
pub spec fn is_tied_with(
  db: State,
  adult_id: Str,
  player_ids: [Text],
  team_id: Str,
  edited: Team,
) -> Bool {
  terms.is_guardian(db, adult_id, player_ids)
    or any player_id in player_ids { coaches_with(db, adult_id, player_id, team_id, edited) }
}

spec fn coaches_with(db: State, adult_id: Str, player_id: Str, team_id: Str, edited: Team) -> Bool {
  (edited.coach_ids.has(adult_id) and edited.player_ids.has(player_id)) or any other_id: Text {
    other_id != team_id
      and db.teams.row(other_id) is some(other)
      and other.coach_ids.has(adult_id)
      and other.player_ids.has(player_id)
  }
}

// The ties that were worked out beforehand are those that there are once the team has been saved.
pub proof fn forecast_is_right(before: State, after: State, team_id: Text, edited: Team) {
  require identical(after.people, before.people)
  require after.teams.differs_only_at(before.teams, team_id) and after.teams.row(team_id) == edited
  claim every id: Text {
    every adult_id: Text {
      if before.conversations.row(id) is some(previous)
          and after.conversations.row(id) is some(next)
          and next.player_ids == players_with(previous, team_id, edited) {
        would_lose_tie(before, adult_id, id, team_id, edited)
          == terms.loses_tie(before, after, adult_id, id)
      }
    }
  }

  prove every adult_id: Text {
    every player_id: Text {
      terms.coaches(after, adult_id, player_id)
        == coaches_with(before, adult_id, player_id, team_id, edited)
    }
  }
}
