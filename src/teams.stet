// Teams, which registrars keep.
import calls { Edit }
import unicode
import extra/text_order
import server/backend { Staff, Tx }
import ../share/roster { Name }
import ./access
import ./blanks
import ./lists { without_repeats }
import ./state { State, Team }
import ./team_changes
import ./team_mail
import ./terms
import ./ties

// What a registrar enters.
pub data Lineup { name: Name, coach_ids: List<Text> = [], player_ids: List<Text> = [] }

fn Lineup.new(team: Team) -> Lineup {
  Team { name, coach_ids, player_ids } = team
  Lineup { name, coach_ids, player_ids }
}

pub data ListedTeam { key id: Text, lineup: Lineup }

export query list(_: Staff, db: State) -> List<ListedTeam> {
  var all = db.teams.all().map(row => ListedTeam { id: row.key(), lineup: Lineup(row.value()) })
  text_order.sort_by(edit all, it => it.lineup.name)
  all
}

// Returns the new team's id.
export mutation add(_: Staff, edit db: State, edit tx: Tx, lineup: Lineup) -> Text {
  id = tx.new_id()
  team = checked_team(db, id, lineup)
  check_not_new_coach(tx.user_id, [], team.coach_ids)
  db.teams.insert(id, team)
  id
}

// The names of the adults whom saving the team with these people would take out of a conversation.
export query would_take_out(
  _: Staff,
  db: State,
  id: Text,
  coach_ids: List<Text>,
  player_ids: List<Text>,
) -> List<Text> {
  saved = db.teams.get(id) else return []

  // `update` says what's wrong with any others.
  edited = Team {
    ..saved,
    coach_ids: without_repeats(coach_ids).filter(it => access.is_coach(db, it)),
    player_ids: without_repeats(player_ids).filter(it => db.is_player(it)),
  }

  loser_ids = ties.affected_ids(db, id).flat_map(it => ties.loser_ids(db, it, id, edited))
  db.names_of(without_repeats(loser_ids))
}

export mutation update(
  _: Staff,
  edit db: State,
  edit tx: Tx,
  id: Text,
  change: Edit<Lineup>,
) -> Lineup {
  saved = db.teams.get(id) else fail calls.not_found("That team has been removed.")
  edited = checked_team(db, id, change.over(Lineup(saved)))
  check_not_new_coach(tx.user_id, saved.coach_ids, edited.coach_ids)
  team_changes.save(edit db, tx, id, edited)
  team_mail.queue(db, edit tx, id, saved, edited)
  Lineup(edited)
}

export mutation remove(_: Staff, edit db: State, id: Text) {
  team = db.teams.get(id) else return
  if not team.coach_ids.is_empty() or not team.player_ids.is_empty() {
    fail calls.invalid("Someone is on that team. Take them off it first.")
  }

  if not db.conversation_ids_of_team(id).is_empty() {
    fail calls.invalid("That team has a conversation, so it can't be removed.")
  }

  db.teams.remove(id)
}

fn checked_team(db: State, id: Str, lineup: Lineup) -> Team {
  claim if succeeds {
    every it in result.player_ids { terms.is_player(db, it) }
  }

  Lineup { name, coach_ids, player_ids } = lineup
  blanks.check_name(name, saved: db.teams.get(id)?.name)
  if db.teams.find(it => it.name, unicode.name_key(name)) is some((other_id, _))
      and other_id != id {
    fail calls.invalid("A team already has that name.", field: "name")
  }

  if not coach_ids.all(it => access.is_coach(db, it)) {
    fail calls.invalid("A team's coach has to be a coach on the roster.")
  }

  if not player_ids.all(it => db.is_player(it)) {
    fail calls.invalid("A team's player has to be a player on the roster.")
  }

  Team { name, coach_ids: without_repeats(coach_ids), player_ids: without_repeats(player_ids) }
}

fn check_not_new_coach(user_id: Str, old_ids: [Text], new_ids: [Text]) {
  if new_ids.has(user_id) and not old_ids.has(user_id) {
    fail calls.forbidden("Another registrar has to put you on a team.")
  }
}
