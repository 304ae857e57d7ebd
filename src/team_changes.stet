// Saving a team, with all that follows from it in the conversations.
import server/backend { Tx }
import ../share/roster { Name }
import ./lists { missing_from }
import ./removals { is_untouched, was_taken_out }
import ./state { Conversation, Cutoff, Deed, State, Team }
import ./terms
import ./ties

pub fn save(edit db: State, tx: Tx, team_id: Text, edited: Team) {
  proved require db.teams.row(team_id) is not none
  claim identical(db, State {
    ..old db,
    teams: db.teams,
    conversations: db.conversations,
    entries: db.entries,
  })

  claim db.teams.differs_only_at((old db).teams, team_id) and db.teams.row(team_id) == edited
  claim every id: Text {
    is_untouched(old db, db, id) or is_revised(old db, db, tx, id)
  }

  claim every id: Text { has_due_players(old db, db, id, team_id, edited) }

  // It takes out just the adults whose last tie it ends.
  claim every id: Text {
    every it: Text {
      was_taken_out(old db, db, id, it) == terms.loses_tie(old db, db, it, id)
    }
  }

  follow_all(edit db, tx, team_id, edited)
  db.teams.put(team_id, edited)
  proof ties.forecast_is_right(old db, db, team_id, edited)
}

fn follow_all(edit db: State, tx: Tx, team_id: Text, edited: Team) {
  proved require db.teams.row(team_id) is not none
  claim identical(db, State { ..old db, conversations: db.conversations, entries: db.entries })
  claim every id: Text {
    is_untouched(old db, db, id) or is_revised(old db, db, tx, id)
  }

  claim every id: Text { has_followed(old db, db, id, team_id, edited) }

  ids = ties.affected_ids(db, team_id)
  for done, id in ids {
    invariant identical(db, State {
      ..old db,
      conversations: db.conversations,
      entries: db.entries,
    })

    invariant every it: Text {
      is_untouched(old db, db, it) or (ids[..done].has(it) and is_revised(old db, db, tx, it))
    }

    invariant every earlier in ids[..done] { has_followed(old db, db, earlier, team_id, edited) }

    spec so_far = db
    prove is_untouched(old db, db, id)
    follow(edit db, tx, id, team_id, edited)
    proof others_make_no_difference(old db, so_far, db, tx, id, team_id, edited)
    prove every it: Text {
      if it != id and is_revised(old db, so_far, tx, it) { is_revised(old db, db, tx, it) }
    }
  }
}

// What has been done in other conversations makes no difference to this one.
proof fn others_make_no_difference(
  start: State,
  before: State,
  after: State,
  tx: Tx,
  id: Text,
  team_id: Text,
  edited: Team,
) {
  require identical(before, State {
    ..start,
    conversations: before.conversations,
    entries: before.entries,
  })

  require is_untouched(start, before, id)
  claim if is_revised(before, after, tx, id) { is_revised(start, after, tx, id) }
  claim if has_followed(before, after, id, team_id, edited) {
    has_followed(start, after, id, team_id, edited)
  }
}

// Brings one conversation into line with a team that's about to be saved.
fn follow(edit db: State, tx: Tx, id: Text, team_id: Text, edited: Team) {
  claim identical(db, State { ..old db, conversations: db.conversations, entries: db.entries })
  claim every other: Text { other == id or is_untouched(old db, db, other) }
  claim is_untouched(old db, db, id) or is_revised(old db, db, tx, id)
  claim has_followed(old db, db, id, team_id, edited)

  loser_ids = ties.loser_ids(db, id, team_id, edited)
  conversation = db.conversations.get(id) else panic("an index only has rows that exist")
  if conversation.team_id == team_id and conversation.player_ids != edited.player_ids {
    team_name = db.teams.get(team_id)?.name else panic("the caller has found it")
    set_players(edit db, tx, id, edited.player_ids, team_name)
  }

  if loser_ids.is_empty() { return }

  spec so_far = db
  removals.take_out(edit db, tx, id, loser_ids)
  proof taking_out_revises(old db, so_far, db, tx, id)
}

proof fn taking_out_revises(start: State, before: State, after: State, tx: Tx, id: Text) {
  require identical(before, State {
    ..start,
    conversations: before.conversations,
    entries: before.entries,
  })

  require is_untouched(start, before, id)
    or (is_revised(start, before, tx, id) and has_same_adults(start, before, id))
  require removals.is_taking_out(before, after, tx, id)
  claim is_revised(start, after, tx, id)
}

// Those who go have their notices first, so that they aren't told who replaces them.
fn set_players(edit db: State, tx: Tx, id: Text, player_ids: List<Text>, team_name: Name) {
  claim identical(db, State { ..old db, conversations: db.conversations, entries: db.entries })
  claim every other: Text { other == id or is_untouched(old db, db, other) }
  claim is_revised(old db, db, tx, id) and has_same_adults(old db, db, id)
  claim db.conversations.row(id)?.player_ids == player_ids

  var conversation = db.conversations.get(id) else panic("an index only has rows that exist")
  going_ids = missing_from(conversation.player_ids, player_ids)
  coming_ids = missing_from(player_ids, conversation.player_ids)
  cutoffs = List.filled_by(going_ids.size, i => {
    Cutoff { player_id: going_ids[i], end: conversation.entry_count + i + 1, team_name }
  })

  conversation.player_ids = player_ids
  conversation.cutoffs =
    conversation.cutoffs.filter(it => not player_ids.has(it.player_id)) + cutoffs
  deeds = going_ids.map(it => Deed.took_off(it)) + coming_ids.map(it => Deed.put_on(it))
  db.record_all(tx, id, conversation, deeds)
}

spec fn has_same_adults(before: State, after: State, id: Text) -> Bool {
  before.conversations.row(id) is some(previous)
    and after.conversations.row(id) is some(next)
    and identical(next.seats, previous.seats)
    and next.left_ids == previous.left_ids
    and next.barred_ids == previous.barred_ids
}

// Whether it has the team's players if it's the team's, and otherwise those that it had.
spec fn has_due_players(
  before: State,
  after: State,
  id: Text,
  team_id: Text,
  edited: Team,
) -> Bool {
  previous = before.conversations.row(id) else return true
  after.conversations.row(id) is some(next)
    and next.player_ids == ties.players_with(previous, team_id, edited)
}

spec fn has_followed(before: State, after: State, id: Text, team_id: Text, edited: Team) -> Bool {
  has_due_players(before, after, id, team_id, edited) and every it: Text {
    was_taken_out(before, after, id, it) == ties.would_lose_tie(before, it, id, team_id, edited)
  }
}

// Whether all that has happened to this conversation is that players came or went and adults were
// taken out, each with a notice.
spec fn is_revised(before: State, after: State, tx: Tx, id: Text) -> Bool {
  previous = before.conversations.row(id) else return false
  next = after.conversations.row(id) else return false
  next.subject == previous.subject
    and next.team_id == previous.team_id
    and next.entry_count >= previous.entry_count
    and removals.are_kept_or_barred(before, after, tx, id)
    and ((next.player_ids == previous.player_ids and next.cutoffs == previous.cutoffs)
      or terms.are_cut_off(after, id, previous, next))
    and (every it in next.player_ids {
      previous.player_ids.has(it) or terms.has_putting_on(before, after, id, it)
    })
    and every number: Int {
      if previous.entry_count <= number < next.entry_count {
        before.entries.row((id, number)) is none
          and after.entries.row((id, number)) is some(entry)
          and entry.author_id == tx.user_id
          and entry.at == tx.now
          and is_true_notice(entry.deed, previous, next)
      } else {
        identical(after.entries.row((id, number)), before.entries.row((id, number)))
      }
    }
}

spec fn is_true_notice(deed: Deed, previous: Conversation, next: Conversation) -> Bool {
  match deed {
    :took_off(id) => previous.player_ids.has(id) and not next.player_ids.has(id)
    :put_on(id) => next.player_ids.has(id) and not previous.player_ids.has(id)
    :took_out(id) =>
      terms.is_seated_or_has_left(previous, id) and not terms.is_seated_or_has_left(next, id)
    else => false
  }
}
