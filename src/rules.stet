// The rules that run after every change, whichever mutation or job made it. If one is broken,
// nothing is saved. Each `proved require` has `stet prove` show that no change can break that rule.
part of state

pub State is saved_state.Stored {
  keeps_members = true
  keeps_jobs = true
  staff_role = Role.registrar.rank()

  fn rules(before: State, after: State, edit tx: saved_state.Tx) {
    // A new table won't compile until it's listed here, so that it isn't left without a rule.
    State {
      league: _,
      households: _,
      people: _,
      teams: _,
      conversations: _,
      entries: _,
      seen_counts: _,
    } = after

    supervised = tx.keeps_rule(
      "only a member writes, and only with a second adult there",
      conversation_rules.messages_are_supervised(before, after, tx),
    )
    proved require supervised

    readable = tx.keeps_rule(
      "a message belongs to the conversation that it's in",
      conversation_rules.messages_can_be_read(before, after),
    )
    proved require readable

    witnessed = tx.keeps_rule(
      "a message names the second adults who were there, and nobody else",
      conversation_rules.witnesses_are_real(before, after, tx),
    )
    proved require witnessed

    mailed = tx.keeps_rule(
      "only a coach's message is sent by email too",
      conversation_rules.only_coaches_mail(before, after, tx),
    )
    proved require mailed

    written = tx.keeps_rule(
      "a new subject or message has something in it",
      conversation_rules.writing_has_content(before, after, tx),
    )
    proved require written

    named = tx.keeps_rule(
      "a new name has something in it",
      roster_rules.names_have_content(before, after),
    )
    proved require named

    started = tx.keeps_rule(
      "a coach starts a conversation, and is in it with a second adult",
      conversation_rules.starts_are_open(before, after, tx),
    )
    proved require started

    in_reach = tx.keeps_rule(
      "while there are teams, a coach only starts a conversation with their own players or team",
      team_rules.starts_are_in_reach(before, after, tx.user_id),
    )
    proved require in_reach

    kept = tx.keeps_rule(
      "a conversation keeps its subject, and its team or its hand-picked players",
      conversation_rules.subject_and_audience_are_kept(before, after),
    )
    proved require kept

    seated = tx.keeps_rule(
      "an adult only comes in if they're entitled to, or a member adds them",
      conversation_rules.arrivals_are_allowed(before, after, tx),
    )
    proved require seated

    unseated = tx.keeps_rule(
      "only a registrar takes an adult out, and leaving is remembered",
      conversation_rules.departures_are_allowed(before, after, tx),
    )
    proved require unseated

    kept_out = tx.keeps_rule(
      "an adult who is taken out is barred, and stays out",
      conversation_rules.bars_hold(before, after),
    )
    proved require kept_out

    lifted = tx.keeps_rule(
      "only a registrar lifts a bar, and never their own",
      conversation_rules.bars_are_lifted_by_registrars(before, after, tx),
    )
    proved require lifted

    recorded = tx.keeps_rule(
      "an entry has its real author and time, and is never changed",
      conversation_rules.entries_are_truthful(before, after, tx),
    )
    proved require recorded

    dated = tx.keeps_rule(
      "a seat dates from the entry that brought its adult in",
      history_rules.arrivals_are_recorded(before, after),
    )
    proved require dated

    noticed = tx.keeps_rule(
      "an adult doesn't go without an entry that says so",
      history_rules.departures_are_recorded(before, after),
    )
    proved require noticed

    bars_noticed = tx.keeps_rule(
      "a bar doesn't begin or end without an entry that says so",
      history_rules.bars_are_recorded(before, after),
    )
    proved require bars_noticed

    announced = tx.keeps_rule(
      "a player doesn't enter without an entry that says so",
      history_rules.new_players_are_recorded(before, after),
    )
    proved require announced

    cut_off = tx.keeps_rule(
      "a player who goes is cut off at the notice of their going, until they're put back",
      history_rules.cutoffs_are_exact(before, after),
    )
    proved require cut_off

    happened = tx.keeps_rule(
      "a notice says what really happened",
      history_rules.notices_are_true(before, after),
    )
    proved require happened

    handed_over = tx.keeps_rule(
      "when an adult goes, it's remembered who wasn't watching",
      conversation_rules.handovers_are_remembered(before, after, tx),
    )
    proved require handed_over

    marked = tx.keeps_rule(
      "nobody marks a message as read for someone else",
      after.seen_counts.all_changes(before.seen_counts, (key, _, _) => key.0 == tx.user_id),
    )
    proved require marked

    registered = tx.keeps_rule(
      "only a registrar keeps the roster",
      roles.is_registrar(tx.role) or roster_rules.is_left_alone(before, after, tx.user_id),
    )
    proved require registered

    impartial = tx.keeps_rule(
      "nobody vouches for themselves",
      roster_rules.is_impartial(before, after, tx.user_id),
    )
    proved require impartial

    appointed = tx.keeps_rule(
      "nobody puts themselves on a team",
      team_rules.is_impartial(before, after, tx.user_id),
    )
    proved require appointed

    followed = tx.keeps_rule(
      "a removed guardian loses each of that child's conversations that has no other child of theirs",
      roster_rules.removed_guardians_are_out(before, after),
    )
    proved require followed

    same_age = tx.keeps_rule(
      "a player stays a player, and an adult an adult",
      roster_rules.players_stay_players(before, after),
    )
    proved require same_age

    remembered = tx.keeps_rule(
      "only someone who is still invited is taken off the roster",
      roster_rules.only_invitations_are_withdrawn(before, after),
    )
    proved require remembered
  }

  // These are tested after every change, and on the saved rows when a new release starts.
  fn invariants(before: State, after: State, edit checks: saved_state.Checks) {
    checks.guard_rule("everyone has a household", roster_rules.households_exist(before, after))
    checks.guard_rule(
      "a guardian is an adult on the roster",
      roster_rules.guardians_are_adults(before, after),
    )
    checks.guard_rule(
      "a team's coaches are coaches on the roster, and its players are players",
      team_rules.members_are_on_roster(before, after),
    )
    members_stay = checks.keeps_rule(
      "nobody in a conversation is taken off the roster",
      roster_rules.members_stay(before, after),
    )
    proved require members_stay

    checks.guard_rule(
      "a conversation's adults are adults",
      conversation_rules.adults_are_adults(before, after),
    )

    only_players = checks.keeps_rule(
      "a conversation's players are players, and a hand-picked one has at least one",
      conversation_rules.players_are_players(before, after),
    )
    proved require only_players

    follows_team = checks.keeps_rule(
      "a team conversation's players are exactly the team's",
      team_rules.players_are_the_teams(before, after),
    )
    proved require follows_team

    numbered = checks.keeps_rule(
      "entries are numbered in order, with no gaps",
      history_rules.entries_are_in_order(before, after),
    )
    proved require numbered
  }
}
