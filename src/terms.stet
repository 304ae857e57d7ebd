// The words of NOTES.md, as questions about the saved rows. Claims are written in these. They're
// never built and call none of the code that they judge, so one slip can't change both.
import time { Date }
import ./state { Conversation, Cutoff, Seat, State }

// ## People

pub spec fn name_of(db: State, id: Str) -> Text { db.people.row(id)?.name else "" }

pub spec fn is_player(db: State, id: Str) -> Bool {
  db.people.row(id) is some(person) and person.kind == :player
}

pub spec fn is_adult(db: State, id: Str) -> Bool {
  db.people.row(id) is some(person) and person.kind != :player
}

pub spec fn is_coach(db: State, id: Str) -> Bool {
  db.people.row(id) is some(person) and person.kind == :coach
}

pub spec fn can_sign_in(db: State, id: Str) -> Bool {
  db.people.row(id) is some(person) and person.standing == :active
}

pub spec fn is_active_coach(db: State, id: Str) -> Bool { is_coach(db, id) and can_sign_in(db, id) }

pub spec fn is_checked(db: State, id: Str, today: Date) -> Bool {
  db.people.row(id) is some(person)
    and person.check_expires is some(last_day)
    and today.day_number() <= last_day.day_number()
}

pub spec fn live_apart(db: State, id: Str, other_id: Str) -> Bool {
  db.people.row(id) is some(one)
    and db.people.row(other_id) is some(other)
    and one.household_id != other.household_id
}

pub spec fn is_second_adult(db: State, id: Str, coach_id: Str, today: Date) -> Bool {
  can_sign_in(db, id) and live_apart(db, id, coach_id) and is_checked(db, id, today)
}

pub spec fn is_guardian(db: State, id: Str, player_ids: [Text]) -> Bool {
  any child_id in player_ids {
    db.people.row(child_id) is some(child) and child.guardian_ids.has(id)
  }
}

pub spec fn is_welcome(db: State, id: Str, player_ids: [Text], today: Date) -> Bool {
  is_adult(db, id)
    and can_sign_in(db, id)
    and (is_checked(db, id, today) or is_guardian(db, id, player_ids))
}

// ## Teams

pub spec fn has_teams(db: State) -> Bool {
  any team_id: Text { db.teams.row(team_id) is not none }
}

pub spec fn coaches(db: State, id: Str, player_id: Str) -> Bool {
  any team_id: Text {
    db.teams.row(team_id) is some(team)
      and team.coach_ids.has(id)
      and team.player_ids.has(player_id)
  }
}

// Whether they're tied to a conversation that has these players in it.
pub spec fn is_tied(db: State, id: Str, player_ids: [Text]) -> Bool {
  is_guardian(db, id, player_ids) or any player_id in player_ids { coaches(db, id, player_id) }
}

// Whether this adult is in conversation `id` or has left it, and a change ends their last tie to
// it.
pub spec fn loses_tie(before: State, after: State, adult_id: Str, id: Str) -> Bool {
  before.conversations.row(id) is some(previous)
    and after.conversations.row(id) is some(next)
    and is_seated_or_has_left(previous, adult_id)
    and is_tied(before, adult_id, previous.player_ids)
    and not is_tied(after, adult_id, next.player_ids)
}

pub spec fn is_of_team(db: State, id: Str, team_id: Str) -> Bool {
  db.conversations.row(id) is some(conversation) and conversation.team_id == team_id
}

// Whether this coach may be shown this player, and start a conversation with them.
pub spec fn may_reach(db: State, id: Str, player_id: Str) -> Bool {
  not has_teams(db) or coaches(db, id, player_id)
}

// ## Conversations

pub spec fn has_seat(seats: [Seat], id: Str) -> Bool {
  any seat in seats { seat.adult_id == id }
}

pub spec fn is_seated(conversation: Conversation, id: Str) -> Bool {
  has_seat(conversation.seats, id)
}

pub spec fn is_seated_or_has_left(conversation: Conversation, id: Str) -> Bool {
  is_seated(conversation, id) or conversation.left_ids.has(id)
}

pub spec fn is_member(conversation: Conversation, id: Str) -> Bool {
  conversation.player_ids.has(id) or is_seated(conversation, id)
}

pub spec fn has_had_player(conversation: Conversation, id: Str) -> Bool {
  conversation.player_ids.has(id) or any cutoff in conversation.cutoffs { cutoff.player_id == id }
}

pub spec fn is_named_in(conversation: Conversation, id: Str) -> Bool {
  has_had_player(conversation, id) or is_seated_or_has_left(conversation, id)
}

// Whether they may read all of it.
pub spec fn may_read(db: State, id: Str, conversation: Conversation) -> Bool {
  is_member(conversation, id) or is_guardian(db, id, conversation.player_ids)
}

// Whether they could sign in and read all of it, though they aren't in it.
pub spec fn reads_as_guardian(db: State, id: Str, conversation: Conversation) -> Bool {
  can_sign_in(db, id)
    and is_guardian(db, id, conversation.player_ids)
    and not is_seated(conversation, id)
}

// Whether it's theirs or their child's.
pub spec fn is_own_cutoff(db: State, id: Str, cutoff: Cutoff) -> Bool {
  cutoff.player_id == id
    or (db.people.row(cutoff.player_id) is some(child) and child.guardian_ids.has(id))
}

pub spec fn has_cutoff(db: State, id: Str, conversation: Conversation) -> Bool {
  any cutoff in conversation.cutoffs { is_own_cutoff(db, id, cutoff) }
}

// Whether they may read just the entries before `end`. That's all of them, or else those up to the
// last going of theirs or a child of theirs.
pub spec fn reads_up_to(db: State, id: Str, conversation: Conversation, end: Int) -> Bool {
  if may_read(db, id, conversation) { return end == conversation.entry_count }
  (any cutoff in conversation.cutoffs { is_own_cutoff(db, id, cutoff) and cutoff.end == end })
    and every cutoff in conversation.cutoffs {
      if is_own_cutoff(db, id, cutoff) { cutoff.end <= end }
    }
}

pub spec fn may_read_entry(db: State, id: Str, conversation: Conversation, number: Int) -> Bool {
  if may_read(db, id, conversation) { return number < conversation.entry_count }
  any cutoff in conversation.cutoffs { is_own_cutoff(db, id, cutoff) and number < cutoff.end }
}

// Whether they may see who is in it now, and how it stands.
pub spec fn may_follow(db: State, id: Str, conversation: Conversation) -> Bool {
  may_read(db, id, conversation) or conversation.left_ids.has(id)
}

// Whether they may see its subject.
pub spec fn may_know_of(db: State, id: Str, conversation: Conversation) -> Bool {
  may_follow(db, id, conversation) or has_cutoff(db, id, conversation)
}

// Whether this adult is in conversation `id` or has left it, and this player is in it or has gone
// from it, and they're the guardian of no other player who is in it now.
pub spec fn has_only_child_in(db: State, adult_id: Str, player_id: Str, id: Str) -> Bool {
  db.conversations.row(id) is some(conversation)
    and is_seated_or_has_left(conversation, adult_id)
    and has_had_player(conversation, player_id)
    and every other_id in conversation.player_ids {
      other_id == player_id
        or not (db.people.row(other_id) is some(other) and other.guardian_ids.has(adult_id))
    }
}

pub spec fn is_open(db: State, seats: [Seat], today: Date) -> Bool {
  (any coach in seats { is_active_coach(db, coach.adult_id) }) and every coach in seats {
    if is_active_coach(db, coach.adult_id) {
      any second in seats { is_second_adult(db, second.adult_id, coach.adult_id, today) }
    }
  }
}

// Whether they have one of these seats, and are the second adult for a coach who has another.
pub spec fn is_second_among(db: State, id: Str, seats: [Seat], today: Date) -> Bool {
  (any seat in seats { seat.adult_id == id }) and any coach in seats {
    is_active_coach(db, coach.adult_id) and is_second_adult(db, id, coach.adult_id, today)
  }
}

// If any adult has gone from `previous`, each of `seats` keeps watch or is marked as falling short.
// Whoever has gone may have been a second adult when someone began to type, even if they aren't
// now.
pub spec fn is_handed_over(db: State, previous: Conversation, seats: [Seat], today: Date) -> Bool {
  every gone in previous.seats {
    if every seat in seats { seat.adult_id != gone.adult_id } {
      every seat in seats {
        keeps_watch(db, seat.adult_id, gone.adult_id, previous.seats, seats, today)
          or seat.fell_short_at >= previous.entry_count
      }
    }
  }
}

// Whether they're watching once `gone_id` has gone, or were until then and didn't rely on them.
pub spec fn keeps_watch(
  db: State,
  id: Str,
  gone_id: Str,
  before: [Seat],
  after: [Seat],
  today: Date,
) -> Bool {
  is_watching(db, id, after, today)
    or (is_watching(db, id, before, today) and not is_second_among(db, gone_id, before, today))
}

// Whether they're a second adult, and the conversation is open.
pub spec fn is_watching(db: State, id: Str, seats: [Seat], today: Date) -> Bool {
  is_open(db, seats, today) and is_second_among(db, id, seats, today)
}

// Whether `seat` is the `earlier` one, with nothing forgotten.
pub spec fn is_kept(earlier: Seat, seat: Seat) -> Bool {
  seat.adult_id == earlier.adult_id
    and seat.since == earlier.since
    and seat.fell_short_at >= earlier.fell_short_at
}

// Whether there's a coach, and each has a second adult who has been there since before entry
// `typed_from`, and has kept watch whenever another adult has gone since.
pub spec fn was_supervised(
  db: State,
  conversation: Conversation,
  typed_from: Int,
  today: Date,
) -> Bool {
  (any coach in conversation.seats { is_active_coach(db, coach.adult_id) })
    and every coach in conversation.seats {
      if is_active_coach(db, coach.adult_id) {
        any second in conversation.seats {
          is_second_adult(db, second.adult_id, coach.adult_id, today)
            and second.since < typed_from
            and second.fell_short_at < typed_from
        }
      }
    }
}

pub spec fn may_join(db: State, id: Str, conversation: Conversation, today: Date) -> Bool {
  not is_member(conversation, id)
    and not conversation.barred_ids.has(id)
    and (is_guardian(db, id, conversation.player_ids)
      or (conversation.left_ids.has(id)
        and (is_coach(db, id) or is_welcome(db, id, conversation.player_ids, today))))
}

// Whether an adult who is in the conversation may add this one.
pub spec fn may_be_added(db: State, id: Str, conversation: Conversation, today: Date) -> Bool {
  not is_seated(conversation, id)
    and not conversation.left_ids.has(id)
    and not conversation.barred_ids.has(id)
    and is_welcome(db, id, conversation.player_ids, today)
}

// Whether a change adds a notice to conversation `id` that this adult was taken out.
pub spec fn has_taking_out(before: State, after: State, id: Str, adult_id: Str) -> Bool {
  first = before.conversations.row(id)?.entry_count else 0
  end = after.conversations.row(id)?.entry_count else 0
  any number in first..end {
    after.entries.row((id, number)) is some(entry)
      and entry.deed is :took_out(taken_id)
      and taken_id == adult_id
  }
}

// Whether a change adds a notice to conversation `id` that this player was put on its team.
pub spec fn has_putting_on(before: State, after: State, id: Str, player_id: Str) -> Bool {
  first = before.conversations.row(id)?.entry_count else 0
  end = after.conversations.row(id)?.entry_count else 0
  any number in first..end {
    after.entries.row((id, number)) is some(entry)
      and entry.deed is :put_on(new_id)
      and new_id == player_id
  }
}

// Whether a change cuts off just the players who go from conversation `id`, each at a new notice of
// their going, and keeps every older cutoff unless its player is back.
pub spec fn are_cut_off(after: State, id: Str, previous: Conversation, next: Conversation) -> Bool {
  (every gone_id in previous.player_ids {
    next.player_ids.has(gone_id)
      or any it in next.cutoffs { it.player_id == gone_id and it.end > previous.entry_count }
  })
    and (every it in previous.cutoffs { next.cutoffs.has(it) != next.player_ids.has(it.player_id) })
    and every it in next.cutoffs {
      previous.cutoffs.has(it)
        or (it.end > previous.entry_count
          and after.entries.row((id, it.end - 1)) is some(entry)
          and entry.deed is :took_off(gone_id)
          and gone_id == it.player_id)
    }
}

// ## Whether it would be open after one step

pub spec fn opens_with(db: State, seats: [Seat], newcomer_id: Str, today: Date) -> Bool {
  (if is_active_coach(db, newcomer_id) {
    any second in seats { is_second_adult(db, second.adult_id, newcomer_id, today) }
  } else {
    any coach in seats { is_active_coach(db, coach.adult_id) }
  })
    and every coach in seats {
      if is_active_coach(db, coach.adult_id) {
        is_second_adult(db, newcomer_id, coach.adult_id, today)
          or any second in seats { is_second_adult(db, second.adult_id, coach.adult_id, today) }
      }
    }
}

pub spec fn opens_without(db: State, seats: [Seat], id: Str, today: Date) -> Bool {
  (any coach in seats { coach.adult_id != id and is_active_coach(db, coach.adult_id) })
    and every coach in seats {
      if coach.adult_id != id and is_active_coach(db, coach.adult_id) {
        any second in seats {
          second.adult_id != id and is_second_adult(db, second.adult_id, coach.adult_id, today)
        }
      }
    }
}

pub spec fn opens_with_check(db: State, seats: [Seat], id: Str, today: Date) -> Bool {
  (any coach in seats { is_active_coach(db, coach.adult_id) }) and every coach in seats {
    if is_active_coach(db, coach.adult_id) {
      any second in seats {
        can_sign_in(db, second.adult_id)
          and live_apart(db, second.adult_id, coach.adult_id)
          and (second.adult_id == id or is_checked(db, second.adult_id, today))
      }
    }
  }
}

// ## Starting one

// Whether a conversation that had this coach and these other adults would be open.
pub spec fn is_open_for(db: State, coach_id: Str, adult_ids: [Text], today: Date) -> Bool {
  (is_active_coach(db, coach_id) or any id in adult_ids { is_active_coach(db, id) })
    and (if is_active_coach(db, coach_id) {
      any second in adult_ids { is_second_adult(db, second, coach_id, today) }
    })
    and every id in adult_ids {
      if is_active_coach(db, id) {
        is_second_adult(db, coach_id, id, today)
          or any second in adult_ids { is_second_adult(db, second, id, today) }
      }
    }
}

pub spec fn are_acceptable(
  db: State,
  coach_id: Str,
  player_ids: [Text],
  adult_ids: [Text],
  today: Date,
) -> Bool {
  (every id in adult_ids { id == coach_id or is_welcome(db, id, player_ids, today) })
    and is_open_for(db, coach_id, adult_ids, today)
}
