// What makes a conversation's entries a true record of it. rules.stet says each of these in words.
import ./lists { missing_from }
import ./seating
import ./state { Conversation, Cutoff, Entry, Seat, State }
import ./terms
import ./ties

pub fn entries_are_in_order(before: State, after: State) -> Bool {
  after.entries.all_changes(before.entries, ((id, number), _, _) => {
    entry_count(before, id) <= number < entry_count(after, id)
  })
    and after.conversations.all_changes(before.conversations, (id, _, _) => {
      are_used(after, id, entry_count(before, id), entry_count(after, id))
    })
}

fn are_used(db: State, id: Str, first: Size, end: Size) -> Bool {
  // Most changes add no entry or one, and these save each one's proof a long search.
  claim if end == first { result }
  claim if end == first + 1 and db.entries.row((id, first)) is not none { result }

  claim if first <= end
      and every number in first..end { db.entries.row((id, number)) is not none } {
    result
  }

  first <= end and every number in first..end { db.entries.has((id, number)) }
}

fn entry_count(db: State, id: Str) -> Size { db.conversations.get(id)?.entry_count else 0 }

// A seat that's dated too early would let its adult cover a message that was begun without them.
pub fn arrivals_are_recorded(before: State, after: State) -> Bool {
  after.conversations.all_changes(before.conversations, (id, old_one, new_one) => {
    next = new_one else return true
    next.seats.all(seat => {
      (old_one is some(previous) and previous.seats.any(it => is_kept(it, seat)))
        or (seat.since >= entry_count(before, id)
          and after.entries.get((id, seat.since)) is some(entry)
          and brings_in(entry, seat.adult_id))
    })
  })
}

// Having left lets an adult come back, so nobody is counted as having left without an entry either.
pub fn departures_are_recorded(before: State, after: State) -> Bool {
  after.conversations.all_changes(before.conversations, (id, old_one, new_one) => {
    next = new_one else return true
    previous = old_one else return next.left_ids.is_empty()
    previous.seats.all(seat => {
      next.seats.any(it => is_kept(seat, it))
        or has_leaving(before, after, id, seat.adult_id)
        or has_taking_out(before, after, id, seat.adult_id)
    })
      and next.left_ids.all(
        adult_id => previous.left_ids.has(adult_id) or has_leaving(before, after, id, adult_id)
      )
      and previous.left_ids.all(adult_id => {
        next.left_ids.has(adult_id)
          or has_new_entry(before, after, id, it => brings_in(it, adult_id))
          or has_taking_out(before, after, id, adult_id)
      })
  })
}

pub fn bars_are_recorded(before: State, after: State) -> Bool {
  after.conversations.all_changes(before.conversations, (id, old_one, new_one) => {
    next = new_one else return true
    previous = old_one else return next.barred_ids.is_empty()
    next.barred_ids.all(it => previous.barred_ids.has(it) or has_taking_out(before, after, id, it))
      and previous.barred_ids.all(
        it => next.barred_ids.has(it) or has_allowing(before, after, id, it)
      )
  })
}

pub fn new_players_are_recorded(before: State, after: State) -> Bool {
  after.conversations.all_changes(before.conversations, (id, old_one, new_one) => {
    (some(previous), some(next)) = (old_one, new_one) else return true
    next.player_ids == previous.player_ids
      or missing_from(next.player_ids, previous.player_ids)
        .all(it => has_putting_on(before, after, id, it))
  })
}

// A cutoff that's early or missing would hide what was said while the child was there, and one
// that's late would show what was said afterwards.
pub fn cutoffs_are_exact(before: State, after: State) -> Bool {
  after.conversations.all_changes(before.conversations, (id, old_one, new_one) => {
    next = new_one else return true
    previous = old_one else return next.cutoffs.is_empty()
    (next.player_ids == previous.player_ids and next.cutoffs == previous.cutoffs)
      or are_cut_off(after, id, previous, next)
  })
}

fn are_cut_off(after: State, id: Str, previous: Conversation, next: Conversation) -> Bool {
  claim result == terms.are_cut_off(after, id, previous, next)

  missing_from(previous.player_ids, next.player_ids).all(gone_id => {
    next.cutoffs.any(it => it.player_id == gone_id and it.end > previous.entry_count)
  })
    and previous.cutoffs.all(it => next.cutoffs.has(it) != next.player_ids.has(it.player_id))
    and next.cutoffs.all(it => {
      previous.cutoffs.has(it) or (it.end > previous.entry_count and ends_at_going(after, id, it))
    })
}

fn ends_at_going(db: State, id: Str, cutoff: Cutoff) -> Bool {
  db.entries.get((id, cutoff.end - 1))?.deed is some(:took_off(gone_id))
    and gone_id == cutoff.player_id
}

pub fn notices_are_true(before: State, after: State) -> Bool {
  after.entries.all_changes(before.entries, ((id, number), _, new_entry) => {
    entry = new_entry else return true
    next = after.conversations.get(id) else return false
    previous = before.conversations.get(id) else return entry.deed is :started and number == 0
    author_id = entry.author_id
    match entry.deed {
      :started => false
      :said(_) => true
      :joined => not previous.has_adult(author_id) and next.has_adult(author_id)
      :added(adult_id) =>
        adult_id != author_id and not previous.has_adult(adult_id) and next.has_adult(adult_id)
      :left => previous.has_adult(author_id) and not next.has_adult(author_id)
      :took_out(adult_id) => previous.is_seated_or_has_left(adult_id)
        and not next.is_seated_or_has_left(adult_id)
        and (adult_id != author_id
          or stops_being_guardian(before, after, adult_id, next)
          or (ties.is_tied(before, adult_id, previous.player_ids)
            and not ties.is_tied(after, adult_id, next.player_ids)))
      :allowed_back(adult_id) =>
        previous.barred_ids.has(adult_id) and not next.barred_ids.has(adult_id)
      :put_on(player_id) =>
        not previous.player_ids.has(player_id) and next.player_ids.has(player_id)
      :took_off(player_id) =>
        previous.player_ids.has(player_id) and not next.player_ids.has(player_id)
    }
  })
}

// That and losing their tie are the only ways for a registrar to take themselves out.
fn stops_being_guardian(before: State, after: State, id: Str, next: Conversation) -> Bool {
  claim result
    == (not terms.is_guardian(after, id, next.player_ids) and any child_id: Text {
      terms.has_had_player(next, child_id)
        and before.people.row(child_id) is some(child)
        and child.guardian_ids.has(id)
        and not (after.people.row(child_id) is some(saved) and saved.guardian_ids.has(id))
    })

  not seating.is_guardian(after, id, next.player_ids) and before.children_of(id).any(child_id => {
    next.has_had_player(child_id)
      and before.people.get(child_id) is some(child)
      and child.guardian_ids.has(id)
      and not (after.people.get(child_id) is some(saved) and saved.guardian_ids.has(id))
  })
}

fn is_kept(old_seat: Seat, new_seat: Seat) -> Bool {
  new_seat.adult_id == old_seat.adult_id
    and new_seat.since == old_seat.since
    and new_seat.fell_short_at >= old_seat.fell_short_at
}

fn has_new_entry(before: State, after: State, id: Str, is_wanted: fn(Entry) -> Bool) -> Bool {
  any number in entry_count(before, id)..entry_count(after, id) {
    after.entries.get((id, number)) is some(entry) and is_wanted(entry)
  }
}

fn brings_in(entry: Entry, adult_id: Str) -> Bool {
  match entry.deed {
    :started => true
    :joined => entry.author_id == adult_id
    :added(added_id) => added_id == adult_id
    :said(_) | :left | :took_out(_) | :allowed_back(_) | :put_on(_) | :took_off(_) => false
  }
}

fn has_leaving(before: State, after: State, id: Str, adult_id: Str) -> Bool {
  has_new_entry(before, after, id, it => it.deed is :left and it.author_id == adult_id)
}

fn has_taking_out(before: State, after: State, id: Str, adult_id: Str) -> Bool {
  claim result == terms.has_taking_out(before, after, id, adult_id)

  has_new_entry(before, after, id, it => it.deed is :took_out(taken_id) and taken_id == adult_id)
}

fn has_allowing(before: State, after: State, id: Str, adult_id: Str) -> Bool {
  has_new_entry(
    before,
    after,
    id,
    it => it.deed is :allowed_back(allowed_id) and allowed_id == adult_id,
  )
}

fn has_putting_on(before: State, after: State, id: Str, player_id: Str) -> Bool {
  claim result == terms.has_putting_on(before, after, id, player_id)

  has_new_entry(before, after, id, it => it.deed is :put_on(new_id) and new_id == player_id)
}
