// A registrar takes adults out of conversations, by hand, or by saving a record or a team.
import server/backend { Tx }
import ./handover
import ./seating
import ./state { Person, State }
import ./terms

// Takes these adults out in the caller's name and bars them, with a notice for each.
pub fn take_out(edit db: State, tx: Tx, id: Text, adult_ids: [Text]) {
  proved require db.conversations.row(id) is some(asked)
    and every it in adult_ids { terms.is_seated_or_has_left(asked, it) }
  claim identical(db, State { ..old db, conversations: db.conversations, entries: db.entries })
  claim every other: Text { other == id or is_untouched(old db, db, other) }
  claim is_taking_out(old db, db, tx, id)
  claim every it: Text { was_taken_out(old db, db, id, it) == adult_ids.has(it) }

  var conversation = db.conversations.get(id) else panic("the caller has found it")
  handover.vacate(db, edit conversation, adult_ids, tx.now)
  conversation.left_ids.retain(it => not adult_ids.has(it))
  conversation.barred_ids.extend(adult_ids)
  db.record_all(tx, id, conversation, adult_ids.map(adult_id => :took_out(adult_id)))
}

// Saves someone's edited record, and takes out the guardians whom it drops.
pub fn save_record(edit db: State, tx: Tx, person_id: Text, edited: Person) {
  spec old_guardian_ids = (old db).people.row(person_id)?.guardian_ids else []
  claim identical(db, State {
    ..old db,
    people: db.people,
    conversations: db.conversations,
    entries: db.entries,
  })

  claim db.people.differs_only_at((old db).people, person_id) and db.people.row(person_id) == edited
  claim every id: Text {
    is_untouched(old db, db, id) or is_taking_out(old db, db, tx, id)
  }

  // Nobody else is taken out, and nobody is from any other conversation.
  claim every id: Text {
    every it: Text {
      was_taken_out(old db, db, id, it)
        == (old_guardian_ids.has(it)
          and not edited.guardian_ids.has(it)
          and terms.has_only_child_in(old db, it, person_id, id))
    }
  }

  // The harm: someone who is removed keeps no conversation of that child's, unless another child of
  // theirs is in it.
  claim every adult_id in old_guardian_ids {
    every id: Text {
      if not edited.guardian_ids.has(adult_id)
          and db.conversations.row(id) is some(it)
          and terms.has_had_player(it, person_id)
          and terms.is_seated_or_has_left(it, adult_id) {
        terms.is_guardian(db, adult_id, it.player_ids)
      }
    }
  }

  removed_ids = db.person(person_id).guardian_ids.filter(it => not edited.guardian_ids.has(it))
  take_out_guardians(edit db, tx, person_id, removed_ids)
  db.people.put(person_id, edited)
}

fn take_out_guardians(edit db: State, tx: Tx, player_id: Text, removed_ids: [Text]) {
  claim identical(db, State { ..old db, conversations: db.conversations, entries: db.entries })
  claim every id: Text {
    is_untouched(old db, db, id) or is_taking_out(old db, db, tx, id)
  }

  claim every id: Text {
    every it: Text {
      was_taken_out(old db, db, id, it)
        == (removed_ids.has(it) and terms.has_only_child_in(old db, it, player_id, id))
    }
  }

  if removed_ids.is_empty() { return }

  ids = db.conversation_ids_of(player_id)
  for done, id in ids {
    invariant identical(db, State {
      ..old db,
      conversations: db.conversations,
      entries: db.entries,
    })

    invariant every it: Text {
      is_untouched(old db, db, it) or (ids[..done].has(it) and is_taking_out(old db, db, tx, it))
    }

    invariant every earlier in ids[..done] {
      every it: Text {
        was_taken_out(old db, db, earlier, it)
          == (removed_ids.has(it) and terms.has_only_child_in(old db, it, player_id, earlier))
      }
    }

    adult_ids = removed_ids.filter(it => has_only_child_in(db, it, player_id, id))
    if adult_ids.is_empty() { continue }

    spec so_far = db
    prove is_untouched(old db, db, id)
    prove every it: Text {
      adult_ids.has(it)
        == (removed_ids.has(it) and terms.has_only_child_in(old db, it, player_id, id))
    }

    take_out(edit db, tx, id, adult_ids)
    proof others_make_no_difference(old db, so_far, db, tx, id)
    prove every it: Text {
      if it != id and is_taking_out(old db, so_far, tx, it) { is_taking_out(old db, db, tx, it) }
    }
  }
}

// What has been done in other conversations makes no difference to a taking out in this one.
proof fn others_make_no_difference(start: State, before: State, after: State, tx: Tx, id: Text) {
  require identical(before, State {
    ..start,
    conversations: before.conversations,
    entries: before.entries,
  })

  require is_untouched(start, before, id) and is_taking_out(before, after, tx, id)
  claim is_taking_out(start, after, tx, id)
}

fn has_only_child_in(db: State, adult_id: Str, player_id: Str, id: Str) -> Bool {
  claim result == terms.has_only_child_in(db, adult_id, player_id, id)

  conversation = db.conversations.get(id) else panic("an index only has rows that exist")
  conversation.is_seated_or_has_left(adult_id)
    and conversation.has_had_player(player_id)
    and not seating.is_guardian(db, adult_id, conversation.player_ids.filter(it => it != player_id))
}

// Whether they were in it or had left it before a change, and neither is so afterwards.
pub spec fn was_taken_out(before: State, after: State, id: Text, adult_id: Text) -> Bool {
  before.conversations.row(id) is some(previous)
    and terms.is_seated_or_has_left(previous, adult_id)
    and after.conversations.row(id) is some(next)
    and not terms.is_seated_or_has_left(next, adult_id)
}

pub spec fn is_untouched(before: State, after: State, id: Text) -> Bool {
  identical(after.conversations.row(id), before.conversations.row(id)) and every number: Int {
    identical(after.entries.row((id, number)), before.entries.row((id, number)))
  }
}

// Whether all that has happened to this conversation is that adults were taken out.
pub spec fn is_taking_out(before: State, after: State, tx: Tx, id: Text) -> Bool {
  previous = before.conversations.row(id) else return false
  next = after.conversations.row(id) else return false
  next.subject == previous.subject
    and next.team_id == previous.team_id
    and next.player_ids == previous.player_ids
    and next.cutoffs == previous.cutoffs
    and next.entry_count >= previous.entry_count
    and are_kept_or_barred(before, after, tx, id)
    and every number: Int {
      if previous.entry_count <= number < next.entry_count {
        before.entries.row((id, number)) is none
          and after.entries.row((id, number)) is some(entry)
          and entry.author_id == tx.user_id
          and entry.at == tx.now
          and entry.deed is :took_out(adult_id)
          and was_taken_out(before, after, id, adult_id)
      } else {
        identical(after.entries.row((id, number)), before.entries.row((id, number)))
      }
    }
}

// Whether each of its adults is as they were, or else has been barred with a notice.
pub spec fn are_kept_or_barred(before: State, after: State, tx: Tx, id: Text) -> Bool {
  previous = before.conversations.row(id) else return false
  next = after.conversations.row(id) else return false
  (every seat in next.seats {
    any it in previous.seats { terms.is_kept(it, seat) }
  })
    and (every seat in previous.seats {
      was_taken_out(before, after, id, seat.adult_id)
        or any it in next.seats { terms.is_kept(seat, it) }
    })
    and terms.is_handed_over(before, previous, next.seats, before.today(tx.now))
    and every it: Text {
      is_out = was_taken_out(before, after, id, it)
      next.left_ids.has(it) == (previous.left_ids.has(it) and not is_out)
        and next.barred_ids.has(it) == (previous.barred_ids.has(it) or is_out)
        and if is_out { terms.has_taking_out(before, after, id, it) }
    }
}
