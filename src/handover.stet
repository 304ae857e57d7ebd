// When a second adult goes, only those who could take over right then cover what's being typed.
import time { Date }
import ./seating
import ./state { Conversation, Seat, State }
import ./terms

// Takes an adult's seat away, at the entry that's recorded next. If they were a second adult, those
// who can't take over now are marked, so that qualifying later doesn't cover what's being typed.
pub fn vacate(db: State, edit conversation: Conversation, adult_id: Str, now: Moment) {
  spec before = old conversation
  spec today = db.today(now)
  claim identical(conversation, Conversation { ..before, seats: conversation.seats })
  claim every seat in conversation.seats {
    seat.adult_id != adult_id and any earlier in before.seats { terms.is_kept(earlier, seat) }
  }

  claim every earlier in before.seats {
    earlier.adult_id == adult_id or any seat in conversation.seats { terms.is_kept(earlier, seat) }
  }

  claim terms.is_handed_over(db, before, conversation.seats, today)

  // Nobody else is marked, which would refuse messages for no reason.
  claim every seat in conversation.seats {
    before.seats.has(seat)
      or (terms.is_second_among(db, adult_id, before.seats, today)
        and not terms.is_watching(db, seat.adult_id, conversation.seats, today))
  }

  was_second = seating.second_adult_ids(db, conversation.seats, db.today(now)).has(adult_id)
  conversation.unseat(adult_id)
  if not was_second { return }

  spec remaining = conversation.seats
  conversation.seats =
    marked(conversation.seats, successor_ids(db, conversation, now), conversation.entry_count)
  proof same_adults_take_over(db, remaining, conversation.seats, today)
}

proof fn same_adults_take_over(db: State, seats: [Seat], others: [Seat], today: Date) {
  require every seat in seats {
    any other in others { other.adult_id == seat.adult_id }
  }

  require every other in others {
    any seat in seats { other.adult_id == seat.adult_id }
  }

  claim every id: Text {
    terms.is_watching(db, id, seats, today) == terms.is_watching(db, id, others, today)
  }
}

fn marked(seats: [Seat], successor_ids: [Text], number: Size) -> List<Seat> {
  claim result.size == seats.size
    and every i in 0..seats.size { terms.is_kept(seats[i], result[i]) }
  claim every seat in result {
    if successor_ids.has(seat.adult_id) { seats.has(seat) } else { seat.fell_short_at >= number }
  }

  seats.map(seat => {
    if successor_ids.has(seat.adult_id) { return seat }
    Seat { ..seat, fell_short_at: max(seat.fell_short_at, number) }
  })
}

// Who takes over in a conversation that has just lost a second adult. If it has paused, nobody
// does.
pub fn successor_ids(db: State, conversation: Conversation, now: Moment) -> List<Text> {
  claim every id: Text {
    result.has(id) == terms.is_watching(db, id, conversation.seats, db.today(now))
  }

  if not seating.is_open(db, conversation, now) { return [] }
  seating.second_adult_ids(db, conversation.seats, db.today(now))
}
