// When an adult goes, only those who are watching right then cover what's being typed.
import time { Date }
import ./seating
import ./state { Conversation, Seat, State }
import ./terms

// Takes these adults' seats away, at the entry that's recorded next. They go at the same moment, so
// their order makes no difference. Those who don't keep watch are marked, so that qualifying later
// doesn't cover what's being typed.
pub fn vacate(db: State, edit conversation: Conversation, adult_ids: [Text], now: Moment) {
  spec before = old conversation
  spec today = db.today(now)
  claim identical(conversation, Conversation { ..before, seats: conversation.seats })
  claim every seat in conversation.seats {
    not adult_ids.has(seat.adult_id)
      and any earlier in before.seats { terms.is_kept(earlier, seat) }
  }

  claim every earlier in before.seats {
    adult_ids.has(earlier.adult_id)
      or any seat in conversation.seats { terms.is_kept(earlier, seat) }
  }

  claim terms.is_handed_over(db, before, conversation.seats, today)

  // Nobody else is marked, which would refuse messages for no reason.
  claim every seat in conversation.seats {
    before.seats.has(seat) or any gone_id in adult_ids {
      terms.is_seated(before, gone_id)
        and not terms.keeps_watch(
          db, seat.adult_id, gone_id, before.seats, conversation.seats, today,
        )
    }
  }

  if not adult_ids.any(id => conversation.has_adult(id)) { return }

  earlier_seats = copy conversation.seats
  conversation.unseat(adult_ids)
  spec remaining = conversation.seats
  watching_ids = keeper_ids(db, adult_ids, earlier_seats, conversation.seats, db.today(now))
  conversation.seats = marked(conversation.seats, watching_ids, conversation.entry_count)
  proof same_adults_watch(db, remaining, conversation.seats, today)
}

proof fn same_adults_watch(db: State, seats: [Seat], others: [Seat], today: Date) {
  require every seat in seats {
    any other in others { other.adult_id == seat.adult_id }
  }

  require every other in others {
    any seat in seats { other.adult_id == seat.adult_id }
  }

  claim every id: Text {
    terms.is_watching(db, id, seats, today) == terms.is_watching(db, id, others, today)
  }
}

fn marked(seats: [Seat], watching_ids: [Text], number: Size) -> List<Seat> {
  claim result.size == seats.size
    and every i in 0..seats.size { terms.is_kept(seats[i], result[i]) }
  claim every seat in result {
    if watching_ids.has(seat.adult_id) { seats.has(seat) } else { seat.fell_short_at >= number }
  }

  seats.map(seat => {
    if watching_ids.has(seat.adult_id) { return seat }
    Seat { ..seat, fell_short_at: max(seat.fell_short_at, number) }
  })
}

// Who keeps watch as `gone_ids` go. A coach who steps out pauses the conversation, but doesn't
// take its second adult away, so those who were watching beforehand count too.
pub fn keeper_ids(
  db: State,
  gone_ids: [Text],
  before: [Seat],
  after: [Seat],
  today: Date,
) -> List<Text> {
  claim if not gone_ids.is_empty() {
    every id: Text {
      result.has(id)
        == every gone_id in gone_ids { terms.keeps_watch(db, id, gone_id, before, after, today) }
    }
  }

  watching_ids = watcher_ids(db, after, today)
  if seating.second_adult_ids(db, before, today).any(id => gone_ids.has(id)) { return watching_ids }
  watching_ids + watcher_ids(db, before, today)
}

fn watcher_ids(db: State, seats: [Seat], today: Date) -> List<Text> {
  claim every id: Text { result.has(id) == terms.is_watching(db, id, seats, today) }

  if seating.are_open(db, seats, today) { seating.second_adult_ids(db, seats, today) } else { [] }
}
