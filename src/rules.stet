// The rules that run after every change, whichever mutation or job made it. If one is broken,
// nothing is saved. Each `proved require` has `stet prove` show that no change can break that rule.
part of state

pub State is saved_state.Stored {
  keeps_members = true
  keeps_jobs = true
  staff_role = Role.registrar.rank()

  fn rules(before: State, after: State, edit tx: saved_state.Tx) {
    // A new table won't compile until it's listed here.
    State { league, households, people, conversations, entries, seen_counts } = after

    leaves_roster_alone = league == before.league
      and households.all_changes(before.households, (_, _, _) => false)
      and people.all_changes(before.people, (id, old_person, new_person) => {
        id == tx.user_id and is_first_sign_in(old_person, new_person)
      })

    tx.guard_rule(
      "only a registrar keeps the roster",
      roles.is_registrar(tx.role) or leaves_roster_alone,
    )

    is_impartial = people.all_changes(before.people, (id, old_person, new_person) => {
      not favors(tx.user_id, id, old_person, new_person)
    })

    tx.guard_rule("nobody vouches for themselves", is_impartial)

    keeps_kind = people.all_changes(before.people, (_, old_person, new_person) => {
      (some(previous), some(next)) = (old_person, new_person) else return true
      (previous.kind is :player) == (next.kind is :player)
    })

    tx.guard_rule("a player stays a player, and an adult an adult", keeps_kind)

    starts_open = conversations.all_changes(before.conversations, (_, old_one, new_one) => {
      (none, some(started)) = (old_one, new_one) else return true
      access.is_coach(after, tx.user_id) and seating.is_open(after, started, tx.now)
    })

    tx.guard_rule("a coach starts a conversation, with a second adult", starts_open)

    keeps_players = conversations.all_changes(before.conversations, (_, old_one, new_one) => {
      previous = old_one else return true
      new_one is some(next)
        and next.player_ids == previous.player_ids
        and next.subject == previous.subject
    })

    tx.guard_rule("a conversation stays, with the same subject and players", keeps_players)

    seats_are_fair = conversations.all_changes(before.conversations, (_, old_one, new_one) => {
      (some(previous), some(next)) = (old_one, new_one) else return true
      next.seats.all(
        seat => previous.has_adult(seat.adult_id) or may_seat(before, tx, previous, seat.adult_id)
      )
    })

    tx.guard_rule(
      "an adult only comes in if they're entitled to, or a member adds them",
      seats_are_fair,
    )

    leaving_holds = conversations.all_changes(before.conversations, (_, old_one, new_one) => {
      (some(previous), some(next)) = (old_one, new_one) else return true
      previous.left_ids.all(id => id == tx.user_id or next.left_ids.has(id))
        and previous.seats.all(seat => {
          next.has_adult(seat.adult_id)
            or if seat.adult_id == tx.user_id {
              next.left_ids.has(seat.adult_id)
            } else {
              roles.is_registrar(tx.role)
            }
        })
    })

    tx.guard_rule("only a registrar takes an adult out, and leaving is remembered", leaving_holds)

    is_truthful = entries.all_changes(before.entries, (_, old_entry, new_entry) => {
      old_entry is none
        and new_entry is some(entry)
        and entry.author_id == tx.user_id
        and entry.at == tx.now
    })

    tx.guard_rule("an entry has its real author and time, and is never changed", is_truthful)

    is_supervised = entries.all_changes(before.entries, (key, _, new_entry) => {
      if new_entry?.deed is not some(:said(_)) { return true }
      conversations.get(key.0) is some(conversation)
        and conversation.has_member(tx.user_id)
        and seating.is_open(after, conversation, tx.now)
    })

    tx.guard_rule("only a member writes, and only with a second adult there", is_supervised)

    only_own_counts =
      seen_counts.all_changes(before.seen_counts, (key, _, _) => key.0 == tx.user_id)
    tx.guard_rule("nobody marks a message as read for someone else", only_own_counts)
  }

  fn invariants(before: State, after: State, edit checks: saved_state.Checks) {
    State { households, people, conversations, .. } = after

    has_household = people.all_new_values(
      before.people,
      it => it.household_id,
      id => households.has(id),
    )
      and households.all_changes(before.households, (id, _, _) => {
        households.has(id) or people.count_by(it => it.household, id) == 0
      })

    checks.guard_rule("everyone has a household", has_household)

    guardians_are_adults = people.all_new_values(
      before.people,
      it => it.guardian_ids,
      ids => ids.all(id => after.is_adult(id)),
    )
      and people.all_changes(before.people, (id, _, _) => {
        people.has(id) or people.count_by(it => it.guardian, id) == 0
      })

    checks.guard_rule("a guardian is an adult on the roster", guardians_are_adults)

    members_stay = people.all_changes(before.people, (id, _, _) => {
      people.has(id) or conversations.count_by(it => it.person, id) == 0
    })

    checks.guard_rule("nobody in a conversation is taken off the roster", members_stay)
  }
}

// Whether the caller may give a seat to `adult_id`, who had none.
fn may_seat(db: State, tx: saved_state.Tx, conversation: Conversation, adult_id: Str) -> Bool {
  today = db.today(tx.now)
  if adult_id == tx.user_id { return access.may_join(db, adult_id, conversation, today) }
  conversation.has_adult(tx.user_id)
    and not conversation.left_ids.has(adult_id)
    and seating.is_welcome(db, adult_id, conversation.player_ids, today)
}

// Whether this change to the record `id` would let `user_id` qualify as a second adult, escape the
// need for one, or read a child's conversations.
fn favors(user_id: Str, id: Str, old_person: Person?, new_person: Person?) -> Bool {
  next = new_person else return false
  was_guardian = old_person is some(previous) and previous.guardian_ids.has(user_id)
  if next.guardian_ids.has(user_id) and not was_guardian { return true }
  if id != user_id { return false }

  match old_person {
    some(previous) => next != Person { ..previous, name: next.name, standing: next.standing }
    none => next.check_expires is not none
  }
}

fn is_first_sign_in(old_person: Person?, new_person: Person?) -> Bool {
  previous = old_person else return false
  previous.standing is :invited and new_person == Person { ..previous, standing: :active }
}
