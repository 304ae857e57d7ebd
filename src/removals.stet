// A registrar takes adults out of conversations, by hand or by removing a guardian from a record.
import server/backend { Tx }
import ./handover
import ./seating
import ./state { Conversation, State }

// Takes these adults out in the caller's name and bars them, with a notice for each. They're in the
// conversation, or have left it.
pub fn take_out(
  edit db: State,
  tx: Tx,
  id: Str,
  take conversation: Conversation,
  adult_ids: [Text],
) {
  handover.vacate(db, edit conversation, adult_ids, tx.now)
  conversation.left_ids.retain(it => not adult_ids.has(it))
  conversation.barred_ids.extend(adult_ids)
  db.record_all(tx, id, conversation, adult_ids.map(adult_id => :took_out(adult_id)))
}

// For when `removed_ids` have just been dropped from this player's record.
pub fn take_out_guardians(edit db: State, tx: Tx, player_id: Str, removed_ids: [Text]) {
  if removed_ids.is_empty() { return }

  for id in db.conversation_ids_of(player_id) {
    conversation = db.conversations.get(id) else panic("an index only has rows that exist")
    adult_ids = removed_ids.filter(
      it => conversation.has_place(it) and not seating.is_guardian(db, it, conversation.player_ids)
    )
    if not adult_ids.is_empty() { take_out(edit db, tx, id, conversation, adult_ids) }
  }
}
