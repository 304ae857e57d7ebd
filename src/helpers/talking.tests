// What coaches, players and other adults do in a scene's conversations.
import ../../share/writing { MessageText, Subject }
import ../membership
import ../messages
import ../starting { Plan }
import ./accounts { Actor }

// The players whom a coach can pick.
pub fn shown_to(coach: Actor) -> List<Text> {
  coach.client.send(Server.starting.players()).map(it => it.name)
}

// Has a coach start a conversation, and returns its id. For a whole team, give no players.
pub fn start_with(
  coach: Actor,
  players: [Actor],
  adults: [Actor],
  subject: Subject = "Extra practice",
  team_id: Text? = none,
) -> Text {
  (player_ids, adult_ids) = (players.map(it => it.id), adults.map(it => it.id))
  coach.client.send(Server.starting.start(Plan { subject, player_ids, adult_ids, team_id }))
}

// Where a message that's begun now is typed from.
pub fn begin_typing(who: Actor, id: Str) -> Size {
  who.client.send(Server.messages.timeline(id, 0)).entry_count
}

pub fn say(who: Actor, id: Str, text: MessageText, typed_from: Size? = none) {
  who.client.send(Server.messages.post(id, typed_from else begin_typing(who, id), text))
}

pub fn say_by_mail(who: Actor, id: Str, text: MessageText) {
  who.client.send(Server.messages.post(id, begin_typing(who, id), text, is_mailed: true))
}

pub fn texts(who: Actor, id: Str, count: Size = 100) -> List<Text> {
  who.client.send(Server.messages.timeline(id, count)).lines.map(line => match line.content {
    :message(text, _, _) => "{line.author}: {text}"
    :notice(text) => text
  })
}

pub fn is_paused_for(who: Actor, id: Str) -> Bool {
  say(who, id, "Anyone there?") fails e and e.message.contains("paused")
}

pub fn leaves(who: Actor, id: Str) { who.client.send(Server.membership.leave(id)) }
pub fn joins(who: Actor, id: Str) { who.client.send(Server.membership.join(id)) }

pub fn adds(who: Actor, id: Str, adult: Actor) {
  who.client.send(Server.membership.add(id, adult.id))
}
