// What coaches, players and other adults do in a scene's conversations.
import ../../share/writing { MessageText, Subject }
import ../membership
import ../messages
import ../starting { Plan }
import ./accounts { Actor }
import ./cast { Cast }

pub fn shown_to(coach: Actor) -> List<Text> {
  coach.client.send(Server.starting.players()).map(it => it.name)
}

// Has Cal start a conversation, and returns its id.
pub fn start_with(
  cast: Cast,
  players: [Actor],
  adults: [Actor],
  subject: Subject = "Extra practice",
) -> Text {
  plan = Plan { subject, player_ids: players.map(it => it.id), adult_ids: adults.map(it => it.id) }
  cast.cal.client.send(Server.starting.start(plan))
}

// Has a coach start a hand-picked conversation, and returns its id.
pub fn pick(coach: Actor, players: [Actor], second_adult: Actor) -> Text {
  player_ids = players.map(it => it.id)
  coach.client.send(Server.starting.start(Plan {
    subject: "Boots",
    player_ids,
    adult_ids: [second_adult.id],
  }))
}

// Has a coach start a conversation with a whole team, and returns its id.
pub fn start_for(coach: Actor, team_id: Text, second_adult: Actor) -> Text {
  plan = Plan { subject: "Saturday", player_ids: [], adult_ids: [second_adult.id], team_id }
  coach.client.send(Server.starting.start(plan))
}

// Where a message that's begun now is typed from.
pub fn begin_typing(who: Actor, id: Str) -> Size {
  who.client.send(Server.messages.timeline(id, 0)).entry_count
}

pub fn say(who: Actor, id: Str, text: MessageText, typed_from: Size? = none) {
  who.client.send(Server.messages.post(id, typed_from else begin_typing(who, id), text))
}

pub fn say_by_mail(who: Actor, id: Str, text: MessageText) {
  who.client.send(Server.messages.post(id, begin_typing(who, id), text, is_mailed: true))
}

pub fn texts(who: Actor, id: Str, count: Size = 100) -> List<Text> {
  who.client.send(Server.messages.timeline(id, count)).lines.map(line => match line.content {
    :message(text, _, _) => "{line.author}: {text}"
    :notice(text) => text
  })
}

pub fn is_paused_for(who: Actor, id: Str) -> Bool {
  say(who, id, "Anyone there?") fails e and e.message.contains("paused")
}

pub fn leaves(who: Actor, id: Str) { who.client.send(Server.membership.leave(id)) }
pub fn joins(who: Actor, id: Str) { who.client.send(Server.membership.join(id)) }

pub fn adds(who: Actor, id: Str, adult: Actor) {
  who.client.send(Server.membership.add(id, adult.id))
}
