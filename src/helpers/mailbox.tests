// Reading the mail that a scene's server has handed to its relay.
import server/scenarios { Checkpoint, OutgoingCall, checkpoint, wait }
import ./accounts { address_of }

// Everyone in either league, in the order that `mailed_after` lists them.
pub const all_names: List<Text> = [
  "Registrar", "Cal", "Rosa", "Eli", "Dana", "Maya", "Ana", "Leo", "Gus", "Zoe", "Ivy", "Sam",
  "Ngozi", "Ben",
]

// Lets the mail that's on its way go first, so that it isn't counted.
pub fn quiet_checkpoint() -> Checkpoint {
  wait(1m)
  checkpoint()
}

pub fn mails_to(name: Str, since: Checkpoint) -> List<OutgoingCall> {
  since.outgoing_calls("MAIL {address_of(name)}")
}

pub fn lines_of(mail: OutgoingCall) -> List<Text> { mail.body.lines().map(line => Text(line)) }

// The first line of each mail that they've been sent, in alphabetical order.
pub fn first_lines_to(name: Str, since: Checkpoint) -> List<Text> {
  mails_to(name, since).map(it => copy lines_of(it)[0]).sorted()
}

// Waits for the mails that a change causes, and returns them by reader. Nobody may get two.
pub fn mailed_after(
  within: Duration = 1h,
  containing: Str = "",
  change: fn(),
) -> Map<Text, OutgoingCall> {
  since = quiet_checkpoint()
  change()
  wait(within)
  var mails = Map<Text, OutgoingCall>()
  for name in all_names {
    for mail in mails_to(name, since).filter(it => it.body.contains(containing)) {
      expect not mails.has(name)
      mails[name] = mail
    }
  }

  mails
}

// Just those that have a coach's message.
pub fn messages_mailed_after(within: Duration = 1h, change: fn()) -> Map<Text, OutgoingCall> {
  mailed_after(within: within, containing: " wrote:", change)
}
