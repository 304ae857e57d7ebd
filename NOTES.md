# Notes

## Rules that always hold
**Conversations**
- No message is saved unless every coach in the conversation has a second adult in it at that moment. That goes for everyone's messages, and not just the coach's.
- A second adult has a current background check, lives in a different household from the coach, and can sign in.
- Only a coach starts a conversation. From the start it has that coach, a second adult and at least one player. Its players are all players, and its adults all adults.
- While the league has any team, a coach can only start a conversation with players whom they coach.
- A message is refused if its second adult left while it was being typed, even if someone has taken their place.
- Only members write, and only in their own name.
- Any adult may leave, at any time. Nobody else can put them back, unless a registrar has since taken them out and allowed them back.
- An adult whom a registrar takes out is barred, and is never in that conversation again until a registrar has allowed it. Nothing else lifts a bar, not even a new check or being recorded as a guardian again.
- An adult can only be added if they can sign in, and have a current check or are a guardian of a player in it.
- Each change of adults leaves a notice, and each notice is true. A message names the second adults who were there when it was sent, apart from its writer.
- Nothing that's been said is ever edited or deleted, and a hand-picked conversation's players never change.
- A team conversation's players are always exactly the team's, even disabled ones. Each one's coming or going leaves a notice.
- When saving a team ends an adult's last tie to a conversation that they're in or have left, they're taken out of it. An adult is tied to it while they coach, or are the guardian of, a player who is in it now. The team and all that follows from it are saved together or not at all.

**Who sees what**
- A conversation's messages are read by its members and by its players' guardians. A player who has gone from it, and their guardians, read up to and including the notice of their going. Nobody else reads any.
- Guardians can always read all that was said while their child was in a conversation: without joining, after leaving, without a check, when barred, and while one is paused. Only disabling their account stops that.
- A child who has gone from a conversation gives nobody sight of anything later: no message, notice, preview, unread count, time, pause or list of members. Nobody writes or joins through them.
- Someone who is removed as a guardian at once loses each of that child's conversations in which they have no other child. That includes those that the child has gone from.
- The registrar sees who is in each conversation and whether it's paused, but not its subject or its messages.

**Messages by email**
- A message is only mailed if it was saved, and its writer is a coach who asked for that.
- One message never makes two mails for the same person, however many children they have in the conversation.
- It's only mailed to someone who can sign in and read it in the app, both when it's saved and when their mail is sent.
- A ticked message's waiting mail never goes while its writer is disabled.
- No other mail has a subject or a message from a conversation.

**The roster**
- Only a registrar records households, teams, checks, guardians and who is a coach.
- A registrar can change nothing in their own record but their name, and can't put themselves on a team. The rest takes another registrar.
- A player never becomes an adult, or an adult a player. Guardians and registrars are adults.
- A team's coaches are coaches, and its players are players.

**Forms**
- Searching never starts a conversation, invites anyone or saves anything.
- If some choice of adults would let a coach start a conversation, the form offers every one of them.

## Other rules
These are the ones that neither SPEC.md nor README.md gives.

**Second adults and checks**
- A guardian needs a current check to be the second adult, like anyone else, but not to read, join or write. A coach needs none to write either.
- Two coaches can be each other's second adult. So a checked coach covers an unchecked one, but then needs someone else.
- A second adult doesn't have to agree. They count from the moment that they're added.
- A check counts through the day that it expires, in the league's time zone, which is UTC until a registrar chooses one. An expiry year more than ten after this one is refused as a slip.
- Members see why an adult in their conversation doesn't qualify. Its adults also see the name of every checked adult in the league.

**Starting a conversation**
- Until there's a team, a coach can pick any player. After that they're shown only their own, and older conversations carry on. A player who hasn't signed in yet can be picked, and so can one who has no guardian, but a disabled one can't.
- The form offers the players' guardians, and every other checked adult who can sign in, even one who lives with the coach. Only those who would do alone are marked "Qualifies", and each of the rest says what's lacking.
- A team conversation is shown under the team's name, and carries on if the team is later emptied.

**Pauses**
- A conversation also pauses if it has no coach who can sign in, since the adult who stays would be alone with the player.
- Members and registrars are warned 30 days before an expiring check would pause a conversation.
- A pause lists each single step that would reopen it: an adult joins, comes back, is added or gets a check, or a coach who has no second adult leaves it to another coach. If no single step would, it lists the kinds of step. It never suggests enabling or disabling an account, or changing someone's household or kind, even if only that would do.

**Typing**
- If one of two second adults goes while a message is being typed, it's still sent, since the other was there throughout. It's refused if the adult who stayed only came to qualify after any adult had gone, as when the registrar records their check to end a pause.
- Adults whom one save takes out go at the same moment. If that pauses the conversation and one of them was a second adult, a message that was being typed is refused.
- An adult who is disabled, or whose check expires or is cleared, stays in the conversation and isn't barred. That can pause it, but if an adult who was already there then qualifies, a message that was being typed is sent. Nor does a player's coming or going refuse anyone else's message.
- A message that's refused stays in the box. Once its writer has been told that the second adult changed, sending it again works, unless another has left since.
- An unsent message stays on the device, with when it was begun, until it's sent or discarded or its writer signs out. Each tab has its own.
- During a pause an unsent message can be edited, and an empty box takes no typing. But while one tab has a draft, a second tab can begin another. Neither can be sent until the conversation reopens.

**Reading**
- An adult who is added, a player who is put on the team, and that player's guardians all read what was said before, even if the player had gone from it.
- An adult who has left a conversation still has it in their list, with its subject and when it was last active, and can see who is in it.
- Someone whose player has gone knows the team by the name that it had before that save. An adult who is still in it, or has left it, keeps what that gives them.
- "Guardians who can read it" has only those who can sign in, and a player's own record names any who can't.
- A screen shows up to 500 messages and notices, and then turns a page at a time. Someone who is more than 99 of them behind sees "99+" in place of their unread count.

**Taking out, and bars**
- Removing a guardian from a player's record takes out even one who is checked or a coach, and that's saved with the record or not at all.
- Losing a tie covers hand-picked conversations too. An adult who had no tie, such as a checked volunteer, stays.
- Either is an ordinary taking out, whose notice gives no reason. It's in the name of the registrar who saves, who may be taken out too. The form first names those whom it would take out.
- A bar covers one conversation. So the form warns that a removed guardian who has a current check can still be added to the child's others, unless their account is disabled.
- A barred adult who tries to join, or whoever tries to add them, is told that it takes a registrar. They aren't offered for adding, and a pause never names or counts them as a way to reopen it.
- Someone who is allowed back can be added, or join as a guardian, by the usual rules.

**The roster and the teams**
- Nobody signs up without an invitation. Each person, even a young player, needs an email address of their own.
- An invitation can be withdrawn unless its person is someone's guardian, is on a team, or is in a conversation or has gone from one. Anyone else who quits the league is disabled, and what they wrote stays.
- Guardians are named on a player's record, and needn't live with them. Living with a player doesn't make someone a guardian.
- No two households have the same name, whatever its case, and nor do two teams. Either can only be removed while it's empty, and a team only if it has no conversation.
- Anyone may be on several teams, even if they're disabled or haven't signed in yet. Someone on a team can't stop being a coach. A registrar who already coaches a team may put players on it.
- Moving a player between teams takes two saves. A team's new coach isn't put in its conversations.
- In each conversation, a save's notices are first of the players who go, then of those who enter, and then of the adults who are taken out. So a player who goes isn't told who replaced them.
- The overview lists the coaches who have no check, the players and coaches who have no team, and the players who have no guardian who can sign in, apart from any who are disabled. It also shows who is barred from each conversation, each with "Allow back".

**Mail**
- The four kinds below go only to someone who can sign in when theirs is sent. If the relay is down, each is tried for three days. If it isn't known whether the relay took one, it's handed over again under the same Message-ID, since a rare second copy is better than a family missing it.
- *A new conversation or an added adult.* Everyone who is put in is mailed, and so are the guardians when one starts. Each mail says what its sender did at the time, however late it goes, and is dropped if its reader has lost the conversation by then.
- *A team's new players.* If the team has any conversations, each new player and each of their guardians gets one mail for the save, even the registrar who saved it. It's dropped if by then the player is no longer theirs or on the team.
- *A change of guardians.* One mail goes to each earlier guardian who could sign in at the save, even the registrar who saved it. For those who stay, it names the player, the registrar, and everyone added or removed. For one who is removed, it says only that they're no longer recorded as that player's guardian, by the name that the player had before the save.
- *A ticked message.* It's mailed to the conversation's members and its players' guardians, even barred ones, apart from its writer. The mail has the conversation's subject, the coach's name, the whole text and a link, and says to answer there. It's from the league's address, shows no other but its reader's, and is dated when the message was written.
- A ticked message's mail is dropped if its reader can no longer read the message, as when they leave or are removed as a guardian. It still goes to a player who has since gone from the team, and their guardians.
- It's also dropped if its writer is disabled at any try, even while the relay is down. Enabling them doesn't bring it back, and the message and its mark stay. It still goes if they've only left or been taken out, or the conversation has paused.
- A coach has the checkbox "Also send by email" in any conversation that they can write in, even one that they joined as a guardian. It starts unticked, and is unticked after each message that's sent. Until then the tick stays with the text, through a refusal, a pause or a reload. The message is marked "Also sent by email" as soon as it's saved.
- If someone stops being a coach while they type, the checkbox goes, and their message is sent as an unticked one.

**What a form takes**
- A name has up to 100 characters, a subject up to 120, and a message up to 4,000.
- One that has only control characters and blanks is refused, as an empty one is. Other invisible characters, such as a soft hyphen or a direction mark, are accepted. One that was saved earlier is still shown, and a record that has such a name can be saved without changing it.
- Enter in a box that searches only picks the highlighted match, if there is one. Erasing a search of people shuts its list, so that Enter then picks nobody. A click or an arrow opens it again.
