# Notes

## Open questions
The brief and its tickets leave this open. It says what the app does today.

1. **Should other invisible characters count as nothing too?** The ticket refuses a message, subject or name of only control characters and blanks. One made only of a text direction mark or a soft hyphen also shows as nothing, but is neither, so it's accepted.

## Rules that always hold
**Conversations**
- No message is saved unless every coach in the conversation has a second adult in it at that moment. That goes for everyone's messages, and not just the coach's.
- A second adult has a current background check, lives in a different household from the coach, and can sign in.
- Only a coach starts a conversation. From the start it has that coach, a second adult and at least one player. Its players are all players, and its adults all adults.
- While the league has any team, a coach can only start a conversation with players whom they coach.
- A message is refused if its second adult left while it was being typed, even if someone has taken their place.
- Only members write, and only in their own name.
- Any adult may leave, at any time. Nobody else can put them back, unless a registrar has since taken them out and allowed them back.
- An adult whom a registrar takes out is barred, and is never in that conversation again until a registrar has allowed it. Nothing else lifts a bar, not even a new check or being recorded as a guardian again.
- An adult can only be added if they can sign in, and have a current check or are a guardian of a player in it.
- Each change of adults leaves a notice, and each notice is true. A message names the second adults who were there when it was sent, apart from its writer.
- Nothing that's been said is ever edited or deleted, and a hand-picked conversation's players never change.
- A team conversation's players are always exactly the team's, even disabled ones. Each one's coming or going leaves a notice.
- When saving a team ends an adult's last tie to a conversation that they're in or have left, they're taken out of it. An adult is tied to it while they coach, or are the guardian of, a player who is in it now. The team and all that follows from it are saved together or not at all.

**Who sees what**
- A conversation's messages are read by its members and by its players' guardians. A player who has gone from it, and their guardians, read up to and including the notice of their going. Nobody else reads any.
- Guardians can always read all that was said while their child was in a conversation: without joining, after leaving, without a check, when barred, and while one is paused. Only disabling their account stops that.
- A child who has gone from a conversation gives nobody sight of anything later: no message, notice, preview, unread count, time, pause or list of members. Nobody writes or joins through them.
- Someone who is removed as a guardian at once loses each of that child's conversations in which they have no other child. That includes those that the child has gone from.
- The registrar sees who is in each conversation and whether it's paused, but not its subject or its messages.

**Messages by email**
- A message is only mailed if it was saved, and its writer is a coach who asked for that.
- One message never makes two mails for the same person, however many children they have in the conversation.
- It's only mailed to someone who can sign in and read it in the app, both when it's saved and when their mail is sent.
- A ticked message's waiting mail never goes while its writer is disabled.
- No other mail has a subject or a message from a conversation.

**The roster**
- Only a registrar records households, teams, checks, guardians and who is a coach.
- A registrar can change nothing in their own record but their name, and can't put themselves on a team. The rest takes another registrar.
- A player never becomes an adult, or an adult a player. Guardians and registrars are adults.
- A team's coaches are coaches, and its players are players.

**Forms**
- Searching never starts a conversation, invites anyone or saves anything.
- If some choice of adults would let a coach start a conversation, the form offers every one of them.

## What each person can do
| | |
|-|-|
| A player | Reads and writes in their conversations. They can't start one, leave one or add anyone. |
| An adult | Reads and writes in theirs, adds a second adult, leaves, and comes back. |
| A guardian | Is an adult who also reads their child's conversations, and may join them. |
| A coach | Is an adult who also starts conversations, with players whom they pick or with a whole team of theirs, and can send a message by email too. |
| A registrar | Is an adult who also keeps the roster and the teams, invites and disables people, and can take an adult out of a conversation, or allow them back. |

## Other rules
- A guardian needs a current check to be the second adult, like anyone else. Without one they can still read, join and write.
- A coach needs no check to write. The registrar's overview lists the coaches who lack one.
- If there are two coaches, each needs a second adult, and they can be each other's. So a checked coach covers an unchecked one, but then needs someone else.
- If the only coach leaves, the conversation pauses, since the adult who stays would be alone with the player.
- A second adult doesn't have to agree. They count from the moment that they're added.
- If one of two second adults leaves while a message is being typed, it's sent, since the other was there throughout. It's refused if the adult who stayed only came to qualify after any adult had gone, as when the registrar records their check to end a pause.
- Being disabled, or losing a check, isn't leaving. It can pause the conversation, but if an adult who was already there then qualifies, a message that was being typed is sent.
- An adult whose check expires or is cleared keeps their place and isn't barred, since most are just renewing.
- The app takes the page's word for when typing began. Someone who pastes their text in afresh, or calls the server directly, can send what they typed while the adults changed, though never into a paused conversation.
- There's no quota on how much one person writes or starts, since every writer is a known person whom a registrar can disable.
- Nobody joins by themselves. Each person, even a young player, needs an email address of their own.
- A check counts through the day that it expires, in the league's time zone, which is UTC until a registrar chooses one.
- Members and registrars are warned 30 days before an expiring check would pause a conversation.
- An expiry date more than ten years after this one is refused as a slip.
- Guardians are named on a player's record, and needn't live with them. Living with a player doesn't make someone a guardian.
- No two households have the same name, whatever its case. Only an empty one can be removed.
- "Guardians who can read it" has only those who can sign in, and a player's own record names any who can't. The overview lists each player who has no guardian who can sign in, unless the player is disabled. A coach can still write to them.
- A team's name follows the rules for a household's. Anyone may be on several teams, even if they're disabled or haven't signed in yet. Someone on a team can't stop being a coach.
- Only a team that has no coach, no player and no conversation can be removed.
- The overview lists the players and coaches who have no team, apart from those who are disabled.
- A registrar who already coaches a team may put players on it, since registrars are trusted.
- Moving a player between teams takes two saves. The form names anyone whom the first would take out.
- Until there's a team, any coach can start a conversation with any player. After that a coach is shown only their own players, though any checked adult can still be the second adult, and older conversations carry on.
- The form for a new conversation offers the players' guardians, and every other checked adult who can sign in, even one who lives with the coach. Only those who would do alone are marked "Qualifies", and each of the rest says what's lacking.
- A player who hasn't signed in yet can be picked, but a disabled one can't.
- A team conversation is started by one of that team's own coaches, with the players that it has at that moment, and is shown under the team's name. It carries on if the team is later emptied.
- A player who is put on a team reads all that was said before in its conversations, and so do their guardians, even if the player had gone from them. A new coach isn't put in.
- If the team has any conversations, each new player and each of their guardians gets one mail for the save, even the registrar who saved it. It's dropped if by then they can't sign in, or the player is no longer theirs or on the team.
- In each conversation, a save's notices are first of the players who go, then of those who enter, and then of the adults who are taken out. So a player who goes isn't told who replaced them.
- Someone whose player has gone keeps the conversation in their list as it was then, under the name that the team had before that save. With several such players, they read up to the last one's going. An adult who is still in it, or has left it, keeps what that gives them.
- A player's coming or going doesn't itself refuse anyone else's message that's being typed.
- Losing a tie is an ordinary taking out, in the name of the registrar who saves the team, who may be taken out too. It covers hand-picked conversations. An adult who had no tie, such as a checked volunteer, stays. The form first names those who would be taken out.
- An adult who is added can read all that was said before.
- Everyone who is put in a conversation is mailed, and so are the guardians when one starts. Each such mail says what its sender did at the time, however late it goes. No mail about a conversation goes to someone who hasn't signed in.
- A coach has a box, "Also send by email", in any conversation that they can write in, even one that they joined as a guardian. It starts unticked, and is unticked after each message that's sent. Until then the tick stays with the text, through a refusal, a pause or a reload.
- Anyone else's message is refused if it asks to be mailed. If someone stops being a coach while they type, the box goes, and their message is sent as an unticked one.
- A ticked message is mailed to the conversation's members and its players' guardians, even barred ones, apart from its writer. Someone who has it in their list but can't read the message gets none. The mail has the conversation's subject, the coach's name, the whole text and a link, and says to answer there. It's from the league's address, and shows no other but its reader's.
- That mail is dropped if, before it can be sent, its reader is disabled or can no longer read the message, as when they leave or are removed as a guardian. It still goes to a player who has since gone from the team, and their guardians. Someone who comes in or is enabled after the message gets none.
- It's also dropped if its writer is disabled when it would be sent, which is asked at each try, even while the relay is down. Enabling them doesn't bring it back, and the message and its mark stay. It still goes if they've only left or been taken out, or the conversation has paused.
- A ticked message is marked "Also sent by email" as soon as it's saved, and sending doesn't wait for the mail. If the relay is down, each mail is tried for three days, and is dated when the message was written.
- If it isn't known whether the relay took a mail, it's handed over again under the same Message-ID, since a rare second copy is better than a family missing it.
- One registrar is enough to name a guardian or record a check, since many leagues have only one.
- When a save changes a player's guardians, one mail goes to each person who was a guardian before it and can sign in, even the registrar who saved it. For those who stay, it names the player, the registrar, and everyone added or removed. For one who is removed, it says only that they're no longer recorded as that player's guardian, by the name that the player had before the save. It's dropped if they're disabled before it can be sent.
- An adult who has left can come back if they're a coach, a guardian or currently checked. Meanwhile their list shows its subject and when it was last active, and they can see who is in it.
- Saving a record takes each guardian whom it removes out of that player's conversations that they're in or have left, even ones that the player has gone from, unless they're still the guardian of another player who is there now. That goes for a checked adult, a coach and the registrar who is saving. It's an ordinary taking out in that registrar's name, whose notice gives no reason, and it's saved with the record or not at all. The form warns of it beforehand.
- Adults whom one save takes out go at the same moment. If that pauses the conversation and one of them was a second adult, a message that was being typed is refused.
- A bar covers one conversation. A removed guardian who has a current check can still be added to the child's others unless their account is disabled, and the form's warning says so.
- A barred adult can't join or be added, and the refusal says that it takes a registrar. They aren't offered for adding, and a pause never names or counts them as a way to reopen it.
- Nobody is barred or taken out for a save or a taking out that was made before the app had bars.
- The registrar's overview shows who is barred from each conversation, each with "Allow back". A registrar can't allow themselves back.
- Allowing someone back leaves a notice, and doesn't put them in. They can then be added, or join as a guardian, by the usual rules.
- Members see why an adult in their conversation doesn't qualify. Its adults also see the name of every checked adult in the league.
- A pause lists each single step that would reopen it: an adult joins, comes back, is added or gets a check, or a coach who has no second adult leaves it to another coach. If no single step would, it lists the kinds of step. It never suggests enabling or disabling an account, or changing someone's household or kind, even if that's the only single step that would reopen it.
- A message that's refused stays in the box. Once its writer has been told that the second adult changed, sending it again works, unless another has left since.
- An unsent message stays on the device, with when it was begun, until it's sent or discarded or its writer signs out. It can be edited during a pause, but a new one can't be begun.
- Enter in a box that searches only picks the highlighted match, if there is one. Erasing a search of people shuts its list, so that Enter then picks nobody. A click or an arrow opens it again.
- A screen shows up to 500 messages and notices, and then turns a page at a time. Someone who is more than 99 of them behind sees "99+" in place of their unread count.
- A message, a subject or a name that has only control characters and blanks is refused, as an empty one is. One that was saved earlier is still shown, and a record that has such a name can be saved without changing it.
- A subject has up to 120 characters, and a message up to 4,000.
- An invitation can be withdrawn unless its person is someone's guardian, is on a team, or is in a conversation or has gone from one. Anyone else who goes is disabled, and what they wrote stays.
