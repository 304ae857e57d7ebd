# Notes

## Open questions
The brief and its tickets leave these open. Each says what the app does today.

1. **Should a removed guardian be kept from the child's other conversations?** A bar covers only the conversations that they were in or had left. One who has a current check can still be added to any other, old or new, and then reads all that was said there. One who is a coach can start a new one with the child, and so can a coach who was taken out by hand. Only disabling their account stops all of that. A bar could be from a player instead.

## Rules that always hold
**Conversations**
- No message is saved unless every coach in the conversation has a second adult in it at that moment. That goes for everyone's messages, and not just the coach's.
- A second adult has a current background check, lives in a different household from the coach, and can sign in.
- Only a coach starts a conversation. From the start it has that coach, a second adult and at least one player. Its players are all players, and its adults all adults.
- A message is refused if its second adult left while it was being typed, even if someone has taken their place.
- Only members write, and only in their own name.
- Any adult may leave, at any time. Nobody else can put them back, unless a registrar has since taken them out and allowed them back.
- An adult whom a registrar takes out is barred, and is never in that conversation again until a registrar has allowed it. Nothing else lifts a bar, not even a new check or being recorded as a guardian again.
- An adult can only be added if they can sign in, and have a current check or are a guardian of a player in it.
- Each change of adults leaves a notice, and each notice is true. A message names the second adults who were there when it was sent, apart from its writer.
- Nothing that's been said is ever edited or deleted, and a conversation's players never change.

**Who sees what**
- A conversation's messages are read by its members and by its players' guardians, and by nobody else.
- Guardians can always read their own child's conversations: without joining, after leaving, without a check, when barred, and while one is paused. Only disabling their account stops that.
- Someone who is removed as a guardian at once loses each of that child's conversations in which they have no other child.
- The registrar sees who is in each conversation and whether it's paused, but not its subject or its messages.

**The roster**
- Only a registrar records households, checks, guardians and who is a coach.
- A registrar can change nothing in their own record but their name. The rest takes another registrar.
- A player never becomes an adult, or an adult a player. Guardians and registrars are adults.

## What each person can do
| | |
|-|-|
| A player | Reads and writes in their conversations. They can't start one, leave one or add anyone. |
| An adult | Reads and writes in theirs, adds a second adult, leaves, and comes back. |
| A guardian | Is an adult who also reads their child's conversations, and may join them. |
| A coach | Is an adult who also starts conversations, with one player or several. |
| A registrar | Is an adult who also keeps the roster, invites and disables people, and can take an adult out of a conversation, or allow them back. |

## Other rules
- A guardian needs a current check to be the second adult, like anyone else. Without one they can still read, join and write.
- A coach needs no check to write. The registrar's overview lists the coaches who lack one.
- If there are two coaches, each needs a second adult, and they can be each other's. So a checked coach covers an unchecked one, but then needs someone else.
- If the only coach leaves, the conversation pauses, since the adult who stays would be alone with the player.
- A second adult doesn't have to agree. They count from the moment that they're added.
- If one of two second adults leaves while a message is being typed, it's sent, since the other was there throughout. It's refused if the adult who stayed only came to qualify after any adult had gone, as when the registrar records their check to end a pause.
- Being disabled, or losing a check, isn't leaving. It can pause the conversation, but if an adult who was already there then qualifies, a message that was being typed is sent.
- An adult whose check expires or is cleared keeps their place and isn't barred, since most are just renewing.
- The app takes the page's word for when typing began. Someone who pastes their text in afresh, or calls the server directly, can send what they typed while the adults changed, though never into a paused conversation.
- There's no quota on how much one person writes or starts, since every writer is a known person whom a registrar can disable.
- Nobody joins by themselves. Each person, even a young player, needs an email address of their own.
- A check counts through the day that it expires, in the league's time zone, which is UTC until a registrar chooses one.
- Members and registrars are warned 30 days before an expiring check would pause a conversation.
- An expiry date more than ten years after this one is refused as a slip.
- Guardians are named on a player's record, and needn't live with them. Living with a player doesn't make someone a guardian.
- No two households have the same name, whatever its case. Only an empty one can be removed.
- There are no teams, so any coach can start a conversation with any player, even one who hasn't signed in yet.
- An adult who is added can read all that was said before.
- Everyone who is put in a conversation is mailed, and so are the guardians when one starts. No mail has a subject or a message from it, and none goes to someone who hasn't signed in.
- One registrar is enough to name a guardian or record a check, since many leagues have only one.
- When a save changes a player's guardians, one mail goes to each person who was a guardian before it and can sign in, even the registrar who saved it. For those who stay, it names the player, the registrar, and everyone added or removed. For one who is removed, it says only that they're no longer recorded as that player's guardian, by the name that the player had before the save. It's dropped if they're disabled before it can be sent.
- An adult who has left can come back if they're a coach, a guardian or currently checked. Meanwhile their list shows its subject and when it was last active, and they can see who is in it.
- Saving a record takes each guardian whom it removes out of that player's conversations that they're in or have left, unless they're still the guardian of another player there. That goes for a checked adult, a coach and the registrar who is saving. It's an ordinary taking out in that registrar's name, whose notice gives no reason, and it's saved with the record or not at all. The form warns of it beforehand.
- Adults whom one save takes out go at the same moment. If that pauses the conversation and one of them was a second adult, a message that was being typed is refused.
- A barred adult can't join or be added, and the refusal says that it takes a registrar. They aren't offered for adding, and a pause never names or counts them as a way to reopen it.
- Nobody is barred or taken out for a save or a taking out that was made before the app had bars.
- The registrar's overview shows who is barred from each conversation, each with "Allow back". A registrar can't allow themselves back.
- Allowing someone back leaves a notice, and doesn't put them in. They can then be added, or join as a guardian, by the usual rules.
- Members see why an adult in their conversation doesn't qualify. Its adults also see the name of every checked adult in the league.
- A pause lists each single step that would reopen it: an adult joins, comes back, is added or gets a check, or a coach who has no second adult leaves it to another coach. If no single step would, it lists the kinds of step. It never suggests enabling or disabling an account, or changing someone's household or kind, even if that's the only single step that would reopen it.
- A message that's refused stays in the box. Once its writer has been told that the second adult changed, sending it again works, unless another has left since.
- An unsent message stays on the device, with when it was begun, until it's sent or discarded or its writer signs out. It can be edited during a pause, but a new one can't be begun.
- A screen shows up to 500 messages and notices, and then turns a page at a time. Someone who is more than 99 of them behind sees "99+" in place of their unread count.
- A subject has up to 120 characters, and a message up to 4,000.
- An invitation can be withdrawn unless its person is someone's guardian or is in a conversation. Anyone else who goes is disabled, and what they wrote stays.
