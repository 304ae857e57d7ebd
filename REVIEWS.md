# Reviews

## 2027-01-09, at 8b863a4
There are two small bugs. Neither loses data, shows anyone what they may not read, or lets a message be saved without a second adult.

### Bugs
**1. A delayed mail can name the wrong person as having started a conversation with a child.**
- Input: Cal starts a conversation with Maya, and Dana as second adult. The relay goes down. Dana adds Maya's guardian Ben, who then leaves. The relay comes back.
- Right answer: Ben is told that Dana included him, or is told nothing. Dana isn't a coach and started nothing, and it's an alarming thing to tell a parent about a volunteer.
- What it did: Ben was mailed "dana has started a conversation with your child. You can always read it." That was on the built server.

**2. A new message can be begun during a pause, in a second tab.**
- Input: Cal types "first" in a conversation, and doesn't send it. Dana leaves, so it pauses. He opens it in another tab of the same browser, where the box is empty, and types "new in pause".
- Right answer: that box takes no typing. NOTES.md says that an unsent message "can be edited during a pause, but a new one can't be begun".
- What it did: the box took the text, kept it as a second draft, and said "You can send it once the conversation reopens." That was in a scene.

### For the owner to decide
These are gaps that README.md or NOTES.md names, or that follow from a rule there. Each was seen on the built server, and could hurt someone.
1. **Disabling a coach doesn't stop their mail.** Disabling is the only answer to someone who misuses the app, since there's no quota. Cal sent five ticked messages to a team with 203 readers, and was disabled at once. 1,009 mails still went out afterwards, most of them to children. A registrar has no way to stop them.
2. **A registrar who is a parent can read any team's conversations,** with no second account. Ben put his own child on another team and took her off again, and could then read all that had been said there. It leaves two notices, and the team's families aren't mailed.
3. **A removed guardian who has a check can be let in again by any adult member.** Someone who had only been reading was removed from Maya's record, so had no bar. Cal added them, and they read all of it. The form warns the registrar of this, but nobody tells Cal.
4. **A bar covers one conversation.** Cal, who had no check, was taken out of his conversation with Maya. He at once started another with her, and sent a message in it by email. An adult whose check has been cleared also goes on writing to players.
5. **"Also sent by email" doesn't mean that it arrived.** The message is marked even if the server has no mail settings, or the relay refuses an address for good. Only the log says so, and the coach may believe that every family knows.
6. **A crash can send a mail twice** (NOTES.md, open question 2). Killing the server during a mailing gave 6 of 203 readers a second copy. An ordinary restart gave none.
7. **The server takes the caller's word for when typing began.** After Dana left and Eve was added, a direct call with the true number was refused, and one with a made-up number was saved.
8. **One member can fill the server.** A player's script saved 3,000 of the longest messages, or 48 MB, in 2 s. A coach's started 20,000 conversations in 8 s, which made the guardian's list 6 MB. I didn't go on until it was full.
9. **A league's only registrar can't take one step that a pause lists.** If she is in the conversation and has no check, it offers recording a check for her, which only another registrar may do.

### What I tried, and found right
- **Mail, through a real relay:** the longest subjects and messages, with emoji, control characters, lone dots and text that looks encoded. Full, deferred and unknown mailboxes among good ones, sending limits, no mail settings, and a restart while busy.
- **The server:** a stranger, a registrar and a visitor on the routes that read or change a conversation. Four writers at once while the second adult came and went. A guardian who had read past the cutoff that they were then left with. Invitations that are disabled, enabled and sent again, look-alike names and addresses, odd dates, every time zone, and a second server on the same data.
- **Size:** a roster of 3,000, and five conversations that each had 250 players and all their guardians. No call took over half a second.
- **The page:** drafts and ticks across conversations, tabs, reloads and Discard. Typing or moving away during a slow send, and sending again after a lost reply. Messages of 4,000 and 4,001 characters, two registrars editing one record or team, the mailed link when signed out, and a 360 px screen.
- **An upgrade, in Chromium:** data and an unsent draft from the release before messages by email. The data opened, and the draft came back and was sent.

## 2027-01-09, a second look, at 9ac8ee8
The code is the same as above, so this looked elsewhere: at the forms, the keyboard, accounts and damaged data. There are two more bugs, both on the page. Neither loses data or lets a message be saved without a second adult. Everything here was seen on the built server, with the page in Chromium.

### Bugs
**1. A coach who has no check isn't offered the checked coaches, so may be unable to start a conversation that the rules allow.**
- Input: Cal, Eli and Fay coach the Hawks, and live apart. Eli and Fay are checked, and nobody else in the league is. Cal opens "New conversation" and chooses the Hawks.
- Right answer: he's offered Eli and Fay, and can start with both, since they cover him and each other. SPEC.md says that the app names the checked adults who could make it acceptable. NOTES.md says that a coach needs no check, and that any checked adult can be the second adult. A direct call with those two starts it, and it takes messages.
- What it did: it listed neither, and said "Nobody else qualifies. The registrar can record more checks." He had nobody to tick who would do, and Start was refused. With a checked volunteer in the league, it offered only her.

**2. Pressing Enter in a search box starts the conversation, or saves the team, half finished.**
- Input: Cal enters a subject, picks Maya and ticks Dana. To add Leo he types "Loe" under Players, and presses Enter, which is how he'd pick a name that matched. Or he types "Jo" in the search of checked adults, and presses Enter.
- Right answer: the form stays open. He was searching, and a conversation can't be deleted, nor a hand-picked one's players changed.
- What it did: it started the conversation without Leo or Jo, and mailed Maya, her guardian and Dana. The team's form does the same. A registrar removed Leo, typed "Zeo" for Zoe and pressed Enter. That saved the team without Zoe, and took out Leo's guardian, as the form's warning had said that saving would.

### For the owner to decide
1. **A parent who is entered as a player by mistake loses their address for good.** Player is the form's default. Once they've accepted, they can't be made an adult, named as a guardian or withdrawn, and the address can't be invited again, even if they're disabled. No address can be changed either. A player who grows up to coach is stuck in the same way.
2. **Putting the wrong player on a team can't be undone.** Sam was put on the Hawks and taken straight off. His guardian could still read all that had been said, and couldn't be taken out. Neither the members' panel nor the overview lists her, so only the two notices show it.
3. **Two adults with the same name look the same to a coach.** Two checked Danas were both offered as "Dana, Has a current check", though players are shown with their household. The wrong one would read everything, and only a registrar could take her out.
4. **A guardian who has never signed in is shown as one who can read.** Zoe saw Una under "Guardians who can read it", and the overview said that every player has a guardian. Una hadn't accepted her invitation, and wasn't mailed when the conversation started. A mistyped address would look the same.
5. **If the only coach is disabled, the pause says "There's no coach in it" beside his name.** Members still see "Cal, Coach", with no reason, though a disabled second adult is marked "Can't sign in". The registrar's overview lists him under Coaches too.
6. **A guardian who coaches can pause their child's conversation by joining, with no warning.** Kit lives with its second adult, and its coach has no check. Adding or leaving warns of a pause, but Join doesn't.
7. **"Show earlier messages" loses the reader's place.** Until the screen is full, it jumps back 100 messages, to the first of those that it fetched. None is missing.

### What I tried, and found right
- **Typing while the second adult is replaced:** a double click on Send, Enter twice or held down, sending while offline, and continuing the draft in another tab. Each was refused. Deleting the text and undoing that gets it sent, like the pasting that NOTES.md names. Enter while composing Japanese doesn't send.
- **A real midnight,** in a zone that's 9½ hours behind UTC, with 20 pages open. The server, the coach's page and the overview paused in that second, and his text stayed.
- **A shared device:** signing out with a second tab open, Back, and someone else signing in after a session has ended. Nobody saw another's draft or messages. A removed guardian's open page emptied by itself.
- **Forms:** half a date, February 30, a two-digit year, a list of guardians that changed during an edit, a double click on Start, and a player or an adult who dropped out while chosen.
- **Accounts:** two registrars demoting or disabling each other at once, 68 times, which always left one. Restarts with ADMIN_EMAIL naming a demoted, disabled, invited or new person. Invitations through an outage and a kill, 400 in a row, and a withdrawn link. An address that the relay can't take is accepted and gets no mail, and the registrar isn't told.
- **Repeats and strangers:** an old call sent again after a restart or after losing access, one key used by two people, a call from another site, and a second session after a change of password.
- **Damaged data:** a journal that was cut in half, emptied or had a bit flipped stopped the server, with the reason.
- **The page at size:** 3,600 people, 80 teams and 2,000 conversations, where each of the registrar's screens that I opened took under a second. Paging both ways through 1,300 messages skipped none. A name of 100 letters with no space runs off a phone's screen.
