# Reviews

## 2027-01-09, at 8b863a4
There are two small bugs. Neither loses data, shows anyone what they may not read, or lets a message be saved without a second adult.

### Bugs
**1. A delayed mail can name the wrong person as having started a conversation with a child.**
- Input: Cal starts a conversation with Maya, and Dana as second adult. The relay goes down. Dana adds Maya's guardian Ben, who then leaves. The relay comes back.
- Right answer: Ben is told that Dana included him, or is told nothing. Dana isn't a coach and started nothing, and it's an alarming thing to tell a parent about a volunteer.
- What it did: Ben was mailed "dana has started a conversation with your child. You can always read it." That was on the built server.

**2. A new message can be begun during a pause, in a second tab.**
- Input: Cal types "first" in a conversation, and doesn't send it. Dana leaves, so it pauses. He opens it in another tab of the same browser, where the box is empty, and types "new in pause".
- Right answer: that box takes no typing. NOTES.md says that an unsent message "can be edited during a pause, but a new one can't be begun".
- What it did: the box took the text, kept it as a second draft, and said "You can send it once the conversation reopens." That was in a scene.

### For the owner to decide
These are gaps that README.md or NOTES.md names, or that follow from a rule there. Each was seen on the built server, and could hurt someone.
1. **Disabling a coach doesn't stop their mail.** Disabling is the only answer to someone who misuses the app, since there's no quota. Cal sent five ticked messages to a team with 203 readers, and was disabled at once. 1,009 mails still went out afterwards, most of them to children. A registrar has no way to stop them.
2. **A registrar who is a parent can read any team's conversations,** with no second account. Ben put his own child on another team and took her off again, and could then read all that had been said there. It leaves two notices, and the team's families aren't mailed.
3. **A removed guardian who has a check can be let in again by any adult member.** Someone who had only been reading was removed from Maya's record, so had no bar. Cal added them, and they read all of it. The form warns the registrar of this, but nobody tells Cal.
4. **A bar covers one conversation.** Cal, who had no check, was taken out of his conversation with Maya. He at once started another with her, and sent a message in it by email. An adult whose check has been cleared also goes on writing to players.
5. **"Also sent by email" doesn't mean that it arrived.** The message is marked even if the server has no mail settings, or the relay refuses an address for good. Only the log says so, and the coach may believe that every family knows.
6. **A crash can send a mail twice** (NOTES.md, open question 2). Killing the server during a mailing gave 6 of 203 readers a second copy. An ordinary restart gave none.
7. **The server takes the caller's word for when typing began.** After Dana left and Eve was added, a direct call with the true number was refused, and one with a made-up number was saved.
8. **One member can fill the server.** A player's script saved 3,000 of the longest messages, or 48 MB, in 2 s. A coach's started 20,000 conversations in 8 s, which made the guardian's list 6 MB. I didn't go on until it was full.
9. **A league's only registrar can't take one step that a pause lists.** If she is in the conversation and has no check, it offers recording a check for her, which only another registrar may do.

### What I tried, and found right
- **Mail, through a real relay:** the longest subjects and messages, with emoji, control characters, lone dots and text that looks encoded. Full, deferred and unknown mailboxes among good ones, sending limits, no mail settings, and a restart while busy.
- **The server:** a stranger, a registrar and a visitor on the routes that read or change a conversation. Four writers at once while the second adult came and went. A guardian who had read past the cutoff that they were then left with. Invitations that are disabled, enabled and sent again, look-alike names and addresses, odd dates, every time zone, and a second server on the same data.
- **Size:** a roster of 3,000, and five conversations that each had 250 players and all their guardians. No call took over half a second.
- **The page:** drafts and ticks across conversations, tabs, reloads and Discard. Typing or moving away during a slow send, and sending again after a lost reply. Messages of 4,000 and 4,001 characters, two registrars editing one record or team, the mailed link when signed out, and a 360 px screen.
- **An upgrade, in Chromium:** data and an unsent draft from the release before messages by email. The data opened, and the draft came back and was sent.
