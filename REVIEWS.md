# Reviews

## 2027-01-08, of 080b6b9
One small bug. I found no way to unmask a writer, link aliases, learn of a pause or dodge one, and no lost data or panic.

### The bug
**Members are sent a hidden answer's hour.**
- *Input.* On Monday 1 March at 09:00 UTC, Ann starts "Pay" and Bo starts "Desks". On Wednesday at 14:00 an office-holder answers "Pay", and at 17:00 a moderator hides that answer. Bo, a member who hadn't seen it, then opens the list of threads.
- *Right answer.* Nothing that Bo is sent has the answer's hour. Rule 25 in NOTES.md says "Of a hidden answer, members are sent only that it's hidden", and README.md called it proved that no member's query depends on that hour.
- *What it did.* `threads/list` gave "Pay" an `active_hour` of `2027-03-03T14:00:00.000Z`. The page put it first, as "0 replies, today". The answer's words, address and office stayed hidden, so the harm is slight.

### For the owner to decide
I saw each of these. None breaks a written rule, but each could hurt someone.
1. **Lifting a strike can put back a name that another moderator has just hidden.** Post 3 names a colleague, and has a contested strike for something else. Mi opens "Lift…" while it's shown, so the dialog has no checkbox. As she types, Mo hides post 2 with its replies. "Show the post again" appears in her open dialog, already ticked, and "Lift strike" shows post 3 to everyone, with no message. Should that box start unticked, or the lift be stopped once, as it is when the strike changes?
2. **A wholly hidden thread can't be found again.** Mo hides an opening post with its only reply. The thread leaves the list, even for moderators, and isn't under Moderation unless it has a report or a strike. To undo a mistake, a moderator who didn't write in it needs its address. Should moderators have a list of what's hidden?
3. **A moderator who has replied can't use "Hide with replies…"** (the open question in NOTES.md). The name stays up until another moderator comes, or they hide the rest one at a time, which leaves just their own alias standing. A moderator who replies "Please don't name people" is in just that position.
4. **"Hide with replies…" goes with the post's words.** If Ann withdraws the post that named someone, or a moderator uses "Hide post" first, it's no longer offered there, though the replies still repeat the name. The ticket asks for that, but it's a likely order of events.
5. **Every member is sent each post's hour.** NOTES.md says that only the day is shown "so that it can't be matched with who was at their desk", but `discussion/read` has the hour, for anyone who opens their browser's tools. Rounding also shifts a day: a post made at 00:15 in India is at once dated "yesterday".
6. **A fast clock makes a long pause** (a gap that README.md names). With the server's clock 20 days fast for the third strike, and then put right, Ann was paused for 27 days. Only she is told, so no moderator knows to lift it.

### What I tried
- **The built server:** visitors, members and a demoted moderator on others' routes; a repeated request, and its key from another account; extreme ids; markup, control characters and invisible text; odd addresses and searches; and what the log says of all that.
- **At once:** eight first replies and agreements from one person, three strikes on one post, and 60 races of a reply against hiding with replies.
- **Saved data:** a kill and a restart, a data file cut short (it refuses to start), and an upgrade from 3a7615f with a pause, a held contest and a 1,200-post thread.
- **Size:** 25 full threads, with about 435 MB of posts. The list took 0.2 s, and a search 2.8 s. I didn't go on to README.md's limits of 100 MB in one thread, or ten seconds for a search. 1,200 invitations were all sent and listed.
- **Chromium:** hiding 999 of the longest posts took 1.4 s, though that thread took 11 s to open, and 1.7 s with short posts. I also tried Back with a dialog open, a session that ends mid-contest, another person signing in on that tab, Back after signing out, and what's left in the browser's storage.
- **Scenes:** a lost reply and an outage while hiding, a post hidden under an open strike form, the end of a pause, and a held contest's arrival.

## 2027-01-08, of c1bd32e
A second review of the same code, which looked where the first didn't. One more bug, which takes a vandal. I found no panic or lost data, and no way to unmask a writer beyond those that README.md names.

### The bug
**One member can cut off the rest of a thread with blank lines.**
- *Input.* Ann starts a thread. Bo replies 140 times, each with 4,999 line breaks and an "x", which the reply form accepts. Cy then replies "a real reply". Ann opens the thread in Chromium, on a high-density screen (a scale factor of 2).
- *Right answer.* She can read Cy's reply and answer it. NOTES.md says that a member reads every thread and replies. This one shows 142 of its 1,000 posts, and Bo is within his 200 for the day.
- *What it did.* Each of Bo's posts was 128,091 pixels tall, and the page ended in the middle of one, with no message. Neither Cy's reply nor the reply form could be brought on screen, by scrolling, by focusing the form or by the reply's link. With 120 such posts both could. At a scale factor of 1, 270 did the same. The thread came back once all 140 were hidden, one at a time.
- *It reaches the moderators too.* Three members reported those 140 posts. A report of "Unmasking" in a later thread was then past the end of the queue's page, and hiding the 140 didn't shorten that page.

### For the owner to decide
I saw each of these. README.md names the gaps behind 1 and 3.
1. **A leaver can be unmasked, and won't notice.** The admin disables Gi, who has left, and later enables her. Whoever now gets her mail uses "Forgot your password?", signs in, reads Your masks and dismisses her notice. An employer often keeps a leaver's mailbox, and the Guide's "You'd notice" is only true of someone who still signs in. Should there be a way to close an account for good?
2. **A strike can be upheld for a reason that its writer couldn't answer.** Mo gives Bo a strike for "Personal attack", which Bo reads and contests. Mi then adds a reason for "Unmasking". Bo gets no dot for it, and is refused with "You've already contested this strike." The admin can uphold it at once, citing "Unmasking". Should a new reason bring a dot, or another contest?
3. **An admin with a second address can end their own pause.** A paused admin had invited admin+2@example.com and made it a moderator. From that account they lifted their own strike, and the pause ended. Two such addresses also took a forum of eight people past the warning about ten. Only admins can see those accounts. Is trusting admins enough?
4. **Enabling an invitee leaves them with no way in.** The admin disables Cy before he has accepted, and enables him. People says "Invited", but his link is dead, and asking for a new one sends nothing. The admin isn't told to invite him again. If they withdraw the invitation first, he joins with no notice of the disabling, though NOTES.md gives an invitee one.
5. **A colleague can keep someone from signing in, with no notice.** While ten connections guessed at Bo's password, his right one was refused from the same network address, with "There have been too many attempts." It worked from another. That's the server library's way, but an office often shares one address, and rule 17 is there because a lockout can test who is behind an alias.
6. **On a slow line, a reply can lose the post that it answers.** With two seconds of delay, Cy sends a reply, presses Reply on post 2 and types another. When the first is saved, "Replying to…" goes and the new text stays. It's then posted to everyone, so it isn't under post 2 for "Hide with replies…".

### What I tried
- **What open tabs are sent,** in Chromium: nothing reached a member for another's strike, and nothing reached anyone else for a held contest, a starter's reading, a dismissed notice or a sign-in. A page on another port couldn't withdraw a post, read Your masks or frame the app.
- **Accounts:** odd pasted addresses; 200 people accepting and signing in, one after another, from one network address; 15 races of two admins demoting each other; restarts with ADMIN_EMAIL set to a disabled admin, a member and a new address; and the log after 3,000 refused replies and 500 refused changes of role.
- **Mail, through a relay of my own:** slow, deferring, refusing one address among 61, and a restart while sending. With no restart, deferred mail was tried again within five minutes. A refused address shows only in the log, and stays "Invited".
- **The page, in Chromium:** signing out with other tabs open; a change of password or a restart under a draft; invitation and reset links; links to a post; double clicks on Hide and Dismiss; withdrawing while offline; a post hidden under "Withdraw this post?", and a case dismissed under a strike form, both of which say so; fast typing in the search; and nine screens at widths of 320 and 800 pixels. Only a thread full of stacked accents and other odd text ran off the side.
- **Search:** curly quotes, ligatures, full-width letters and spaces, and German, Turkish, Greek and Japanese words were all found.
- **Size:** 3,300 threads with 300 clients following the list, and 10,000 agreements from one person, with nothing slow. One office-holder added 1.6 GB of answers in under a minute, as README.md allows. A search then took 10 to 12 s, and the list and a thread still opened at once.
- **Not tried:** `stet deploy docker` and restoring a backup, since this copy of Stet lacks its extra tools. `stet release` passed, but couldn't `--verify` for the same reason. Nor did I try 100 MB in one thread.
