# Reviews

## 2027-01-08, of 080b6b9
One small bug. I found no way to unmask a writer, link aliases, learn of a pause or dodge one, and no lost data or panic.

### The bug
**Members are sent a hidden answer's hour.**
- *Input.* On Monday 1 March at 09:00 UTC, Ann starts "Pay" and Bo starts "Desks". On Wednesday at 14:00 an office-holder answers "Pay", and at 17:00 a moderator hides that answer. Bo, a member who hadn't seen it, then opens the list of threads.
- *Right answer.* Nothing that Bo is sent has the answer's hour. Rule 25 in NOTES.md says "Of a hidden answer, members are sent only that it's hidden", and README.md called it proved that no member's query depends on that hour.
- *What it did.* `threads/list` gave "Pay" an `active_hour` of `2027-03-03T14:00:00.000Z`. The page put it first, as "0 replies, today". The answer's words, address and office stayed hidden, so the harm is slight.

### For the owner to decide
I saw each of these. None breaks a written rule, but each could hurt someone.
1. **Lifting a strike can put back a name that another moderator has just hidden.** Post 3 names a colleague, and has a contested strike for something else. Mi opens "Lift…" while it's shown, so the dialog has no checkbox. As she types, Mo hides post 2 with its replies. "Show the post again" appears in her open dialog, already ticked, and "Lift strike" shows post 3 to everyone, with no message. Should that box start unticked, or the lift be stopped once, as it is when the strike changes?
2. **A wholly hidden thread can't be found again.** Mo hides an opening post with its only reply. The thread leaves the list, even for moderators, and isn't under Moderation unless it has a report or a strike. To undo a mistake, a moderator who didn't write in it needs its address. Should moderators have a list of what's hidden?
3. **A moderator who has replied can't use "Hide with replies…"** (the open question in NOTES.md). The name stays up until another moderator comes, or they hide the rest one at a time, which leaves just their own alias standing. A moderator who replies "Please don't name people" is in just that position.
4. **"Hide with replies…" goes with the post's words.** If Ann withdraws the post that named someone, or a moderator uses "Hide post" first, it's no longer offered there, though the replies still repeat the name. The ticket asks for that, but it's a likely order of events.
5. **Every member is sent each post's hour.** NOTES.md says that only the day is shown "so that it can't be matched with who was at their desk", but `discussion/read` has the hour, for anyone who opens their browser's tools. Rounding also shifts a day: a post made at 00:15 in India is at once dated "yesterday".
6. **A fast clock makes a long pause** (a gap that README.md names). With the server's clock 20 days fast for the third strike, and then put right, Ann was paused for 27 days. Only she is told, so no moderator knows to lift it.

### What I tried
- **The built server:** visitors, members and a demoted moderator on others' routes; a repeated request, and its key from another account; extreme ids; markup, control characters and invisible text; odd addresses and searches; and what the log says of all that.
- **At once:** eight first replies and agreements from one person, three strikes on one post, and 60 races of a reply against hiding with replies.
- **Saved data:** a kill and a restart, a data file cut short (it refuses to start), and an upgrade from 3a7615f with a pause, a held contest and a 1,200-post thread.
- **Size:** 25 full threads, with about 435 MB of posts. The list took 0.2 s, and a search 2.8 s. I didn't go on to README.md's limits of 100 MB in one thread, or ten seconds for a search. 1,200 invitations were all sent and listed.
- **Chromium:** hiding 999 of the longest posts took 1.4 s, though that thread took 11 s to open, and 1.7 s with short posts. I also tried Back with a dialog open, a session that ends mid-contest, another person signing in on that tab, Back after signing out, and what's left in the browser's storage.
- **Scenes:** a lost reply and an outage while hiding, a post hidden under an open strike form, the end of a pause, and a held contest's arrival.
