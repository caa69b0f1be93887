# Notes

## Open questions
The brief is silent on these. Each has the answer that the app gives today.
- **What happens after the third strike?** A pause that has been served wipes the slate. That includes strikes given during the pause, which are for posts written before it.
- **Do strikes fade with time?** No. One counts until it's lifted, or a pause is served.
- **Who decides a contest?** Any moderator but the writer. One who gave the strike may lift it at once, but has to leave two days for a second opinion before upholding it. The app never asks whether another moderator is free to decide, since the answer could show that one of them is the writer.
- **Who may join?** Only people whom an admin invites. With open joining, outsiders could read the forum, and a paused writer could make a second account.
- **May a writer escape a strike by withdrawing?** Yes, if the post isn't yet hidden or reported, so an insult can be posted, read and taken back. Letting moderators judge every withdrawn post would stop that, but they'd read what a writer took back for giving them away.
- **Should one admin be able to disable accounts, and see who has accepted an invitation?** They can. By disabling someone, or all but a few, they can test who is behind an alias, and when few have accepted they know that it's one of those. A second admin's consent, or a notice to members, would make that harder.
- **Does part of a pause count, if a lift ends it?** No. Someone who wins a contest on the sixth day keeps two strikes, and the next brings a full week, where losing would have wiped the slate a day later. The days served could be taken off.
- **Should a strike close reports that its moderator hasn't seen?** It does, even those for another house rule, and their senders can't report again. They could stay in the queue until dismissed.
- **Should a writer learn just when a strike was given?** They do, from their pause's end and the data behind their page, which hints at which moderator gave it. It could be rounded to the hour, as a post's time is.
- **How much may one person add?** The limits in rule 7 are a guess. Nothing limits a thread's length or the forum's size.

## Rules that always hold
Who may see and do what:
- A **visitor** sees the sign-in form, and nothing of the forum.
- A **member** reads every thread, starts threads, replies, agrees with or reports other people's posts, and withdraws their own. They see their own aliases and strikes, and contest those strikes.
- A **moderator** is a member who also sees reports, strikes and contests, under the same aliases as everyone else. They give and lift strikes, decide contests and hide posts.
- An **admin** is a moderator who also invites people, gives roles and disables accounts. They see who has an account, and nothing of what anyone has done with it.

Secrecy:
1. Nobody else is shown who is behind my alias, which aliases are mine, or whether I'm paused.
2. Nobody else is shown that it was I who agreed with a post, reported it or gave it a strike.
3. Of the members, only I see my strikes.

Aliases and posts:

4. I keep one alias throughout a thread.
5. My alias is new. Nobody has had it before, in any thread, and nobody else can write under it.
6. Nobody rewrites a post, and only its writer withdraws it. A withdrawn post stays withdrawn.
7. I count once among those who agree with a post. I add at most 200 posts and 50 reports in a day, by UTC.

Strikes:

8. Only a moderator gives a strike, and always with a reason. Nobody rewrites or drops a reason, and only a lift replaces a ruling.
9. Nobody moderates their own post.
10. Several strikes on one post count as one.
11. At my third strike, whichever aliases earned them, I can't post for a week.
12. Only I can contest my strike. I do it once, under the alias that earned it, even while I'm paused.
13. A lifted strike doesn't count, and stays lifted.

## Other rules that a user would notice
- A post's time is saved only to the hour, and shown only as a day, so that it can't be matched with who was at their desk.
- A contested strike counts until it's lifted. If lifting one leaves fewer than three, the pause ends at once, and the other two go on counting.
- A moderator can lift a strike that was never contested, or that was upheld. That post can't be given another.
- A pause only stops new posts. A paused person can still agree, report, withdraw and moderate.
- A writer may have a contest held back for a random 2 to 24 hours, since contests that arrive together suggest one writer.
- A withdrawn post's words are shown to nobody, unless it's hidden, has an open report or has ever had a strike. Then moderators can still read it and judge it.
- A thread's title goes with its opening post, if that's withdrawn or hidden. A thread with no post left to show isn't listed.
- A person reports a post once.
- If someone else changes a strike while a moderator has it on screen, their first try at deciding it is stopped with a message.
- After the first 2,048 aliases, they come with a number, as in Gray Heron 2.
- What's typed isn't kept on the device, so a reload loses it. A search is the exception, since it's part of the address.
- Hiding a post is separate from giving it a strike, so a hidden post doesn't tell members that it has one.
