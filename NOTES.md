# Notes
The numbered rules must always hold. The bulleted ones are the others that a user would notice, and that neither SPEC.md nor README.md gives.

## Who may see and do what
1. A **visitor** sees the sign-in form, and nothing of the forum.
2. A **member** reads every thread, starts threads, replies, agrees with other people's posts, reports other people's posts and answers, and withdraws their own posts. They see their own aliases and strikes.
3. A **moderator** is a member who also sees reports, strikes and contests, under the same aliases as everyone else. Only moderators give and lift strikes, decide contests, dismiss reports, and hide posts and answers or show them again. Nobody does any of that to what they wrote themselves.
4. An **admin** is a moderator who also manages accounts. Only admins invite people, give roles, disable accounts, and give, change or remove offices. They see who has an account, and nothing of what anyone has done with it, apart from the signed answers that everyone sees.

## Secrecy
5. Nobody else is shown who is behind my alias, which aliases are mine, or whether I'm paused. Of the members, only I see my strikes.
6. Nobody else is shown that it was I who started a thread, agreed with a post, reported it or gave it a strike, or whether I've read an answer.
7. In the forum's own rows, the time of a post, an answer, an ask or a resolution is saved only to the hour, so that it can't be matched with who was at their desk.
8. The log names the account that made, or was refused, each invitation, withdrawal of one, change of role or office, disabling or enabling. It names nobody for the forum's own requests, which include answering, asking and resolving.

- What's typed isn't kept on the device, so a reload loses it. A search is the exception, since it's part of the address.

## Aliases and posts
9. I keep one alias throughout a thread. It's new: nobody has had it before, in any thread, and nobody else can write under it.
10. Nobody rewrites a post, and only its writer withdraws it. A withdrawn post stays withdrawn.
11. I count once among those who agree with a post.
12. I add at most 200 posts and 50 reports in a day, by UTC. Reports of answers count among those.
13. No reply is accepted into a thread that shows 1,000 posts or more. The opening post counts, and withdrawn and hidden ones don't.
14. However tall a post, an answer, a reason, a contest or a ruling is, it's saved as it was typed, what follows it stays in reach, and every word of it can be read, by keyboard too.

- After the first 2,048 aliases, they come with a number, as in Gray Heron 2.
- A thread with no post left to show isn't listed. Withdrawn and hidden posts still count toward its last activity.
- A full thread says so beside its reply form, which keeps what was typed but can't be sent until there's room.
- A text that would take over about 150 lines on a phone is folded into a box that scrolls, and says so. Any other scrolls only past about 200 lines, as very wide characters can make it. A printout folds nothing.

## Reports and hiding
15. A post's report stays open until a moderator dismisses it, or gives a reason that names its house rule. An answer's stays open until it's dismissed, even if the answer is hidden.
16. Hiding a post with its replies hides nothing but that post and the replies under it, at any depth, and gives no strike. A reply to everyone is under no post, and nor is an answer.
17. It hides all of those that are shown, or none. It's stopped if it would hide a post that the moderator's screen didn't count. It's refused if it would hide one of their own, and only they are told why, since hiding all but that one would show which alias is theirs.
18. Of a hidden answer, members are sent only that it's hidden, and nothing that depends on its hour.

- A post that's withdrawn can only be judged while it's hidden or has an open report, or if it has ever had a strike.
- Hiding a post is separate from giving it a strike, so a hidden post doesn't tell members that it has one.
- Each hidden post or answer is shown again by itself, even if that takes its thread past the limit in rule 13 or 28.
- "Hide with replies…" is offered on someone else's shown post that has a shown reply under it. It doesn't count hidden and withdrawn posts, but reaches the replies under them.
- The count in "Hide 4 posts?" doesn't change while that's asked. If one of those is hidden or withdrawn meanwhile, even the chosen post, confirming still hides the rest.
- Moderators read a hidden answer under Moderation, and not in its thread.

## Strikes and contests
19. A strike always has a reason. Nobody rewrites or drops a reason, and only a lift replaces a ruling.
20. Several strikes on one post count as one.
21. At my third strike, whichever aliases earned them, I can't post for a week.
22. Only I can contest my strike. I do it once, under the alias that earned it, even while I'm paused.
23. A lifted strike doesn't count, and stays lifted.
24. A lift shows a hidden post only if the moderator ticked "Show the post again". That box always starts unticked, even if it appears while the dialog is open.

- A pause only stops new posts. A paused person can still agree, report, withdraw, ask, resolve and moderate.
- A contested strike counts until it's lifted. If a lift leaves fewer than three, the pause ends at once, and the other two go on counting.
- Any moderator but the writer can lift a strike at any time, even one that they gave, that was never contested, or that was upheld. That post can't be given another.
- If someone else changes a strike while a moderator has it on screen, their first try at deciding it is stopped with a message.
- The delay of a held contest is random, since contests that arrive together suggest one writer.
- A writer can see a strike's exact time.
- Your strikes has a dot for each new strike, added reason and ruling, until that has been on its screen, in a tab that's in view.

## Offices and answers
25. Only someone who holds an office at that moment answers, whatever their role, and always under their own address and that office.
26. Nobody rewrites or withdraws an answer.
27. Neither an answer nor whether it's accepted depends on its writer's aliases, strikes or pause. It gives no alias, and isn't a post.
28. No answer is accepted into a thread that shows 20 or more. Hidden ones don't count.

- An office has 1 to 60 characters, and an answer up to 5,000. An invitee or a disabled account can have an office, and it outlasts a disabling or a change of role.
- The answer form shows its address only while it's open. It stays open, with its text, if the office goes or the thread stops taking answers.
- An answer has the same buttons for its writer as for others of their role, so that a picture of a thread doesn't tie an address to an alias. The server refuses them.
- A search finds an answer by its words, but not by its address or office.

## A thread's status
29. Only a thread's starter asks or resolves.
30. A thread's status is the latest of an ask, an answer that isn't hidden, and a resolution, in the order that they happened, even within one hour. Asking while it's awaiting changes nothing.
31. A thread is only resolved while it's answered, and from a screen that showed every answer that it now shows.
32. While its opening post is withdrawn or hidden, a thread has no status, and takes no ask, resolution or answer.

- A resolved thread can be asked about again.
- A starter has read an answer once it has been on the thread's own screen, in a tab that's in view. Their dot goes on while the opening post is withdrawn or hidden.

## Accounts
33. While fewer than ten accounts have accepted their invitation and aren't disabled or closed, the forms for a thread and a reply warn me. Every role counts, and so do paused people. The warning gives no count or names, and never stops a post.
34. If my account is disabled and then enabled, a notice gives me the day of each disabling and the admin's address. It stays until I dismiss it, which clears only what it showed. Nobody else can see or clear it, or learn whether I have.
35. Neither the warning nor the notice depends on anyone's aliases, strikes or pause.
36. Only I can close my account, with my current password, even while I'm paused. An admin has to be given another role first.
37. Closing signs me out everywhere, and nobody ever signs in to that account again. No password or link gets in, no link is sent, and nobody can enable it or invite its address.
38. Closing removes none of my posts, answers, strikes or contests. A held contest still arrives, and is decided like any other.

- Any one admin can disable an account, since that mustn't wait when someone leaves.
- A notice gives days in its reader's time zone. Disabling an account that's already disabled adds nothing to it, but disabling someone who hasn't yet accepted their invitation does.
- People lists a closed account as "Closed", with its role and any office, and an admin can neither disable nor enable it. Its old password is told "That account has been disabled."
