# Notes

## Open questions
- **Should someone who has been disabled still be able to close their account?** Closing takes a sign-in, so a leaver who is disabled first can't do it, and nor can someone who has been made an admin. The ticket gives no way round either, so there's none, and the Guide says to close before leaving.

## Rules that always hold
Who may see and do what:
- A **visitor** sees the sign-in form, and nothing of the forum.
- A **member** reads every thread, starts threads, replies, agrees with or reports other people's posts, and withdraws their own. They see their own aliases and strikes, and contest those strikes. They ask for an answer in a thread that they started, resolve it, and report other people's answers. They can close their own account.
- A **moderator** is a member who also sees reports, strikes and contests, under the same aliases as everyone else. They give and lift strikes, decide contests, and hide posts, alone or with their replies, and answers.
- An **admin** is a moderator who also invites people, gives roles and offices, and disables accounts. They see who has an account, and nothing of what anyone has done with it, apart from the signed answers that everyone sees.
- An **office-holder**, of any role, also answers threads for the company.

Secrecy:
1. Nobody else is shown who is behind my alias, which aliases are mine, or whether I'm paused.
2. Nobody else is shown that it was I who agreed with a post, reported it or gave it a strike.
3. Of the members, only I see my strikes.

Aliases and posts:

4. I keep one alias throughout a thread.
5. My alias is new. Nobody has had it before, in any thread, and nobody else can write under it.
6. Nobody rewrites a post, and only its writer withdraws it. A withdrawn post stays withdrawn.
7. I count once among those who agree with a post. I add at most 200 posts and 50 reports in a day, by UTC. Reports of answers count among those.
8. No reply is accepted into a thread that shows 1,000 posts or more. The opening post counts, and withdrawn and hidden ones don't.

Strikes:

9. Only a moderator gives a strike, and always with a reason. Nobody rewrites or drops a reason, and only a lift replaces a ruling.
10. Nobody moderates their own post.
11. Several strikes on one post count as one.
12. At my third strike, whichever aliases earned them, I can't post for a week.
13. Only I can contest my strike. I do it once, under the alias that earned it, even while I'm paused.
14. A lifted strike doesn't count, and stays lifted.
15. A report stays open until a moderator dismisses it, or gives a reason that names its house rule.

Accounts:

16. While fewer than ten accounts have accepted their invitation and aren't disabled or closed, the forms for a thread and a reply warn me. Every role counts, and so do paused people. The warning gives no count or names, and never stops a post.
17. If my account is disabled and then enabled, a notice gives me the day of each disabling and the admin's address. It stays until I dismiss it, which clears only what it showed. Nobody else can see or clear it, or learn whether I have.
18. Neither the warning nor the notice depends on anyone's aliases, strikes or pause.
19. The log names the account that made, or was refused, each invitation, withdrawal of one, change of role or office, disabling or enabling. It names nobody for the forum's own requests, which include answering, asking and resolving.

Answers:

20. Only an admin gives, changes or removes an office.
21. Only someone who holds an office at that moment answers, always under their own address and that office.
22. Nobody rewrites or withdraws an answer.
23. Neither an answer nor whether it's accepted depends on its writer's aliases, strikes or pause. It gives no alias, and isn't a post.
24. No answer is accepted into a thread that shows 20 or more. Hidden ones don't count, and can be shown again past that.
25. Only a moderator who didn't write an answer hides it, shows it again or dismisses its reports. Of a hidden answer, members are sent only that it's hidden, and nothing that depends on its hour.

Status:

26. Only a thread's starter asks or resolves. Nobody else learns who that is, or whether they've read an answer.
27. A thread's status is the latest of an ask, an answer that isn't hidden, and a resolution. Asking while it's awaiting changes nothing.
28. A thread is only resolved while it's answered, and from a screen that showed every answer that it now shows.
29. While its opening post is withdrawn or hidden, a thread has no status, and takes no ask, resolution or answer.
30. In the forum's own rows, the time of an ask, a resolution or an answer is saved only to the hour.

Hiding a post with its replies:

31. It hides nothing but the chosen post and the replies under it, at any depth, and gives no strike. A reply to everyone is under no post, and nor is an answer.
32. It hides all of those that are shown, or none. A request that's stopped or refused hides nothing.
33. It's stopped if it would hide a post that the moderator's screen didn't count, and refused if it would hide one of their own.

Closing an account:

34. Only I can close my account, with my current password, even while I'm paused. An admin has to be given another role first.
35. Closing signs me out everywhere, and nobody ever signs in to that account again. No password or link gets in, no link is sent, and nobody can enable it or invite its address.
36. Its posts, answers, strikes and contests stay as they are. A held contest still arrives, and is decided like any other.

Lifting a strike:

37. A lift shows a hidden post only if the moderator ticked "Show the post again". That box always starts unticked, even if it appears while the dialog is open.

Tall text:

38. However tall a post, an answer, a reason, a contest or a ruling is, what follows it stays in reach, and every word of it can be read, by keyboard too. It's saved as it was typed.

## Other rules that a user would notice
The owner has settled these, along with the limits in rule 7, and those that README.md gives for answers and offices and under "Other limits":
- Joining is by an admin's invitation. Admins see who has joined, and any one of them can disable an account, since a leaver must be locked out at once.
- Strikes don't fade. A pause that has been served wipes the slate, including strikes that were given during it.
- A third strike always brings a full week, even if a lift cut an earlier pause short.
- Any moderator but the writer decides a contest. One who gave the strike may lift it at once, but has to leave two days for a second opinion before upholding it.
- A post that's withdrawn before it's reported, hidden or given a strike can't be judged.
- A writer can see a strike's exact time.
- "Hide with replies…" is refused over a moderator's own reply, and only they are told why. Hiding that reply would break rule 10, and hiding all but that one would show which alias is theirs.

The rest:
- A post's row has its time only to the hour, and that's shown only as a day, so that it can't be matched with who was at their desk.
- A contested strike counts until it's lifted. If lifting one leaves fewer than three, the pause ends at once, and the other two go on counting.
- Your strikes has a dot for each new strike, added reason and ruling, until that has been on its screen, in a tab that's in view. An added reason doesn't allow a second contest.
- A moderator can lift a strike that was never contested, or that was upheld. That post can't be given another.
- A pause only stops new posts. A paused person can still agree, report, withdraw and moderate.
- A writer may have a contest held back for a random 2 to 24 hours, since contests that arrive together suggest one writer.
- A withdrawn post's words are shown to nobody, unless it's hidden, has an open report or has ever had a strike. Then moderators can still read it and judge it.
- A thread's title goes with its opening post, if that's withdrawn or hidden. A thread with no post left to show isn't listed.
- A full thread says so beside its reply form, which keeps what was typed but can't be sent until there's room. A refused reply gives no alias, and uses none of the daily limit. A hidden post can be shown again even in a full thread.
- A notice is at the top of every screen, and gives days in its reader's time zone. Disabling an account that's already disabled adds nothing to it, but disabling someone who hasn't yet accepted their invitation does.
- People lists a closed account as "Closed", and an admin can neither disable nor enable it. It keeps its role and any office. Its old password is told "That account has been disabled."
- A person reports a post or an answer once.
- If someone else changes a strike while a moderator has it on screen, their first try at deciding it is stopped with a message.
- A text that would take over about 150 lines on a phone is folded into a box that scrolls, and says so. Any other scrolls only past about 200 lines, as very wide characters can make it. A printout folds nothing.
- After the first 2,048 aliases, they come with a number, as in Gray Heron 2.
- What's typed isn't kept on the device, so a reload loses it. A search is the exception, since it's part of the address.
- Hiding a post is separate from giving it a strike, so a hidden post doesn't tell members that it has one.
- "Hide with replies…" is offered on someone else's shown post that has a shown reply under it. It leaves hidden and withdrawn posts as they are, and doesn't count them, but reaches the replies under them. Each post that it hides is shown again by itself, and reports, contests and later replies aren't affected.
- The count in "Hide 4 posts?" doesn't change while that's asked. If one of those is hidden or withdrawn meanwhile, even the chosen post, confirming still hides the rest.
- An office has 1 to 60 characters, and an answer up to 5,000. An invitee or a disabled account can have an office, and it outlasts a disabling or a change of role.
- The answer form shows its address only while it's open. It stays open, with its text, if the office goes or the thread stops taking answers.
- An answer has the same buttons for its writer as for others of their role, so that a picture of a thread doesn't tie an address to an alias. The server refuses them.
- A thread was last active at the hour of its latest post, even a withdrawn or hidden one, or of its latest answer that isn't hidden. Asking and resolving don't make it active. Both work during a pause. A search finds an answer by its words, but not by its address or office.
- "Latest" goes by the order in which things happened, even within one hour. Hiding an answer doesn't undo a later ask or resolution, and a resolved thread can be asked about again.
- Hiding an answer leaves its reports open. Moderators read a hidden answer under Moderation, and not in its thread.
- A starter has a dot until each answer that their thread shows has been on the thread's own screen, in a tab that's in view. That goes on while the opening post is withdrawn or hidden.
