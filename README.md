# A New Mask Each Thread

A staff forum for awkward subjects. Everyone gets a new alias, such as Gray Heron, in each thread. Moderators give posts strikes, and a writer's third pauses them for a week, without anyone being shown who they are. People with an office answer for the company under their own address, and a thread's status shows whether it still waits. [NOTES.md](NOTES.md) has the rules.

    ADMIN_EMAIL=you@example.com ADMIN_PASSWORD=… stet run --watch

Open http://127.0.0.1:8081, sign in, and invite people under Account → People, where you also choose moderators and give offices. `stet run` prints the invitations in place of mailing them. With no settings the server starts, but nobody can sign in. It and `stet test` need Node 22.15 or later.

## How it keeps the secret
No row in the forum's tables (src/forum.stet) names an account. Each person's aliases are in their *diary* (src/diaries.stet), a private table from which a request can only get its caller's row. A pause isn't saved at all, but is worked out when its writer calls (src/standing.stet). So even the code that gives a strike never finds out whose it is.

Offices and answers do name people, so they have tables of their own (src/company.stet), with no alias in them. Answering never opens a diary. Which answers a starter has read is in theirs, and a status isn't saved, but is worked out (src/status.stet).

src/state.stet has the rules for every change, and src/access.stet says who may do what. The page is in site/.

## What's proved
`stet prove --thorough` shows these, taking Stet's own libraries on trust. Nothing about the page is proved.

**Secrets.** A *request* here is any of the forum's queries and mutations, which src/requests.stet lists. Its *response* includes any refusal.
- No response depends on anyone else's diary, whoever asks. Nor does what the request saves in the forum, in the company's tables or in its caller's diary (src/secrecy.stet). A diary is where it's saved which aliases are a person's, and so whose strikes add up and who started a thread. It also has the answers that they've read.
- No response to an ordinary member depends on the strikes on other people's posts, or on other people's reports of posts or answers (src/strike_secrecy.stet).
- Until a held contest arrives, no response to anyone but its writer depends on it (src/contest_secrecy.stet).
- Nobody's mutation copies a strike, a report or a contest that they may not see to where they could.
- No query's response, even a search's, depends on a withdrawn or hidden post's words, or on the title that went with them (src/word_secrecy.stet). The exceptions are that moderators can read one that's hidden or has a strike or an open report, and that a writer can read their own if it has a strike.
- Only a moderator's or an admin's query can depend on a hidden answer's words, address, office or hour. Answering saves nothing outside the answer's own row.
- No response depends on anyone else's notice that they were disabled, or on whether they've dismissed it. A notice is worked out from its reader's saved disablings and dismissals alone (src/secrecy.stet). Saving a disabling is only tested.
- The warning that few people can sign in reads nothing that's saved but the accounts (src/crowd.stet).

These proofs show that a secret doesn't get out once it's saved. They don't show that saving it leaves no trace elsewhere, as a strike or a report might on its post. Above all, it's only tested that posting saves nothing about the writer in the forum's tables.

They also say nothing of how long a request takes, of one that panics, or of the log. They trust sign-in to say who is calling, and leave out the requests about accounts and offices, apart from reading and dismissing a notice.

**The pause** (src/pausing.stet and src/standing.stet).
- Someone who has had just three strikes, under any aliases and with none lifted, has every post refused for seven days from the third. After that, no valid post within the daily limit is refused, unless its thread is full.
- Someone with fewer than three strikes, not counting lifted ones, can post on those same terms.
- Whatever their history, each strike on a person's posts counts unless it was lifted, or was given before the end of a pause that they've served. No other counts, and they're paused just when three or more do.
- Each pause is set to end seven days after a strike that made at least three.
- Only a third strike starts a pause, and no lift or further strike puts off its end. This is proved of each strike or lift by itself, and only tested of a whole history. If a lift ends a pause, the next strike is a third again, and brings a full week.

These go by the dates that were saved, so a third strike that's given while the server's clock is fast makes a longer pause, unless it's lifted. None covers a request that panics.

**Answers and statuses** (src/answering.stet, src/asking.stet and src/status.stet).
- An answer is accepted just when its writer holds an office, and the thread shows its opening post and fewer than 20 answers. It's saved with their address, that office, its words and the hour. So neither depends on their aliases, strikes or pause. It changes no post or diary.
- A thread's last activity is the hour of its latest post or of the latest answer that it shows, whichever is later. Sorting by that, and putting it on each screen, is only tested.
- An ask is accepted just when it's the starter's and the opening post is shown. It changes nothing while the thread is awaiting an answer.
- A resolution is accepted just when, on top of that, the thread is answered and the page lists every answer that's shown. Neither it nor an ask makes a thread active.
- A thread has no status without its opening post. Otherwise it's answered just when it shows an answer that's numbered after the starter's last ask or resolution, and else has the status of that, if there is one. That those numbers follow the order of events is only tested, as is what an accepted ask or resolution saves.
- A thread has a dot just for its starter, while it shows an answer that their diary doesn't mark as read. Marking them, and putting the status and the dot on each screen, is only tested.

**Hiding a post with its replies** (src/moderation.stet).
- Of the chosen post and the replies under it, at any depth, it hides all that are shown. It changes nothing else, so it gives no strike, and leaves reports, contests and answers as they were.
- It's accepted just when a moderator asks, the post exists, the page lists every post that would be hidden, and they wrote none of those. Otherwise it hides nothing.

Where it's offered, what the page counts and lists, and that a reply is saved under the post that its writer chose, are only tested. The proof also leaves out the store's limit on the size of a change, which is given below.

**Closing an account** (src/closing.stet, src/people.stet and src/main.stet).
- It's only accepted once the library has confirmed the caller's password. It has the library disable their account, records it as closed, and changes nothing in the forum, the company's tables or any diary.
- The one request that can enable an account is refused for a closed one. Only withdrawing an invitation can remove an account.

The rest is the library's doing, and is only tested: that a disabled account is signed out, takes no password or link, is sent none, and can't be invited, withdrawn or taken over by ADMIN_EMAIL. It's also only tested that a fair request to close is accepted.

**Every change** keeps the rules in src/state.stet. They're also checked as each change is saved, but not on rows that another release saved.
- A person keeps one alias in a thread, their posts there are signed with it, and it had signed no post before they got it. That no two aliases have the same name on screen is only tested.
- Nobody writes in another's diary.
- Nobody rewrites a post's words, hour or what it replies to, or a thread's title or topic. Only the hour of a post, an answer, an ask or a resolution is kept in its row.
- Only its writer withdraws a post, and it stays withdrawn.
- Only a moderator who didn't write a post gives or decides its strike, hides it, or clears its reports.
- A post's report stays open until a new reason names its house rule, or it's dismissed. To this rule, a dismissal is any change that clears all of a post's reports and changes no post or strike.
- A post has at most one strike, which keeps its first date and every reason that it was given. Only a lift replaces a ruling, and a lifted strike stays lifted.
- Only its writer contests a strike, and only once. It isn't upheld before that contest arrives, or for two more days by a moderator who gave it.
- A person counts once among those who agree with a post, and gives it one report and one reason at most.
- Nobody adds a post while they're paused, or more than 200 posts or 50 reports in a day, counting those of answers. The count starts again whenever the server's date changes.
- No reply is added to a thread that shows 1,000 posts or more.
- Nobody rewrites or drops a saved disabling. Only the account's owner dismisses it, and it doesn't come back.
- Only its owner closes an account, and not while they're an admin. It stays closed.
- Only an admin changes an office. An answer is only added by someone who holds one, with their own address and that office, and nobody rewrites or removes it.
- No answer is added to a thread that shows 20, or doesn't show its opening post.
- Only a moderator who didn't write an answer hides it, shows it again or clears its reports, and hiding it doesn't clear them. A person reports it once at most.
- Only its starter asks about a thread or resolves it, while its opening post is shown. It's only resolved while it's answered.

**Other requests.**
- A writer's first contest of an undecided strike is never refused. It's held for 2 to 24 hours just when they ask.
- A moderator is never refused the first strike on another's post that's shown, hidden or has an open report, unless their diary says that they've given it one.
- A strike closes its post's reports for the house rule that it names.
- Dismissing reports or a notice clears only what the page says that it showed.
- A refused reply changes nothing.
- Deciding a strike changes no post unless the request says to show it. That the page only says so when its box was ticked is only tested.

## What's only tested
- That src/requests.stet has every request. A test compares it with the running server's routes.
- That no mutation gives away withdrawn or hidden words, or who signed a hidden answer or when, that the People screen and the log give nothing away, and that nothing about a writer is saved in the forum's tables. Most of these tests play a scene in two worlds, such as one where a strike is someone's third and one where it isn't, and compare what the others are sent.
- That the other fair requests are accepted, and that the right things are shown afterward. src/forum.tests, src/status.tests and src/hiding_replies.tests run generated steps on the server and on plain models of the rules.
- Just when a pause ends after a longer history of strikes and lifts. Each step of that is proved, and the whole is compared with a calendar.
- That no text is drawn too tall, and that a folded one can be read by keyboard. src/tall_text.tests measures each screen in Chromium, and no other browser.
- Everything else: search, the dot on Your strikes, the list's filters and count, accounts, when the warning shows, what the log says of admins' requests, and what each screen shows, with lost replies, races and restarts.

## What it can't hide
- Whoever can read the server's data or its backups can unmask everyone, and read withdrawn posts. Its log names an account only for a sign-in, a change to that account, or making or being refused an admin's change (src/masked_log.stet and src/admin_log.stet), though a sign-in just before a post is a hint too.
- "Only to the hour" is true of the forum's own rows, and not of everything that the server saves. So that a retry isn't saved twice, Stet's server library keeps a record of each mutation for at least a day, with its caller and an exact time.
- A browser's history has its owner's searches and the screens that they opened, such as the form for a new thread.
- An account that wasn't closed is open to whoever gets its mail, who can reset its password and read its aliases. Disabling it doesn't last, since any admin can enable it, and a leaver won't notice. So people should close theirs before they leave, and before they're disabled, since closing takes a sign-in. An admin can't reset a password through the app, but can stop someone from closing, by disabling them or making them an admin.
- Closing an account doesn't erase its diary from the server. Admins see that it's closed, and can see which aliases then go quiet.
- A page shows only a post's day, but every member's browser is sent its hour. That rounding can also shift the day, so a post at 00:15 in India is dated the day before.
- People can still guess from style and timing, as from which aliases go quiet after a strike, or while an admin has disabled an account. A moderator who is known to have judged a post didn't write it. One who can't hide a post with its replies, since one is their own, may give that alias away by hiding the rest one at a time, or by withdrawing theirs just before.
- A notice is on every screen until it's dismissed, so a picture that includes it tells that admin who took it.
- An office-holder's screen has a button to answer, and the open form has their address. A picture of either, in a thread where they have an alias, can give that away.
- A status changes at once, so asking or resolving shows that the starter is there. Resolving also shows that they've seen the answers.

Any admin can demote or disable the others. Any admin can also give themselves any office, though each answer has their address. Admins should give each person just one account, since strikes go by account. An admin with a second address could make it a moderator, and lift their own strike to end a pause. The warning counts accounts too, so an admin could silence it by inviting addresses of their own. A crash can lose a line of the log, but not a notice.

A thread is read whole, and a full one has at most 20 MB of posts and 0.4 MB of answers. One can still be longer if it was saved before there was a limit, or if moderators show hidden posts or answers again. Past about 100 MB it may not open, and past about 250 MB nor may the list of threads, until moderators hide some posts at /moderation/THREAD/POST. Hiding a post with its replies is one change, which can write 64 MiB. That's over 3,000 of the longest posts, and past it the request is refused. A search reads every thread, at about a second for each 150 MB, and is stopped after about ten. Answers have no daily limit, so an office-holder can add 0.4 MB of that to every thread, until an admin removes the office and moderators hide them.

## Other limits
- A thread whose posts are all hidden isn't listed, even for moderators, unless it has a report or a strike under Moderation. To show one again, a moderator needs its address.
- A moderator who has a shown reply under a post can't use "Hide with replies…" on it. Another moderator has to.
- "Hide with replies…" isn't offered on a post that's already hidden or withdrawn, though its replies may repeat what it said.
- A pause that began while the server's clock was fast lasts longer, and only its writer is told.
- A strike is contested only once, so it can be upheld for a reason that was added after the contest. Its writer gets the dot, but can't answer.
- Disabling an invitee ends their link, and enabling them doesn't send another, so invite them again. If their invitation is withdrawn first, they get no notice of the disabling.
- Someone who keeps guessing a colleague's password can stop them from signing in from the same network address, which an office often shares. That brings no notice.
- On a slow line, pressing Reply while an earlier reply is still being sent can lose "Replying to…". The next reply then goes to everyone, and isn't under that post.
- No text is drawn over 5,120 pixels tall, so a full thread fits within what Chromium can draw at a scale factor of 3. The moderators' queue isn't split into pages, so some thousands of the tallest cases could still fill it, until earlier ones are dealt with.
- A text that's only tall because its characters are very wide may scroll without being folded. Chromium lets the keyboard into such a box, but Safari and older browsers may not.

## Stet's parts
It uses the look, icons, dialog, menus, tabs, toasts, and data_table with its pagination. It leaves out `avatar`, since an alias has a drawn mask in place of initials, and `relative_time`, whose "3 minutes ago" would help to place a writer. The threads are a list of excerpts to read, and not a data_table.

## Putting it online
Stet's pages are experimental, and `stet doc KNOWN.pages` lists their known bugs.

For a hosting service, run `stet release --verify --target x86_64-linux-gnu` and then `stet deploy docker`, which adds a Dockerfile and out/backup. Ship everything in out/, and give it these settings. `stet doc DEPLOY BACKUPS` has the rest.
- HOST=0.0.0.0 serves other machines, and PORT is 8080 by default. HOSTS lists the names that people call it by, separated by commas, such as notes.example.com or a router's nas.lan or nas.fritz.box. The server refuses any other, apart from an address or a local name such as localhost.
- STET_BEHIND_PROXY=https says that a proxy in front of it handles TLS. With no proxy, as on a local network, set it to `none`. Passwords and cookies then travel unencrypted.
- DATA is the folder that it saves in, which has to be on a disk that lasts. After the first start, set DATA_THERE=1, so that it won't start empty if that disk is missing. Back it up with `out/backup --from FOLDER --to NEW_FOLDER`, and never with cp. Do that before each upgrade, since an older release may refuse data that a newer one has opened.
- ADMIN_EMAIL and ADMIN_PASSWORD add an admin. Use an address that's yours, since its mail can reset the password. If no admin can sign in, a new address adds another.
- Keep a proxy from logging any of its requests, since an address and a time can unmask a writer.
- SMTP is the mail relay's HOST:PORT, and SMTP_LOGIN is user:password@HOST if it needs a login. MAIL_FROM is the sender's address, and SITE_URL is where a mail's links lead.
