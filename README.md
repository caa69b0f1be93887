# A New Mask Each Thread

This is a staff forum for awkward subjects. Everyone writes under an alias, such as Gray Heron, and gets a new one in each thread. Moderators give posts strikes, and a writer's third pauses their posting for a week, without anyone being shown who they are. Someone who holds an office, such as Head of People, can answer a thread for the company under their own address. The thread's starter can ask for an answer, and mark it as resolved. [NOTES.md](NOTES.md) has the rules.

## Trying it
You need Stet, and Node 22.15 or later. Start the server in this folder, with an address and a password for the first admin:

    ADMIN_EMAIL=you@example.com ADMIN_PASSWORD=only-for-trying-it-out stet run

1. Once it prints `ready 8080`, open http://127.0.0.1:8080, and sign in with that address and password.
2. People only join by invitation. Choose Account, People and "Invite colleagues", enter `ann@example.com`, and press "Invite". That screen is also where you choose moderators and give offices.
3. The server prints the invitation in place of mailing it. Find its link, which begins with `http://127.0.0.1:8080/reset#`, and open that in a private window.
4. Set Ann's password to `another-one-for-ann`, press "Sign in with it", and sign in as `ann@example.com`.
5. Press "Start a thread", write a title and a post, and press "Post thread". Under Threads, the admin's window now lists it with Ann's alias, and nothing that names her.

The server saves everything in the folder data/. `stet test` runs the tests, and `stet prove --thorough` checks the proofs.

## How it keeps the secret
No row in the forum's tables names an account (src/forum.stet). Each person's aliases are in their *diary*, a private row that only their own requests can open (src/diaries.stet). A pause isn't saved, but is worked out from that diary when its owner calls, so even the code that gives a strike never learns whose it is. Offices and answers do name people, so they have separate tables with no aliases (src/company.stet).

src/access.stet says who may do what, src/rules/ has the rules for saved data, and site/ has the page.

## What's proved
The proofs are about the server, and take Stet's own libraries on trust. They don't cover a request that panics.

**Secrets.** These hold for the forum's queries and mutations, which src/requests.stet lists. A refusal counts as a response too.
- No response depends on anyone else's diary, and nor does what the request saves in the forum, the company's tables or its caller's diary.
- No response to an ordinary member depends on the strikes on other people's posts, or on other people's reports. Until a held contest arrives, no response to anyone but its writer depends on it. Nobody's mutation copies any of those to where they could see it.
- No query's response depends on a withdrawn or hidden post's words, or on the title that went with them. The exceptions are that moderators can read a post that's hidden or has a strike or an open report, and that a writer can read their own if it has a strike.
- No ordinary member's query depends on a hidden answer's words, address, office or hour.
- No response depends on anyone else's notice that they were disabled, or on whether they've dismissed it. A notice depends only on its reader's saved disablings and dismissals, and the warning that few people can sign in only on the accounts.

These show that a saved secret doesn't get out, but not that saving it leaves no trace elsewhere. They trust sign-in to say who is calling, and say nothing of timing, the log, or the requests that manage accounts and offices.

**The pause.**
- A strike counts until it's lifted, or until its writer has served a pause that ended after it was given. Someone is paused just when three or more count.
- Only a third strike starts a pause, which is set to end seven days later, even if a lift cut an earlier one short. No single lift or further strike puts off that end.
- Someone who has had just three strikes, none of them lifted, has every post refused for those seven days. Afterward, or with fewer than three, no valid post within the daily limit is refused unless its thread is full.

**Answers and statuses.**
- An answer is accepted just when its writer holds an office, and the thread shows its opening post and fewer than 20 answers. It saves nothing outside its own row.
- An ask is accepted just when it's the starter's and the opening post is shown. A resolution also needs the thread to be answered, and the page to list every answer that's shown.
- A thread only has a status while it shows its opening post. It's then answered just when it shows an answer that's numbered after the starter's last ask or resolution, and otherwise has the status of that, if there is one.
- A thread's last activity is the hour of its latest post or shown answer, whichever is later. Asking and resolving don't change it.
- A thread has a dot just for its starter, while it shows an answer that their diary doesn't have as read.

**Moderating.**
- Hiding a post with its replies hides just those that are shown, and changes nothing else. It's accepted just when a moderator asks, the post exists, the page lists all that would be hidden, and they wrote none of it. Otherwise it hides nothing.
- A moderator is never refused the first strike on another's post that's shown, hidden or has an open report, unless their diary says that they've given it one. A strike closes the post's reports for the house rule that it names.
- A writer's first contest of an undecided strike is never refused. It's held for 2 to 24 hours just when they ask.
- Deciding a strike changes no post unless the request says to show it. Dismissing reports or a notice clears only what the page says that it showed.

**Closing an account.** It's only accepted once the library has confirmed the password. It has the library disable the account, and changes nothing in the forum, the company's tables or any diary. The one request that can enable an account refuses a closed one, and only withdrawing an invitation can remove an account.

**Every change** keeps these rules, and is checked against them again as it's saved. Rows that another release saved aren't checked.
- Nobody writes in another's diary. A person keeps one alias in a thread, which signs their posts there and had signed none before.
- Nobody rewrites a post, an answer, or a thread's title or topic. The time of a post, an answer, an ask or a resolution is kept only to the hour.
- Only its writer withdraws a post, and it stays withdrawn. Only a moderator who didn't write a post or an answer hides it, shows it again, clears its reports, or gives or decides its strike.
- A person counts once among those who agree with a post, reports a post or an answer once, and gives a strike one reason.
- A report stays open until it's dismissed, or a new reason on its post names its house rule. Any change that clears all of a post's reports, and changes no post or strike, counts as a dismissal.
- A post has at most one strike, which keeps its first date and all its reasons. Only a lift replaces a ruling, and a lift is final.
- Only its writer contests a strike, and only once. It isn't upheld before that contest arrives, or for two more days by a moderator who gave it.
- Nobody adds a post while they're paused, or over 200 posts or 50 reports while the server's date stays the same. A thread that shows 1,000 posts takes no reply, and a refused reply changes nothing.
- Only an admin changes an office, and an answer is signed with its writer's own address and office.
- Nobody rewrites or drops a saved disabling. Only the account's owner dismisses it, and it doesn't come back.
- Only its owner closes an account, and not while they're an admin. It stays closed.

## What's only tested
- Posting saves nothing about the writer in the forum's tables, no mutation gives away withdrawn or hidden words or a hidden answer's signature or hour, and neither People nor the log gives anything away. Most of these tests play a scene in two worlds that differ in a secret, and compare what the others are sent.
- src/requests.stet lists every route of the forum, and no two aliases have the same name.
- A pause ends on the right day after a long history of strikes and lifts, which is compared with a calendar.
- The other fair requests are accepted, and save what they should, such as the post that a reply is under, the order of asks and answers, the answers that were read, and a disabling. Many are compared with plain models of the rules, on generated steps.
- A closed account is signed out, takes no password or link, is sent none, and can't be invited, withdrawn or taken over by ADMIN_EMAIL.
- All that the page shows and offers is only tested, as are search, sorting, filters, the dot on Your strikes and the rest of accounts. The tests include lost replies, races and restarts. The height of tall text is measured in Chromium, and in no other browser.

## Limits
### What a mask can't hide
- Whoever can read the server's data or its backups can unmask everyone, even someone who has closed their account, and can read withdrawn posts. So that a retry isn't saved twice, that data also has each mutation's caller and exact time, for at least a day.
- The log names an account for a sign-in, a change to that account, or an attempt at an admin's change. A sign-in just before a post is a hint.
- A page shows only a post's day, but every member's browser is sent its hour. That rounding can shift the day, so a post at 00:15 in India is dated the day before.
- People can guess from style and timing, as from which aliases go quiet after a strike. Admins can watch for that when an account is disabled or closed. Asking or resolving shows that the starter is there, and resolving that they've seen the answers.
- A moderator who is known to have judged a post didn't write it. One who can't hide a post with its replies may give their alias away by hiding the rest one at a time, or by withdrawing their own just before.
- A browser's history has its owner's searches, and the screens that they opened.
- A screenshot can name whoever took it. A notice is on every screen until it's dismissed, and an office-holder's thread has a button to answer, whose open form has their address.

### Accounts and admins
- Whoever gets an account's mail can reset its password and read its aliases. An admin can't do that through the app, but any admin can enable a leaver's disabled account. So people should close theirs before they leave.
- Closing an account takes a sign-in, and is refused to an admin. Someone who has been disabled or made an admin has no way round that.
- Any admin can demote or disable the others, and give themselves any office.
- Strikes and the warning both count accounts, so give each person just one. An admin with more addresses could lift their own strike, or silence the warning.
- Disabling an invitee ends their link, so invite them again after enabling them. If their invitation is withdrawn first, they get no notice of the disabling.
- Someone who keeps guessing a colleague's password can stop them from signing in from the same network address, which an office often shares. That brings no notice.
- A crash can lose a line of the log, though not a notice.

### Moderating and replying
- On a case, "Hide post" turns into "Show post again" if another moderator hides it first, so a badly timed click can show it.
- "Hide with replies…" isn't offered on a post that's already hidden or withdrawn, though its replies may repeat what it said. A moderator who has a shown reply under a post has to leave it to another.
- A thread whose posts are all hidden isn't listed, even for moderators. Unless it has a report or a strike, they need its address to show it again.
- A strike can be upheld for a reason that was added after its one contest. Its writer gets the dot, but can't respond.
- A pause that began while the server's clock was fast lasts longer, unless a lift ends it, and only its writer is told.
- On a slow line, pressing Reply while an earlier reply is still being sent can lose "Replying to…". The next reply then goes to everyone.

### Size
- A thread is read whole, and a full one has at most 20 MB of posts and 0.4 MB of answers. It can be longer if it's older than those limits, or if moderators show hidden posts or answers again. Past about 100 MB it may not open, and past about 250 MB nor may the list of threads, until moderators hide some posts at /moderation/THREAD/POST.
- Hiding a post with its replies is refused if it would write over 64 MiB, which takes over 3,000 of the longest posts. Its proof leaves that out.
- A search reads every thread, at about a second for each 150 MB, and is stopped after about ten seconds. Answers have no daily limit, so an office-holder can add 0.4 MB to every thread, until an admin removes the office and moderators hide them.
- No text is drawn over 5,120 pixels tall, so Chromium can draw a full thread at a scale factor of 3. The moderators' queue has no pages, so some thousands of the tallest cases could still fill it, until earlier ones are dealt with.
- A text that's only tall because its characters are very wide may scroll without being folded. Chromium lets the keyboard into such a box, but Safari and older browsers may not.

## Stet's parts
The page uses Stet's look, icons, dialog, menus, tabs, toasts, and data_table with its pagination. It leaves out `avatar`, since an alias has a drawn mask in place of initials, and `relative_time`, whose "3 minutes ago" would help to place a writer. The threads are a list of excerpts to read, and not a data_table.

## Putting it online
Stet's pages are experimental, and `stet doc KNOWN.pages` lists their known bugs.

For a hosting service, run `stet release --verify --target x86_64-linux-gnu` and then `stet deploy docker`, which adds a Dockerfile and out/backup. Ship everything in out/, and give it these settings. `stet doc DEPLOY BACKUPS` has the rest.
- HOST=0.0.0.0 serves other machines, and PORT is 8080 by default. HOSTS lists the names that people call it by, separated by commas, such as notes.example.com or a router's nas.lan or nas.fritz.box. The server refuses any other, apart from an address or a local name such as localhost.
- STET_BEHIND_PROXY=https says that a proxy in front of it handles TLS. With no proxy, as on a local network, set it to `none`. Passwords and cookies then travel unencrypted.
- DATA is the folder that it saves in, which has to be on a disk that lasts. After the first start, set DATA_THERE=1, so that it won't start empty if that disk is missing. Back it up with `out/backup --from FOLDER --to NEW_FOLDER`, and never with cp. Do that before each upgrade, since an older release may refuse data that a newer one has opened.
- ADMIN_EMAIL and ADMIN_PASSWORD add an admin, and a new server has nobody who can sign in without them. Use an address that's yours, since its mail can reset the password. If no admin can sign in, a new address adds another.
- Keep a proxy from logging any of its requests, since an address and a time can unmask a writer.
- SMTP is the mail relay's HOST:PORT, and SMTP_LOGIN is user:password@HOST if it needs a login. MAIL_FROM is the sender's address, and SITE_URL is where a mail's links lead.
