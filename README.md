# A New Mask Each Thread

A staff forum for awkward subjects. Everyone gets a new alias, such as Gray Heron, in each thread. Moderators give posts strikes, and a writer's third pauses them for a week, without anyone being shown who they are. [NOTES.md](NOTES.md) has the rules.

    ADMIN_EMAIL=you@example.com ADMIN_PASSWORD=… stet run --watch

Open http://127.0.0.1:8081, sign in, and invite people under Account → People, where you also choose moderators. `stet run` prints the invitations in place of mailing them. With no settings the server starts, but nobody can sign in. It and `stet test` need Node 22.15 or later.

## How it keeps the secret
No row in the forum's tables (src/forum.stet) names an account. Each person's aliases are in their *diary* (src/diaries.stet), a private table from which a request can only get its caller's row. A pause isn't saved at all, but is worked out when its writer calls (src/standing.stet). So even the code that gives a strike never finds out whose it is.

src/state.stet has the rules for every change, and src/access.stet says who may do what. The page is in site/.

## What's proved
`stet prove` shows these, taking Stet's own libraries on trust. Nothing about the page is proved.
- No answer or refusal from the forum's nine queries depends on anyone else's diary, whoever asks.
- A person keeps one alias in a thread, their posts there are signed with it, and it had signed no post before they got it.
- No post's words or thread's title is ever rewritten. Only its writer withdraws a post.
- Only a moderator who didn't write a post gives or decides its strike, hides it, or clears its reports.
- A post has at most one strike, which keeps its first date, and stays lifted once it's lifted. Only its writer contests it, and only once.
- Nobody adds a post while the tally says that they're paused.
- In that tally, a strike on a third post starts a pause of seven days, no other strike starts or lengthens one, and nor does lifting one. Finding a person's strikes, and taking them in order, is only tested.

## What's only tested
- That mutations and the People screen give nothing away, and that nothing about a writer is saved in the forum's tables. These tests play a scene in two worlds, such as one where a strike is someone's third and one where it isn't, and compare what the others are sent.
- That members can't see each other's strikes, moderators can't see a contest that's held back, and withdrawn words stay unseen.
- That people can do what they should be able to, and everything else: second opinions, reports, "Same here", search, accounts and what each screen shows, with lost replies, races and restarts.

## What it can't hide
- Whoever can read the server's data or its backups can unmask everyone, and read withdrawn posts. Its log leaves out who posted, but has sign-ins.
- Whoever can read someone's email can reset their password. An admin can't do that through the app.
- People can still guess from style and timing, as from which aliases go quiet after a strike, or while an admin has disabled an account. A moderator who is known to have judged a post didn't write it.

Any admin can demote or disable the others. Admins should give each person just one account, since strikes go by account.

## Stet's parts
It uses the look, icons, dialog, menus, tabs, toasts, and data_table with its pagination. It leaves out `avatar`, since an alias has a drawn mask in place of initials, and `relative_time`, whose "3 minutes ago" would help to place a writer. The threads are a list of excerpts to read, and not a data_table.

## Putting it online
Stet's pages are experimental, and `stet doc KNOWN.pages` lists their known bugs.

For a hosting service, run `stet release --verify --target x86_64-linux-gnu` and then `stet deploy docker`, which adds a Dockerfile and out/backup. Ship everything in out/, and give it these settings. `stet doc DEPLOY BACKUPS` has the rest.
- HOST=0.0.0.0 serves other machines, and PORT is 8080 by default. HOSTS lists the names that people call it by, separated by commas, such as notes.example.com or a router's nas.lan or nas.fritz.box. The server refuses any other, apart from an address or a local name such as localhost.
- STET_BEHIND_PROXY=https says that a proxy in front of it handles TLS. With no proxy, as on a local network, set it to `none`. Passwords and cookies then travel unencrypted.
- DATA is the folder that it saves in, which has to be on a disk that lasts. After the first start, set DATA_THERE=1, so that it won't start empty if that disk is missing. Back it up with `out/backup --from FOLDER --to NEW_FOLDER`, and never with cp.
- ADMIN_EMAIL and ADMIN_PASSWORD add an admin. Use an address that's yours, since its mail can reset the password. If no admin can sign in, a new address adds another.
- Keep a proxy from logging requests to /_calls, since an address and a time can unmask a writer.
- SMTP is the mail relay's HOST:PORT, and SMTP_LOGIN is user:password@HOST if it needs a login. MAIL_FROM is the sender's address, and SITE_URL is where a mail's links lead.
