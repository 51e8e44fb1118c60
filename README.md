# The Rising House

A speechmaking game for a Speaker and two to eight members, each on their own phone or computer. The Speaker proposes a silly motion, and each member is dealt a secret target height. Every word that's new to the debate lifts the floating parliament, and every repeat lowers it. After three speeches each, the nearest target wins. NOTES.md has the rules in full.

    stet run --watch    # then open http://127.0.0.1:8081. It needs Node 22.15 or later.

Create an account with the code that it prints in place of an email. Propose a motion, and give your friends its link or its code. To try it alone, use three browser profiles. Anyone else who signs in and has the code can watch. Their screen, like the Speaker's, shows no targets until the end, so it can go on a TV.

To play on a local network with no mail relay, run this, and read each friend their sign-up code from its log:

    stet build && SMTP=log HOST=0.0.0.0 STET_BEHIND_PROXY=none tmp/main    # on port 8080

## What counts as a word
Any visible punctuation mark, symbol or emoji ends a word, as a space does, so "hats,and" is two words. These are the exceptions, which are ignored:
- an apostrophe, however the keyboard types it, so "don't" and "don’t" are both "dont"
- a single hyphen, so "ice-cream" is "icecream". Two or more together end a word.
- a comma or full stop directly between two digits, so "1,000" is "1000".

Typing can't always show where a word ends, so the rule has its limits: "U.S.A." is three words, and "hats-hats" is one, for the Speaker to judge. Case and invisible characters make no difference, but accents do.

## What's proved, and what's only tested
`stet prove --thorough` proves these. It trusts Stet's store and its sign-in.
- **Targets are secret.** Until a debate ends, no query can read a target for anyone but its member, and nothing that the debate screen is sent depends on anyone else's.
- **Targets are fixed.** They're dealt only as a debate opens, and never change. The deal makes a different one for each seat. That every member is given one of those is checked on each opening.
- **No call breaks the procedure.** Nobody is seated by someone else, or once the debate has opened. Members speak only in their turn, and for three rounds at most. Only the Speaker opens, rules, skips or abandons. No speech or ruling is changed afterward.
- **The height follows the brief.** A word's first use adds one, each later use subtracts one, and a speech that's ruled out adds no words. Splitting a speech into words, and ignoring case and punctuation, are only tested.
- **A speech's marks add up to what the House does.** Its fresh words less its repeats, as the page marks them, are how far it moves the House if it's allowed. Giving the marking the words said so far, and drawing the forecast from it, are only tested.
- **A target is placed first exactly when none is nearer.** Building the standings from the saved targets and speeches is only tested.

The limits of twenty words and eight seats, and that the Speaker has no seat, are checked on every call.

Everything else is only tested, by `stet test --thorough --scripts`. That includes that a fair move is accepted, all that the page shows, and races, lost replies, crashes and restarts. Nothing stops one person from playing with two accounts, or whoever runs the server from reading the targets in its files.

## Finding your way
- share/ has the game's terms, words and scoring, which both sides use.
- src/ is the server. Start at debate.stet, which is what's saved. procedure.stet and state.stet say how it may change, and access.stet says who may see and do what.
- site/ is the page. Start at site/src/debate_screen.stet. It uses Stet's look, data table, tabs, dialogs, toasts, avatars, icons and relative times. The chart is drawn by hand, since Stet has no part for one.
- Accounts are the starter's. Anyone can join, with a code that's mailed to them. Staff can invite and disable people. Admins give roles, and can demote or disable each other.
- After changing a saved type, run `stet accept`, and commit what it writes.

## Putting it online
Stet's pages are experimental, and `stet doc KNOWN.pages` lists their known bugs.

For a hosting service, run `stet release --verify --target x86_64-linux-gnu` and then `stet deploy docker`, which adds a Dockerfile and out/backup. Ship everything in out/, and give it these settings. `stet doc DEPLOY BACKUPS` has the rest.
- HOST=0.0.0.0 serves other machines, and PORT is 8080 by default. HOSTS lists the names that people call it by, separated by commas, such as notes.example.com or a router's nas.lan or nas.fritz.box. The server refuses any other, apart from an address or a local name such as localhost.
- STET_BEHIND_PROXY=https says that a proxy in front of it handles TLS. With no proxy, as on a local network, set it to `none`. Passwords and cookies then travel unencrypted.
- DATA is the folder that it saves in, which has to be on a disk that lasts. After the first start, set DATA_THERE=1, so that it won't start empty if that disk is missing. Back it up with `out/backup --from FOLDER --to NEW_FOLDER`, and never with cp.
- ADMIN_EMAIL and ADMIN_PASSWORD add an admin. Use an address that's yours, since its mail can reset the password. If no admin can sign in, a new address adds another.
- SMTP is the mail relay's HOST:PORT, and SMTP_LOGIN is user:password@HOST if it needs a login. MAIL_FROM is the sender's address, and SITE_URL is where a mail's links lead.
