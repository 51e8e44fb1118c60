# The Rising House

A speechmaking game for a Speaker and two to eight members, each on their own phone or computer. The Speaker proposes a silly motion, and each member is dealt a secret target height. Every word that's new to the debate lifts the floating parliament, and every repeat lowers it. After three speeches each, the nearest target wins. NOTES.md has the rules in full.

    stet run --watch    # then open http://127.0.0.1:8081. It needs Node 22.15 or later.

Create an account with the code that it prints in place of an email. Propose a motion, and give your friends its link or its code. To try it alone, use three browser profiles. Anyone else who signs in and has the code can watch. Their screen, like the Speaker's, shows no targets until the end, so it can go on a TV.

To play on a local network with no mail relay, run this, and read each friend their sign-up code from its log:

    stet build && SMTP=log HOST=0.0.0.0 STET_BEHIND_PROXY=none tmp/main    # on port 8080

## Sealed closing speeches
Whoever speaks last can see the height, and nobody can answer them. So the last round is sealed, unless the Speaker switches that off as they open the debate.

After two rounds, each member hands in one envelope, in any order. It holds a speech or a pass, and can't be changed or taken back. Everyone sees who is still awaited, and the Speaker may skip them. Only its author sees what an envelope holds, and their forecast goes by the first two rounds alone, so they have to guess what the others will do.

Once nobody is awaited, the envelopes are opened one at a time, in the order of speaking, and the Speaker rules on each speech. Words count in the order that they're read, so a new word in two allowed speeches is fresh in the first and a repeat in the second. If the debate is abandoned, its unopened envelopes stay sealed for good.

## No copying
A speech is refused if ten of its words in a row also come in a row, in that order, in a speech already made in that debate. Words are compared as they are for the height. It doesn't matter whose that speech was, even the member's own, or how it's ruled on. The motion, other debates and repeats within one speech don't count, and anything shorter is for the Speaker to judge. Changing one word, even to a look-alike such as a Cyrillic "а", can get a copy accepted. That's for the Speaker to judge too.

The refusal names the earliest speech that's copied: "That copies ten words in a row from Ann's speech in round 1." The page shows that in place of the forecast as a member types. They keep their draft, and may try again. Speeches that were saved before this rule stay as they are.

A sealed speech is checked as it's handed in, against the first two rounds. It isn't compared with the other envelopes, since a refusal would give away what one holds. If two envelopes match, both are read, and the Speaker judges them.

## What counts as a word
Any visible punctuation mark, symbol or emoji ends a word, as a space does, so "hats,and" is two words. These are the exceptions, which are ignored:
- an apostrophe, however the keyboard types it, so "don't" and "don’t" are both "dont"
- a single hyphen, so "ice-cream" is "icecream". Two or more together end a word.
- a comma or full stop directly between two digits, so "1,000" is "1000".

Typing can't always show where a word ends, so the rule has its limits: "U.S.A." is three words, and "hats-hats" is one, for the Speaker to judge. A phrase with no spaces or punctuation, as in Chinese, Japanese or Thai, is one word too.

Case and invisible characters make no difference, but an accent on a letter or a digit does. An accent on anything else, or on nothing, is shown and ignored. The Turkish dotless ı isn't i, and I is taken as the capital of i, so "Işık" and "ışık" are different words.

An invisible character doesn't end a word, even one that would be drawn as a blank. It's left out wherever a speech or a name is shown, unless it shapes an emoji or a letter, as a joiner does.

A speech is refused if one of its words has letters from more than one of the Latin, Greek and Cyrillic alphabets, since that could disguise a repeat. Other look-alikes are for the Speaker to judge. "сор" wholly in Cyrillic is fresh after "cop", and so is "c0p".

## What's proved, and what's only tested
`stet prove --thorough` proves the rules below. It trusts Stet's store, its sign-in, and its carrying of calls between the page and the server. These limits apply to all of them:
- **What counts as a word is only tested.** That covers splitting a speech into words, ignoring case, punctuation, invisible characters and lone accents, and telling that a word mixes alphabets. The rules on copying, height and marks are proved for the words that were found.
- **What the page draws is only tested.** The proofs stop at what it's sent, and at the marks and heights that it works out. So it's only tested that invisible characters move nothing, that a name keeps to its own place, and that a target stays covered.
- A proof doesn't rule out a panic, unless it says so. Nor does it check data that another release saved.

### Playing
The first three rules hold for every call, even one that's added later.
- **Nobody breaks the procedure.**
  - People seat themselves, and only until the debate opens. Whoever the Speaker unseats is barred from that debate for good, and nobody else is.
  - Only the Speaker opens, rules or skips. Sealing is chosen as the debate opens, and never changes.
  - Members speak only in their turn, or by envelope in a sealed round, and for three rounds at most. No motion, speech or ruling is changed afterward.
  - Only the Speaker may abandon a debate, until it has opened and gone 24 hours without a move. Then its members may too. That's by the server's clock, and counts from the proposal if an earlier release saved the last move.
- **Envelopes are read fairly.** Only a member who is awaited hands in or is skipped, and an envelope never changes. None is opened while a member is awaited, or by abandoning. Once nobody is awaited, each is read once, just as it was handed in, in the order of speaking. The reading waits at each speech for the Speaker's ruling.
- **A copy is refused.** No speech is accepted, on the floor or in an envelope, if it has ten words in a row from a speech that's on the record by then, however that was ruled on. Envelopes aren't compared with each other, so two closing speeches can still be the same.
- **A move is accepted exactly when the rules allow it, and saves what was asked for.** That covers proposing, sitting down, unseating, opening, speaking, passing, handing in, ruling, skipping and abandoning.
  - A refused speech uses nothing up. The search for a copy finds the earliest speech that's copied, but the name and the round in the refusal are only tested.
  - A proposal is also refused if its new code happens to be taken, or if its proposer is over the day's limit. Counting toward that limit is only tested.
  - The code that saves a move can't panic, except perhaps in an opening, or in the store's own checks on a key.
- **Each member is dealt a different target, which never changes.** It's a multiple of 5 other than 0, in the range that NOTES.md gives. That the draw is random is only tested.

### Scoring
- **The height follows the words.** A word's first use adds one, each later use subtracts one, and only a speech that's allowed counts.
- **The nearest target wins.** The standings have each member once, with their target and its distance from the final height, behind everyone who came nearer. The list of debates names just those who came nearest. There are no standings or winners before the end.
- **Each word gets its own mark.** On the record, it's marked fresh exactly when it isn't in an earlier allowed speech, or earlier in its own. A speech's marks add up to how far it moves the House. A draft, an envelope and a speech that awaits its ruling are marked by the same code, but that they're compared with the right earlier words is only tested.
- **The chart and the record are given the true height after each turn,** so they end at the height that decides the winner.

### What each person is sent
- **The debate screen is sent what's saved:** the motion, the turns, the whole of the speech that awaits a ruling, and whether the closing speeches are sealed. In a sealed round, it's told who is awaited and who has handed in. You're always sent your own target and your own envelope.
- **It's told what you may do:** "your move" exactly when you may speak, hand in or rule, whether you may abandon the debate, and whether you're barred from it.
- **No two people in a debate are sent with exactly the same name,** and everyone is sent the same names for its Speaker, members and winners. It's only tested that names count as the same when they differ just in case, invisible characters or the width of a gap. So are who gets which number, and the name of whoever proposed the next motion. Names in look-alike letters can still look the same.
- **Your list has at most 50 current debates and 10 past ones at a time.** That it has all of yours, and nobody else's, is only tested.

### Secrets
- **Targets are secret.** Until a debate ends, nothing that the debate screen or the list of debates is sent depends on anyone else's target. Abandoning a debate shows nobody a target.
- **Envelopes are secret.** Until someone else's envelope is opened, nothing that those two screens are sent depends on what it holds, even its length or whether it's a pass.
- **No move gives either away,** by its reply, by a refusal or by anything else that it saves, apart from opening an envelope when its place comes. That includes dealing the targets and handing in, though an author is told if their own envelope is a copy. Nor does giving a role, disabling an account or withdrawing an invitation.
- **No other route can read a saved target or envelope,** or check a guess against one, though it could tell whether two saved ones are equal. Beyond that, routes such as joining, signing in and inviting are only tested for leaks, by playing with two different deals and two different envelopes.

### Not proved
These are checked on every call: the limits on a motion's length, and on a speech's length, words and alphabets. So are the limit of eight seats, that nobody has two, and that the Speaker and anyone who is barred have none.

Everything else is only tested, by `stet test --thorough --scripts`. That includes that a visitor sees no debate, that the page's JavaScript finds the same words as the server does, and races, lost replies, crashes and restarts.

Nothing checks whether the time that a reply takes gives a secret away. Nothing stops one person from playing with two accounts, or from coming back with another after being unseated. Whoever runs the server can read the targets and the envelopes in its files. REVIEWS.md has the known gaps.

## Finding your way
- share/ has the game's terms, words, scoring and rule against copying, which both sides use. invisible.stet there says which characters are invisible, and how a speech or a name is shown without them.
- src/ is the server. Start at debate.stet, which is what's saved. procedure.stet and state.stet say how it may change, and access.stet says who may see and do what. namesakes.stet says what each person is called. envelopes.stet and reading.stet are the sealed round, and copies.stet refuses a copied speech.
- In src/, fair_moves.stet and verdict.stet say what the mutations and the queries are proved to do, and secrecy.stet proves that they keep the targets and the envelopes secret. None of those runs.
- site/ is the page. Start at site/src/debate_screen.stet. It uses Stet's look, data table, tabs, dialogs, toasts, avatars, icons and relative times. The chart and the envelopes are drawn by hand, since Stet has no part for either.
- Accounts are the starter's. Anyone can join, with a code that's mailed to them. Staff can invite and disable people. Admins give roles, and can demote or disable each other.
- After changing a saved type, run `stet accept`, and commit what it writes.

## Putting it online
Stet's pages are experimental, and `stet doc KNOWN.pages` lists their known bugs.

For a hosting service, run `stet release --verify --target x86_64-linux-gnu` and then `stet deploy docker`, which adds a Dockerfile and out/backup. Ship everything in out/, and give it these settings. `stet doc DEPLOY BACKUPS` has the rest.
- HOST=0.0.0.0 serves other machines, and PORT is 8080 by default. HOSTS lists the names that people call it by, separated by commas, such as notes.example.com or a router's nas.lan or nas.fritz.box. The server refuses any other, apart from an address or a local name such as localhost.
- STET_BEHIND_PROXY=https says that a proxy in front of it handles TLS. With no proxy, as on a local network, set it to `none`. Passwords and cookies then travel unencrypted.
- DATA is the folder that it saves in, which has to be on a disk that lasts. After the first start, set DATA_THERE=1, so that it won't start empty if that disk is missing. Back it up with `out/backup --from FOLDER --to NEW_FOLDER`, and never with cp.
- ADMIN_EMAIL and ADMIN_PASSWORD add an admin. Use an address that's yours, since its mail can reset the password. If no admin can sign in, a new address adds another.
- SMTP is the mail relay's HOST:PORT, and SMTP_LOGIN is user:password@HOST if it needs a login. MAIL_FROM is the sender's address, and SITE_URL is where a mail's links lead.
