# The Rising House

A speechmaking game for a Speaker and two to eight members, each on their own phone or computer. The Speaker proposes a silly motion, and each member is dealt a secret target height. Every word that's new to the debate lifts the floating parliament, and every repeat lowers it. After three speeches each, the nearest target wins. NOTES.md has the rules in full.

    stet run --watch    # then open http://127.0.0.1:8081. It needs Node 22.15 or later.

Create an account with the code that it prints in place of an email. Propose a motion, and give your friends its link or its code. To try it alone, use three browser profiles. Anyone else who signs in and has the code can watch. Their screen, like the Speaker's, shows no targets until the end, so it can go on a TV.

To play on a local network with no mail relay, run this, and read each friend their sign-up code from its log:

    stet build && SMTP=log HOST=0.0.0.0 STET_BEHIND_PROXY=none tmp/main    # on port 8080

## Sealed closing speeches
Whoever speaks last can see the height, and nobody can answer them. So the last round is sealed, unless the Speaker switches that off as they open the debate.

After two rounds, each member hands in one envelope, in any order. It holds a speech or a pass, and can't be changed or taken back. Everyone sees who is still awaited, and the Speaker may skip them. Only its author sees what an envelope holds, and their forecast goes by the first two rounds alone, so they have to guess what the others will do.

Once nobody is awaited, the envelopes are opened one at a time, in the order of speaking, and the Speaker rules on each speech. Words count in the order that they're read, so a new word in two allowed speeches is fresh in the first and a repeat in the second. If the debate is abandoned, its unopened envelopes stay sealed for good.

## No copying
A speech is refused if ten of its words in a row also come in a row, in that order, in a speech already made in that debate. Words are compared as they are for the height. It doesn't matter whose that speech was, even the member's own, or how it's ruled on. The motion, other debates and repeats within one speech don't count, and anything shorter is for the Speaker to judge.

The refusal names the earliest speech that's copied: "That copies ten words in a row from Ann's speech in round 1." The page shows that in place of the forecast as a member types. They keep their draft, and may try again. Speeches that were saved before this rule stay as they are.

A sealed speech is checked as it's handed in, against the first two rounds. It isn't compared with the other envelopes, since a refusal would give away what one holds. If two envelopes match, both are read, and the Speaker judges them.

## What counts as a word
Any visible punctuation mark, symbol or emoji ends a word, as a space does, so "hats,and" is two words. These are the exceptions, which are ignored:
- an apostrophe, however the keyboard types it, so "don't" and "don’t" are both "dont"
- a single hyphen, so "ice-cream" is "icecream". Two or more together end a word.
- a comma or full stop directly between two digits, so "1,000" is "1000".

Typing can't always show where a word ends, so the rule has its limits: "U.S.A." is three words, and "hats-hats" is one, for the Speaker to judge. A phrase with no spaces or punctuation, as in Chinese, Japanese or Thai, is one word too.

Case and invisible characters make no difference, but an accent on a letter or a digit does. An accent on anything else, or on nothing, is shown and ignored. The Turkish dotless ı isn't i, and I is taken as the capital of i, so "Işık" and "ışık" are different words.

A speech is refused if one of its words has letters from more than one of the Latin, Greek and Cyrillic alphabets, since that could disguise a repeat. Other look-alikes are for the Speaker to judge. "сор" wholly in Cyrillic is fresh after "cop", and so is "c0p".

## What's proved, and what's only tested
`stet prove --thorough` proves what follows. It trusts Stet's store, its sign-in, and its carrying of calls between the page and the server. Unless it says so, a proof is about calls that return, and doesn't rule out a panic.
- **No call breaks the procedure,** even one that's added later. Nobody is seated by someone else, or once the debate has opened. Whoever the Speaker unseats is barred from that debate for good, and nobody else is. Members speak only in their turn, or by envelope in a sealed round, and for three rounds at most. Only the Speaker opens, rules or skips. Sealing is chosen as a debate opens, and never changes. Nobody else abandons a debate but one of its members, once it has opened and has had no move for 24 hours. Those are by the server's clock, and run from its proposal if an earlier release saved its last move. No motion, speech or ruling is changed afterward.
- **No call breaks the sealed round,** even one that's added later. Only a member who is awaited hands in or is skipped, and an envelope never changes. None is opened while a member is awaited, or by abandoning. As soon as nobody is awaited, the places are read in the order of speaking, each once and just as it was handed in. The reading stops at each speech until the Speaker has ruled on it.
- **No call accepts a copy,** even one that's added later. No speech is given or handed in that has ten words in a row from one on its debate's record, whether that was allowed or ruled out. A speech that's otherwise fair is accepted if it has no such run, and one that's refused changes no debate and no envelope. Of a list of speeches, the one that's found is the earliest that's copied. Splitting a speech into words, the name and the round in the refusal, and the page's warning are only tested.
- **A move is accepted exactly when it's fair, and saves what was asked for.** That covers proposing, sitting down, unseating, opening, speaking, passing, handing in, ruling, skipping and abandoning. A proposal is also refused if the code that's drawn for it is taken, or if its proposer is over the day's limit. Counting toward that limit is only tested. The code that saves a move can't panic, apart from the store's own check of a key's type, and of a member's having no envelope yet, and an overflow in numbering namesakes as a copy is refused. For an opening, that's only tested.
- **The debate screen is sent what's saved:** the motion, the turns, and the whole of the speech that awaits a ruling. It's told that it's your move exactly when you may speak, hand in or rule. It's also told exactly when you may abandon the debate, whether you're barred from it, and whether it's sealed. In a sealed round, it's told who is awaited and who has handed in. You're always sent your own envelope.
- **No two people have the same name in a debate.** Its Speaker, its members and a member who abandoned it have the same names for every viewer, and in the standings and the winners. Of a list of names, the first of each kind is kept, and the rest are numbered. That the list is in the order of sitting down, that each number is the lowest, which names count as the same, and the name of whoever proposed the next motion are only tested.
- **Targets are fair and fixed.** As a debate opens, each member is dealt a different one, which never changes. It's a multiple of 5 other than 0, in the range that NOTES.md gives. That the lots are drawn afresh, and that any target can come up, is only tested.
- **Targets are secret.**
  - Until a debate ends, nothing that the debate screen or the list of debates is sent depends on anyone else's target. A member is always sent their own. Abandoning a debate shows nobody a target.
  - No move's reply or refusal depends on a target, even one that it has just dealt, and no move copies one to anywhere else that's saved. The same goes for giving a role, disabling an account and withdrawing an invitation.
  - No other route can open a saved target, or make one from a guess to compare with it, though one could compare two that are saved. That the rest give nothing away, such as joining, signing in and inviting, is only tested, by playing a game with two different deals. Nothing checks how long a reply takes.
- **Envelopes are secret.**
  - Nothing that the debate screen or the list of debates is sent depends on what's in anyone else's envelope, apart from what opening it has put on the floor or the record. That includes its length, and whether it's a pass.
  - No move's reply or refusal depends on what an envelope holds. Nor does anything else that a move saves, until that envelope is open. That covers the move that hands it in, except that its author is refused if it's a copy, and the same changes to accounts as for targets.
  - No other route can look in an envelope. As with targets, the rest is only tested, by playing a round with two different envelopes, and nothing checks how long a reply takes.
- **The height follows the brief.** A word's first use adds one, each later use subtracts one, and only a speech that's allowed adds words. Splitting a speech into words, ignoring case, punctuation and lone accents, and telling that a word mixes alphabets are only tested.
- **The nearest target wins.** At the end, the standings that are sent have each member once, with their saved target, its distance from the final height, and a place behind all who came nearer. A listed debate's winners are just the members whose targets came nearest. A debate that hasn't ended has neither. A person is sent at most 50 current debates and 10 past ones at a time. Which those are is only tested.
- **Each word gets its own mark.** It's marked fresh exactly when it isn't in an earlier allowed speech, or earlier in its own. The marks add up to how far the speech moves the House if it's allowed. That the floor gives its marks and forecast the words said so far, and an unopened envelope's those of the first two rounds, is only tested.
- **The chart and the record end at the height that decides the winner.** Each turn that they're given has the height after it by the same rule, and marks that add up to the change. Drawing those is only tested.

The limits on a motion's length and a speech's length, words and alphabets are checked on every call. So are the limit of eight seats, that nobody has two, and that the Speaker and anyone who is barred have none. The rules about saved data cover this build's changes, and aren't checked on what another release has saved.

Everything else is only tested, by `stet test --thorough --scripts`. That includes all that the page draws, that a visitor sees no debate, that the page's JavaScript finds the same words as the server does, and races, lost replies, crashes and restarts. Nothing stops one person from playing with two accounts, or from coming back with another after being unseated. Nor does anything stop whoever runs the server from reading the targets and the envelopes in its files.

## Finding your way
- share/ has the game's terms, words, scoring and rule against copying, which both sides use.
- src/ is the server. Start at debate.stet, which is what's saved. procedure.stet and state.stet say how it may change, and access.stet says who may see and do what. namesakes.stet says what each person is called. envelopes.stet and reading.stet are the sealed round, and copies.stet refuses a copied speech.
- In src/, fair_moves.stet and verdict.stet say what the mutations and the queries are proved to do, and secrecy.stet proves that they keep the targets and the envelopes secret. None of those runs.
- site/ is the page. Start at site/src/debate_screen.stet. It uses Stet's look, data table, tabs, dialogs, toasts, avatars, icons and relative times. The chart and the envelopes are drawn by hand, since Stet has no part for either.
- Accounts are the starter's. Anyone can join, with a code that's mailed to them. Staff can invite and disable people. Admins give roles, and can demote or disable each other.
- After changing a saved type, run `stet accept`, and commit what it writes.

## Putting it online
Stet's pages are experimental, and `stet doc KNOWN.pages` lists their known bugs.

For a hosting service, run `stet release --verify --target x86_64-linux-gnu` and then `stet deploy docker`, which adds a Dockerfile and out/backup. Ship everything in out/, and give it these settings. `stet doc DEPLOY BACKUPS` has the rest.
- HOST=0.0.0.0 serves other machines, and PORT is 8080 by default. HOSTS lists the names that people call it by, separated by commas, such as notes.example.com or a router's nas.lan or nas.fritz.box. The server refuses any other, apart from an address or a local name such as localhost.
- STET_BEHIND_PROXY=https says that a proxy in front of it handles TLS. With no proxy, as on a local network, set it to `none`. Passwords and cookies then travel unencrypted.
- DATA is the folder that it saves in, which has to be on a disk that lasts. After the first start, set DATA_THERE=1, so that it won't start empty if that disk is missing. Back it up with `out/backup --from FOLDER --to NEW_FOLDER`, and never with cp.
- ADMIN_EMAIL and ADMIN_PASSWORD add an admin. Use an address that's yours, since its mail can reset the password. If no admin can sign in, a new address adds another.
- SMTP is the mail relay's HOST:PORT, and SMTP_LOGIN is user:password@HOST if it needs a login. MAIL_FROM is the sender's address, and SITE_URL is where a mail's links lead.
