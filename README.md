# The Rising House

The Rising House is a speechmaking game for a Speaker and two to eight members, each on their own phone or computer. The Speaker proposes a silly motion, and each member is dealt a secret target height for a floating parliament. Members take turns to give speeches of up to twenty words. Every word that's new to the debate lifts the House by one, and every repeat lowers it by one.

The Speaker rules on each speech, and one that's ruled off topic counts for nothing. After three speeches each, the member whose target is nearest to the House wins. Members who are equally near share the win.

## Play a first debate
You need Stet, and Node 22.15 or later. Run this in the project's folder, and open http://127.0.0.1:8081 once it says to.

    stet run --watch

To play alone, use three browser profiles, one for the Speaker and one for each member.

1. In each profile, press "Create an account", and give a name, a password of 8 characters or more, and an address of its own, such as sam@example.com. Press "Join". No mail is sent. The terminal prints a code instead, so enter that and press "Join" again.
2. As the Speaker, type "This House would give every cat a hat" and press "Propose the motion". Open that page's address in the other two profiles, and press "Take a seat" in each.
3. As the Speaker, press "Open the debate". Each member now sees their own target, and who speaks first is drawn by lot.
4. Play the first two rounds as in the table. The member who has the floor types the speech and presses "Give the speech", and then the Speaker rules on it.
5. The third round is sealed. Both members type their speeches and press "Hand it in", and then the Speaker rules on each as it's opened.

| Round | Member | Speech | The Speaker presses | Height | Why |
|-|-|-|-|-|-|
| 1 | First | Cats deserve hats | Allow it | 3 | All three words are new. |
| 1 | Second | Dogs deserve boots | Allow it | 4 | Two are new, and "deserve" is a repeat. |
| 2 | First | I had soup for lunch | Rule it off topic | 4 | It counts for nothing. |
| 2 | Second | Hats, hats, HATS! | Allow it | 1 | All three are repeats. |
| 3 | First | Warm ears make happy cats | Allow it | 4 | Four are new, and "cats" is a repeat. |
| 3 | Second | Warm paws matter more | Allow it | 6 | Three are new, but the first envelope has just used "warm". |

The House comes to rest at 6. Everyone is then shown both targets, and the one that's nearer to 6 wins.

To play with friends on a local network, run this instead. They open port 8080 of your machine, and you read each of them their sign-up code from the terminal.

    stet build && SMTP=log HOST=0.0.0.0 STET_BEHIND_PROXY=none tmp/main

Anyone who signs in and has a debate's link or code can watch it. Their screen, like the Speaker's, shows no targets until the end, so it can go on a TV.

## More of the rules
These three matter in every debate. NOTES.md has the rest.

### Sealed closing speeches
Whoever speaks last can see the height, and nobody can answer them. So the last round is sealed, unless the Speaker switches that off as they open the debate.

After two rounds, each member hands in one envelope, in any order. It holds a speech or a pass, and can't be changed or taken back. Everyone sees who is still awaited, and the Speaker may skip them. Only its author sees what an envelope holds, and their forecast goes by the first two rounds alone, so they have to guess what the others will do.

Once nobody is awaited, the envelopes are opened one at a time, in the order of speaking, and the Speaker rules on each speech. Words count in the order that they're read. If the debate is abandoned, its unopened envelopes stay sealed for good.

### No copying
A speech is refused if ten of its words in a row come from one that was already made in that debate, even if that was the member's own or was ruled off topic. The refusal names the earliest speech that's copied, and its member: "That copies ten words in a row from Ann's speech in round 1." The page shows that in place of the forecast as a member types, and they may try again. Any other reason to refuse the speech is given first.

### What counts as a word
Any visible punctuation mark, symbol or emoji ends a word, as a space does, so "hats,and" is two words. These are the exceptions, which are ignored:
- An apostrophe is ignored however the keyboard types it, so "don't" and "don’t" are both "dont".
- A single hyphen is ignored, so "ice-cream" is "icecream". Two or more together end a word.
- A comma or full stop is ignored directly between two digits, so "1,000" is "1000".

Case and invisible characters make no difference, but an accent on a letter or a digit does. An accent on anything else, or on nothing, is shown and ignored. There's no dictionary, so "cat" and "cats" are different words, and nonsense is for the Speaker to rule out.

A speech is refused if one of its words has letters from more than one of the Latin, Greek and Cyrillic alphabets, since that could disguise a repeat.

## Limits
A motion has up to 140 characters, and a speech up to 400. An account may propose 100 motions in any 24 hours. Turns have no time limit, and nobody can rule or skip for a Speaker who has left, though a member may abandon the debate after 24 hours without a move.

**Some things are left for the Speaker to judge.**
- Typing doesn't always show where a word ends. "U.S.A." is three words, and "hats-hats" is one. So is a phrase with no spaces or punctuation, as in Chinese, Japanese or Thai.
- A repeat can count as fresh. After "cop", both "c0p" and "сор" wholly in Cyrillic are new words. "Işık" and "ışık" differ too, since I is taken as the capital of i, and not of the Turkish dotless ı.
- Changing one word can get a copy accepted, even if the change is to a look-alike such as a Cyrillic "а", or only joins two words with a hyphen or an invisible character.
- Two envelopes can hold the same speech, and both are read. They aren't compared, since a refusal would give away what one holds.

**The game takes some things on trust.**
- Nothing stops one person from playing with two accounts, or from coming back with another after being unseated.
- Names in look-alike letters can look the same. A name or a motion that has only invisible characters is accepted, and looks blank.
- Whoever runs the server can read the targets and the unopened envelopes in its files.
- A result is worked out from the speeches each time, so a release that changes what counts as a word can change who won an old debate.

**The page has some rough edges.**
- On a phone, long names under the envelopes are cut short, so two can look the same. The question before a skip has the whole name.
- A right-to-left speech with a Latin word in it is laid out from the left, though it's counted correctly.
- A reload doesn't always put a draft back in its box, as when its member has spoken since the page loaded. A notice then quotes the draft.
- The box for a draft moves down while another member's speech awaits its ruling.
- A covered target can't be shown again once its debate is abandoned.
- When the House flies very high, the targets' labels can overlap on the final chart. The standings have them all.

## What's proved, and what's only tested

### Proved
`stet prove --thorough` proves these for every input. The proofs take a speech's words as they were found, and trust Stet's store, its sign-in, and its carrying of calls between the page and the server. They don't rule out a panic unless they say so, and don't check data that another release saved.

- **No call breaks the procedure,** even one that's added later. People seat themselves, only the Speaker opens, rules or skips, and members speak in turn for three rounds at most. Whoever is unseated stays out. No motion, speech, ruling, target, envelope or choice of sealing is changed afterward. A member can abandon a debate only after 24 hours without a move.
- **No call reads the envelopes unfairly.** None is opened while a member is awaited, or by abandoning. Each is read once, just as it was handed in, in the order of speaking.
- **No call accepts a copy.** A speech is refused if, when it's given or handed in, ten of its words in a row come from one that's on the record.
- **A move is accepted exactly when the rules allow it, and saves what was asked for.** A refused speech uses nothing up. A proposal also needs its new code to be free, and its proposer to be within the day's limit. The code that saves a move can't panic, except perhaps in an opening or in the store's own checks on a key.
- **Each member is dealt a different target,** in the range that NOTES.md gives.
- **The height follows the words.** A first use adds one, each later use subtracts one, and only an allowed speech counts. The chart and the record are given the true height after each turn, and each word on the record gets the mark that it earned.
- **The nearest target wins,** in the standings and in the list of debates, and nobody wins before the end.
- **The debate screen is sent what's saved,** including your own target and envelope. It's told "your move" exactly when you may speak, hand in or rule, and whether you may abandon the debate or are barred from it. Everyone is sent the same names for its Speaker and members, and no two of those are exactly the same. Your list has at most 50 current debates and 10 past ones at a time.
- **Targets and envelopes are secret.** Nothing that the debate screen or the list of debates is sent depends on someone else's target before the end, or on what their unopened envelope holds. No move gives either away, by its reply or by anything that it saves, apart from opening an envelope when its place comes. Nor does giving a role, disabling an account or withdrawing an invitation. No other route can read a saved target or envelope, or check a guess against one, though it could tell whether two saved ones are equal.

### Only tested
`stet test --thorough --scripts` tests these, and nothing proves them.

- **What counts as a word is only tested,** along with telling that a word mixes alphabets, and that the page finds the same words as the server.
- **What the page draws is only tested.** That includes the sealed round's envelopes, the cover on a target, and how names and invisible characters are shown. It also includes which earlier words a draft, an envelope or a speech that awaits its ruling is marked against.
- **Some of the naming is only tested:** which names count as the same, who gets which number, the name of whoever proposed the next motion, and the name and the round in a copy's refusal.
- **Accounts and lists are only tested.** A visitor sees no debate, your list has all of your debates and nobody else's, and proposals are counted toward the day's limit. Routes such as joining, signing in and inviting are tested for leaks by playing with two different deals and two different envelopes.
- **Chance and accidents are only tested:** that the deal is random, and that the game survives races, lost replies, crashes and restarts.

Some rules are checked on every call instead. Those are the limits on a motion's length and on a speech's length, words and alphabets. So are the limit of eight seats, that nobody has two, and that the Speaker and anyone who is barred have none.

Nothing checks whether the time that a reply takes gives a secret away.

## Finding your way
- share/ has the game's terms, words, scoring and rule against copying, which both sides use. invisible.stet there says which characters are invisible, and how a speech or a name is shown without them.
- src/ is the server. Start at debate.stet, which is what's saved. state.stet lists the rules for changing it, procedure.stet spells them out, and access.stet says who may see and do what. envelopes.stet and reading.stet are the sealed round. debates.stet and order_paper.stet answer the two main screens, with names from namesakes.stet and the result from standings.stet.
- In src/, fair_moves.stet and verdict.stet say what the mutations and the queries are proved to do, and secrecy.stet proves that they keep the targets and the envelopes secret. None of those runs. They, procedure.stet and each function that's "by the book" look like copies of the code because they check it, so keep them apart from it and from each other.
- site/ is the page. Start at site/src/debate_screen.stet. turns.stet there says whose each turn is, and sealed_round.stet says where the sealed round has got to. The page uses Stet's look, data table, tabs, dialogs, toasts, avatars, icons and relative times. The chart and the envelopes are drawn by hand, since Stet has no part for either.
- Each file of tests is named for its rule or its module, such as src/cover.tests or src/abandoning.tests. Those in share/ try a rule by itself, and most in src/ play it through the server and the page, with the helpers in src/scenes.tests.
- Accounts are the starter's. Anyone can join, with a code that's mailed to them. Staff can invite and disable people. Admins give roles, and can demote or disable each other.
- After changing a saved type, run `stet accept`, and commit what it writes.

## Putting it online
Stet's pages are experimental, and `stet doc KNOWN.pages` lists their known bugs.

For a hosting service, run `stet release --verify --target x86_64-linux-gnu` and then `stet deploy docker`, which adds a Dockerfile and out/backup. Ship everything in out/, and give it these settings. `stet doc DEPLOY BACKUPS` has the rest.
- HOST=0.0.0.0 serves other machines, and PORT is 8080 by default. HOSTS lists the names that people call it by, separated by commas, such as notes.example.com or a router's nas.lan or nas.fritz.box. The server refuses any other, apart from an address or a local name such as localhost.
- STET_BEHIND_PROXY=https says that a proxy in front of it handles TLS. With no proxy, as on a local network, set it to `none`. Passwords and cookies then travel unencrypted.
- DATA is the folder that it saves in, which has to be on a disk that lasts. After the first start, set DATA_THERE=1, so that it won't start empty if that disk is missing. Back it up with `out/backup --from FOLDER --to NEW_FOLDER`, and never with cp.
- ADMIN_EMAIL and ADMIN_PASSWORD add an admin. Use an address that's yours, since its mail can reset the password. If no admin can sign in, a new address adds another.
- SMTP is the mail relay's HOST:PORT, and SMTP_LOGIN is user:password@HOST if it needs a login. MAIL_FROM is the sender's address, and SITE_URL is where a mail's links lead.
