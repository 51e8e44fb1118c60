# Notes

## Open questions about the spec
None.

## Rules that must always hold

### Who may see and do what
- A visitor who hasn't signed in sees no debate.
- Anyone who has signed in may propose a motion, and is the Speaker of that debate for good.
- Anyone who has signed in and has a debate's code may watch it, and may take a seat until it opens, unless its Speaker has unseated them.
- Only the Speaker opens a debate, rules on a speech or skips a member.
- As a debate opens, its Speaker chooses whether its closing speeches are sealed. That never changes, and everyone can see it.
- The Speaker may abandon a debate until it ends. So may its members, once it has opened and has had no move for 24 hours. Nobody else may. A move is the opening, a speech, a pass, a ruling, a skip or the handing in of an envelope.
- Only the member whose turn it is speaks or passes. In a sealed round, only a member who is still awaited hands in an envelope.
- Nobody is seated by someone else. Only a member or the Speaker can give up that member's seat.
- Staff and admins look after accounts. In a debate they're like anyone else.

### Seats
- The Speaker never has a seat, and nobody has two.
- A debate opens with two to eight members, and its seats and their order never change after that.
- Someone whom the Speaker has unseated never has a seat in that debate again.
- The motion never changes.

### Names
- No two people in a debate have names that differ only in case, invisible characters, or the width of a gap.
- Wherever a name is shown, it keeps to its own place, and leaves the text around it in order. As in a speech, an invisible character in it takes no room and moves nothing.

### Targets
- Each member is dealt one target when the debate opens, and it never changes.
- No two members of a debate have the same target.
- Until the debate ends, nobody but its member can find out a target, not even the Speaker. Abandoning it never shows one.
- A covered target stays covered in that browser until its member shows it, or the debate ends, whoever signs in or out meanwhile.

### Speeches
- A speech has one to twenty words, and none of them has letters from more than one of the Latin, Greek and Cyrillic alphabets.
- No speech is accepted if ten of its words in a row also come in a row, in that order, in one speech already made in its debate. Words are compared as they are for the height. It doesn't matter whose that speech was, or how it's ruled on. The motion, other debates and repeats within one speech don't count.
- A refused speech uses nothing up.
- The page and the server accept the same speeches.
- Each word gets its own mark, and no punctuation is lost from a speech as it's shown.
- An invisible character never changes a speech's words, or the order in which they and their letters are shown. Wherever a speech is shown, it takes no room and moves nothing, unless it shapes an emoji or a letter, as a joiner or non-joiner may.
- Members take turns in the same order for three rounds, and then the debate ends. In a sealed round, that's the order in which their envelopes are read.
- The Speaker rules on every speech before the next is given or opened. No target is shown to others until the last place is on the record.
- A speech that's ruled out uses up the turn.
- A speech or a ruling is never changed or taken back.
- Nothing more is said in a debate that has ended or been abandoned.

### Sealed closing speeches
- Once the last turn of round two is on the record, each member hands in one envelope, in any order. It holds a speech or a pass, and is never changed or taken back.
- A speech is checked for copying as it's handed in, against the first two rounds alone, and never against another envelope. Two envelopes that share ten words in a row are both accepted and read, and the Speaker judges them.
- The Speaker may skip a member who is still awaited, who then can't hand in. Nobody is both skipped and has an envelope.
- Until an envelope is opened, nobody but its author can find out anything about what it holds, even its length or whether it's a pass. That includes the Speaker.
- No envelope is opened while a member is awaited. As soon as nobody is, they're opened one at a time, in the order of speaking. Each is read once, exactly as it was handed in.
- A pass or a skip goes on the record when its place comes, with no ruling.
- Abandoning a debate never opens an envelope. Those that are unopened stay sealed for good, and each author still sees their own.
- Words count in the order that they're read. The height, the chart and the words used take no account of an unopened envelope.

### Height
- A word's first use in the debate adds one unit, and each later use subtracts one, even in the same speech. Case makes no difference, and nor does a space beside the punctuation that ends the word. README.md says what a word is.
- What the page forecasts for a speech is what the House does when it's allowed. The exception is a sealed speech that hasn't been opened, whose marks and forecast go by the first two rounds and that speech alone.
- An accent with no letter or digit under it isn't a word, and doesn't change one. It's still shown.
- A speech that's ruled out counts for nothing. The House stays where it was, and that speech uses up no words.
- The House starts at 0, and may sink below it.
- The member whose target is nearest to the final height wins. Equally near targets share the win.

## Other rules that a user would notice
- Targets are multiples of 5 other than 0. The lowest is −15, and the highest is 20 plus 10 for each member.
- The last speech counts like any other, though nobody can reply to it. Who speaks first, and so last, is drawn by lot.
- The page starts with sealing switched on. A debate isn't sealed if it opened before there was a choice, or is opened by a call that makes none.
- In a sealed round, everyone sees who has handed in, who has been skipped and who is still awaited. "Your move" is shown to each member who is awaited, and then to the Speaker during the reading.
- On a phone, the speech form or the ruling buttons come above the envelopes while it's that person's move. Each name under an envelope takes one line, and is cut short with "…" if need be, even if that hides a namesake's number or "(you)".
- The page says beforehand that an envelope can't be changed or taken back, and that the other envelopes may change its marks and forecast. The Speaker is asked, by name, before skipping someone.
- A Speaker who confirms a skip after that member has handed in is told that it's too late, and so is a member who hands in after being skipped.
- A second envelope is refused, even if it's the same as the first. A blank speech is refused, and isn't taken for a pass.
- A member may pass, and the Speaker may skip a member who is away. Either uses up the turn.
- An abandoned debate has no winner, and its screen says who abandoned it.
- A member is offered the choice to abandon a debate only while it's allowed. Looking, a refused move and a restart make no difference to the wait. A debate that was saved with no time for its last move counts from its proposal.
- A result is worked out from the speeches each time, so a change to what counts as a word can change who won. No debate is ever removed.
- A motion has up to 140 characters, and a speech up to 400.
- An account may propose 100 motions in any 24 hours. A next motion that's refused counts too, and a restart of the server clears the count.
- As a member types, the page names any word that mixes alphabets, in place of the forecast. A member whose speech is refused keeps their draft and the floor, or in a sealed round is still awaited.
- A copy is refused with a message such as "That copies ten words in a row from Ann's speech in round 1." It names the earliest speech that's copied, and its member by name, even to that member. Any other reason to refuse the speech comes first.
- As a member types, the page shows that message in place of the forecast, unless the draft would be refused for its length or its alphabets. A speech that awaits its ruling counts as already made.
- A letter's alphabet is that of the letter that it's counted as. The signs for micro (µ) and ohm (Ω) count as Greek, so "5µg" is refused.
- A saved speech stays in its debate, even if it would be refused today. So does one that's saved in an envelope.
- "Cat" and "cats" are different words. There's no dictionary: nonsense is for the Speaker to rule out.
- The apostrophes are ' ’ ‘ ‛ ´ \` ʼ ′, the full-width forms, and those on Greek, Armenian and Hebrew keyboards. They're ignored even as quotation marks. A dash (– or —) or a minus sign isn't a hyphen, so it ends a word.
- The rule for lone accents is about combining ones. Unicode calls ˆ and ˇ letters, so each is a word by itself, for the Speaker to judge. It calls ¨ a symbol, so that ends a word.
- Anything visible that isn't a letter, a digit or an accent counts as punctuation or a symbol, including ½ and ². Emoji such as 1️⃣ and ℹ️ aren't words.
- The invisible characters are Unicode's control, format and default-ignorable ones, other than spaces. So are U+2800, U+FFFC and U+1D159, and six that common fonts leave blank: U+F6D1, U+FB37, U+FB3D, U+FB3F, U+FB42 and U+FB45. The few format characters that can be seen, such as the Arabic number sign, count as invisible but are still shown.
- A speech is shown with one plain space for each gap, even if it's ruled out. The box that it's typed in holds it as it was typed.
- An invisible character or a lone accent doesn't part two hyphens, or a comma from its digits.
- A code may be typed in either case, with or without spaces and hyphens, in the form or in the address. The form takes a pasted link too.
- The Speaker is asked before unseating someone. That person may still watch, is told why they're offered no seat, and may sit in any other debate. A member who gives up their own seat may come back, even if the Speaker was just being asked about them.
- Where people in a debate have the same name, the Speaker keeps it, or else whoever sat down first. Each of the others, in the order that they sat down, gets the lowest number from 2 that makes their name unlike anyone else's there, as in "Ann (2)". Everyone sees those names wherever that debate names a person, including on the order paper. Accounts keep their own names.
- Case, invisible characters, a space at either end and how accents are typed don't make a name different. Nor does the kind or number of spaces where both have a gap, but "AnnLee" isn't "Ann Lee". Names that only look alike aren't numbered.
- A name is shown with one plain space for each gap, and runs in the direction of its first letter.
- No name or motion is refused for its invisible characters, so a name that has nothing else is shown blank. A motion is shown as it was typed.
- When a debate is over, the first who took part to propose another motion is its Speaker. Anyone with the old debate's code is shown the way to the new one, and takes a seat afresh.
- A member may cover their target. Each person's cover is their own, and that browser keeps it for their later debates too.
- A member may draft their next speech before their turn. Nobody else sees it until they give it, or their envelope is opened. A draft of a closing speech is kept when the sealed round begins.
- Turns have no time limit, and nobody can rule or skip for a Speaker who has left.
