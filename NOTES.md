# Notes

## Open questions about the spec
None.

## Rules that must always hold

### Who may see and do what
- A visitor who hasn't signed in sees no debate.
- Anyone who has signed in may propose a motion, and is the Speaker of that debate for good. The motion never changes.
- Anyone who has signed in and has a debate's code may watch it.
- Only the Speaker opens a debate, rules on a speech or skips a member.
- The Speaker may abandon a debate until it ends. So may its members, once it has opened and has had no move for 24 hours. Nobody else may. A move is the opening, a speech, a pass, a ruling, a skip or the handing in of an envelope.
- Staff and admins look after accounts. In a debate they're like anyone else.

### Seats
- Anyone who may watch a debate may take a seat until it opens, except its Speaker and anyone whom the Speaker has unseated from it.
- Nobody has two seats, or is seated by someone else. Only a member or the Speaker can give up that member's seat.
- A debate opens with two to eight members, and its seats and their order never change after that.

### Targets
- Each member is dealt one target when the debate opens, and it never changes. No two members have the same one.
- Until the debate ends, nobody but its member can find out a target, not even the Speaker. Abandoning it never shows one.
- A member may cover their target. It then stays covered in that browser until they show it, whoever signs in or out meanwhile, and in their later debates too. Each person's cover is their own, and a debate that has ended shows every target.

### Turns
- Members take turns in the same order for three rounds. The debate ends once the last place is on the record.
- Only the member whose turn it is speaks or passes.
- The Speaker rules on every speech before the next is given or opened.
- A pass, a skip or a speech that's ruled out uses up the turn. A refused speech uses nothing up.
- A speech or a ruling is never changed or taken back.
- Nothing more is said in a debate that has ended or been abandoned.

### Speeches
- A speech has one to twenty words, and none of them has letters from more than one of the Latin, Greek and Cyrillic alphabets.
- The page and the server accept the same speeches.
- Each word gets its own mark, and no punctuation is lost from a speech as it's shown.

### Copying
- No speech is accepted if ten of its words in a row also come in a row, in that order, in one speech already made in its debate. Words are compared as they are for the height. It doesn't matter whose that speech was, how it's ruled on, or whether it has been yet. The motion, other debates and repeats within one speech don't count.
- A sealed speech is checked as it's handed in, against the first two rounds alone, and never against another envelope.

### Sealed closing speeches
- As a debate opens, its Speaker chooses whether its closing speeches are sealed. That never changes, and everyone can see it.
- Once the last turn of round two is on the record, each member is awaited until they hand in one envelope or the Speaker skips them. Only a member who is awaited can hand in or be skipped, so nobody is both skipped and has an envelope.
- An envelope holds a speech or a pass, and is never changed or taken back.
- Until an envelope is opened, nobody but its author can find out anything about what it holds, even its length or whether it's a pass. That includes the Speaker.
- No envelope is opened while a member is awaited. As soon as nobody is, they're opened one at a time, in the order of speaking. Each is read once, exactly as it was handed in. A pass or a skip goes on the record when its place comes, with no ruling.
- Abandoning a debate never opens an envelope. Those that are unopened stay sealed for good, and each author still sees their own.

### Height
- The House starts at 0, and may sink below it.
- A word's first use in the debate adds one unit, and each later use subtracts one, even in the same speech. Case makes no difference, and nor does a space beside the punctuation that ends the word. README.md says what a word is.
- An accent with no letter or digit under it isn't a word, and doesn't change one. It's still shown.
- A speech that's ruled out counts for nothing. The House stays where it was, and that speech uses up no words.
- Words count in the order that they're read. The height, the chart and the words used take no account of an unopened envelope.
- What the page forecasts for a speech is what the House does when it's allowed. The exception is a sealed speech that hasn't been opened, whose marks and forecast go by the first two rounds and that speech alone.
- The member whose target is nearest to the final height wins. Equally near targets share the win.

### Invisible characters
- An invisible character never changes a speech's words, even between two hyphens or beside a comma in a number. Wherever a speech or a name is shown, it takes no room and moves nothing, unless it shapes an emoji or a letter, as a joiner or non-joiner may. Each gap is shown as one plain space.
- The invisible characters are Unicode's control, format and default-ignorable ones, other than spaces. So are U+2800, U+FFFC and U+1D159, and six that common fonts leave blank: U+F6D1, U+FB37, U+FB3D, U+FB3F, U+FB42 and U+FB45. The few format characters that can be seen, such as the Arabic number sign, count as invisible but are still shown.

### Names
- No two people in a debate have the same name there. Case, invisible characters, a space at either end, the width of a gap and how accents are typed don't make a name different, but "AnnLee" isn't "Ann Lee".
- Of those whose accounts have the same name, the Speaker keeps it, or else whoever sat down first. Each of the others, in the order that they sat down, gets the lowest number from 2 that makes their name unlike anyone else's there, as in "Ann (2)". Everyone sees those names wherever that debate names a person, including on the order paper, and nowhere else.
- Wherever a name is shown, it runs in the direction of its first letter, keeps to its own place, and leaves the text around it in order.

## Other rules that a user would notice

### Before a debate opens
- A code may be typed in either case, with or without spaces and hyphens, in the form or in the address. The form takes a pasted link too.
- The Speaker is asked before unseating someone. That person may still watch, is told why they're offered no seat, and may sit in any other debate. A member who gives up their own seat may come back, even if the Speaker was just being asked about them.
- A debate isn't sealed if it opened before there was a choice, or is opened by a call that makes none.
- Targets are multiples of 5 other than 0. The lowest is −15, and the highest is 20 plus 10 for each member.

### Taking a turn
- A member may pass, and the Speaker may skip a member who is away. The Speaker is asked first, by name.
- A member may draft their next speech before their turn. Nobody else sees it until they give it, or their envelope is opened. They keep their draft if it's refused, and when the sealed round begins.
- As a member types, the page names any word that mixes alphabets, in place of the forecast.

### The sealed round
- Everyone sees who has handed in, who has been skipped and who is still awaited. "Your move" is shown to each member who is awaited, and then to the Speaker during the reading.
- The page says beforehand that an envelope can't be changed or taken back, and that the other envelopes may change its marks and forecast.
- A second envelope is refused, even if it's the same as the first. A blank speech is refused, and isn't taken for a pass.
- A Speaker who confirms a skip after that member has handed in is told that it's too late, and so is a member who hands in after being skipped.
- On a phone, the speech form or the ruling buttons come above the envelopes while it's that person's move. Each name under an envelope takes one line, even if that hides a namesake's number or "(you)".

### The fine points of a word
- The apostrophes are ' ’ ‘ ‛ ´ \` ʼ ′, the full-width forms, and those on Greek, Armenian and Hebrew keyboards. They're ignored even as quotation marks. A dash (– or —) or a minus sign isn't a hyphen, so it ends a word.
- Anything visible that isn't a letter, a digit or an accent counts as punctuation or a symbol, including ½ and ². Emoji such as 1️⃣ and ℹ️ aren't words.
- The rule for lone accents is about combining ones, which don't part two hyphens, or a comma from its digits. Unicode calls ˆ and ˇ letters, so each is a word by itself. It calls ¨ a symbol, so that ends a word.
- A letter's alphabet is that of the letter that it's counted as. The signs for micro (µ) and ohm (Ω) count as Greek, so "5µg" is refused.

### Abandoning
- A member is offered the choice to abandon a debate only while it's allowed. Looking, a refused move and a restart make no difference to the wait. A debate that was saved with no time for its last move counts from its proposal.
- An abandoned debate has no winner, and its screen says who abandoned it.
- An envelope that was awaiting its ruling stays marked as opened, but only its author is still shown its speech.

### After a debate
- When a debate is over, the first who took part to propose another motion is its Speaker. Anyone with the old debate's code is shown the way to the new one, and takes a seat afresh.
- A next motion that's refused counts toward the day's limit on motions. A restart of the server clears the count.
- No debate is ever removed. A saved speech stays in its debate or its envelope, even if it would be refused today.
