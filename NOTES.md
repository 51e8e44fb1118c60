# Notes

## Open questions about the spec
- **Should a look-alike letter count as the one that it looks like?** "hats" with a Cyrillic а is fresh after "hats", and the Speaker's only clue is its green mark. The page could warn of a word that mixes alphabets, or such letters could count as the same.
- **How do members get out of a debate whose Speaker has gone, or been disabled?** They can't. It stays on their order paper for good, though they can begin another. They could be allowed to abandon it after a day with no move.
- **Should the Speaker be able to keep someone out?** Whoever is unseated can sit down again at once, even just as the debate opens, and is shown the way to the next debate too. Unseating could bar them.
- **Should two people in a debate be able to have the same name?** They can, and "Ann wins" doesn't say which. A name or a motion can also be invisible, or be drawn backward. The page could number namesakes.
- **Is an accent with no letter under it a word?** It is now, so twenty different specks lift the House by 20 unless they're ruled out. It could count as punctuation.
- **What's a word in a language without spaces?** A Chinese, Japanese or Thai phrase is one word until the next space or punctuation, so it hardly ever repeats. Finding its words would take a dictionary.
- **Should the Turkish dotless ı count as i?** I is the capital of both, and is taken as i's, so "Işık" and "ışık" are different words. Making the two letters one would mend that, but "kır" would then repeat "kir".
- **Should a result be saved when its debate ends?** It's worked out from the speeches each time, so a change to what counts as a word can change who won a past debate.
- **Is 100 motions a day the right limit, and should old debates ever be removed?** None is, so someone with many accounts could still fill the server.

## Rules that must always hold

### Who may see and do what
- A visitor who hasn't signed in sees no debate.
- Anyone who has signed in may propose a motion, and is the Speaker of that debate for good.
- Anyone who has signed in and has a debate's code may watch it, and may take a seat until it opens.
- Only the Speaker opens a debate, rules on a speech, skips a turn or abandons the debate.
- Only the member whose turn it is speaks or passes.
- Nobody is seated by someone else. Only a member or the Speaker can give up that member's seat.
- Staff and admins look after accounts. In a debate they're like anyone else.

### Seats
- The Speaker never has a seat, and nobody has two.
- A debate opens with two to eight members, and its seats and their order never change after that.
- The motion never changes.

### Targets
- Each member is dealt one target when the debate opens, and it never changes.
- No two members of a debate have the same target.
- Until the debate ends, nobody but its member can find out a target, not even the Speaker.

### Speeches
- A speech has one to twenty words.
- Each word gets its own mark, and no punctuation is lost from a speech as it's shown.
- No invisible character changes the order in which a speech's letters and words are shown.
- Members take turns in the same order for three rounds, and then the debate ends.
- The Speaker rules on every speech before the next one, and on the last before any target is shown.
- A speech that's ruled out uses up the turn.
- A speech or a ruling is never changed or taken back.
- Nothing more is said in a debate that has ended or been abandoned.

### Height
- A word's first use in the debate adds one unit, and each later use subtracts one, even in the same speech. Case makes no difference, and nor does a space beside the punctuation that ends the word. README.md says what a word is.
- What the page forecasts for a speech is what the House does when it's allowed.
- A speech that's ruled out counts for nothing. The House stays where it was, and that speech uses up no words.
- The House starts at 0, and may sink below it.
- The member whose target is nearest to the final height wins. Equally near targets share the win.

## Other rules that a user would notice
- Targets are multiples of 5 other than 0. The lowest is −15, and the highest is 20 plus 10 for each member.
- The last speech counts like any other, though nobody can reply to it. Who speaks first, and so last, is drawn by lot.
- A member may pass, and the Speaker may skip a member who is away. Either uses up the turn.
- An abandoned debate has no winner, and its targets stay secret.
- A motion has up to 140 characters, and a speech up to 400.
- An account may propose 100 motions in any 24 hours. A next motion that's refused counts too, and a restart of the server clears the count.
- "Cat" and "cats" are different words. There's no dictionary: nonsense is for the Speaker to rule out.
- The apostrophes are ' ’ ‘ ‛ ´ \` ʼ ′, the full-width forms, and those on Greek, Armenian and Hebrew keyboards. They're ignored even as quotation marks. A dash (– or —) or a minus sign isn't a hyphen, so it ends a word.
- Anything visible that isn't a letter, a digit or an accent counts as punctuation or a symbol, including ½ and ². Emoji such as 1️⃣ and ℹ️ aren't words, and an accent on a symbol is part of that symbol.
- An invisible character doesn't part two hyphens, or a comma from its digits.
- A code may be typed in either case, with or without spaces and hyphens, in the form or in the address. The form takes a pasted link too.
- Someone whom the Speaker has unseated may sit down again.
- When a debate is over, the first who took part to propose another motion is its Speaker. Anyone with the old debate's code is shown the way to the new one, and takes a seat afresh.
- A member may cover their target. That browser then keeps it covered until they show it, in later debates too.
- A member may draft their next speech before their turn. Nobody else sees it until they give it.
- Turns have no time limit, and nobody can stand in for a Speaker who has left.
