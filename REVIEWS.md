# Reviews
Each review describes the commit that it names. Their four bugs have since been fixed, and so have gap 4 of the first review and gap 1 of the second. The owner has settled the first review's gap 3 as built. In its gap 2, the blank is no longer drawn. The other gaps stay as they are.

## 2027-01-08, of d4d30f7
I ran the built server by its routes and in Chromium, at desktop and phone sizes, and over plain http. I tried:
- copies in disguise, the limits on a speech, and a full House with long and right-to-left names
- a stranger, an onlooker, races, a kill in the sealed round, a 45-second outage, a data file cut short, and the day's limit on motions
- double clicks, double taps and a held Enter on a ruling, and drafts through a reload, a skip, a refusal and a change of account
- 155 drawn speeches in mixed scripts, on which the page and the server agreed about every refusal and final height.

I found one bug. I saw no wrong height or winner, no target or envelope given away, and no panic.

### Bug: a blank character reverses a Hebrew speech, so a copy gets through
- **Input.** The first member says "כל חתול בארץ הזאת ראוי לכובע חם לפני בוא החורף", which is allowed and takes the House to 10. The second gives those ten words in reverse order, with U+2800 (the blank Braille pattern) before each space. In Python, that's `"\u2800 ".join(reversed(speech.split()))`.
- **Right answer.** The second speech is shown in the order that it's counted, so that the Speaker sees nonsense. NOTES.md says "No invisible character changes the order in which a speech's letters and words are shown", and the program treats U+2800 as invisible when it counts words.
- **What it did.** It drew the words backward, so on the record the second speech reads word for word as the first, with wider gaps. It was accepted, and took the House to 0, though the plain copy is refused.
- **Letters move too.** "של", U+2800 and "ום" is counted as "שלום", and drawn with its two halves swapped. So it is with U+115F, U+1160, U+3164, U+FFA0, U+1D159, U+001C and U+001F, which this machine's fonts gave a width too.

### For the owner to decide
I saw each of these. Most are gaps that README.md or NOTES.md already names, and some have been ruled on before. The likeliest to spoil a game come first.

1. **One character gets a copy past the rule.** After "Every cat in this land deserves a warm hat before the winter comes", the same speech with a Cyrillic "а" (U+0430) for the word "a" is accepted. It looks the same, and is worth −11 where the refused copy would be −13. The only clue is one green mark. "a-warm" gets through too.
2. **A blank that's drawn as a space doesn't end a word.** With U+2800 for the space in "a warm", that copy is accepted, and is worth −10. Thirty "hats" joined by U+2800 are shown to the Speaker as four lines of words, and accepted as one fresh word.
3. **Two envelopes can hold the same speech.** Two members handed in "Dogs need stout boots far more than any cat needs hats". Both were accepted, and the second was read out at −11, with nothing to say that it's a copy. This is the open question in NOTES.md.
4. **Two people can be shown with the very same name.** "Ann Lee" with one space and with two aren't numbered, and the page draws both with one. The result said "Ann Lee wins" above two rows for Ann Lee. A slip of the thumb is enough. A no-break space gets past the numbering too, and "Sam" followed by U+200B sits unnumbered under the Speaker Sam.
5. **On a phone, names under the envelopes can be cut to the same text.** With eight members, Christopher Smith and Christopher Jones are both "Christoph…", and Bartholomew and Bartholomew (2) are both "Bartholo…". The question before a skip has the whole name.
6. **An unseated person can come back with a second account,** even from the same mailbox, by adding "+2" to their address. They have the same name as before. A Speaker could take a seat that way too.
7. **A repeat can count as fresh.** After "cop hats ışık 猫に帽子を", each of "сор" in Cyrillic, "hats-hats", "Işık" and "猫に帽子をね" lifted the House by 1. "hats" with a hair space (U+200A) after its h lifted it by 2.
8. **A right-to-left speech with a Latin word in it is laid out from the left.** Read from the right, "אני אוהב cats מאוד!" begins with its last word. It's counted correctly.
9. **A reload doesn't always put a draft back.** If the member has given a speech since the page loaded, or a skip has been called out, the form comes back empty. A notice quotes the draft, so it isn't lost.
10. **A covered target can't be uncovered once its debate is abandoned,** since the button goes.
11. **A motion can be blank to the eye.** U+3164 alone is accepted, and its link on the order paper is 7 pixels wide.
12. **Whoever runs the server can read an unopened envelope,** which is plain text in the data folder. On a local network, that may well be one of the players.

## 2027-01-08, of 742e6e4
The code is the same as in the review above, so I looked where that didn't. By the built server's routes and in Chromium, I tried:
- accounts: joining at an invited or a taken address, staff acting on an admin's invitation, a reset link, being disabled in mid-draft, signing out and in, and a list of 1,205 people
- upgrading from four earlier releases with debates under way and pages open, going back to an earlier release, a second server on the same data, and data behind a link or missing
- the next debate, the Back button between debates and with a question open, and odd addresses and page cursors
- a lost reply to a proposal or an opening, two tabs handing in at once, and typing with an input method while others move
- a search of the punctuation, symbols and accents up to U+1FFFF for any that draw nothing, stacked accents, and pasted drafts of up to 50,000 characters
- whether the Speaker can tell a sealed pass from a long speech by the time that `debates/show` takes. The medians of 1,500 calls were the same.

I found three bugs, all small. I saw no lost data, no panic, and no target or envelope sent to the wrong person. I couldn't try `stet deploy docker` or its backups, since this copy of Stet lacks the tool.

### Bug: an invisible character splits a word, so repeats count as fresh and a copy gets through
- **Input.** The first member says "Every cat in this land deserves a warm hat before the winter comes", which takes the House to 13. The second gives the same speech with U+FFFC (the object replacement character) in the middle of "warm". The third says `"e\ufffcvery c\ufffcat deser\ufffcves wi\ufffcnter"`, as Python writes it. The Speaker allows whatever is accepted.
- **Right answer.** The second is refused as a copy, and the third is four repeats, worth −4. README.md says that "invisible characters make no difference", and that only a visible symbol ends a word. Chromium draws nothing for U+FFFC, and gives it no width.
- **What it did.** It accepted the second as 14 words, worth −10. It counted the third as eight fresh words, worth +8. Each half of a word gets its own mark, so a careful Speaker could notice.

### Bug: signing out uncovers a covered target
- **Input.** In a debate that has opened, Ann presses "Cover my target". She signs out, as she would to lend her phone. Then she signs in again in the same browser, and opens the debate.
- **Right answer.** Her target is still covered. NOTES.md says "That browser then keeps it covered until they show it".
- **What it did.** It showed "Your secret target −5, sink 5" and drew her line on the chart, for anyone beside her to see. The cover did last through a reload, and through signing in again after the cookie was lost.

### Bug: a Hebrew name garbles its line on the order paper
- **Input.** Someone named "שרה" proposes a motion. A minute later, one of its members looks at their first screen.
- **Right answer.** The line has "Speaker:", her name, a dot and "1 minute ago", as it does for Sam.
- **What it did.** From left to right, it drew "Speaker:", "1", the dot, her name and "minute ago".

### For the owner to decide
I saw each of these, and none is in the list above.

1. **A name can turn the text after it backward.** A member named U+202E and "maS" is drawn as "Sam", unnumbered, in a debate whose Speaker is Sam. Their lines on the record read "1 dnuoR · Sam". NOTES.md says that names aren't checked for invisible characters.
2. **An upgrade can change a finished debate's result, with no notice.** One that 3fcb71e saved, with a lone accent for a speech, had ended at 5. It now ends at 4, and its winner is off by 1 in place of 0. NOTES.md allows this, and it could change who won.
3. **Targets' labels cover each other on the final chart when the House flies high.** Eight members who each added about ten a turn took it to 242. On a screen 390 wide, the labels for 100 and 20 were then half hidden. The standings below had them all.
4. **A draft moves as it's typed.** On a screen 390 wide, another member's speech of twenty words pushed the box down by 225 pixels, and it came back up once that was ruled on. The text and the caret were kept.
