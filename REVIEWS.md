# Reviews

## 2027-01-08, of d4d30f7
I ran the built server by its routes and in Chromium, at desktop and phone sizes, and over plain http. I tried:
- copies in disguise, the limits on a speech, and a full House with long and right-to-left names
- a stranger, an onlooker, races, a kill in the sealed round, a 45-second outage, a data file cut short, and the day's limit on motions
- double clicks, double taps and a held Enter on a ruling, and drafts through a reload, a skip, a refusal and a change of account
- 155 drawn speeches in mixed scripts, on which the page and the server agreed about every refusal and final height.

I found one bug. I saw no wrong height or winner, no target or envelope given away, and no panic.

### Bug: a blank character reverses a Hebrew speech, so a copy gets through
- **Input.** The first member says "כל חתול בארץ הזאת ראוי לכובע חם לפני בוא החורף", which is allowed and takes the House to 10. The second gives those ten words in reverse order, with U+2800 (the blank Braille pattern) before each space. In Python, that's `"\u2800 ".join(reversed(speech.split()))`.
- **Right answer.** The second speech is shown in the order that it's counted, so that the Speaker sees nonsense. NOTES.md says "No invisible character changes the order in which a speech's letters and words are shown", and the program treats U+2800 as invisible when it counts words.
- **What it did.** It drew the words backward, so on the record the second speech reads word for word as the first, with wider gaps. It was accepted, and took the House to 0, though the plain copy is refused.
- **Letters move too.** "של", U+2800 and "ום" is counted as "שלום", and drawn with its two halves swapped. So it is with U+115F, U+1160, U+3164, U+FFA0, U+1D159, U+001C and U+001F, which this machine's fonts gave a width too.

### For the owner to decide
I saw each of these. Most are gaps that README.md or NOTES.md already names, and some have been ruled on before. The likeliest to spoil a game come first.

1. **One character gets a copy past the rule.** After "Every cat in this land deserves a warm hat before the winter comes", the same speech with a Cyrillic "а" (U+0430) for the word "a" is accepted. It looks the same, and is worth −11 where the refused copy would be −13. The only clue is one green mark. "a-warm" gets through too.
2. **A blank that's drawn as a space doesn't end a word.** With U+2800 for the space in "a warm", that copy is accepted, and is worth −10. Thirty "hats" joined by U+2800 are shown to the Speaker as four lines of words, and accepted as one fresh word.
3. **Two envelopes can hold the same speech.** Two members handed in "Dogs need stout boots far more than any cat needs hats". Both were accepted, and the second was read out at −11, with nothing to say that it's a copy. This is the open question in NOTES.md.
4. **Two people can be shown with the very same name.** "Ann Lee" with one space and with two aren't numbered, and the page draws both with one. The result said "Ann Lee wins" above two rows for Ann Lee. A slip of the thumb is enough. A no-break space gets past the numbering too, and "Sam" followed by U+200B sits unnumbered under the Speaker Sam.
5. **On a phone, names under the envelopes can be cut to the same text.** With eight members, Christopher Smith and Christopher Jones are both "Christoph…", and Bartholomew and Bartholomew (2) are both "Bartholo…". The question before a skip has the whole name.
6. **An unseated person can come back with a second account,** even from the same mailbox, by adding "+2" to their address. They have the same name as before. A Speaker could take a seat that way too.
7. **A repeat can count as fresh.** After "cop hats ışık 猫に帽子を", each of "сор" in Cyrillic, "hats-hats", "Işık" and "猫に帽子をね" lifted the House by 1. "hats" with a hair space (U+200A) after its h lifted it by 2.
8. **A right-to-left speech with a Latin word in it is laid out from the left.** Read from the right, "אני אוהב cats מאוד!" begins with its last word. It's counted correctly.
9. **A reload doesn't always put a draft back.** If the member has given a speech since the page loaded, or a skip has been called out, the form comes back empty. A notice quotes the draft, so it isn't lost.
10. **A covered target can't be uncovered once its debate is abandoned,** since the button goes.
11. **A motion can be blank to the eye.** U+3164 alone is accepted, and its link on the order paper is 7 pixels wide.
12. **Whoever runs the server can read an unopened envelope,** which is plain text in the data folder. On a local network, that may well be one of the players.
