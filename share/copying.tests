const cats = "Every cat in this land deserves a warm hat before the winter comes"
const dogs = "Dogs need stout boots far more than any cat needs hats"

fn copied_from(speech: Str, turns: [Turn], awaiting_ruling: Text? = none) -> Size? {
  copied_turn(speech, speeches_made(turns, awaiting_ruling))
}

fn copies_cats(speech: Str) -> Bool { copied_from(speech, [:allowed(cats)]) == 0 }

test "ten words in a row are a copy, wherever they come, and nine aren't" {
  expect copies_cats("Every cat in this land deserves a warm hat before")
  expect copies_cats("I say this land deserves a warm hat before the winter comes")
  expect not copies_cats("Every cat in this land deserves a warm hat today")
  expect not copies_cats("Before the winter comes, every cat in this land deserves a warm hat")
  expect not copies_cats("Every cat in this land truly deserves a warm hat before the winter comes")
}

test "words are compared as they are for the height" {
  expect copies_cats("Nonsense! CAT, in this land... deserves a warm hat—before the? Never.")
  expect copies_cats("Ｅvery c'at in🎩this la\u{ad}nd de-serves ! a \u{301} warm hat before")
  expect not copies_cats("Every cat in this lánd deserves a warm hat before")
  expect not copies_cats("Every cat in this land deserves a warm ha tbefore the")
}

test "a speech counts however it's ruled on, and before it is" {
  expect copied_from(cats, [:passed, each(:allowed(cats), :ruled_out(cats))]) == 1
  expect copied_from(cats, [:passed, :skipped], cats) == 2
  expect copied_from(cats, [:passed, :skipped]) is none and copied_from(cats, []) is none
}

test "the earliest speech is the one that's named, wherever its words come in the copy" {
  both = "Dogs need stout boots far more than any cat needs. Every cat in this land deserves a warm hat before"
  expect copied_from(both, [:ruled_out(cats), :allowed(dogs)]) == 0
  expect copied_from(both, [:passed, :allowed(dogs)], cats) == 1
}

test "a run has to come from one other speech" {
  turns: List<Turn> = [:allowed(cats), :allowed(dogs)]
  expect copied_from("Warm hat before the winter comes? Dogs need stout boots far more", turns)
    is none
  expect copied_from("hats ".repeat(20), turns) is none
}

test "the refusal counts rounds from 1" {
  expect refusal("Cy", 2, 3) == "That copies ten words in a row from Cy's speech in round 1."
  expect refusal("Ann", 3, 3) == "That copies ten words in a row from Ann's speech in round 2."
}

// Each word is one letter, and nearly all are the same, so that long runs are common.
fn letters_of(drawn: [u8]) -> List<Text> {
  drawn.map(n => Text(if n % 8 == 1 { "b" } else { "a" }))
}

test "matches a search for ten letters in a row" (
  drawn: [u8; 20],
  drawn_earlier: [[u8; 20]; 3],
  sizes: [u8; 4],
) {
  letters = letters_of(drawn[..20 - Int(sizes[3]) % 13])
  earlier = [0, 1, 2].map(at => letters_of(drawn_earlier[at][..20 - Int(sizes[at]) % 13]))
  runs = List.filled_by(max(letters.size - 9, 0), at => letters[at..at + 10].join(""))
  expect copied_from(letters.join(" "), earlier.map(it => Turn.allowed(it.join(", "))))
    == earlier.find_where(it => runs.any(run => it.join("").contains(run)))
}
