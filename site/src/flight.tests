test "each piece is marked as it was typed" {
  marked = mark("Hats, HATS - for cats!", ["cats"])
  expect marked.map(piece => piece.text) == ["Hats,", "HATS", "-", "for", "cats!"]
  expect marked.map(piece => piece.effect) == [:fresh, :repeat, :no_word, :fresh, :repeat]
}

const vocabulary: [Str] = ["tea", "TEA!", "cake", "(cake)", "jam—", "don't", "dont", "?"]

fn speech_of(choices: [u8]) -> Text {
  choices.map(choice => vocabulary[Int(choice) % vocabulary.size]).join(" ")
}

test "a speech's marks add up to how far the server says it moves the House" (
  earlier: List<u8>,
  next: List<u8>,
) {
  (said, speech) = (words.words_in(speech_of(earlier)), speech_of(next))
  moved = scoring.height_of(said + words.words_in(speech)) - scoring.height_of(said)
  expect lift(mark(speech, said)) == moved
}
