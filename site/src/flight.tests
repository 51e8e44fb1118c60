import unicode

test "each piece is marked as it was typed" {
  marked = mark("Hats, HATS - for cats!", ["cats"])
  expect marked.map(piece => piece.text) == ["Hats,", "HATS", "-", "for", "cats!"]
  expect marked.map(piece => piece.effect) == [:fresh, :repeat, :no_word, :fresh, :repeat]
}

const vocabulary: [Str] = ["tea", "TEA!", "cake", "(cake)", "jam—", "don't", "dont", "?", "1"]
const gaps: [Str] = [" ", "", ",", "-", "🎩"]

fn speech_of(choices: [u8]) -> Text {
  choices.map(it => vocabulary[Int(it) % vocabulary.size] + gaps[Int(it) % gaps.size]).join("")
}

test "the marked pieces put together are the speech" (choices: List<u8>, anything: Text) {
  speech = speech_of(choices) + anything + speech_of(choices)
  shown = mark(speech, []).map(piece => piece.text + if piece.touches_next { "" } else { " " })
  between_spaces = unicode.split_where(speech, c => c.is_space()).filter(it => not it.is_empty())
  expect shown.join("") == between_spaces.map(it => "{it} ").join("")
}

test "a speech's marks add up to how far the server says it moves the House" (
  earlier: List<u8>,
  next: List<u8>,
) {
  (said, speech) = (words.words_in(speech_of(earlier)), speech_of(next))
  moved = scoring.height_of(said + words.words_in(speech)) - scoring.height_of(said)
  expect lift(mark(speech, said)) == moved
}
