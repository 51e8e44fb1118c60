// A speech is refused if one of its words mixes Latin, Greek and Cyrillic letters.
import unicode
import ./characters { characters_in }
import ./game { Speech }

// Unicode's own lists say which alphabet a letter is in, and the code doesn't use those.
test "any letter of the three alphabets can share a word with its own, and not with the others" {
  alphabet = each("Latin", "Greek", "Cyrillic")
  for letter in characters_in(alphabet) {
    // The next test has some letters that are counted as others.
    if not unicode.is_letter(letter) or unicode.nfkc("{letter}") != "{letter}" { continue }
    for (other_alphabet, other) in [("Latin", 'a'), ("Greek", 'α'), ("Cyrillic", 'ж')] {
      for word in ["{letter}{other}", "{other}{letter}"] {
        expect (word, Speech.of(word) is not none) == (word, alphabet == other_alphabet)
      }
    }
  }
}

type Alphabet = latin | greek | cyrillic
type Stroke = letter(Alphabet, u8) | other_letter(u8) | joins(u8) | parts(u8)
type Strokes = List<Stroke> where it.size <= 19

// Some of these belong to no alphabet as they're typed, but do as they're counted.
table letters_of(alphabet: Alphabet) -> [Str] {
  :latin    => ["a", "H", "é", "ı", "ｔ", "𝐓", "Ⅷ"]
  :greek    => ["ο", "Α", "έ", "𝛂", "\u{b5}", "\u{2126}"]
  :cyrillic => ["а", "Н", "ё", "ѕ", "\u{1e030}"]
}

// The last has a Cyrillic accent, which isn't a letter.
const other_letters: [Str] = ["シ", "猫", "ש", "7", "7\u{301}", "7\u{483}"]
const joiners: [Str] = ["'", "’", "\u{200b}", "\u{ad}", "'-'"]
const dividers: [Str] = [" ", "/", "!", "--", "🎩"]

fn pick(ways: [Str], way: u8) -> Text { ways[Int(way) % ways.size] }

test "a speech is refused just when one of its words mixes alphabets" (strokes: Strokes) {
  var speech = "7 ", in_word = Set<Alphabet>(), is_mixed = false
  for stroke in strokes {
    speech += match stroke {
      :letter(alphabet, way) => pick(letters_of(alphabet), way)
      :other_letter(way) => pick(other_letters, way)
      :joins(way) => pick(joiners, way)
      :parts(way) => pick(dividers, way)
    }

    if stroke is :letter(alphabet, _) { in_word.add(alphabet) }
    if stroke is :parts(_) { in_word = Set() }
    if in_word.size > 1 { is_mixed = true }
  }

  expect (speech, Speech.of(speech) is none) == (speech, is_mixed)
}
