// What counts as a word, and when two words are the same.
import unicode

// Unicode calls this apostrophe a letter, but some keyboards type it in "don't".
const letter_apostrophe = '\u{2bc}'

// Splits text at its spaces and after its long dashes, and leaves each piece as it was typed.
pub fn pieces(text: Str) -> List<Text> {
  spaced = text.replace("—", "— ").replace("–", "– ")
  parts = unicode.split_where(spaced, c => c.is_space())
  parts.filter(part => not part.is_empty()).map(part => Text(part))
}

// Returns the piece without its case and punctuation, or none if nothing else is in it.
pub fn word_in(piece: Str) -> Text? {
  letters = spelling(piece)
  if letters.is_empty() { return none }
  unicode.nfc(unicode.fold_full(unicode.nfkc(letters)))
}

fn spelling(piece: Str) -> Text {
  var letters = ""
  for c in piece.chars {
    if is_spelling(c) { letters.push_char(c) }
  }

  letters
}

// An invisible character is dropped too, or it would disguise a repeat from the Speaker.
fn is_spelling(c: Char) -> Bool {
  unicode.is_word_char(c) and not unicode.is_default_ignorable(c) and c != letter_apostrophe
}

pub fn words_in(text: Str) -> List<Text> { pieces(text).filter_map(piece => word_in(piece)) }

pub fn word_count(text: Str) -> Int {
  claim result == words_in(text).size

  pieces(text).count(piece => not spelling(piece).is_empty())
}
