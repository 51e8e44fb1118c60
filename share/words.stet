// What counts as a word, and when two words are the same.
import unicode
import ./invisible { is_visible, keycap_frame }

// A word as it was typed, with the punctuation around it. `letters` is what spells the word, and is
// empty if the piece is punctuation that stands alone. It `touches_next` if no space parts the two.
pub data Piece { text: Text = "", letters: Text = "", touches_next: Bool = false }

// Returns the piece without its case and punctuation, or none if nothing else is in it.
pub fn Piece.word(self) -> Text? {
  if @letters.is_empty() { return none }

  // Folding turns İ into an i with a second dot.
  unicode.nfc(unicode.fold_full(unicode.nfkc(@letters)).replace("i\u{307}", "i"))
}

pub fn words_in(text: Str) -> List<Text> { pieces(text).filter_map(piece => piece.word()) }

pub fn word_count(text: Str) -> Int {
  claim result == words_in(text).size

  pieces(text).count(piece => not piece.letters.is_empty())
}

// Returns each word that has letters from more than one of the Latin, Greek and Cyrillic alphabets,
// as it was typed. Those have letters that look alike, so such a word could be a repeat in
// disguise.
pub fn mixed_words(text: Str) -> List<Text> {
  claim result.is_empty() == (every word in words_in(text) { not mixes_alphabets(word) })

  mixed = pieces(text).filter(piece => piece.word() is some(word) and mixes_alphabets(word))
  mixed.map(piece => Text(unicode.trim_where(piece.text, c => not unicode.is_word_char(c))))
}

fn mixes_alphabets(word: Str) -> Bool {
  var alphabets = Set<unicode.Script>()
  for c in word.chars {
    script = unicode.script(c)
    if script is :latin | :greek | :cyrillic and unicode.is_letter(c) { alphabets.add(script) }
  }

  alphabets.size > 1
}

pub fn pieces(text: Str) -> List<Piece> {
  runs = unicode.split_where(text, c => c.is_space()).filter(run => not run.is_empty())
  runs.flat_map(run => split_at_punctuation(run))
}

// Splits text that has no spaces. Punctuation between two words stays with the first.
fn split_at_punctuation(run: Str) -> List<Piece> {
  var done = List<Piece>(), piece = Piece {}, has_word_ended = false
  var before: Char? = none, role = Role.ignored
  for (at, c) in unicode.char_indices(run) {
    // An accent with no letter or digit under it is shown, but makes no difference to any word.
    if is_visible(c) and (role is :spells or not is_accent(c)) {
      role = role_of(before, c, run[at + c.utf8_size()..])
      before = c

      if role is :ends_word { has_word_ended = not piece.letters.is_empty() }
      if role is :spells {
        if has_word_ended {
          done.push(Piece { ..piece, touches_next: true })
          piece = Piece {}
          has_word_ended = false
        }

        piece.letters.push_char(c)
      }
    }

    piece.text.push_char(c)
  }

  done.push(piece)
  done
}

type Role = spells | ignored | ends_word

// Unicode calls this a letter, but it's an emoji. So is a digit in a keycap's frame.
const information_emoji = '\u{2139}'

// What a visible character does, given the last one that counted and the `rest` of its run.
fn role_of(before: Char?, c: Char, rest: Str) -> Role {
  if is_apostrophe(c) { return :ignored }
  if is_hyphen(c) and not is_hyphen(before) and not is_hyphen(after_accents(rest)) {
    return :ignored
  }

  if is_comma_or_stop(c) and is_digit(before) and is_digit(after_accents(rest)) { return :ignored }
  if c == information_emoji or (c.is_digit() and first_visible(rest) == keycap_frame) {
    return :ends_word
  }

  if unicode.is_word_char(c) { :spells } else { :ends_word }
}

// Keyboards also type one as a quotation mark, a lone accent, a letter or a prime. The second line
// has the full-width forms, and those on Greek, Armenian and Hebrew keyboards.
fn is_apostrophe(c: Char) -> Bool {
  c is '\'' | '’' | '‘' | '‛' | '´' | '`' | '\u{2bc}' | '′'
    or c is '\u{ff07}' | '\u{ff40}' | '\u{384}' | '\u{55a}' | '\u{5f3}'
}

// These are the plain, typeset, non-breaking, small, full-width, Armenian and Hebrew hyphens.
fn is_hyphen(c: Char?) -> Bool {
  c is some('-' | '\u{2010}' | '\u{2011}' | '\u{fe63}' | '\u{ff0d}' | '\u{58a}' | '\u{5be}')
}

fn is_comma_or_stop(c: Char) -> Bool { c is ',' | '.' | '，' | '．' }

fn is_digit(c: Char?) -> Bool { c is some(found) and unicode.is_digit(found) }

// Unicode calls these Greek, Arabic and half-width forms letters, but they're counted as accents.
fn is_accent(c: Char) -> Bool {
  unicode.mark_category(c) is not none
    or c is '\u{37a}' | '\u{fc5e}'..='\u{fc63}' | '\u{ff9e}' | '\u{ff9f}'
    or c is '\u{fe70}' | '\u{fe72}' | '\u{fe74}' | '\u{fe76}' | '\u{fe78}' | '\u{fe7a}' | '\u{fe7c}'
      | '\u{fe7e}'
}

fn first_visible(text: Str) -> Char? {
  for c in text.chars {
    if is_visible(c) { return c }
  }

  none
}

fn after_accents(text: Str) -> Char? {
  for c in text.chars {
    if is_visible(c) and not is_accent(c) { return c }
  }

  none
}
