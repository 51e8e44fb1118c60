import ./characters { characters_in }

test "case and punctuation make no difference" {
  expect words_in("Order, ORDER! (order)") == ["order", "order", "order"]
  expect words_in("don't don’t don´t don\u{2bc}t dont") == List.filled(5, Text("dont"))
  expect words_in("Ice-cream! U.S.A. 1,000") == ["icecream", "u", "s", "a", "1000"]
  expect words_in("STRASSE Straße ÉCLAIR") == ["strasse", "strasse", "éclair"]
}

test "the capital that a Turkish keyboard gives an i is still an i" {
  expect words_in(each("İyi", "İYİ", "I\u{307}yi", "i\u{307}yi")) == ["iyi"]
}

test "the dotless ı isn't i, and a phrase with no spaces or punctuation is one word" {
  expect words_in("kır kir Işık ışık") == ["kır", "kir", "işık", "ışık"]
  expect words_in("猫に帽子を、猫に") == ["猫に帽子を", "猫に"]
}

// The dotless ı is left out, since its capital is also i's. README.md gives that limit.
test "every letter in Unicode spells the same word in any case" {
  for letter in characters_in("Cased_Letter") {
    if letter == 'ı' { continue }
    for recased in [
      unicode.lower_char(letter),
      unicode.upper_char(letter),
      unicode.title_char(letter),
    ] {
      expect (letter, words_in("a{recased}a")) == (letter, words_in("a{letter}a"))
    }
  }
}

test "any space or long dash ends a word" {
  expect words_in(" tea\tand\ncake\u{a0}now—or–never ")
    == ["tea", "and", "cake", "now", "or", "never"]
  expect pieces("Now—or  never!").map(piece => piece.text) == ["Now—", "or", "never!"]
}

test "punctuation and pictures aren't words" {
  expect words_in(each("", "  ", "... — ?!", "🎈 ❤️")).is_empty()
}

test "a repeat can't be disguised by how it's encoded" {
  expect words_in(each("te\u{200b}a", "te\u{ad}a", "tea\u{fe0f}", "tea\u{3164}", "ｔｅａ", "𝐓𝐞𝐚"))
    == ["tea"]
  expect words_in("cafe\u{301}") == words_in("café")
  expect words_in("ｶﾞｽ") == words_in("ガス")
}

test "accents and endings make a different word" {
  expect words_in("résumé resume resumes") == ["résumé", "resume", "resumes"]
  expect words_in("cafe\u{301},cafe,हिंदी") == ["café", "cafe", "हिंदी"]
}

test "an apostrophe or a single hyphen changes nothing inside a word" (start: Text, end: Text) {
  expect words_in("{start}a{each("-", "'")}b{end}") == words_in("{start}ab{end}")
}

test "a comma or full stop is ignored only directly between two digits" {
  expect words_in("1,000,000.50") == ["100000050"]
  expect words_in(each("1, 2", "1 ,2", "1..2", "1,-2", "1',2", "1:2")) == ["1", "2"]
  expect words_in("tea,2,tea") == ["tea", "2", "tea"]
}

test "a fraction, a raised digit or a phone maker's own picture is a symbol" {
  expect words_in("cats{each("½", "²", "①", "\u{f8ff}")}dogs") == ["cats", "dogs"]
}

// ## Wherever a word may end
// These lists are the tests' own, so that a slip in the code's doesn't change what's expected.

const apostrophes: [Str] = ["'", "’", "‘", "‛", "´", "`", "ʼ", "′", "＇", "\u{ff40}", "΄", "՚", "׳"]
const hyphens: [Str] = ["-", "\u{2010}", "\u{2011}", "﹣", "－", "\u{58a}", "\u{5be}"]
const blank_symbols: [Str] = ["\u{2800}", "\u{1d159}", "\u{fffc}"]

test "every mark, symbol and emoji in Unicode ends a word, but for the exceptions" {
  for c in characters_in(each("P", "S", "Extended_Pictographic")) {
    mark = "{c}"
    is_ignored = apostrophes.has(mark) or hyphens.has(mark) or blank_symbols.has(mark)
    expected = if is_ignored { "catsdogs" } else { "cats dogs" }
    expect (mark, words_in("cats{mark}dogs").join(" ")) == (mark, expected)
  }
}

// An accent is a combining mark, or a character that Unicode reduces to those, such as a half-width
// one.
test "no accent in Unicode spells anything without a letter or digit under it" {
  for accent in characters_in(each("M", "L")) {
    if unicode.nfkd("{accent}").trim().chars.list().any(c => unicode.mark_category(c) is none) {
      continue
    }

    speech = "@ @tea d'@o i-@ce a-@-b 1,@000 no!@ ℹ@".replace("@", "{accent}")
    expect (u32(accent), words_in(speech).join(" ")) == (u32(accent), "tea do ice a b 1000 no")
  }
}

type Kind =
  | letter
  | digit
  | accent
  | space
  | mark
  | emoji
  | apostrophe
  | hyphen
  | comma_or_stop
  | invisible

fn ways_to_type(kind: Kind) -> List<Str> {
  match kind {
    :letter => ["a", "A", "é", "Ж"]
    :digit => ["1", "0", "٣"]
    :accent => ["\u{301}", "\u{323}", "\u{93f}", "\u{20dd}"]
    :space => [" ", "\n", "\u{a0}"]
    :mark => ["!", "/", "_", "…", "—", "”", "$", "=\u{338}"]
    :emoji => ["🎩", "❤️", "👩🏽‍⚖️", "🇬🇧", "ℹ️", "#️⃣", "1️⃣"]
    :apostrophe => apostrophes.map(way => way)
    :hyphen => hyphens.map(way => way)
    :comma_or_stop => [",", ".", "，", "．"]
    :invisible => ["\u{200b}", "\u{200d}", "\u{ad}", "\u{fe0f}", "\u{3164}", "\u{7}", "\u{2800}"]
  }
}

data Keystroke { kind: Kind, way: u8 }

fn Keystroke.text(self) -> Text {
  ways = ways_to_type(@kind)
  ways[Int(@way) % ways.size]
}

fn typed(keys: [Keystroke]) -> Text { keys.map(key => key.text()).join("") }

// README.md's rule. It's told what kind each keystroke is, so it needs nothing from words.stet.
fn words_by_the_book(keys: [Keystroke]) -> List<Text> {
  var seen = List<Keystroke>()
  for key in keys {
    is_lone_accent =
      key.kind is :accent and seen.last()?.kind is not some(:letter | :digit | :accent)
    if key.kind is not :invisible and not is_lone_accent { seen.push(key) }
  }

  var spaced = ""
  for at, key in seen {
    (before, after) = (seen.get(at - 1)?.kind, seen.get(at + 1)?.kind)
    spaced += match key.kind {
      :letter | :digit | :accent => unicode.lower(key.text())
      :apostrophe => ""
      :hyphen if before != :hyphen and after != :hyphen => ""
      :comma_or_stop if before == :digit and after == :digit => ""
      else => " "
    }
  }

  spaced.words().list().map(word => unicode.nfc(word))
}

test "whatever is typed, its words are the ones that the rule gives" (keys: List<Keystroke>) {
  expect words_in(typed(keys)) == words_by_the_book(keys)
}

test "so are the words of any four kinds of keystroke in a row, between two letters" {
  var rows: List<List<Kind>> = [[:letter]]
  for _ in 0..4 {
    rows = rows.flat_map(row => Kind.all.map(kind => row + [kind]))
  }

  for number, row in rows {
    keys = (row + [Kind.letter]).map(kind => Keystroke { kind, way: u8(number % 251) })
    expect words_in(typed(keys)) == words_by_the_book(keys)
  }
}

test "a space beside the mark that ends a word changes nothing" (start: Text, end: Text) {
  mark = each(",", "...", "--", "!", "…", "”", "/", "🎩")
  gap = each("{mark}", "{mark} ", " {mark}", " {mark} ")
  expect words_in("{start}cats{gap}dogs{end}") == words_in("{start}cats") + words_in("dogs{end}")
}
