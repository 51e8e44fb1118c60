import ./words { words_in }

test "an invisible character changes nothing, wherever it's put" (start: Text, end: Text) {
  unseen = each("\u{200b}", "\u{ad}", "\u{fe0f}", "\u{3164}", "\u{7}", "\u{fff9}")
  expect words_in("{start}{unseen}{end}") == words_in("{start}{end}")
}

test "a character that common fonts leave blank doesn't end a word" {
  blank = each("\u{f6d1}", "\u{fb37}", "\u{fb3d}", "\u{fb3f}", "\u{fb42}", "\u{fb45}")
  expect words_in("wa{blank}rm") == ["warm"]
}

test "each gap is shown as one plain space, whatever is in it" {
  expect as_shown(" tea\u{a0}\u{2800} and\u{2029}\u{200d}\ncake\u{3164} ") == "tea and cake"
  expect as_shown(each("", " ", "\u{200b}", "\u{200d} \u{fe0f}")) == ""
}

test "emoji, shaped letters and signs that can be seen are shown as they were typed" {
  typed = each(
    "👩🏽\u{200d}⚖\u{fe0f}",
    "❤\u{fe0f}\u{200d}🔥 ❤\u{fe0e}",
    "1\u{fe0f}\u{20e3} #\u{fe0f}\u{20e3} ℹ\u{fe0f}",
    "🏴\u{e0067}\u{e0062}\u{e0077}\u{e006c}\u{e0073}\u{e007f}",
    "🏴\u{200d}☠\u{fe0f}",
    "می\u{200c}خواهم \u{200d}ه ه\u{200d}.",
    "ل\u{200d}\u{200c}\u{200d}ا",
    "क्\u{200d}ष ന്\u{200d}",
    "Auf\u{200c}lage",
    "葛\u{e0100}城 ᠠ\u{180b}",
    "\u{600}١٢ \u{6dd}٣",
  )
  expect as_shown(typed) == typed
}

test "a character that shapes some things is left out beside others" {
  shaper = each("\u{fe0f}", "\u{fe00}", "\u{e0100}", "\u{e0067}", "\u{180e}")
  expect as_shown("{shaper}a{shaper} 1{shaper},{shaper}0 क{shaper}ि") == "a 1,0 कि"
  expect as_shown("1\u{200d}2 🎩\u{200d}1 !\u{200c}") == "12 🎩1 !"
}

const troublemakers: [Str] = [
  "a",
  "ש",
  "1",
  ",",
  "-",
  " ",
  "❤",
  "\u{301}",
  "\u{20e3}",
  "\u{200d}",
  "\u{fe0f}",
  "\u{2800}",
]

test "what's shown has the same words, and all that can be seen" (picks: List<u8>, other: Text) {
  picked = picks.map(pick => troublemakers[Int(pick) % troublemakers.size]).join("")
  typed = picked + other + picked
  expect words_in(as_shown(typed)) == words_in(typed)
  expect marks_in(as_shown(typed)) == marks_in(typed)
}

fn marks_in(text: Str) -> List<Char> {
  text.chars.list().filter(c => is_visible(c) and not c.is_space())
}
