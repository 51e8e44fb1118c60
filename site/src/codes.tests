const gaps: [Str] = ["", " ", "-", "\t", "\u{a0}", "\u{3000}", "\u{2011}", "–", "\u{200b}"]

data Keystroke { is_lower: Bool, gap: u8 }

test "a code is read whatever its case and gaps, alone or in a link" (keys: [Keystroke; 8]) {
  code = "B7KBD6HV"
  var typed = ""
  for at, key in keys {
    letter = code[at..at + 1]
    typed += if key.is_lower { letter.lower_ascii() } else { letter }
    typed += gaps[Int(key.gap) % gaps.size]
  }

  expect from_typed(typed) == code
  for ending in ["", "/", ".", "?from=a/b", "#top", "/?a=1#b"] {
    expect from_typed("https://a.example/debates/{typed}{ending}") == code
  }
}
