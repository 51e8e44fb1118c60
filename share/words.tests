test "case and punctuation make no difference" {
  expect words_in("Order, ORDER! (order)") == ["order", "order", "order"]
  expect words_in("don't don’t don´t don\u{2bc}t dont") == List.filled(5, Text("dont"))
  expect words_in("Ice-cream! U.S.A. 1,000") == ["icecream", "usa", "1000"]
  expect words_in("STRASSE Straße ÉCLAIR") == ["strasse", "strasse", "éclair"]
}

test "any space or long dash ends a word" {
  expect words_in(" tea\tand\ncake\u{a0}now—or–never ")
    == ["tea", "and", "cake", "now", "or", "never"]
  expect pieces("Now—or  never!") == ["Now—", "or", "never!"]
}

test "punctuation and pictures aren't words" {
  expect words_in(each("", "  ", "... — ?!", "🎈 ❤️")).is_empty()
}

test "a repeat can't be disguised by how it's encoded" {
  expect words_in(each("te\u{200b}a", "te\u{ad}a", "tea\u{fe0f}", "tea\u{3164}", "ｔｅａ", "𝐓𝐞𝐚"))
    == ["tea"]
  expect words_in("cafe\u{301}") == words_in("café")
}

test "accents and endings make a different word" {
  expect words_in("résumé resume resumes") == ["résumé", "resume", "resumes"]
}

test "a mark of punctuation changes nothing, wherever it's put" (start: Text, end: Text) {
  mark = each(",", "-", "'", "!", "…", "”")
  expect words_in("{start}{mark}{end}") == words_in("{start}{end}")
}
