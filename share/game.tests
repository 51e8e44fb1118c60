test "a speech has one to twenty words, not counting punctuation" {
  expect Speech.of(each("Aye", "aye ".repeat(20), "aye ! ".repeat(20))) is not none
  expect Speech.of(each("", "?!", "aye ".repeat(21), "aye—".repeat(21), "a".repeat(401))) is none
}

test "a motion has up to 140 characters and a speech up to 400, however many bytes they take" {
  letter = each("a", "é", "𝐓")
  expect Motion.of(letter.repeat(140)) is not none and Motion.of(letter.repeat(141)) is none
  expect Speech.of(letter.repeat(400)) is not none and Speech.of(letter.repeat(401)) is none
}
