test "a speech has one to twenty words, not counting punctuation" {
  expect Speech.of(each("Aye", "aye ".repeat(20), "aye ! ".repeat(20))) is not none
  expect Speech.of(each("", "?!", "aye ".repeat(21), "aye—".repeat(21), "a".repeat(401))) is none
}
