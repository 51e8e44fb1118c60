test "a first use adds one, and every later use subtracts one" {
  expect height_after([]) == 0
  expect height_after([:allowed("Cats deserve hats")]) == 3
  expect height_after([:allowed("Cats deserve hats"), :allowed("HATS? Never, cats!")]) == 2
}

test "a repeat within one speech counts, and can take the House below 0" {
  expect height_after([:allowed("no no no no no")]) == -3
}

test "a speech that's ruled out neither moves the House nor uses up its words" {
  expect height_after([:allowed("tea"), :ruled_out("tea and cake"), :passed, :skipped]) == 1
  expect height_after([:ruled_out("tea and cake"), :allowed("tea and cake")]) == 3
}

test "a repeat counts when no space follows the punctuation" {
  first: Turn = :allowed("Well, cats and hats")
  expect height_after([copy first]) == 4
  expect height_after([first, :allowed("Well...cats hate hats,and I agree")]) == 3
  expect height_after([:ruled_out("hats,and,cats")]) == 0
  expect height_after([:ruled_out("hats,and,cats"), :allowed("Hats.And.Cats")]) == 3
}

test "the nearest target comes first, from above or below, and a tie shares its place" {
  targets = [-10, 10, 20, 45]
  expect targets.map(target => place(target, targets, 19)) == [4, 2, 1, 3]
  expect targets.map(target => place(target, targets, 15)) == [3, 1, 1, 4]
  expect targets.map(target => place(target, targets, -1)) == [1, 2, 3, 4]
}

test "somebody always wins" (first: i16, others: List<i16>, height: i16) {
  targets = others.map(other => Int(other)) + [Int(first)]
  expect targets.any(target => place(target, targets, height) == 1)
}
