test "two members' targets run from -15 to 40, and eight members' to 100" {
  expect possible_targets(2) == [-15, -10, -5, 5, 10, 15, 20, 25, 30, 35, 40]
  expect possible_targets(8).last() == 100
}

test "any seat can be dealt any target" {
  seat = each(0..3)
  dealt = List.filled_by(1_000, _ => deal(3, draw_lots())[seat])
  expect possible_targets(3).all(target => dealt.has(target))
  expect dealt.all(target => possible_targets(3).has(target))
}
