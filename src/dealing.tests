// The next debate to open deals these targets, in the order that its members sat down.
pub fn stack_next_deal(targets: [Int], first_seat: Size = 0) {
  var for_targets = List.filled(max_members, Size(0)), left = possible_targets(targets.size)
  for seat, target in targets {
    for_targets[seat] = left.find(target) else panic("that target can't be dealt")
    _ = left.remove(for_targets[seat])
  }

  Lottery.draw.answer_next(Lots { for_first_seat: first_seat, for_targets })
}

test "two members' targets run from -15 to 40, and eight members' to 100" {
  expect possible_targets(2) == [-15, -10, -5, 5, 10, 15, 20, 25, 30, 35, 40]
  expect possible_targets(8).last() == 100
}

test "any seat can be dealt any target" {
  seat = each(0..3)
  dealt = List.filled_by(1_000, _ => deal(3, draw_lots())[seat])
  expect possible_targets(3).all(target => dealt.has(target))
  expect dealt.all(target => possible_targets(3).has(target))
}

test "there are targets enough for a House of any size, whatever is drawn" (lots: Lots) {
  member_count = each(2..=8)
  expect deal(member_count, lots).size == member_count
}

// If one lot were used twice, who speaks first or one's own target would be a clue to another's.
test "every lot is drawn afresh" {
  lots = [draw_lots(), draw_lots()].flat_map(drawn => drawn.for_targets + [drawn.for_first_seat])
  expect Set.of(lots).size == 18
}
