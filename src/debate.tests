test "whoever is drawn first, everyone gets three turns, in the order that's shown" {
  member_count = each(2..=8)
  member_ids = List.filled_by(member_count, seat => Text("member {seat}"))
  var debate = Debate {
    motion: "More tea",
    speaker_id: "sam",
    proposed_at: Moment.epoch(),
    member_ids,
    status: :opened,
    first_seat: each(0..member_count),
  }

  var called = List<Text>()
  while debate.floor_holder() is some(id) {
    called.push(id)
    debate.turns.push(:passed)
  }

  order = debate.speaking_order()
  expect order.sorted() == member_ids and order[0] == member_ids[debate.first_seat]
  expect called == order + order + order
}

test "a debate that was saved before moves were timed has waited since its proposal" {
  saved = Debate { motion: "More tea", speaker_id: "sam", proposed_at: Moment.epoch() + 5h }
  expect saved.idle_since() == Moment.epoch() + 5h
  expect Debate { ..saved, moved_at: Moment.epoch() + 9h }.idle_since() == Moment.epoch() + 9h
}

test "a debate that was saved in its second round before there was sealing goes on in turn" {
  var saved = Debate {
    motion: "More tea",
    speaker_id: "sam",
    proposed_at: Moment.epoch(),
    member_ids: ["ann", "bo"],
    status: :opened,
    turns: [:passed, :passed, :passed],
  }

  saved.turns.push(:passed)
  expect saved.floor_holder() == "ann" and not saved.is_to_move("bo")
}
