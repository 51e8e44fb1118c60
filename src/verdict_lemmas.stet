// Steps in the proofs that the queries send the verdict.
part of verdict

pub proof fn order_changes_no_place(targets: [Int], reordered: [Int], target: Int, height: Int) {
  require is_permutation(targets, reordered)
  claim place_among(targets, target, height) == place_among(reordered, target, height)
}

pub proof fn winners_are_placed_first(
  standings: [Standing],
  db: State,
  code: Text,
  debate: Debate,
) {
  require are_the_standings(standings, db, code, debate)
  claim are_the_winners(standings.filter(it => it.place == 1).map(it => it.name), db, code, debate)

  if debate.phase() is :ended {
    height = scoring.height_after(debate.turns)
    ids = standings.map(it => it.member_id)
    prove every standing in standings {
      (standing.place == 1) == wins(db, code, debate, standing.member_id, height)
    } by {
      first_place_wins(db, code, debate, standing.member_id, height)
    }

    first_places_match(standings, db, code, debate, height)
    permutation_filter(ids, debate.member_ids, id => wins(db, code, debate, id, height))
    permutation_map(
      ids.filter(id => wins(db, code, debate, id, height)),
      debate.member_ids.filter(id => wins(db, code, debate, id, height)),
      id => name_in(db, debate, id),
    )
  }
}

proof fn first_place_wins(db: State, code: Text, debate: Debate, member_id: Text, height: Int) {
  claim if saved_target(db, code, member_id) is some(target) {
    (place_among(saved_targets(db, code, debate.member_ids), target, height) == 1)
      == wins(db, code, debate, member_id, height)
  }
}

proof fn first_places_match(
  standings: [Standing],
  db: State,
  code: Text,
  debate: Debate,
  height: Int,
) {
  require every standing in standings {
    (standing.place == 1) == wins(db, code, debate, standing.member_id, height)
      and standing.name == name_in(db, debate, standing.member_id)
  }

  spec winner_ids =
    standings.map(it => it.member_id).filter(id => wins(db, code, debate, id, height))
  claim standings.filter(it => it.place == 1).map(it => it.name)
    == winner_ids.map(id => name_in(db, debate, id))

  if standings.size > 0 {
    first_places_match(standings[..standings.size - 1], db, code, debate, height)
  }
}
