// What the brief says a debate's result is, given what's saved. The queries claim to send this.
// None of it runs, and it shares no code with their ranking.
part verdict_lemmas

import server/private_rows
import ../share/scoring
import ./debate { Debate }
import ./debates { Standing }
import ./namesakes
import ./state { State }

pub spec fn saved_target(db: State, code: Text, member_id: Text) -> Int? {
  stored = try db.targets.row((code, member_id))
  stored.read(private_rows.read_as(stored.owner))
}

// `are_the_standings` says that none of these is missing.
pub spec fn saved_targets(db: State, code: Text, member_ids: [Text]) -> [Int] {
  member_ids.map(id => saved_target(db, code, id) else 0)
}

pub spec fn name_in(db: State, debate: Debate, user_id: Text) -> Text {
  namesakes.name_of(user_id, debate, namesakes.names_in(db, debate))
}

// A target is placed behind all those that came nearer.
pub spec fn place_among(targets: [Int], target: Int, height: Int) -> Int {
  opaque

  1 + targets.count(other => (other - height).abs() < (target - height).abs())
}

// At the end, each member is listed once with their own target, and the nearest come first.
pub spec fn are_the_standings(
  standings: [Standing],
  db: State,
  code: Text,
  debate: Debate,
) -> Bool {
  if debate.phase() is not :ended { return standings.is_empty() }

  height = scoring.height_after(debate.turns)
  targets = saved_targets(db, code, debate.member_ids)
  is_permutation(standings.map(standing => standing.member_id), debate.member_ids)
    and (every at in 1..standings.size { standings[at - 1].place <= standings[at].place })
    and every standing in standings {
      standing.name == name_in(db, debate, standing.member_id)
        and standing.target == saved_target(db, code, standing.member_id)
        and standing.distance == (standing.target - height).abs()
        and standing.place == place_among(targets, standing.target, height)
    }
}

// How far the House is from a member's target.
spec fn miss(db: State, code: Text, member_id: Text, height: Int) -> Int {
  ((saved_target(db, code, member_id) else 0) - height).abs()
}

// A member wins if nobody came nearer.
spec fn wins(db: State, code: Text, debate: Debate, member_id: Text, height: Int) -> Bool {
  debate.member_ids.all(rival => miss(db, code, member_id, height) <= miss(db, code, rival, height))
}

pub spec fn are_the_winners(names: [Text], db: State, code: Text, debate: Debate) -> Bool {
  if debate.phase() is not :ended { return names.is_empty() }

  height = scoring.height_after(debate.turns)
  winner_ids = debate.member_ids.filter(id => wins(db, code, debate, id, height))
  is_permutation(names, winner_ids.map(id => name_in(db, debate, id)))
}
