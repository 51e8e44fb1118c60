// Who came nearest, once a debate has ended.
import ../share/scoring
import ./debate { Debate }
import ./debates { Member, Standing }
import ./state { State }
import ./verdict

// The winners come first. `db` and `code` are for the claim, which compares with what's saved.
pub fn at_end(db: State, code: Str, debate: Debate, members: [Member]) -> List<Standing> {
  proved require debate.phase() is :ended
  proved require members.map(member => member.id) == debate.speaking_order()
  proved require every member in members {
    member.name == verdict.name_in(db, debate, member.id)
      and (member.target is none or member.target == verdict.saved_target(db, code, member.id))
  }

  claim verdict.are_the_standings(result, db, code, debate)

  height = scoring.height_after(debate.turns)
  ranked = rank(members, height)

  // The targets that were ranked are the saved ones, in another order.
  spec ranked_targets = verdict.saved_targets(db, code, debate.speaking_order())
  spec targets = verdict.saved_targets(db, code, debate.member_ids)
  prove members.map(member => member.target else 0) == ranked_targets
  prove every it in ranked { it.place == verdict.place_among(targets, it.target, height) } by {
    verdict.order_changes_no_place(ranked_targets, targets, it.target, height)
  }

  ranked
}

fn rank(members: [Member], height: Int) -> List<Standing> {
  claim is_permutation(result.map(standing => standing.member_id), members.map(member => member.id))
  claim every standing in result {
    any member in members {
      member.id == standing.member_id
        and member.name == standing.name
        and member.target == standing.target
    }
  }

  claim every standing in result { standing.distance == (standing.target - height).abs() }
  claim every standing in result {
    standing.place
      == verdict.place_among(members.map(member => member.target else 0), standing.target, height)
  }

  claim every at in 1..result.size { result[at - 1].place <= result[at].place }

  targets = members.map(member => shown_target(member))
  prove targets == members.map(member => member.target else 0)
  standings = members.map(member => {
    target = shown_target(member)
    Standing {
      member_id: member.id,
      place: scoring.place(target, targets, height),
      name: member.name,
      target,
      distance: scoring.distance(target, height),
    }
  })

  standings.sorted_by(standing => standing.place)
}

fn shown_target(member: Member) -> Int {
  member.target else panic("every target is shown at the end")
}
