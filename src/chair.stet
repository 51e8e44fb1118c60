// What the Speaker does.
import calls
import server/backend { After, Tx, User }
import server/private_rows { Private }
import ../share/game { min_members }
import ./access
import ./dealing { Lots }
import ./state { State }

export mutation open(_user: User, code: Text) -> After<Opening, ()> {
  After(Opening { code, lots: dealing.draw_lots() })
}

data Opening { code: Text, lots: Lots }

Opening is backend.Change {
  fn save(self, user: User, edit db: State, edit _tx: Tx) {
    var debate = access.debate_to_chair(db, user, @code)
    debate.check_gathering()
    member_count = debate.member_ids.size
    if member_count < min_members { fail calls.invalid("A debate needs at least two members.") }

    for seat, target in dealing.deal(member_count, @lots) {
      member_id = debate.member_ids[seat]
      db.targets.insert((@code, member_id), Private(member_id, target))
    }

    debate.status = :opened
    debate.first_seat = @lots.for_first_seat % member_count
    db.debates.put(@code, debate)
  }
}

pub type Ruling = allow | rule_out

export mutation rule(user: User, edit db: State, code: Text, turn: Int, ruling: Ruling) {
  var debate = access.debate_to_chair(db, user, code)
  debate.check_turn_is(turn)
  speech =
    debate.awaiting_ruling.take() else fail calls.invalid("There's no speech to rule on yet.")
  debate.turns.push(if ruling is :allow { :allowed(speech) } else { :ruled_out(speech) })
  db.debates.put(code, debate)
}

// Keeps the debate going when a member has wandered off.
export mutation skip(user: User, edit db: State, code: Text, turn: Int) {
  var debate = access.debate_to_chair(db, user, code)
  debate.check_turn_is(turn)
  if debate.awaiting_ruling is not none {
    fail calls.invalid("They've just spoken, so rule on their speech instead.")
  }

  debate.turns.push(:skipped)
  db.debates.put(code, debate)
}

export mutation abandon(user: User, edit db: State, code: Text) {
  var debate = access.debate_to_chair(db, user, code)
  debate.check_not_over()
  debate.status = :abandoned
  db.debates.put(code, debate)
}
