// What a member does on their turn.
import calls
import server/backend { Tx, User }
import server/store
import ../share/game { Speech }
import ./access
import ./copies
import ./debate { Debate }
import ./fair_moves { edits_only_debate, ends_turn }
import ./state { State }

export mutation speak(
  user: User,
  edit db: State,
  edit tx: Tx,
  code: Text,
  turn: Int,
  speech: Speech,
) {
  spec found = (old db).debates.row(code)
  claim succeeds
    == (found is some(was)
      and fair_moves.may_speak_or_pass(was, user.id, turn)
      and not fair_moves.is_copied(was, speech))
  claim edits_only_debate(old db, db, code)
  claim if fails { identical(db, old db) }
  claim never panics except [store.panic_key_has_wrong_type]
  claim if succeeds and found is some(was) {
    db.debates.row(code) == Debate { ..was, awaiting_ruling: speech, moved_at: tx.now }
  }

  var debate = access.debate_to_speak_in(db, user, code, turn)
  check_not_spoken(debate)
  copies.check_not_copied(db, debate, speech)
  debate.awaiting_ruling = speech
  debate.moved_at = tx.now
  db.debates.put(code, debate)
}

export mutation pass(user: User, edit db: State, edit tx: Tx, code: Text, turn: Int) {
  spec found = (old db).debates.row(code)
  claim succeeds == (found is some(was) and fair_moves.may_speak_or_pass(was, user.id, turn))
  claim edits_only_debate(old db, db, code)
  claim never panics except [store.panic_key_has_wrong_type]
  claim if succeeds and found is some(was) {
    db.debates.row(code) is some(now) and ends_turn(was, now, :passed, tx.now)
  }

  var debate = access.debate_to_speak_in(db, user, code, turn)
  check_not_spoken(debate)
  debate.turns.push(:passed)
  debate.moved_at = tx.now
  db.debates.put(code, debate)
}

fn check_not_spoken(debate: Debate) {
  if debate.awaiting_ruling is not none {
    fail calls.invalid("You've given your speech, and the Speaker has yet to rule on it.")
  }
}
