// The sealed round, in which each member hands in an envelope or is skipped.
import calls
import server/backend { Tx, User }
import server/private_rows { Private }
import server/store
import ../share/game { Envelope, Speech }
import ./access
import ./copies
import ./debate { Debate }
import ./fair_moves { edits_only_debate, reads_on }
import ./reading
import ./state { State }

// What a member may put in their envelope.
pub type Contents = speech(Speech) | pass

export mutation hand_in(user: User, edit db: State, edit tx: Tx, code: Text, contents: Contents) {
  spec found = (old db).debates.row(code)
  claim succeeds
    == (found is some(was)
      and fair_moves.may_hand_in(was, user.id)
      and not (contents is :speech(speech) and fair_moves.is_copied(was, speech)))
  claim if fails { identical(db, old db) }
  claim never panics except [store.panic_key_has_wrong_type, store.panic_key_is_taken]
  claim db.debates.differs_only_at(old db.debates, code)
  claim db.envelopes.differs_only_at(old db.envelopes, (code, user.id))
  claim identical(db.targets, old db.targets) and identical(db.names, old db.names)
  claim if succeeds {
    fair_moves.saved_envelope(db.envelopes, code, user.id)
      == if contents is :speech(speech) { Envelope.speech(speech) } else { Envelope.pass }
  }

  claim if succeeds and found is some(was) {
    db.debates.row(code) is some(now)
      and now.handed_in_ids == was.handed_in_ids + [user.id]
      and reads_on(
        Debate { ..was, handed_in_ids: now.handed_in_ids, moved_at: tx.now },
        now,
        db.envelopes,
        code,
      )
  }

  var debate = access.debate_to_hand_in_to(db, user, code)
  check_in_sealed_round(debate)
  if debate.handed_in_ids.has(user.id) {
    fail calls.invalid("You've handed in your envelope, and it can't be changed.")
  }

  if debate.skipped_ids.has(user.id) {
    fail calls.invalid("The Speaker has skipped you, so it's too late to hand in.")
  }

  if contents is :speech(speech) { copies.check_not_copied(db, debate, speech) }

  envelope: Envelope = if contents is :speech(speech) { :speech(speech) } else { :pass }
  db.envelopes.insert((code, user.id), Private(user.id, envelope))
  debate.handed_in_ids.push(user.id)
  debate.moved_at = tx.now
  reading.read_on(edit debate, db.envelopes, code)
  db.debates.put(code, debate)
}

// Keeps the round going when a member has wandered off.
export mutation skip(user: User, edit db: State, edit tx: Tx, code: Text, member_id: Text) {
  spec found = (old db).debates.row(code)
  claim succeeds == (found is some(was) and fair_moves.may_skip_awaited(was, user.id, member_id))
  claim edits_only_debate(old db, db, code)
  claim never panics except [store.panic_key_has_wrong_type]
  claim if succeeds and found is some(was) {
    db.debates.row(code) is some(now)
      and now.skipped_ids == was.skipped_ids + [member_id]
      and reads_on(
        Debate { ..was, skipped_ids: now.skipped_ids, moved_at: tx.now },
        now,
        db.envelopes,
        code,
      )
  }

  var debate = access.debate_to_chair(db, user, code)
  check_in_sealed_round(debate)
  if debate.handed_in_ids.has(member_id) {
    fail calls.invalid("They've handed in their envelope, so it's too late to skip them.")
  }

  if not debate.awaits_envelope_from(member_id) { fail calls.invalid("They aren't awaited.") }

  debate.skipped_ids.push(member_id)
  debate.moved_at = tx.now
  reading.read_on(edit debate, db.envelopes, code)
  db.debates.put(code, debate)
}

fn check_in_sealed_round(debate: Debate) {
  debate.check_not_over()
  if debate.phase() is not :sitting or not debate.has_reached_sealed_round() {
    fail calls.invalid("The debate isn't in a sealed round.")
  }
}
