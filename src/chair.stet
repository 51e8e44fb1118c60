// What the Speaker does. A member may abandon a debate too, if it has stalled.
import calls
import server/backend { After, Tx, User }
import server/private_rows { Private }
import server/store
import ../share/game { Turn, min_members }
import ./access
import ./dealing { Lots, Lottery }
import ./debate { Debate, has_no_repeats }
import ./fair_moves { edits_only_debate, ends_turn }
import ./reading
import ./state { State }
import ./verdict { saved_target }

export mutation open(_user: User, code: Text, is_sealed: Bool = false) -> After<Opening, ()> {
  claim succeeds and result.value.code == code and result.value.is_sealed == is_sealed

  After(Opening { code, is_sealed, lots: Lottery.draw() })
}

pub data Opening { code: Text, is_sealed: Bool, lots: Lots }

pub Opening is backend.Change {
  fn save(self, user: User, edit db: State, edit tx: Tx) {
    spec found = (old db).debates.row(@code)
    claim succeeds == (found is some(was) and fair_moves.may_open(was, user.id))
    claim db.debates.differs_only_at(old db.debates, @code) and identical(db.names, old db.names)
    claim identical(db.envelopes, old db.envelopes)
    claim if succeeds and found is some(was) {
      db.debates.row(@code) == Debate {
        ..was,
        status: :opened,
        is_sealed: @is_sealed,
        first_seat: @lots.for_first_seat % was.member_ids.size,
        moved_at: tx.now,
      }
    }

    // The deal is saved as it fell, and no other target is touched.
    claim every key: (Text, Text) {
      db.targets.row(key)
        == if succeeds
            and key.0 == @code
            and found is some(was)
            and was.member_ids.find(key.1) is some(seat) {
              some(Private(key.1, dealing.deal(was.member_ids.size, @lots)[seat]))
            } else {
              (old db).targets.row(key)
            }
    }

    // Every member is dealt a fair target, which no other has.
    claim if succeeds and found is some(was) {
      every id in was.member_ids {
        saved_target(db, @code, id) is some(target)
          and dealing.is_fair_target(target, was.member_ids.size)
          and every rival in was.member_ids {
            rival == id or saved_target(db, @code, rival) != target
          }
      }
    }

    var debate = access.debate_to_chair(db, user, @code)
    debate.check_gathering()
    member_count = debate.member_ids.size
    if member_count < min_members { fail calls.invalid("A debate needs at least two members.") }

    hand_out(edit db.targets, @code, debate.member_ids, dealing.deal(member_count, @lots))
    debate.status = :opened
    debate.is_sealed = @is_sealed
    debate.first_seat = @lots.for_first_seat % member_count
    debate.moved_at = tx.now
    db.debates.put(@code, debate)
  }
}

type Targets = store.Table<(Text, Text), Private<Int>>

fn hand_out(edit targets: Targets, code: Text, member_ids: [Text], dealt: [Int]) {
  proved require has_no_repeats(member_ids) and dealt.size == member_ids.size
  claim every seat, id in member_ids {
    targets.row((code, id)) == Private(id, dealt[seat]) and (old targets).row((code, id)) is none
  }

  claim every key: (Text, Text) {
    (key.0 == code and member_ids.has(key.1)) or targets.row(key) == (old targets).row(key)
  }

  for seat, id in member_ids { targets.insert((code, id), Private(id, dealt[seat])) }
}

pub type Ruling = allow | rule_out

export mutation rule(
  user: User,
  edit db: State,
  edit tx: Tx,
  code: Text,
  turn: Int,
  ruling: Ruling,
) {
  spec found = (old db).debates.row(code)
  claim succeeds == (found is some(was) and fair_moves.may_rule(was, user.id, turn))
  claim edits_only_debate(old db, db, code)
  claim never panics except [store.panic_key_has_wrong_type]
  claim if succeeds and found is some(was) and not fair_moves.is_in_sealed_round(was) {
    db.debates.row(code) is some(now)
      and was.awaiting_ruling is some(speech)
      and ends_turn(
        was,
        now,
        if ruling is :allow { :allowed(speech) } else { :ruled_out(speech) },
        tx.now,
      )
  }

  // In a sealed round, the reading then goes on.
  claim if succeeds and found is some(was) and fair_moves.is_in_sealed_round(was) {
    db.debates.row(code) is some(now)
      and was.awaiting_ruling is some(speech)
      and now.turns.size > turn
      and now.turns[..turn + 1]
        == was.turns
          + [if ruling is :allow { Turn.allowed(speech) } else { Turn.ruled_out(speech) }]
      and fair_moves.reads_on(
        Debate { ..was, turns: now.turns[..turn + 1], awaiting_ruling: none, moved_at: tx.now },
        now,
        db.envelopes,
        code,
      )
  }

  var debate = access.debate_to_chair(db, user, code)
  debate.check_turn_is(turn)
  speech =
    debate.awaiting_ruling.take() else fail calls.invalid("There's no speech to rule on yet.")
  was_in_envelope = debate.has_reached_sealed_round()
  debate.turns.push(if ruling is :allow { :allowed(speech) } else { :ruled_out(speech) })
  debate.moved_at = tx.now
  if was_in_envelope { reading.read_on(edit debate, db.envelopes, code) }
  db.debates.put(code, debate)
}

// Keeps the debate going when a member has wandered off.
export mutation skip(user: User, edit db: State, edit tx: Tx, code: Text, turn: Int) {
  spec found = (old db).debates.row(code)
  claim succeeds == (found is some(was) and fair_moves.may_skip(was, user.id, turn))
  claim edits_only_debate(old db, db, code)
  claim never panics except [store.panic_key_has_wrong_type]
  claim if succeeds and found is some(was) {
    db.debates.row(code) is some(now) and ends_turn(was, now, :skipped, tx.now)
  }

  var debate = access.debate_to_chair(db, user, code)
  debate.check_turn_is(turn)
  if debate.awaiting_ruling is not none {
    fail calls.invalid("They've just spoken, so rule on their speech instead.")
  }

  if debate.has_reached_sealed_round() {
    fail calls.invalid("Nobody has the floor in a sealed round.")
  }

  debate.turns.push(:skipped)
  debate.moved_at = tx.now
  db.debates.put(code, debate)
}

export mutation abandon(user: User, edit db: State, edit tx: Tx, code: Text) {
  spec found = (old db).debates.row(code)
  claim succeeds == (found is some(was) and fair_moves.may_abandon(was, user.id, tx.now))
  claim edits_only_debate(old db, db, code)
  claim never panics except [store.panic_key_has_wrong_type]
  claim if succeeds and found is some(was) {
    db.debates.row(code) == Debate {
      ..was,
      status: :abandoned,
      abandoner_id: if user.id == was.speaker_id { was.abandoner_id } else { some(user.id) },
    }
  }

  // Abandoning shows nobody a target that they couldn't see before.
  claim every viewer: User {
    every id: Text {
      access.target(db, viewer, code, id) == access.target(old db, viewer, code, id)
    }
  }

  var debate = access.debate_to_abandon(db, user, code, tx.now)
  debate.status = :abandoned
  if access.part_in(debate, user) is :member { debate.abandoner_id = user.id }
  db.debates.put(code, debate)
}
