// Which moves the game allows. Each mutation claims to succeed exactly when its move is fair, and
// to save what was asked for. None of this runs, and it shares no code with the mutations' checks
// but the splitting of a speech into words.
//
// A panic would refuse a fair move too, so most also claim to have none. They leave out the store's
// own checks on a key, such as that it has its table's type, which a proof can't follow.
import server/private_rows
import ../share/copying { copies_by_the_book }
import ../share/game { Envelope, Turn }
import ../share/words { words_in }
import ./debate { Debate }
import ./state { Envelopes, State }

spec fn is_sitting(debate: Debate) -> Bool {
  debate.status is :opened and debate.turns.size < 3 * debate.member_ids.size
}

spec fn is_unfinished(debate: Debate) -> Bool { debate.status is :gathering or is_sitting(debate) }

pub spec fn is_in_sealed_round(debate: Debate) -> Bool {
  is_sitting(debate) and debate.is_sealed and debate.turns.size >= 2 * debate.member_ids.size
}

// Sitting down again is harmless, and changes nothing.
pub spec fn may_sit_down(debate: Debate, user_id: Text) -> Bool {
  debate.member_ids.has(user_id)
    or (user_id != debate.speaker_id
      and not debate.barred_ids.has(user_id)
      and debate.status is :gathering
      and debate.member_ids.size < 8)
}

pub spec fn may_unseat(debate: Debate, user_id: Text, member_id: Text) -> Bool {
  (user_id == member_id or user_id == debate.speaker_id)
    and debate.status is :gathering
    and debate.member_ids.has(member_id)
}

pub spec fn may_open(debate: Debate, user_id: Text) -> Bool {
  user_id == debate.speaker_id and debate.status is :gathering and debate.member_ids.size >= 2
}

pub spec fn may_speak_or_pass(debate: Debate, user_id: Text, turn: Int) -> Bool {
  is_sitting(debate)
    and not is_in_sealed_round(debate)
    and turn == debate.turns.size
    and user_id == debate.member_ids[(debate.first_seat + turn) % debate.member_ids.size]
    and debate.awaiting_ruling is none
}

// A speech has been made once it's on the floor or the record, and not while it's in an envelope.
pub spec fn is_copied(debate: Debate, speech: Str) -> Bool {
  (debate.awaiting_ruling is some(latest) and copies(speech, latest)) or any turn in debate.turns {
    turn is :allowed(earlier) | :ruled_out(earlier) and copies(speech, earlier)
  }
}

spec fn copies(speech: Str, earlier: Str) -> Bool {
  copies_by_the_book(words_in(speech), words_in(earlier))
}

spec fn may_end_turn(debate: Debate, user_id: Text, turn: Int) -> Bool {
  user_id == debate.speaker_id and is_sitting(debate) and turn == debate.turns.size
}

pub spec fn may_rule(debate: Debate, user_id: Text, turn: Int) -> Bool {
  may_end_turn(debate, user_id, turn) and debate.awaiting_ruling is not none
}

pub spec fn may_skip(debate: Debate, user_id: Text, turn: Int) -> Bool {
  may_end_turn(debate, user_id, turn)
    and debate.awaiting_ruling is none
    and not is_in_sealed_round(debate)
}

pub spec fn may_hand_in(debate: Debate, user_id: Text) -> Bool {
  is_in_sealed_round(debate)
    and debate.member_ids.has(user_id)
    and not debate.handed_in_ids.has(user_id)
    and not debate.skipped_ids.has(user_id)
}

pub spec fn may_skip_awaited(debate: Debate, user_id: Text, member_id: Text) -> Bool {
  user_id == debate.speaker_id and may_hand_in(debate, member_id)
}

pub spec fn may_abandon(debate: Debate, user_id: Text, time: Moment) -> Bool {
  has_stalled = is_sitting(debate) and time - (debate.moved_at else debate.proposed_at) >= 24h
  (user_id == debate.speaker_id and is_unfinished(debate))
    or (debate.member_ids.has(user_id) and has_stalled)
}

pub spec fn may_follow(debate: Debate, user_id: Text) -> Bool {
  (user_id == debate.speaker_id or debate.member_ids.has(user_id))
    and not is_unfinished(debate)
    and debate.sequel_code is none
}

pub spec fn edits_only_debate(before: State, after: State, code: Text) -> Bool {
  after.debates.differs_only_at(before.debates, code)
    and identical(after.targets, before.targets)
    and identical(after.envelopes, before.envelopes)
    and identical(after.names, before.names)
}

// The turn goes on the record, and the floor is left free.
pub spec fn ends_turn(was: Debate, now: Debate, turn: Turn, time: Moment) -> Bool {
  now.turns == was.turns + [turn]
    and now == Debate { ..was, turns: now.turns, awaiting_ruling: none, moved_at: time }
}

// ## The reading

pub spec fn saved_envelope(envelopes: Envelopes, code: Text, member_id: Text) -> Envelope? {
  stored = try envelopes.row((code, member_id))
  stored.read(private_rows.read_as(member_id))
}

pub spec fn member_at(debate: Debate, turn: Int) -> Text {
  debate.member_ids[(debate.first_seat + turn) % debate.member_ids.size]
}

pub spec fn is_due_to_be_read(debate: Debate) -> Bool {
  is_in_sealed_round(debate)
    and debate.awaiting_ruling is none
    and every id in debate.member_ids { not may_hand_in(debate, id) }
}

// If a place is due to be read, each pass or skip from there goes on the record, until a speech is
// opened or the debate ends. Otherwise nothing happens.
pub spec fn reads_on(was: Debate, now: Debate, envelopes: Envelopes, code: Text) -> Bool {
  if not is_due_to_be_read(was) { return now == was }

  now == Debate { ..was, turns: now.turns, awaiting_ruling: now.awaiting_ruling }
    and was.turns.size <= now.turns.size <= 3 * was.member_ids.size
    and now.turns[..was.turns.size] == was.turns
    and (every turn in was.turns.size..now.turns.size {
      match saved_envelope(envelopes, code, member_at(was, turn)) {
        none => now.turns[turn] is :skipped
        some(:pass) => now.turns[turn] is :passed
        some(:speech(_)) => false
      }
    })
    and if now.awaiting_ruling is some(speech) {
      is_sitting(now)
        and saved_envelope(envelopes, code, member_at(was, now.turns.size)) == :speech(speech)
    } else {
      not is_sitting(now)
    }
}
