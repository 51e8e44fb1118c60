// The rules of procedure: what one change, made by `user_id`, may do. `State.rules` holds every
// change to these. The mutations don't call them, but make their own checks, so a slip in one is
// caught by the other.
import server/private_rows
import ../share/copying
import ../share/game { Envelope, Speech, Turn, min_members }
import ./debate { Debate, has_no_repeats }
import ./fair_moves
import ./state { State }

// ## One debate
// These compare a debate as it `was` with what it is `now`.

fn begins_in_order(debate: Debate, user_id: Str) -> Bool {
  debate.speaker_id == user_id
    and debate.member_ids.is_empty()
    and debate.barred_ids.is_empty()
    and debate.status is :gathering
    and debate.turns.is_empty()
    and debate.awaiting_ruling is none
    and debate.moved_at is none
    and debate.abandoner_id is none
    and not debate.is_sealed
    and debate.handed_in_ids.is_empty()
    and debate.skipped_ids.is_empty()
}

fn keeps_speaker_and_motion(was: Debate, now: Debate) -> Bool {
  now.speaker_id == was.speaker_id and now.motion == was.motion
}

pub fn seats_are_in_order(was: Debate, now: Debate, user_id: Str) -> Bool {
  if was.status is not :gathering {
    return now.member_ids == was.member_ids and now.first_seat == was.first_seat
  }

  seats_nobody_else = now.member_ids.all(id => was.member_ids.has(id) or id == user_id)
  unseats_nobody_else = was.member_ids.all(id => now.member_ids.has(id) or id == user_id)
  seats_nobody_else and (unseats_nobody_else or user_id == was.speaker_id)
}

// Whoever the Speaker unseats is barred for good, and nobody else is. A Debate has no seat for
// them.
pub fn bars_are_in_order(was: Debate, now: Debate, user_id: Str) -> Bool {
  unseated = was.member_ids.filter(id => user_id == was.speaker_id and not now.member_ids.has(id))
  was.barred_ids.all(id => now.barred_ids.has(id))
    and unseated.all(id => now.barred_ids.has(id))
    and now.barred_ids.all(id => was.barred_ids.has(id) or unseated.has(id))
}

pub fn status_is_in_order(was: Debate, now: Debate, user_id: Str, time: Moment) -> Bool {
  if was.status is :opened and now.status is :abandoned and was.member_ids.has(user_id) {
    // The wait is taken from `now`, so a move that's part of this change counts too.
    has_stalled = not was.is_over() and time - (now.moved_at else now.proposed_at) >= 24h
    return has_stalled and now.abandoner_id == user_id
  }

  if now.abandoner_id != was.abandoner_id { return false }
  match (was.status, now.status) {
    (:gathering, :opened) => user_id == was.speaker_id and now.member_ids.size >= min_members
    (:gathering, :abandoned) => user_id == was.speaker_id
    (:opened, :abandoned) => user_id == was.speaker_id and not was.is_over()
    else => now.status == was.status
  }
}

pub fn sealing_is_in_order(was: Debate, now: Debate) -> Bool {
  now.is_sealed == was.is_sealed or (was.status is :gathering and now.status is :opened)
}

pub fn keeps_the_record(was: Debate, now: Debate) -> Bool {
  now.turns.size >= was.turns.size and now.turns[..was.turns.size] == was.turns
}

// A speech that's saved already may have been given under an older rule. One from an envelope was
// checked as it was handed in.
pub fn new_speech_is_in_order(was: Debate, now: Debate) -> Bool {
  speech = now.awaiting_ruling else return true
  was.awaiting_ruling == speech or is_in_sealed_round(was) or may_be_said(was, speech)
}

pub fn may_be_said(debate: Debate, speech: Text) -> Bool {
  claim result == (Speech.of(speech) is not none and not fair_moves.is_copied(debate, speech))

  made = copying.speeches_made(debate.turns, debate.awaiting_ruling)
  Speech.of(speech) is not none and copying.copied_turn(speech, made) is none
}

fn is_in_sealed_round(debate: Debate) -> Bool {
  seats = debate.member_ids.size
  debate.is_sealed and debate.status is :opened and 2 * seats <= debate.turns.size < 3 * seats
}

fn awaited_ids(debate: Debate) -> List<Text> {
  debate.member_ids.filter(
    id => not debate.handed_in_ids.has(id) and not debate.skipped_ids.has(id)
  )
}

// In a sealed round, one member who is awaited may hand in, or be skipped by the Speaker.
pub fn handing_in_is_in_order(was: Debate, now: Debate, user_id: Str) -> Bool {
  if now.handed_in_ids == was.handed_in_ids and now.skipped_ids == was.skipped_ids { return true }
  if not is_in_sealed_round(was) { return false }

  if user_id == was.speaker_id {
    skipped_id = now.skipped_ids.last() else return false
    awaited_ids(was).has(skipped_id)
      and now.skipped_ids == was.skipped_ids + [skipped_id]
      and now.handed_in_ids == was.handed_in_ids
  } else {
    awaited_ids(was).has(user_id)
      and now.handed_in_ids == was.handed_in_ids + [user_id]
      and now.skipped_ids == was.skipped_ids
  }
}

// Outside a sealed round, a change may add a speech, or end one turn.
pub fn turn_is_in_order(was: Debate, now: Debate, user_id: Str) -> Bool {
  if is_in_sealed_round(was) { return true }

  turns_ended = now.turns.size - was.turns.size
  if turns_ended == 0 and now.awaiting_ruling == was.awaiting_ruling { return true }

  seats = was.member_ids
  if was.status is not :opened or was.turns.size >= 3 * seats.size { return false }
  has_floor = user_id == seats[(was.first_seat + was.turns.size) % seats.size]
  is_speaker = user_id == was.speaker_id
  if turns_ended == 0 { return has_floor and was.awaiting_ruling is none }

  if turns_ended != 1 or now.awaiting_ruling is not none { return false }
  match now.turns[was.turns.size] {
    :allowed(speech) | :ruled_out(speech) => is_speaker and was.awaiting_ruling == speech
    :skipped => is_speaker and was.awaiting_ruling is none
    :passed => has_floor and was.awaiting_ruling is none
  }
}

// In a sealed round, the Speaker may rule on the speech that's open. Then, just if nobody is
// awaited and the debate goes on, its places are read as far as the next speech, or to the end.
fn reading_is_in_order(
  was: Debate,
  now: Debate,
  user_id: Str,
  envelope_of: fn(Text) -> Envelope?,
) -> Bool {
  if not is_in_sealed_round(was) { return true }

  var first_read = was.turns.size
  if was.awaiting_ruling is some(speech) {
    ruling = now.turns.get(first_read) else return now.awaiting_ruling == speech
    is_ruling = ruling == :allowed(speech) or ruling == :ruled_out(speech)
    if not is_ruling or user_id != was.speaker_id { return false }
    first_read += 1
  }

  if now.status is not :opened or not awaited_ids(now).is_empty() {
    return now.turns.size == first_read and now.awaiting_ruling is none
  }

  seats = was.member_ids
  for turn in first_read..now.turns.size {
    envelope = envelope_of(seats[(was.first_seat + turn) % seats.size])
    if envelope is some(:speech(_)) { return false }
    if now.turns[turn] != if envelope is none { Turn.skipped } else { Turn.passed } { return false }
  }

  speech = now.awaiting_ruling else return now.turns.size == 3 * seats.size
  now.turns.size < 3 * seats.size
    and envelope_of(seats[(was.first_seat + now.turns.size) % seats.size]) == :speech(speech)
}

// Each move is given the `time` of its change, and nothing else restarts or shortens the wait.
pub fn wait_is_in_order(was: Debate, now: Debate, time: Moment) -> Bool {
  is_move = (was.status is :gathering and now.status is :opened)
    or now.turns.size != was.turns.size
    or now.awaiting_ruling != was.awaiting_ruling
    or now.handed_in_ids != was.handed_in_ids
    or now.skipped_ids != was.skipped_ids
  now.proposed_at == was.proposed_at
    and now.moved_at == if is_move { some(time) } else { was.moved_at }
}

pub fn sequel_is_in_order(was: Debate, now: Debate, user_id: Str) -> Bool {
  took_part = user_id == was.speaker_id or was.member_ids.has(user_id)
  now.sequel_code == was.sequel_code or (was.sequel_code is none and was.is_over() and took_part)
}

// ## Whole tables
// These compare the State `before` a change and `after` it. Only `State.rules` may call those that
// look inside a target or an envelope, as main.stet claims.

pub fn sets_only_own_name(before: State, after: State, user_id: Str) -> Bool {
  after.names.all_changes(before.names, (member_id, _, _) => member_id == user_id)
}

// No debate is ever removed.
pub fn debates_begin_and_last(before: State, after: State, user_id: Str) -> Bool {
  after.debates.all_changes(before.debates, (_, old_row, new_row) => {
    now = new_row else return false
    was = old_row else return begins_in_order(now, user_id)
    keeps_speaker_and_motion(was, now)
  })
}

pub fn targets_are_dealt_once(before: State, after: State) -> Bool {
  after.targets.all_changes(before.targets, ((code, member_id), old_target, target) => {
    old_target is none
      and target?.owner == member_id
      and before.debates.get(code)?.status == :gathering
      and after.debates.get(code)?.status == :opened
  })
}

pub fn targets_all_differ(before: State, after: State) -> Bool {
  after.debates.all_changes(before.debates, (code, was, now) => {
    if was?.status != :gathering or now?.status != :opened { return true }
    member_ids = now?.member_ids else []
    dealt = member_ids.filter_map(
      id => copy (try after.targets.get((code, id))).read(private_rows.read_as(id))
    )
    dealt.size == member_ids.size and has_no_repeats(dealt)
  })
}

pub fn envelopes_are_saved_once(before: State, after: State, user_id: Str) -> Bool {
  only_adds_envelopes_handed_in(before, after)
    and leaves_no_envelope_missing(before, after, user_id)
}

fn only_adds_envelopes_handed_in(before: State, after: State) -> Bool {
  after.envelopes.all_changes(before.envelopes, ((code, member_id), old_row, new_row) => {
    (none, some(stored)) = (old_row, new_row) else return false
    envelope = stored.read(private_rows.read_as(member_id)) else return false
    was = before.debates.get(code) else return false
    if envelope is :speech(speech) and not may_be_said(was, speech) { return false }
    not has_handed_in(before, code, member_id) and has_handed_in(after, code, member_id)
  })
}

fn leaves_no_envelope_missing(before: State, after: State, user_id: Str) -> Bool {
  after.debates.all_changes(before.debates, (code, _, _) => {
    has_handed_in(before, code, user_id)
      or not has_handed_in(after, code, user_id)
      or after.envelopes.has((code, user_id))
  })
}

fn has_handed_in(db: State, code: Str, member_id: Str) -> Bool {
  db.debates.get(code) is some(debate) and debate.handed_in_ids.has(member_id)
}

pub fn envelopes_are_read_in_order(before: State, after: State, user_id: Str) -> Bool {
  State { debates, envelopes, .. } = after
  debates.all_changes(before.debates, (code, old_row, new_row) => {
    (some(was), some(now)) = (old_row, new_row) else return true
    reading_is_in_order(
      was,
      now,
      user_id,
      id => copy (try envelopes.get((code, id))).read(private_rows.read_as(id)),
    )
  })
}
