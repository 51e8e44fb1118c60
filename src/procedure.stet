// The rules of procedure: how one change, made by `user_id`, may take a debate from what it `was`
// to what it is `now`. `State.rules` holds every change to these. The mutations don't call them,
// but make their own checks, so a slip in one is caught by the other.
import ../share/game { min_members }
import ./debate { Debate }

pub fn begins_in_order(debate: Debate, user_id: Str) -> Bool {
  debate.speaker_id == user_id and debate.member_ids.is_empty() and debate.status is :gathering
}

pub fn keeps_speaker_and_motion(was: Debate, now: Debate) -> Bool {
  now.speaker_id == was.speaker_id and now.motion == was.motion
}

pub fn seats_are_in_order(was: Debate, now: Debate, user_id: Str) -> Bool {
  if was.status is not :gathering {
    return now.member_ids == was.member_ids and now.first_seat == was.first_seat
  }

  seats_nobody_else = now.member_ids.all(id => was.member_ids.has(id) or id == user_id)
  unseats_nobody_else = was.member_ids.all(id => now.member_ids.has(id) or id == user_id)
  seats_nobody_else and (unseats_nobody_else or user_id == was.speaker_id)
}

pub fn status_is_in_order(was: Debate, now: Debate, user_id: Str) -> Bool {
  match (was.status, now.status) {
    (:gathering, :opened) => user_id == was.speaker_id and now.member_ids.size >= min_members
    else => now.status == was.status
  }
}
