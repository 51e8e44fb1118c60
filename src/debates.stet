// What the debate screen is told.
import fields
import server/backend { Now, User }
import ../share/game { Envelope, Part, Phase, Turn }
import ./access
import ./debate { Debate }
import ./fair_moves
import ./namesakes
import ./standings
import ./state { State }
import ./verdict

// All that others are told of a member's envelope until it's opened.
pub type Seal = awaited | handed_in | skipped

pub data Member {
  key id: Text,
  name: Text,
  is_me: Bool,
  has_floor: Bool,
  target: Int?,  // none while it's hidden from whoever is asking
  seal: Seal?,   // none until a sealed round begins
}

pub data Standing { member_id: Text, place: Int, name: Text, target: Int, distance: Int }

pub Standing is fields.Fields

pub data Sequel { code: Text, motion: Text, speaker: Text }

pub data ShownDebate {
  code: Text,
  motion: Text,
  speaker: Text,
  my_part: Part,
  am_barred: Bool,
  is_my_move: Bool,
  phase: Phase,
  is_sealed: Bool,        // the Speaker's choice for the closing speeches, in whichever round
  members: List<Member>,  // in the order that they speak
  turns: List<Turn>,
  awaiting_ruling: Text?,
  standings: List<Standing>,  // empty until the end, and then the winners first
  sequel: Sequel?,
  abandoner: Text?,  // the member who abandoned it, and none if the Speaker did
  may_abandon: Bool,
  my_envelope: Envelope?,
}

export query show(user: User, db: State, now: Now, code: Text) -> ShownDebate {
  claim succeeds == (db.debates.row(code) is not none)
  claim if succeeds and db.debates.row(code) is some(debate) {
    result.turns == debate.turns and verdict.are_the_standings(result.standings, db, code, debate)
  }

  // Members are listed in the order that they speak. Each is shown the target that they'll be
  // judged by, and nobody else is until the end.
  claim if succeeds and db.debates.row(code) is some(debate) {
    result.members.map(member => member.id) == debate.speaking_order()
      and every member in result.members {
        is_own = db.targets.row((code, member.id))?.owner == user.id
        member.target
          == if is_own or debate.phase() is :ended {
            verdict.saved_target(db, code, member.id)
          } else {
            none
          }
      }
  }

  // The Speaker is sent the whole of the speech that they'll rule on, and the motion to judge it
  // by.
  claim if succeeds and db.debates.row(code) is some(debate) {
    result.code == code
      and result.motion == debate.motion
      and result.awaiting_ruling == debate.awaiting_ruling
  }

  // Everyone is told who is awaited, and who has handed in. Each is sent their own envelope.
  claim if succeeds and db.debates.row(code) is some(debate) {
    result.my_envelope == fair_moves.saved_envelope(db.envelopes, code, user.id)
      and if fair_moves.is_in_sealed_round(debate) {
        every member in result.members {
          (member.seal == :awaited) == fair_moves.may_hand_in(debate, member.id)
            and (member.seal == :handed_in) == debate.handed_in_ids.has(member.id)
        }
      }
  }

  // No member can be mistaken by name for another, or for the Speaker.
  claim if succeeds {
    every member in result.members {
      member.name != result.speaker
        and every other in result.members { other.id == member.id or other.name != member.name }
    }
  }

  // Everyone is named alike for every viewer, since `name_in` isn't told who is asking.
  claim if succeeds and db.debates.row(code) is some(debate) {
    result.speaker == verdict.name_in(db, debate, debate.speaker_id)
      and result.abandoner == debate.abandoner_id.map(id => verdict.name_in(db, debate, id))
      and every member in result.members { member.name == verdict.name_in(db, debate, member.id) }
  }

  // The page offers a move by these, so a slip in one would leave the debate stuck.
  claim if succeeds and db.debates.row(code) is some(debate) {
    turn = debate.turns.size
    result.phase == debate.phase()
      and result.is_sealed == debate.is_sealed
      and (result.my_part is :speaker) == (user.id == debate.speaker_id)
      and (result.my_part is :member) == debate.member_ids.has(user.id)
      and result.may_abandon == fair_moves.may_abandon(debate, user.id, now)
      and result.am_barred == debate.barred_ids.has(user.id)
      and result.is_my_move
        == (fair_moves.may_speak_or_pass(debate, user.id, turn)
          or fair_moves.may_hand_in(debate, user.id)
          or fair_moves.may_rule(debate, user.id, turn))
      and every member in result.members { member.is_me == (member.id == user.id) }
  }

  watched = access.debate_to_watch(db, code)
  names = namesakes.names_in(db, watched)
  members = members_of(user, db, code, watched, names)
  ShownDebate {
    code,
    motion: watched.motion,
    speaker: namesakes.name_of(watched.speaker_id, watched, names),
    my_part: access.part_in(watched, user),
    am_barred: access.is_barred(watched, user),
    is_my_move: watched.is_to_move(user.id),
    phase: watched.phase(),
    is_sealed: watched.is_sealed,
    standings: if watched.phase() is :ended {
      standings.at_end(db, code, watched, members)
    } else {
      []
    },
    members,
    turns: watched.turns,
    awaiting_ruling: watched.awaiting_ruling,
    sequel: sequel_to(db, watched, names),
    abandoner: watched.abandoner_id.map(id => namesakes.name_of(id, watched, names)),
    may_abandon: access.may_abandon(watched, user, now),
    my_envelope: access.own_envelope(db, user, code),
  }
}

// The members as `user` may see them, in the order that they speak.
pub fn members_of(user: User, db: State, code: Str, debate: Debate, names: [Text]) -> List<Member> {
  debate.speaking_order().map(id => Member {
    id,
    name: namesakes.name_of(id, debate, names),
    is_me: id == user.id,
    has_floor: debate.floor_holder() == id,
    target: access.target(db, user, code, id),
    seal: seal_of(debate, id),
  })
}

fn seal_of(debate: Debate, member_id: Str) -> Seal? {
  if not debate.has_reached_sealed_round() { return none }
  if debate.handed_in_ids.has(member_id) { return :handed_in }
  if debate.skipped_ids.has(member_id) { :skipped } else { :awaited }
}

// Its Speaker took part in `debate`, and is named as they are there.
fn sequel_to(db: State, debate: Debate, names: [Text]) -> Sequel? {
  (code, next) = try access.sequel_to(db, debate)
  Sequel { code, motion: next.motion, speaker: namesakes.name_of(next.speaker_id, debate, names) }
}
