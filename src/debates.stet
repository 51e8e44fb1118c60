// What the screens are told about debates.
import fields
import server/backend { Now, User }
import ../share/game { Envelope, Part, Phase, Turn }
import ../share/scoring
import ./access
import ./debate { Debate }
import ./fair_moves
import ./namesakes
import ./state { State }
import ./verdict

// All that others are told of a member's envelope until it's opened.
pub type Seal = awaited | handed_in | skipped

pub data Member {
  key id: Text,
  name: Text,
  is_me: Bool,
  has_floor: Bool,
  target: Int?,        // none while it's hidden from whoever is asking
  seal: Seal? = none,  // none until a sealed round begins
}

pub data Standing { member_id: Text, place: Int, name: Text, target: Int, distance: Int }

pub Standing is fields.Fields

pub data Sequel { code: Text, motion: Text, speaker: Text }

pub data ShownDebate {
  code: Text,
  motion: Text,
  speaker: Text,
  my_part: Part,
  am_barred: Bool,
  is_my_move: Bool,
  phase: Phase,
  is_sealed: Bool = false,  // whether its closing speeches are
  members: List<Member>,    // in the order that they speak
  turns: List<Turn>,
  awaiting_ruling: Text?,
  standings: List<Standing>,  // empty until the end, and then the winners first
  sequel: Sequel?,
  abandoner: Text?,  // the member who abandoned it, and none if the Speaker did
  may_abandon: Bool = false,
  my_envelope: Envelope? = none,
}

export query show(user: User, db: State, now: Now, code: Text) -> ShownDebate {
  claim succeeds == (db.debates.row(code) is not none)
  claim if succeeds and db.debates.row(code) is some(debate) {
    result.turns == debate.turns and verdict.are_the_standings(result.standings, db, code, debate)
  }

  // Members are listed in the order that they speak. Each is shown the target that they'll be
  // judged by, and nobody else is until the end.
  claim if succeeds and db.debates.row(code) is some(debate) {
    result.members.map(member => member.id) == debate.speaking_order()
      and every member in result.members {
        is_own = db.targets.row((code, member.id))?.owner == user.id
        member.target
          == if is_own or debate.phase() is :ended {
            verdict.saved_target(db, code, member.id)
          } else {
            none
          }
      }
  }

  // The Speaker is sent the whole of the speech that they'll rule on, and the motion to judge it
  // by.
  claim if succeeds and db.debates.row(code) is some(debate) {
    result.code == code
      and result.motion == debate.motion
      and result.awaiting_ruling == debate.awaiting_ruling
  }

  // Everyone is told who is awaited, and who has handed in. Each is sent their own envelope.
  claim if succeeds and db.debates.row(code) is some(debate) {
    result.my_envelope == fair_moves.saved_envelope(db.envelopes, code, user.id)
      and if fair_moves.is_in_sealed_round(debate) {
        every member in result.members {
          (member.seal == :awaited) == fair_moves.may_hand_in(debate, member.id)
            and (member.seal == :handed_in) == debate.handed_in_ids.has(member.id)
        }
      }
  }

  // No member can be mistaken by name for another, or for the Speaker.
  claim if succeeds {
    every member in result.members {
      member.name != result.speaker
        and every other in result.members { other.id == member.id or other.name != member.name }
    }
  }

  // Everyone is named alike for every viewer, since `name_in` isn't told who is asking.
  claim if succeeds and db.debates.row(code) is some(debate) {
    result.speaker == verdict.name_in(db, debate, debate.speaker_id)
      and result.abandoner == debate.abandoner_id.map(id => verdict.name_in(db, debate, id))
      and every member in result.members { member.name == verdict.name_in(db, debate, member.id) }
  }

  // The page offers a move by these, so a slip in one would leave the debate stuck.
  claim if succeeds and db.debates.row(code) is some(debate) {
    turn = debate.turns.size
    result.phase == debate.phase()
      and result.is_sealed == debate.is_sealed
      and (result.my_part is :speaker) == (user.id == debate.speaker_id)
      and (result.my_part is :member) == debate.member_ids.has(user.id)
      and result.may_abandon == fair_moves.may_abandon(debate, user.id, now)
      and result.am_barred == debate.barred_ids.has(user.id)
      and result.is_my_move
        == (fair_moves.may_speak_or_pass(debate, user.id, turn)
          or fair_moves.may_hand_in(debate, user.id)
          or fair_moves.may_rule(debate, user.id, turn))
      and every member in result.members { member.is_me == (member.id == user.id) }
  }

  watched = access.debate_to_watch(db, code)
  ShownDebate {
    ..describe(user, db, code, watched),
    may_abandon: access.may_abandon(watched, user, now),
    my_envelope: access.own_envelope(db, user, code),
  }
}

// This leaves out what depends on the time, so that the order paper needn't be run as that passes.
// Nor does it look in an envelope.
pub fn describe(user: User, db: State, code: Str, debate: Debate) -> ShownDebate {
  claim verdict.are_the_standings(result.standings, db, code, debate)

  names = namesakes.names_in(db, debate)
  members = debate.speaking_order().map(id => Member {
    id,
    name: namesakes.name_of(id, debate, names),
    is_me: id == user.id,
    has_floor: debate.floor_holder() == id,
    target: access.target(db, user, code, id),
    seal: seal_of(debate, id),
  })

  standings: List<Standing> = if debate.phase() is :ended {
    height = scoring.height_after(debate.turns)
    ranked = rank(members, height)

    // The targets that were ranked are the saved ones, in another order.
    spec ranked_targets = verdict.saved_targets(db, code, debate.speaking_order())
    spec targets = verdict.saved_targets(db, code, debate.member_ids)
    prove members.map(member => member.id) == debate.speaking_order()
    prove members.map(member => member.target else 0) == ranked_targets
    prove every it in ranked { it.place == verdict.place_among(targets, it.target, height) } by {
      verdict.order_changes_no_place(ranked_targets, targets, it.target, height)
    }

    ranked
  } else {
    []
  }

  ShownDebate {
    code,
    motion: debate.motion,
    speaker: namesakes.name_of(debate.speaker_id, debate, names),
    my_part: access.part_in(debate, user),
    am_barred: access.is_barred(debate, user),
    is_my_move: debate.is_waiting_for(user.id),
    phase: debate.phase(),
    is_sealed: debate.is_sealed,
    members,
    turns: debate.turns,
    awaiting_ruling: debate.awaiting_ruling,
    standings,
    sequel: sequel_to(db, debate, names),
    abandoner: debate.abandoner_id.map(id => namesakes.name_of(id, debate, names)),
  }
}

fn seal_of(debate: Debate, member_id: Str) -> Seal? {
  if not debate.has_reached_sealed_round() { return none }
  if debate.handed_in_ids.has(member_id) { return :handed_in }
  if debate.skipped_ids.has(member_id) { :skipped } else { :awaited }
}

// Its Speaker took part in `debate`, and is named as they are there.
fn sequel_to(db: State, debate: Debate, names: [Text]) -> Sequel? {
  (code, next) = try access.sequel_to(db, debate)
  Sequel { code, motion: next.motion, speaker: namesakes.name_of(next.speaker_id, debate, names) }
}

fn rank(members: [Member], height: Int) -> List<Standing> {
  claim is_permutation(result.map(standing => standing.member_id), members.map(member => member.id))
  claim every standing in result {
    any member in members {
      member.id == standing.member_id
        and member.name == standing.name
        and member.target == standing.target
    }
  }

  claim every standing in result { standing.distance == (standing.target - height).abs() }
  claim every standing in result {
    standing.place
      == verdict.place_among(members.map(member => member.target else 0), standing.target, height)
  }

  claim every at in 1..result.size { result[at - 1].place <= result[at].place }

  targets = members.map(member => member.shown_target())
  prove targets == members.map(member => member.target else 0)
  standings = members.map(member => {
    target = member.shown_target()
    Standing {
      member_id: member.id,
      place: scoring.place(target, targets, height),
      name: member.name,
      target,
      distance: scoring.distance(target, height),
    }
  })

  standings.sorted_by(standing => standing.place)
}

fn Member.shown_target(self) -> Int { @target else panic("every target is shown at the end") }
