// What the screens are told about debates.
import fields
import server/backend { User }
import ../share/game { Part, Phase, Turn }
import ../share/scoring
import ./access
import ./account
import ./debate { Debate }
import ./state { State }

// `target` is none while it's hidden from whoever is asking.
pub data Member { key id: Text, name: Text, is_me: Bool, has_floor: Bool, target: Int? }

pub data Standing { member_id: Text, place: Int, name: Text, target: Int, distance: Int }

pub Standing is fields.Fields

pub data Sequel { code: Text, motion: Text, speaker: Text }

pub data ShownDebate {
  code: Text,
  motion: Text,
  speaker: Text,
  my_part: Part,
  is_my_move: Bool,
  phase: Phase,
  members: List<Member>,  // in the order that they speak
  turns: List<Turn>,
  awaiting_ruling: Text?,
  standings: List<Standing>,  // empty until the end, and then the winners first
  sequel: Sequel?,
}

export query show(user: User, db: State, code: Text) -> ShownDebate {
  describe(user, db, code, access.debate_to_watch(db, code))
}

pub fn describe(user: User, db: State, code: Str, debate: Debate) -> ShownDebate {
  members = debate.speaking_order().map(id => Member {
    id,
    name: account.name_of(db, id),
    is_me: id == user.id,
    has_floor: debate.floor_holder() == id,
    target: access.target(db, user, code, id),
  })

  ShownDebate {
    code,
    motion: debate.motion,
    speaker: account.name_of(db, debate.speaker_id),
    my_part: access.part_in(debate, user),
    is_my_move: debate.waiting_for() == user.id,
    phase: debate.phase(),
    members,
    turns: debate.turns,
    awaiting_ruling: debate.awaiting_ruling,
    standings: if debate.phase() is :ended {
      rank(members, scoring.height_after(debate.turns))
    } else {
      []
    },
    sequel: sequel_to(db, debate),
  }
}

fn sequel_to(db: State, debate: Debate) -> Sequel? {
  (code, next) = try access.sequel_to(db, debate)
  Sequel { code, motion: next.motion, speaker: account.name_of(db, next.speaker_id) }
}

fn rank(members: [Member], height: Int) -> List<Standing> {
  targets = members.filter_map(member => member.target)
  standings = members.map(member => {
    target = member.target else panic("every target is shown at the end")
    Standing {
      member_id: member.id,
      place: scoring.place(target, targets, height),
      name: member.name,
      target,
      distance: scoring.distance(target, height),
    }
  })

  standings.sorted_by(standing => standing.place)
}
