// What the screens are told about debates.
import server/backend { User }
import ../share/game { Part, Phase, Turn }
import ./access
import ./account
import ./state { State }

// `target` is none while it's hidden from whoever is asking.
pub data Member { key id: Text, name: Text, is_me: Bool, has_floor: Bool, target: Int? }

pub data ShownDebate {
  code: Text,
  motion: Text,
  speaker: Text,
  my_part: Part,
  phase: Phase,
  members: List<Member>,  // in the order that they speak
  turns: List<Turn>,
  awaiting_ruling: Text?,
}

export query show(user: User, db: State, code: Text) -> ShownDebate {
  debate = access.debate_to_watch(db, code)
  ShownDebate {
    code,
    motion: debate.motion,
    speaker: account.name_of(db, debate.speaker_id),
    my_part: access.part_in(debate, user),
    phase: debate.phase(),
    members: debate.speaking_order().map(id => Member {
      id,
      name: account.name_of(db, id),
      is_me: id == user.id,
      has_floor: debate.floor_holder() == id,
      target: access.target(db, user, code, id),
    }),
    turns: debate.turns,
    awaiting_ruling: debate.awaiting_ruling,
  }
}
