// Whose each turn is. Turns count from 0, and a member's position is their place in the order of
// speaking.
import ../../share/game { first_closing_turn, rounds }
import ../../src/debates { Member, ShownDebate }

pub fn in_all(debate: ShownDebate) -> Int { rounds * debate.members.size }

// The turn that's being taken, or whose speech awaits its ruling.
pub fn current(debate: ShownDebate) -> Size { debate.turns.size }

pub fn position_for(debate: ShownDebate, turn: Size) -> Size { turn % debate.members.size }

pub fn member_for(debate: ShownDebate, turn: Size) -> read Member {
  debate.members[position_for(debate, turn)]
}

// A member's turn in the last round.
pub fn closing(debate: ShownDebate, position: Size) -> Int {
  first_closing_turn(debate.members.size) + position
}

// The next turn on which this person will speak, if they have one left.
pub fn my_next(debate: ShownDebate) -> Int? {
  me = try debate.members.first_where(member => member.is_me)
  if me.seal is some(:handed_in | :skipped) { return none }

  first_open = current(debate) + if debate.awaiting_ruling is none { 0 } else { 1 }
  for turn in first_open..in_all(debate) {
    if member_for(debate, turn).is_me { return turn }
  }

  none
}
