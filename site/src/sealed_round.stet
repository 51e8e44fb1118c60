// Where a debate's sealed round has got to. Views ask here, and don't work it out for themselves.
//
// A debate's `is_sealed` is only the Speaker's choice, so it's true from the opening on.
import ../../share/game { first_closing_turn }
import ../../src/debates { ShownDebate }
import ./turns

pub fn has_turn(debate: ShownDebate, turn: Size) -> Bool {
  debate.is_sealed and turn >= first_closing_turn(debate.members.size)
}

// This stays true once the debate has ended or been abandoned.
pub fn has_begun(debate: ShownDebate) -> Bool { has_turn(debate, turns.current(debate)) }

// What has become of one member's envelope. `look` is how it's drawn, and `mark` is what's written
// on the letter in it.
pub table Stage | label: Str      | look: Literal | mark: Str {
  awaited       | "Awaited"       | "unfilled"    | ""
  missing       | "Not handed in" | "unfilled"    | ""
  skipped       | "Skipped"       | "struck"      | ""
  sealed        | "Sealed"        | "closed"      | ""
  opened        | "Opened"        | "open"        | "“ ”"
  allowed       | "Allowed"       | "open"        | ""
  ruled_out     | "Off topic"     | "open"        | "✕"
  passed        | "Passed"        | "open"        | "Pass"
}

pub fn stage_of(debate: ShownDebate, position: Size) -> Stage {
  turn = turns.closing(debate, position)
  match debate.turns.get(turn) {
    some(:allowed(_)) => :allowed
    some(:ruled_out(_)) => :ruled_out
    some(:passed) => :passed
    some(:skipped) => :skipped
    none if turn == turns.current(debate) and debate.awaiting_ruling is not none => :opened
    none => match debate.members[position].seal {
      some(:handed_in) => :sealed
      some(:skipped) => :skipped
      else => if debate.phase is :sitting { :awaited } else { :missing }
    }
  }
}

// Whether what a member handed in is on the record or on the floor, for everyone to see.
pub fn is_shown_to_all(debate: ShownDebate, position: Size) -> Bool {
  match stage_of(debate, position) {
    :allowed | :ruled_out | :passed => true

    // Abandoning a debate clears the floor, but can't close an envelope again. So that one is still
    // marked as opened, though only its author is now shown its speech.
    :opened => debate.phase is :sitting
    :awaited | :missing | :skipped | :sealed => false
  }
}
