// Refusing a speech that's copied from another.
import calls
import ../share/copying
import ./debate { Debate }
import ./fair_moves
import ./namesakes
import ./state { State }

// Call this last, since any other reason to refuse a speech comes first.
pub fn check_not_copied(db: State, debate: Debate, speech: Str) {
  proved require not debate.member_ids.is_empty()
  claim fails == fair_moves.is_copied(debate, speech)
  claim never panics

  made = copying.speeches_made(debate.turns, debate.awaiting_ruling)
  turn = copying.copied_turn(speech, made) else return
  name = namesakes.name_of(debate.member_for(turn), debate, namesakes.names_in(db, debate))
  fail calls.invalid(copying.refusal(name, turn, debate.member_ids.size), field: "speech")
}
