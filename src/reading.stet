// Opening a sealed round's envelopes.
import ./access
import ./debate { Debate }
import ./fair_moves
import ./state { Envelopes }

// Once nobody is awaited, this goes through the places in the order of speaking, until it comes to
// a speech for the Speaker to rule on, or to the end.
pub fn read_on(edit debate: Debate, envelopes: Envelopes, code: Text) {
  claim fair_moves.reads_on(old debate, debate, envelopes, code)

  while debate.next_to_read() is not none {
    match access.envelope_to_open(envelopes, code, debate) {
      some(:speech(speech)) => debate.awaiting_ruling = speech
      some(:pass) => debate.turns.push(:passed)
      none => debate.turns.push(:skipped)  // Nobody is awaited, so that's why there's none.
    }
  }
}
