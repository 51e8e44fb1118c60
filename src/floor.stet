// What a member does on their turn.
import calls
import server/backend { User }
import ../share/game { Speech }
import ./access
import ./debate { Debate }
import ./state { State }

export mutation speak(user: User, edit db: State, code: Text, turn: Int, speech: Speech) {
  var debate = access.debate_to_speak_in(db, user, code, turn)
  check_not_spoken(debate)
  debate.awaiting_ruling = speech
  db.debates.put(code, debate)
}

export mutation pass(user: User, edit db: State, code: Text, turn: Int) {
  var debate = access.debate_to_speak_in(db, user, code, turn)
  check_not_spoken(debate)
  debate.turns.push(:passed)
  db.debates.put(code, debate)
}

fn check_not_spoken(debate: Debate) {
  if debate.awaiting_ruling is not none {
    fail calls.invalid("You've given your speech, and the Speaker has yet to rule on it.")
  }
}
