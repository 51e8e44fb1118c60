// Who may see and do what. Queries and mutations get their rows from these functions, and don't
// test the user themselves.
import calls
import ./debate { Debate }
import ./state { State }

// A debate's code is its invitation, so anyone who has signed in and knows it may watch.
pub fn debate_to_watch(db: State, code: Str) -> Debate {
  db.debates.get(code) else fail calls.not_found("No debate has that code.")
}
