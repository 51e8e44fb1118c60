// Proposing a motion, which begins a debate.
import calls
import server/backend { After, Tx, User }
import ../share/game { Motion }
import ./debate { Debate }
import ./state { State }

// Codes are read aloud, so these can't spell a word or be mistaken for each other.
const code_alphabet = "BCDFGHJKMNPQRSTVWXZ346789"
const code_length = 8

fn draw_code() -> Text {
  var code = ""
  for _ in 0..code_length {
    code.push_char(Char(code_alphabet[Random.below(code_alphabet.size)]))
  }

  code
}

// Returns the new debate's code.
export mutation propose(_user: User, motion: Motion) -> After<Proposal, Text> {
  After(Proposal { code: draw_code(), motion })
}

data Proposal { code: Text, motion: Motion }

Proposal is backend.Change {
  fn save(self, user: User, edit db: State, edit tx: Tx) -> Text {
    if db.debates.has(@code) {
      fail calls.invalid("That didn't work. Please propose it again.")
    }

    db.debates.insert(@code, Debate { motion: @motion, speaker_id: user.id, proposed_at: tx.now })
    @code
  }
}
