// Proposing a motion, which begins a debate.
import calls
import server/backend { After, Tx, User }
import server/rate
import server/store
import ../share/game { Motion }
import ./debate { Debate }
import ./fair_moves
import ./state { State }
import ./access

// Codes are read aloud, so these can't spell a word or be mistaken for each other.
const code_alphabet = "BCDFGHJKMNPQRSTVWXZ346789"
const code_length = 8

fn draw_code() -> Text {
  var code = ""
  for _ in 0..code_length {
    code.push_char(Char(code_alphabet[Random.below(code_alphabet.size)]))
  }

  code
}

// Debates are kept for good, so without this one account could fill the server.
const proposals = rate.Rate { name: "proposals", n: 100, per: 24h }

// Returns the new debate's code. If it `follows` one that's over, everyone there is invited to it.
export mutation propose(
  user: User,
  motion: Motion,
  follows: Text? = none,
) -> After<Proposal, Text> {
  claim succeeds == (rate.spend(key: user.id) returned true)
  claim if succeeds {
    result.value.motion == motion and result.value.follows == follows
  }

  if not rate.spend(proposals, user.id, 1) {
    fail calls.invalid(
      "You can propose up to {proposals.n} motions a day. Please try again tomorrow."
    )
  }

  After(Proposal { code: draw_code(), motion, follows })
}

pub data Proposal { code: Text, motion: Motion, follows: Text? }

pub Proposal is backend.Change {
  fn save(self, user: User, edit db: State, edit tx: Tx) -> Text {
    spec before = old db.debates
    claim succeeds
      == (before.row(@code) is none
        and if @follows is some(earlier) {
          before.row(earlier) is some(was) and fair_moves.may_follow(was, user.id)
        })

    claim identical(db.targets, old db.targets) and identical(db.names, old db.names)
    claim identical(db.envelopes, old db.envelopes)
    claim never panics except [store.panic_key_has_wrong_type]
    claim if succeeds {
      result == @code
        and db.debates.row(@code)
          == Debate { motion: @motion, speaker_id: user.id, proposed_at: tx.now }
    }

    // The debate that it follows gets the new code, and no other is changed.
    claim if succeeds {
      every other: Text {
        if before.row(other) is some(was) {
          db.debates.row(other)
            == if other == @follows { Debate { ..was, sequel_code: @code } } else { was }
        } else {
          other == @code or db.debates.row(other) is none
        }
      }
    }

    if db.debates.has(@code) {
      fail calls.invalid("That didn't work. Please propose it again.")
    }

    if @follows is some(earlier_code) { set_sequel(edit db, user, earlier_code, @code) }
    db.debates.insert(@code, Debate { motion: @motion, speaker_id: user.id, proposed_at: tx.now })
    @code
  }
}

fn set_sequel(edit db: State, user: User, code: Str, sequel_code: Text) {
  var debate = access.debate_to_follow(db, user, code)
  if not debate.is_over() { fail calls.invalid("This debate isn't over yet.") }
  if debate.sequel_code is not none {
    fail calls.invalid("Someone has just proposed the next motion.")
  }

  debate.sequel_code = sequel_code
  db.debates.put(code, debate)
}
