// A person's own debates, for their first screen.
import server/backend { User }
import ../share/game { Phase }
import ./access
import ./debate { Debate }
import ./debates
import ./state { State }

pub data Listing {
  key code: Text,
  motion: Text,
  speaker: Text,
  proposed_at: Moment,
  phase: Phase,
  is_my_move: Bool,
  winners: List<Text>,
}

// Each list has the newest first. `older` is what to pass as `before` for more that are past.
pub data OrderPaper { current: List<Listing>, past: List<Listing>, older: Text? }

const page_size = 10

export query mine(user: User, db: State, before: Text?) -> OrderPaper {
  current = access.current_debates(db, user).map(row => listing(user, db, row.key(), row.value()))
  past = access.past_debates(db, user)
    .page(before else "", page_size, (code, debate) => listing(user, db, code, debate))
  OrderPaper { current, past: past.items, older: past.next }
}

fn listing(user: User, db: State, code: Text, debate: Debate) -> Listing {
  shown = debates.describe(user, db, code, debate)
  Listing {
    code,
    motion: shown.motion,
    speaker: shown.speaker,
    proposed_at: debate.proposed_at,
    phase: shown.phase,
    is_my_move: shown.is_my_move,
    winners: shown.standings.filter(standing => standing.place == 1).map(winner => winner.name),
  }
}
