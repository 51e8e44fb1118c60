// A person's own debates, for their first screen.
import server/backend { User }
import ../share/game { Phase }
import ./access
import ./debate { Debate }
import ./debates
import ./state { State }
import ./verdict

pub data Listing {
  key code: Text,
  motion: Text,
  speaker: Text,
  proposed_at: Moment,
  phase: Phase,
  is_my_move: Bool,
  winners: List<Text>,
}

// Each list has the newest first. `older` is what to pass as `before` for more that are past.
pub data OrderPaper { current: List<Listing>, past: List<Listing>, older: Text? }

const page_size = 10

export query mine(user: User, db: State, before: Text?) -> OrderPaper {
  claim succeeds and every listed in result.current + result.past {
    db.debates.row(listed.code) is some(debate)
      and verdict.are_the_winners(listed.winners, db, listed.code, debate)
  }

  // The rows are collected before any target is read, so that a proof can follow the walks.
  current = access.current_debates(db, user).to_list()
  past = access.past_debates(db, user)
    .page(before else "", page_size, (code, debate) => some((code, debate)))
  OrderPaper {
    current: current.map(((code, debate)) => listing(user, db, code, debate)),
    past: past.items.map(((code, debate)) => listing(user, db, code, debate)),
    older: past.next,
  }
}

fn listing(user: User, db: State, code: Text, debate: Debate) -> Listing {
  claim verdict.are_the_winners(result.winners, db, code, debate)

  shown = debates.describe(user, db, code, debate)
  proof verdict.winners_are_placed_first(shown.standings, db, code, debate)
  Listing {
    code,
    motion: shown.motion,
    speaker: shown.speaker,
    proposed_at: debate.proposed_at,
    phase: shown.phase,
    is_my_move: shown.is_my_move,
    winners: shown.standings.filter(standing => standing.place == 1).map(winner => winner.name),
  }
}
