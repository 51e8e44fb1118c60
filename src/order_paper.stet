// A person's own debates, for their first screen.
import server/backend { User }
import server/store
import ../share/game { Phase }
import ./access
import ./debate { Debate, Debates }
import ./debates { Standing }
import ./namesakes
import ./standings
import ./state { State }
import ./verdict

pub data Listing {
  key code: Text,
  motion: Text,
  speaker: Text,
  proposed_at: Moment,
  phase: Phase,
  is_my_move: Bool,
  winners: List<Text>,
}

// Each list has the newest first. For more that are past, pass `older` as `before`, and for more
// that are current, pass `older_current` as `current_before`.
pub data OrderPaper {
  current: List<Listing>,
  past: List<Listing>,
  older: Text?,
  older_current: Text?,
}

const current_page_size = 50
const past_page_size = 10

export query mine(
  user: User,
  db: State,
  before: Text?,
  current_before: Text? = none,
) -> OrderPaper {
  claim succeeds and every listed in result.current + result.past {
    db.debates.row(listed.code) is some(debate)
      and verdict.are_the_winners(listed.winners, db, listed.code, debate)
  }

  // The reply doesn't grow with a person's history.
  claim succeeds and result.current.size <= 50 and result.past.size <= 10

  (current, past) = own_debates(db.debates, user, current_before else "", before else "")
  OrderPaper {
    current: listings(user, db, current.items),
    past: listings(user, db, past.items),
    older: past.next,
    older_current: current.next,
  }
}

pub type Row = (Text, Debate)

// This isn't given the targets, so which debates are listed can't depend on one.
fn own_debates(
  table: Debates,
  user: User,
  current_cursor: Str,
  past_cursor: Str,
) -> (store.Page<Row>, store.Page<Row>) {
  current = access.current_debates(table, user)
    .page(current_cursor, current_page_size, (code, it) => some((code, it)))
  past = access.past_debates(table, user)
    .page(past_cursor, past_page_size, (code, it) => some((code, it)))
  (current, past)
}

pub fn listings(user: User, db: State, rows: [Row]) -> List<Listing> {
  rows.map(((code, debate)) => listing(user, db, code, debate))
}

fn listing(user: User, db: State, code: Text, debate: Debate) -> Listing {
  claim verdict.are_the_winners(result.winners, db, code, debate)

  names = namesakes.names_in(db, debate)
  ranked: List<Standing> = if debate.phase() is :ended {
    standings.at_end(db, code, debate, debates.members_of(user, db, code, debate, names))
  } else {
    []
  }

  proof verdict.winners_are_placed_first(ranked, db, code, debate)
  Listing {
    code,
    motion: debate.motion,
    speaker: namesakes.name_of(debate.speaker_id, debate, names),
    proposed_at: debate.proposed_at,
    phase: debate.phase(),
    is_my_move: debate.is_to_move(user.id),
    winners: ranked.filter(standing => standing.place == 1).map(winner => winner.name),
  }
}
