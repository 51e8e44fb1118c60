// Proofs that no reply or refusal gives a target away. Each makes one call twice, with a target
// swapped for another, and compares what comes of it. Nothing calls these. Add one for each new
// export that's given the State.
import server/backend { Now, Staff, Tx, User }
import server/private_rows { Private }
import ../share/game { Speech }
import ./access
import ./account
import ./chair { Opening, Ruling }
import ./debates
import ./envelopes { Contents }
import ./floor
import ./motions { Proposal }
import ./order_paper { Row }
import ./people
import ./roles { Role }
import ./seats
import ./state { State }

// Another target, in place of the one that a member was dealt.
pub data Swap { code: Text, member_id: Text, other_target: Int }

fn Swap.apply(self, edit db: State) {
  dealt = db.targets.get((@code, @member_id)) else return
  db.targets.put((@code, @member_id), Private(dealt.owner, @other_target))
}

type Outcome<T, E> = replied(T) | refused(E)

fn outcome<T, E>(ask: fn() -> T fails E) -> Outcome<T, E> {
  :replied(ask() catch failure { return :refused(failure) })
}

type Holds = ProofOnly<Bool>

// ## Queries

// Until a debate ends, someone else's target in it makes no difference to what `user` is told.
inline fn query_ignores<T: Owned, E>(
  swap: Swap,
  edit db: State,
  user: User,
  ask: fn(State) -> T fails E,
) -> Holds {
  debate = db.debates.get(swap.code) else return proof_only(true)
  dealt = db.targets.get((swap.code, swap.member_id)) else return proof_only(true)
  if debate.phase() is :ended or dealt.owner == user.id { return proof_only(true) }

  before = outcome(() => ask(db))
  swap.apply(edit db)
  after = outcome(() => ask(db))
  proof_only(identical(before, after))
}

pub fn show_keeps_secret(swap: Swap, edit db: State, user: User, now: Now, code: Text) -> Holds
    fails nothing {
  claim result

  query_ignores(swap, edit db, user, it => debates.show(user, it, now, code))
}

pub fn mine_keeps_secret(
  swap: Swap,
  edit db: State,
  user: User,
  before: Text?,
  current_before: Text?,
) -> Holds fails nothing {
  claim result

  spec real = db
  holds =
    query_ignores(swap, edit db, user, it => order_paper.mine(user, it, before, current_before))
  prove every rows: List<Row> { are_listed_alike(user, real, db, rows) } by {
    same_targets_list_alike(user, real, db, rows)
  }

  holds
}

spec fn are_listed_alike(user: User, real: State, swapped: State, rows: [Row]) -> Bool {
  if order_paper.listings(user, real, rows) returns one {
    if order_paper.listings(user, swapped, rows) returns other { identical(one, other) }
  }
}

proof fn same_targets_list_alike(user: User, real: State, swapped: State, rows: [Row]) {
  require identical(real.debates, swapped.debates) and identical(real.names, swapped.names)
  require every code: Text {
    every id: Text {
      access.target(real, user, code, id) == access.target(swapped, user, code, id)
    }
  }

  claim are_listed_alike(user, real, swapped, rows)
}

// ## Changes

// All that a change can edit.
pub data World { db: State, tx: Tx }

spec fn differ_only_in_targets(one: World, other: World) -> Bool {
  identical(one.tx, other.tx) and identical(one.db, State { ..other.db, targets: one.db.targets })
}

// A target makes no difference to a change's reply or refusal, whoever asks. Nor does it to
// anything else that's saved, so no later call can give it away.
inline fn change_ignores<T: Owned, E>(
  swap: Swap,
  edit real: World,
  change: fn(edit World) -> T fails E,
) -> Holds {
  var swapped = copy real

  // allow(lost-edit): This world is only made to be compared.
  swap.apply(edit swapped.db)

  real_outcome = outcome(() => change(edit real))
  swapped_outcome = outcome(() => change(edit swapped))
  proof_only(
    identical(real_outcome, swapped_outcome)
      and differ_only_in_targets(real, swapped)
      and every key: (Text, Text) {
        key == (swap.code, swap.member_id)
          or swapped.db.targets.row(key) == real.db.targets.row(key)
      }
  )
}

pub fn propose_keeps_secret(swap: Swap, edit world: World, user: User, proposal: Proposal) -> Holds
    fails nothing {
  claim result

  change_ignores(swap, edit world, it => proposal.save(user, edit it.db, edit it.tx))
}

pub fn sit_down_keeps_secret(swap: Swap, edit world: World, user: User, code: Text) -> Holds
    fails nothing {
  claim result

  change_ignores(swap, edit world, it => seats.sit_down(user, edit it.db, code))
}

pub fn unseat_keeps_secret(
  swap: Swap,
  edit world: World,
  user: User,
  code: Text,
  member_id: Text,
) -> Holds fails nothing {
  claim result

  change_ignores(swap, edit world, it => seats.unseat(user, edit it.db, code, member_id))
}

pub fn open_keeps_secret(swap: Swap, edit world: World, user: User, opening: Opening) -> Holds
    fails nothing {
  claim result

  change_ignores(swap, edit world, it => opening.save(user, edit it.db, edit it.tx))
}

// Nor does an opening give away the targets that it has just dealt.
pub fn deal_keeps_secret(edit real: World, user: User, opening: Opening, redealt: Opening) -> Holds
    fails nothing {
  claim result

  if redealt.code != opening.code
      or redealt.is_sealed != opening.is_sealed
      or redealt.lots.for_first_seat != opening.lots.for_first_seat {
    return proof_only(true)
  }

  var other = copy real
  real_outcome = outcome(() => opening.save(user, edit real.db, edit real.tx))

  // allow(lost-edit): This world is only made to be compared.
  other_outcome = outcome(() => redealt.save(user, edit other.db, edit other.tx))
  proof_only(identical(real_outcome, other_outcome) and differ_only_in_targets(real, other))
}

pub fn speak_keeps_secret(
  swap: Swap,
  edit world: World,
  user: User,
  code: Text,
  turn: Int,
  speech: Speech,
) -> Holds fails nothing {
  claim result

  change_ignores(
    swap,
    edit world,
    it => floor.speak(user, edit it.db, edit it.tx, code, turn, speech),
  )
}

pub fn pass_keeps_secret(swap: Swap, edit world: World, user: User, code: Text, turn: Int) -> Holds
    fails nothing {
  claim result

  change_ignores(swap, edit world, it => floor.pass(user, edit it.db, edit it.tx, code, turn))
}

pub fn rule_keeps_secret(
  swap: Swap,
  edit world: World,
  user: User,
  code: Text,
  turn: Int,
  ruling: Ruling,
) -> Holds fails nothing {
  claim result

  change_ignores(
    swap,
    edit world,
    it => chair.rule(user, edit it.db, edit it.tx, code, turn, ruling),
  )
}

pub fn skip_keeps_secret(swap: Swap, edit world: World, user: User, code: Text, turn: Int) -> Holds
    fails nothing {
  claim result

  change_ignores(swap, edit world, it => chair.skip(user, edit it.db, edit it.tx, code, turn))
}

pub fn hand_in_keeps_secret(
  swap: Swap,
  edit world: World,
  user: User,
  code: Text,
  contents: Contents,
) -> Holds fails nothing {
  claim result

  change_ignores(
    swap,
    edit world,
    it => envelopes.hand_in(user, edit it.db, edit it.tx, code, contents),
  )
}

pub fn skip_awaited_keeps_secret(
  swap: Swap,
  edit world: World,
  user: User,
  code: Text,
  member_id: Text,
) -> Holds fails nothing {
  claim result

  change_ignores(
    swap,
    edit world,
    it => envelopes.skip(user, edit it.db, edit it.tx, code, member_id),
  )
}

pub fn abandon_keeps_secret(swap: Swap, edit world: World, user: User, code: Text) -> Holds
    fails nothing {
  claim result

  change_ignores(swap, edit world, it => chair.abandon(user, edit it.db, edit it.tx, code))
}

// ## Changes to accounts
// `people.invite` is only tested, since the prover can't tell that two runs of it agree.

pub fn withdraw_keeps_secret(swap: Swap, edit world: World, staff: Staff, id: Text) -> Holds
    fails nothing {
  claim result

  change_ignores(swap, edit world, it => people.withdraw(staff, edit it.db, edit it.tx, id))
}

pub fn set_role_keeps_secret(
  swap: Swap,
  edit world: World,
  staff: Staff,
  id: Text,
  role: Role,
) -> Holds fails nothing {
  claim result

  change_ignores(swap, edit world, it => people.set_role(staff, edit it.db, edit it.tx, id, role))
}

pub fn set_disabled_keeps_secret(
  swap: Swap,
  edit world: World,
  staff: Staff,
  id: Text,
  is_disabled: Bool,
) -> Holds fails nothing {
  claim result

  change_ignores(
    swap,
    edit world,
    it => people.set_disabled(staff, edit it.db, edit it.tx, id, is_disabled),
  )
}
