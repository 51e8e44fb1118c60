// Proofs that no reply or refusal gives a secret away, be it a target or what an envelope holds.
// Each makes one call twice, with a secret swapped for another, and compares what comes of it.
// Nothing calls these. Add one for each new export that's given the State.
import server/backend { Now, Staff, Tx, User }
import server/private_rows { Private }
import ../share/game { Envelope, Speech }
import ./access
import ./chair { Opening, Ruling }
import ./debate { Debate }
import ./debates
import ./envelopes { Contents }
import ./fair_moves
import ./floor
import ./motions { Proposal }
import ./order_paper { Row }
import ./people
import ./procedure
import ./roles { Role }
import ./seats
import ./state { State }

pub type Secret = target(Int) | envelope(Envelope)

// Another secret, in place of the one that a member was dealt or has handed in.
pub data Swap { code: Text, member_id: Text, other: Secret }

fn Swap.apply(self, edit db: State) {
  match @other {
    :target(target) => {
      dealt = db.targets.get((@code, @member_id)) else return
      db.targets.put((@code, @member_id), Private(dealt.owner, target))
    }

    :envelope(envelope) => {
      sealed = db.envelopes.get((@code, @member_id)) else return
      db.envelopes.put((@code, @member_id), Private(sealed.owner, envelope))
    }
  }
}

type Outcome<T, E> = replied(T) | refused(E)

fn outcome<T, E>(ask: fn() -> T fails E) -> Outcome<T, E> {
  :replied(ask() catch failure { return :refused(failure) })
}

type Holds = ProofOnly<Bool>

// ## Queries

// Someone else's target is hidden until its debate ends. Their envelope always is, since opening it
// copies what it holds to the debate.
fn Swap.is_hidden_from(self, db: State, user: User) -> Bool {
  if @other is :envelope(_) { return @member_id != user.id }

  debate = db.debates.get(@code) else return false
  dealt = db.targets.get((@code, @member_id)) else return false
  debate.phase() is not :ended and dealt.owner != user.id
}

// A secret that's hidden from `user` makes no difference to what they're told.
inline fn query_ignores<T: Owned, E>(
  swap: Swap,
  edit db: State,
  user: User,
  ask: fn(State) -> T fails E,
) -> Holds {
  if not swap.is_hidden_from(db, user) { return proof_only(true) }

  before = outcome(() => ask(db))
  swap.apply(edit db)
  after = outcome(() => ask(db))
  proof_only(identical(before, after))
}

pub fn show_keeps_secret(swap: Swap, edit db: State, user: User, now: Now, code: Text) -> Holds
    fails nothing {
  claim result

  query_ignores(swap, edit db, user, it => debates.show(user, it, now, code))
}

pub fn mine_keeps_secret(
  swap: Swap,
  edit db: State,
  user: User,
  before: Text?,
  current_before: Text?,
) -> Holds fails nothing {
  claim result

  spec real = db
  holds =
    query_ignores(swap, edit db, user, it => order_paper.mine(user, it, before, current_before))
  prove every rows: List<Row> { are_listed_alike(user, real, db, rows) } by {
    same_targets_list_alike(user, real, db, rows)
  }

  holds
}

spec fn are_listed_alike(user: User, real: State, swapped: State, rows: [Row]) -> Bool {
  if order_paper.listings(user, real, rows) returns one {
    if order_paper.listings(user, swapped, rows) returns other { identical(one, other) }
  }
}

proof fn same_targets_list_alike(user: User, real: State, swapped: State, rows: [Row]) {
  require identical(real.debates, swapped.debates) and identical(real.names, swapped.names)
  require every code: Text {
    every id: Text {
      access.target(real, user, code, id) == access.target(swapped, user, code, id)
    }
  }

  claim are_listed_alike(user, real, swapped, rows)
}

// ## Changes

// All that a change can edit.
pub data World { db: State, tx: Tx }

spec fn differ_only_in_targets(one: World, other: World) -> Bool {
  identical(one.tx, other.tx) and identical(one.db, State { ..other.db, targets: one.db.targets })
}

spec fn differ_only_in_envelope(one: World, other: World, code: Text, member_id: Text) -> Bool {
  identical(one.tx, other.tx)
    and identical(one.db, State { ..other.db, envelopes: one.db.envelopes })
    and every key: (Text, Text) {
      key == (code, member_id) or one.db.envelopes.row(key) == other.db.envelopes.row(key)
    }
}

// A member's envelope is open once their place in the last round is on the record, or its speech
// awaits a ruling.
spec fn is_open(debate: Debate, member_id: Text) -> Bool {
  if debate.member_ids.is_empty() { return false }

  places_read = debate.turns.size + if debate.awaiting_ruling is none { 0 } else { 1 }
  any turn in 2 * debate.member_ids.size..places_read {
    fair_moves.member_at(debate, turn) == member_id
  }
}

spec fn has_opened(world: World, code: Text, member_id: Text) -> Bool {
  world.db.debates.row(code) is some(debate) and is_open(debate, member_id)
}

// Both have read on from `was`, in the debate with this code, and only one envelope differs.
spec fn have_both_read(
  was: Debate,
  one: State,
  other: State,
  code: Text,
  differing: (Text, Text),
) -> Bool {
  one.debates.row(code) is some(now)
    and other.debates.row(code) is some(other_now)
    and fair_moves.reads_on(was, now, one.envelopes, code)
    and fair_moves.reads_on(was, other_now, other.envelopes, code)
    and every key: (Text, Text) {
      key == differing or one.envelopes.row(key) == other.envelopes.row(key)
    }
}

// A reading goes the same way whatever is in an envelope that it doesn't open.
spec fn read_alike(
  was: Debate,
  one: State,
  other: State,
  code: Text,
  differing: (Text, Text),
) -> Bool {
  if have_both_read(was, one, other, code, differing) and one.debates.row(code) is some(now) {
    (code == differing.0 and is_open(now, differing.1))
      or identical(one.debates.row(code), other.debates.row(code))
  }
}

proof fn readings_agree(
  was: Debate,
  one: State,
  other: State,
  code: Text,
  differing: (Text, Text),
) {
  claim read_alike(was, one, other, code, differing)

  if have_both_read(was, one, other, code, differing)
      and fair_moves.is_due_to_be_read(was)
      and one.debates.row(code) is some(now)
      and other.debates.row(code) is some(other_now)
      and not (code == differing.0 and is_open(now, differing.1)) {
    prove every turn in was.turns.size..now.turns.size {
      (code, fair_moves.member_at(was, turn)) != differing
    }

    prove now.awaiting_ruling is none
      or (code, fair_moves.member_at(was, now.turns.size)) != differing
    prove now.turns.size <= other_now.turns.size
    prove now.turns.size >= other_now.turns.size
    prove every turn in 0..now.turns.size { now.turns[turn] == other_now.turns[turn] }
    prove now.turns == other_now.turns
  }
}

// A target makes no difference to a change's reply or refusal, whoever asks. Nor does it to
// anything else that's saved, so no later call can give it away. The same goes for an envelope that
// still isn't open after the change.
inline fn change_ignores<T: Owned, E>(
  swap: Swap,
  edit real: World,
  change: fn(edit World) -> T fails E,
) -> Holds {
  var swapped = copy real

  // allow(lost-edit): This world is only made to be compared.
  swap.apply(edit swapped.db)

  real_outcome = outcome(() => change(edit real))
  swapped_outcome = outcome(() => change(edit swapped))

  // If the change read any envelopes, it read the same in both worlds, or else it opened this one.
  spec differing = (swap.code, swap.member_id)
  prove every key: (Text, Text) {
    key == differing or real.db.envelopes.row(key) == swapped.db.envelopes.row(key)
  }

  prove every code: Text {
    every was: Debate { read_alike(was, real.db, swapped.db, code, differing) }
  } by {
    readings_agree(was, real.db, swapped.db, code, differing)
  }

  prove swap.other is :target(_)
    or has_opened(real, swap.code, swap.member_id)
    or identical(real.db.debates, swapped.db.debates)

  proof_only(
    identical(real_outcome, swapped_outcome)
      and if swap.other is :target(_) {
        differ_only_in_targets(real, swapped) and every key: (Text, Text) {
          key == (swap.code, swap.member_id)
            or swapped.db.targets.row(key) == real.db.targets.row(key)
        }
      } else {
        has_opened(real, swap.code, swap.member_id)
          or differ_only_in_envelope(real, swapped, swap.code, swap.member_id)
      }
  )
}

pub fn propose_keeps_secret(swap: Swap, edit world: World, user: User, proposal: Proposal) -> Holds
    fails nothing {
  claim result

  change_ignores(swap, edit world, it => proposal.save(user, edit it.db, edit it.tx))
}

pub fn sit_down_keeps_secret(swap: Swap, edit world: World, user: User, code: Text) -> Holds
    fails nothing {
  claim result

  change_ignores(swap, edit world, it => seats.sit_down(user, edit it.db, code))
}

pub fn unseat_keeps_secret(
  swap: Swap,
  edit world: World,
  user: User,
  code: Text,
  member_id: Text,
) -> Holds fails nothing {
  claim result

  change_ignores(swap, edit world, it => seats.unseat(user, edit it.db, code, member_id))
}

pub fn open_keeps_secret(swap: Swap, edit world: World, user: User, opening: Opening) -> Holds
    fails nothing {
  claim result

  change_ignores(swap, edit world, it => opening.save(user, edit it.db, edit it.tx))
}

// Nor does an opening give away the targets that it has just dealt.
pub fn deal_keeps_secret(edit real: World, user: User, opening: Opening, redealt: Opening) -> Holds
    fails nothing {
  claim result

  if redealt.code != opening.code
      or redealt.is_sealed != opening.is_sealed
      or redealt.lots.for_first_seat != opening.lots.for_first_seat {
    return proof_only(true)
  }

  var other = copy real
  real_outcome = outcome(() => opening.save(user, edit real.db, edit real.tx))

  // allow(lost-edit): This world is only made to be compared.
  other_outcome = outcome(() => redealt.save(user, edit other.db, edit other.tx))
  proof_only(identical(real_outcome, other_outcome) and differ_only_in_targets(real, other))
}

pub fn speak_keeps_secret(
  swap: Swap,
  edit world: World,
  user: User,
  code: Text,
  turn: Int,
  speech: Speech,
) -> Holds fails nothing {
  claim result

  change_ignores(
    swap,
    edit world,
    it => floor.speak(user, edit it.db, edit it.tx, code, turn, speech),
  )
}

pub fn pass_keeps_secret(swap: Swap, edit world: World, user: User, code: Text, turn: Int) -> Holds
    fails nothing {
  claim result

  change_ignores(swap, edit world, it => floor.pass(user, edit it.db, edit it.tx, code, turn))
}

pub fn rule_keeps_secret(
  swap: Swap,
  edit world: World,
  user: User,
  code: Text,
  turn: Int,
  ruling: Ruling,
) -> Holds fails nothing {
  claim result

  change_ignores(
    swap,
    edit world,
    it => chair.rule(user, edit it.db, edit it.tx, code, turn, ruling),
  )
}

pub fn skip_keeps_secret(swap: Swap, edit world: World, user: User, code: Text, turn: Int) -> Holds
    fails nothing {
  claim result

  change_ignores(swap, edit world, it => chair.skip(user, edit it.db, edit it.tx, code, turn))
}

pub fn hand_in_keeps_secret(
  swap: Swap,
  edit world: World,
  user: User,
  code: Text,
  contents: Contents,
) -> Holds fails nothing {
  claim result

  change_ignores(
    swap,
    edit world,
    it => envelopes.hand_in(user, edit it.db, edit it.tx, code, contents),
  )
}

fn is_refused(debate: Debate, contents: Contents) -> Bool {
  contents is :speech(speech) and not procedure.may_be_said(debate, speech)
}

// Nor does handing in give away what has just been handed in. A copy never is handed in: its author
// is refused, and `hand_in` claims that nothing is then saved.
pub fn contents_stay_secret(
  edit real: World,
  user: User,
  code: Text,
  contents: Contents,
  other_contents: Contents,
) -> Holds fails nothing {
  claim result

  if real.db.debates.get(code) is some(debate)
      and (is_refused(debate, contents) or is_refused(debate, other_contents)) {
    return proof_only(true)
  }

  var other = copy real
  real_outcome = outcome(() => envelopes.hand_in(user, edit real.db, edit real.tx, code, contents))

  // allow(lost-edit): This world is only made to be compared.
  other_outcome =
    outcome(() => envelopes.hand_in(user, edit other.db, edit other.tx, code, other_contents))
  prove every was: Debate { read_alike(was, real.db, other.db, code, (code, user.id)) } by {
    readings_agree(was, real.db, other.db, code, (code, user.id))
  }

  proof_only(
    identical(real_outcome, other_outcome)
      and (has_opened(real, code, user.id) or differ_only_in_envelope(real, other, code, user.id))
  )
}

pub fn skip_awaited_keeps_secret(
  swap: Swap,
  edit world: World,
  user: User,
  code: Text,
  member_id: Text,
) -> Holds fails nothing {
  claim result

  change_ignores(
    swap,
    edit world,
    it => envelopes.skip(user, edit it.db, edit it.tx, code, member_id),
  )
}

pub fn abandon_keeps_secret(swap: Swap, edit world: World, user: User, code: Text) -> Holds
    fails nothing {
  claim result

  change_ignores(swap, edit world, it => chair.abandon(user, edit it.db, edit it.tx, code))
}

// ## Changes to accounts
// `people.invite` is only tested, since the prover can't tell that two runs of it agree.

pub fn withdraw_keeps_secret(swap: Swap, edit world: World, staff: Staff, id: Text) -> Holds
    fails nothing {
  claim result

  change_ignores(swap, edit world, it => people.withdraw(staff, edit it.db, edit it.tx, id))
}

pub fn set_role_keeps_secret(
  swap: Swap,
  edit world: World,
  staff: Staff,
  id: Text,
  role: Role,
) -> Holds fails nothing {
  claim result

  change_ignores(swap, edit world, it => people.set_role(staff, edit it.db, edit it.tx, id, role))
}

pub fn set_disabled_keeps_secret(
  swap: Swap,
  edit world: World,
  staff: Staff,
  id: Text,
  is_disabled: Bool,
) -> Holds fails nothing {
  claim result

  change_ignores(
    swap,
    edit world,
    it => people.set_disabled(staff, edit it.db, edit it.tx, id, is_disabled),
  )
}
