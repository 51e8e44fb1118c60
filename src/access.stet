// Who may see and do what. Queries and mutations get their rows from these functions, and don't
// test the user themselves.
import calls
import server/backend { User }
import server/private_rows
import server/store
import ../share/game { Envelope, Part, idle_hours }
import ./debate { Debate, Debates }
import ./fair_moves
import ./state { Envelopes, State }

pub fn part_in(debate: Debate, user: User) -> Part {
  if user.id == debate.speaker_id { return :speaker }
  if debate.member_ids.has(user.id) { :member } else { :onlooker }
}

pub fn is_barred(debate: Debate, user: User) -> Bool { debate.barred_ids.has(user.id) }

pub type OwnDebates = store.Iter<Text, Debate, store.InMemory, store.ByIndex<(Text, Moment)>>

// These two have only the debates in which `user` is the Speaker or a member, newest first.
pub fn current_debates(debates: Debates, user: User) -> OwnDebates {
  from debates

  debates.all_by(it => it.current).under(user.id).reversed()
}

pub fn past_debates(debates: Debates, user: User) -> OwnDebates {
  from debates

  debates.all_by(it => it.past).under(user.id).reversed()
}

// A debate's code is its invitation, so anyone who has signed in and knows it may watch.
pub fn debate_to_watch(db: State, code: Str) -> Debate {
  db.debates.get(code) else fail calls.not_found("No debate has that code.")
}

// Whoever may watch a debate is given the code of its sequel too.
pub fn sequel_to(db: State, debate: Debate) -> (Text, Debate)? {
  code = try debate.sequel_code
  (code, try db.debates.get(code))
}

pub fn debate_to_sit_in(db: State, user: User, code: Str) -> Debate {
  debate = debate_to_watch(db, code)
  if user.id == debate.speaker_id { fail calls.forbidden("The Speaker can't take a seat.") }
  if is_barred(debate, user) {
    fail calls.forbidden("The Speaker has unseated you, so you can't sit in this debate again.")
  }

  debate
}

pub fn debate_to_unseat_from(db: State, user: User, code: Str, member_id: Str) -> Debate {
  debate = debate_to_watch(db, code)
  if user.id != member_id and user.id != debate.speaker_id {
    fail calls.forbidden("Only the Speaker can unseat someone else.")
  }

  debate
}

pub fn debate_to_chair(db: State, user: User, code: Str) -> Debate {
  debate = debate_to_watch(db, code)
  if user.id != debate.speaker_id { fail calls.forbidden("Only the Speaker can do that.") }
  debate
}

pub fn may_abandon(debate: Debate, user: User, now: Moment) -> Bool {
  match part_in(debate, user) {
    :speaker => not debate.is_over()
    :member => debate.phase() is :sitting and now - debate.idle_since() >= 1h * idle_hours
    :onlooker => false
  }
}

pub fn debate_to_abandon(db: State, user: User, code: Str, now: Moment) -> Debate {
  debate = debate_to_watch(db, code)
  if part_in(debate, user) is not :onlooker { debate.check_not_over() }
  if not may_abandon(debate, user, now) {
    fail calls.forbidden(
      "Only the Speaker can do that, or a member once an opened debate has had no move for {idle_hours} hours."
    )
  }

  debate
}

pub fn debate_to_speak_in(db: State, user: User, code: Str, turn: Int) -> Debate {
  debate = debate_to_watch(db, code)
  debate.check_turn_is(turn)
  if debate.floor_holder() != user.id { fail calls.forbidden("It isn't your turn.") }
  debate
}

pub fn debate_to_hand_in_to(db: State, user: User, code: Str) -> Debate {
  debate = debate_to_watch(db, code)
  if part_in(debate, user) is not :member {
    fail calls.forbidden("Only a member can hand in an envelope.")
  }

  debate
}

pub fn debate_to_follow(db: State, user: User, code: Str) -> Debate {
  debate = debate_to_watch(db, code)
  if part_in(debate, user) is :onlooker {
    fail calls.forbidden("Only someone who took part can propose the next motion.")
  }

  debate
}

// Returns a member's target if `user` may see it. This is the only way for a reply to get one.
pub fn target(db: State, user: User, code: Str, member_id: Str) -> Int? {
  claim (result is not none)
    == (db.targets.get((code, member_id)) is some(dealt)
      and db.debates.get(code) is some(debate)
      and (dealt.owner == user.id or debate.phase() is :ended))

  stored = try db.targets.get((code, member_id))
  has_ended = (try db.debates.get(code)).phase() is :ended
  stored.read(private_rows.read_as(if has_ended { stored.owner } else { user.id }))
}

// This is the only way for a reply to get an envelope that hasn't been opened.
pub fn own_envelope(db: State, user: User, code: Str) -> Envelope? {
  claim if result is not none { db.envelopes.row((code, user.id))?.owner == user.id }

  stored = try db.envelopes.get((code, user.id))
  stored.read(private_rows.read_as(user.id))
}

// The envelope whose place has come, which everyone may now see.
pub fn envelope_to_open(envelopes: Envelopes, code: Text, debate: Debate) -> Envelope? {
  claim result
    == if fair_moves.is_due_to_be_read(debate) {
      fair_moves.saved_envelope(envelopes, code, fair_moves.member_at(debate, debate.turns.size))
    } else {
      none
    }

  member_id = try debate.next_to_read()
  stored = try envelopes.get((code, member_id))
  stored.read(private_rows.read_as(member_id))
}
