// What the server saves, and the rules that it follows. Rows are held in memory, and each change is
// synced to a log on disk before the reply is sent.
import server/members
import server/private_rows { Private }
import server/saved_state
import server/store
import ../share/game { Envelope }
import ./debate { Debate, DebateIndexes }
import ./procedure
import ./roles { Role }

// A form shows the message that follows each `where`.
pub type UserName = Text
  where not it.is_blank() and it.char_count() <= 100, "Enter a name of up to 100 characters."

pub type State {
  // By user id. Show these to others, and not email addresses.
  pub names: store.Table<Text, UserName> = store.Table(),

  // By code.
  pub debates: store.Table<Text, Debate, store.InMemory, DebateIndexes> = store.Table(),

  // By the debate's code and the member's id. Each is owned by its member.
  pub targets: store.Table<(Text, Text), Private<Int>> = store.Table(),
  pub envelopes: Envelopes = store.Table(),
}

pub type Envelopes = store.Table<(Text, Text), Private<Envelope>>

// The removed tables hold debates whose words were counted by another rule, so that a speech in
// them may no longer be a Speech.
pub State is store.Tables {
  debates as "debates_2"
  targets as "targets_2"
  removed = ["debates", "targets"]
}

pub const database = saved_state.Database<State>.new()

// Users sign in with an email address that they've shown is theirs. Their session is in a cookie.
pub const store_options: saved_state.Options = saved_state.Options {
  members: members.Options {
    token_transport: :cookie,
    names: :confirmed_emails,
    // So that an admin who leaves can be removed by another. Any admin can then demote or disable
    // the rest.
    top_role: Role.admin.rank(),
  },
}

pub State is saved_state.Stored {
  keeps_members = true
  keeps_jobs = true
  staff_role = Role.staff.rank()  // The lowest rank for an export that takes `Staff`.

  // This runs after every change, whichever mutation, job or sign-up made it. If a rule is broken,
  // nothing is saved. The `proved require` under each rule has it proved that no change breaks it.
  // procedure.stet spells the rules out.
  fn rules(before: State, after: State, edit tx: saved_state.Tx) {
    // A new table won't compile until it's listed here, so that it's given a rule too.
    State { names: _, debates: _, targets: _, envelopes: _ } = after
    (user, time) = (tx.user_id, tx.now)

    var kept = tx.keeps_rule(
      "only staff can set someone else's name",
      tx.role >= Role.staff.rank() or procedure.sets_only_own_name(before, after, user),
    )
    proved require kept

    kept = tx.keeps_rule(
      "a debate keeps its motion, and its proposer as Speaker",
      procedure.debates_begin_and_last(before, after, user),
    )
    proved require kept

    kept = tx.keeps_rule(
      "members seat themselves, until the debate opens",
      every_edit(before, after, (was, now) => procedure.seats_are_in_order(was, now, user)),
    )
    proved require kept

    kept = tx.keeps_rule(
      "whoever the Speaker unseats never sits again",
      every_edit(before, after, (was, now) => procedure.bars_are_in_order(was, now, user)),
    )
    proved require kept

    kept = tx.keeps_rule(
      "only the Speaker opens a debate, or abandons one that hasn't stalled",
      every_edit(before, after, (was, now) => procedure.status_is_in_order(was, now, user, time)),
    )
    proved require kept

    kept = tx.keeps_rule(
      "sealing is chosen as a debate opens, for good",
      every_edit(before, after, procedure.sealing_is_in_order),
    )
    proved require kept

    kept = tx.keeps_rule(
      "members speak in turn, and only the Speaker rules",
      every_edit(before, after, (was, now) => procedure.turn_is_in_order(was, now, user)),
    )
    proved require kept

    kept = tx.keeps_rule(
      "a new speech keeps to the rules for its words",
      every_edit(before, after, procedure.new_speech_is_in_order),
    )
    proved require kept

    kept = tx.keeps_rule(
      "the record is never rewritten",
      every_edit(before, after, procedure.keeps_the_record),
    )
    proved require kept

    kept = tx.keeps_rule(
      "a debate has the time of its last move",
      every_edit(before, after, (was, now) => procedure.wait_is_in_order(was, now, time)),
    )
    proved require kept

    kept = tx.keeps_rule(
      "a debate has one sequel, from someone who took part",
      every_edit(before, after, (was, now) => procedure.sequel_is_in_order(was, now, user)),
    )
    proved require kept

    kept = tx.keeps_rule(
      "a target is dealt to its member as the debate opens, and never changes",
      procedure.targets_are_dealt_once(before, after),
    )
    proved require kept

    kept = tx.keeps_rule(
      "every member is dealt a different target",
      procedure.targets_all_differ(before, after),
    )
    proved require kept

    kept = tx.keeps_rule(
      "a member who is awaited hands in, or the Speaker skips them",
      every_edit(before, after, (was, now) => procedure.handing_in_is_in_order(was, now, user)),
    )
    proved require kept

    kept = tx.keeps_rule(
      "an envelope is saved as its author hands in, and never changes",
      procedure.envelopes_are_saved_once(before, after, user),
    )
    proved require kept

    kept = tx.keeps_rule(
      "envelopes are read in order once nobody is awaited, just as they were handed in",
      procedure.envelopes_are_read_in_order(before, after, user),
    )
    proved require kept
  }
}

// Tests each debate that a change has edited, as it was and as it is now.
fn every_edit(before: State, after: State, is_in_order: fn(Debate, Debate) -> Bool) -> Bool {
  after.debates.all_changes(before.debates, (_, old_row, new_row) => {
    (some(was), some(now)) = (old_row, new_row) else return true
    is_in_order(was, now)
  })
}
