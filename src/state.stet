// What the server saves, and the rules that it follows. Rows are held in memory, and each change is
// synced to a log on disk before the reply is sent.
import server/members
import server/private_rows { Private }
import server/saved_state
import server/store
import ../share/game { Envelope }
import ./debate { Debate, DebateIndexes, has_no_repeats }
import ./procedure
import ./roles { Role }

// A form shows the message that follows each `where`.
pub type UserName = Text
  where not it.is_blank() and it.char_count() <= 100, "Enter a name of up to 100 characters."

pub type State {
  // By user id. Show these to others, and not email addresses.
  pub names: store.Table<Text, UserName> = store.Table(),

  // By code.
  pub debates: store.Table<Text, Debate, store.InMemory, DebateIndexes> = store.Table(),

  // By the debate's code and the member's id. Each is owned by its member.
  pub targets: store.Table<(Text, Text), Private<Int>> = store.Table(),
  pub envelopes: Envelopes = store.Table(),
}

pub type Envelopes = store.Table<(Text, Text), Private<Envelope>>

// The removed tables hold debates whose words were counted by another rule, so that a speech in
// them may no longer be a Speech.
pub State is store.Tables {
  debates as "debates_2"
  targets as "targets_2"
  removed = ["debates", "targets"]
}

pub const database = saved_state.Database<State>.new()

// Users sign in with an email address that they've shown is theirs. Their session is in a cookie.
pub const store_options: saved_state.Options = saved_state.Options {
  members: members.Options {
    token_transport: :cookie,
    names: :confirmed_emails,
    // So that an admin who leaves can be removed by another. Any admin can then demote or disable
    // the rest, so say that in your README.
    top_role: Role.admin.rank(),
  },
}

pub State is saved_state.Stored {
  keeps_members = true
  keeps_jobs = true
  staff_role = Role.staff.rank()  // The lowest rank for an export that takes `Staff`.

  // This runs after every change, whichever mutation, job or sign-up made it. If a rule is broken,
  // nothing is saved.
  fn rules(before: State, after: State, edit tx: saved_state.Tx) {
    // A new table won't compile until it's listed here. Give it a rule, or write `name: _`.
    State { names, debates, targets, envelopes } = after

    only_own_name = names.all_changes(before.names, (member_id, _, _) => member_id == tx.user_id)
    tx.guard_rule(
      "only staff can set someone else's name",
      only_own_name or tx.role >= Role.staff.rank(),
    )

    has_one_speaker = debates.all_changes(before.debates, (_, old_row, new_row) => {
      now = new_row else return false
      was = old_row else return procedure.begins_in_order(now, tx.user_id)
      procedure.keeps_speaker_and_motion(was, now)
    })

    kept_speaker =
      tx.keeps_rule("a debate keeps its motion, and its proposer as Speaker", has_one_speaker)
    proved require kept_speaker

    seated_in_order =
      every_edit(before, after, (was, now) => procedure.seats_are_in_order(was, now, tx.user_id))
    kept_seats = tx.keeps_rule("members seat themselves, until the debate opens", seated_in_order)
    proved require kept_seats

    barred_in_order =
      every_edit(before, after, (was, now) => procedure.bars_are_in_order(was, now, tx.user_id))
    kept_bars = tx.keeps_rule("whoever the Speaker unseats never sits again", barred_in_order)
    proved require kept_bars

    opened_in_order = every_edit(
      before,
      after,
      (was, now) => procedure.status_is_in_order(was, now, tx.user_id, tx.now),
    )
    kept_status = tx.keeps_rule(
      "only the Speaker opens a debate, or abandons one that hasn't stalled",
      opened_in_order,
    )
    proved require kept_status

    chosen_once = every_edit(before, after, (was, now) => procedure.sealing_is_in_order(was, now))
    kept_choice = tx.keeps_rule("sealing is chosen as a debate opens, for good", chosen_once)
    proved require kept_choice

    taken_in_turn =
      every_edit(before, after, (was, now) => procedure.turn_is_in_order(was, now, tx.user_id))
    kept_turns = tx.keeps_rule("members speak in turn, and only the Speaker rules", taken_in_turn)
    proved require kept_turns

    well_worded =
      every_edit(before, after, (was, now) => procedure.new_speech_is_in_order(was, now))
    kept_wording = tx.keeps_rule("a new speech keeps to the rules for its words", well_worded)
    proved require kept_wording

    only_added_to = every_edit(before, after, (was, now) => procedure.keeps_the_record(was, now))
    kept_record = tx.keeps_rule("the record is never rewritten", only_added_to)
    proved require kept_record

    timed = every_edit(before, after, (was, now) => procedure.wait_is_in_order(was, now, tx.now))
    kept_time = tx.keeps_rule("a debate has the time of its last move", timed)
    proved require kept_time

    followed_once =
      every_edit(before, after, (was, now) => procedure.sequel_is_in_order(was, now, tx.user_id))
    kept_sequel =
      tx.keeps_rule("a debate has one sequel, from someone who took part", followed_once)
    proved require kept_sequel

    dealt_once = targets.all_changes(before.targets, ((code, member_id), old_target, target) => {
      old_target is none
        and target?.owner == member_id
        and before.debates.get(code)?.status == :gathering
        and debates.get(code)?.status == :opened
    })

    kept_targets = tx.keeps_rule(
      "a target is dealt to its member as the debate opens, and never changes",
      dealt_once,
    )
    proved require kept_targets

    all_differ = debates.all_changes(before.debates, (code, was, now) => {
      if was?.status != :gathering or now?.status != :opened { return true }
      member_ids = now?.member_ids else []
      dealt = member_ids.filter_map(
        id => copy (try targets.get((code, id))).read(private_rows.read_as(id))
      )
      dealt.size == member_ids.size and has_no_repeats(dealt)
    })

    kept_apart = tx.keeps_rule("every member is dealt a different target", all_differ)
    proved require kept_apart

    handed_in_in_order = every_edit(
      before,
      after,
      (was, now) => procedure.handing_in_is_in_order(was, now, tx.user_id),
    )
    kept_awaited = tx.keeps_rule(
      "a member who is awaited hands in, or the Speaker skips them",
      handed_in_in_order,
    )
    proved require kept_awaited

    sealed_once = envelopes.all_changes(before.envelopes, ((code, member_id), old_row, new_row) => {
      (none, some(stored)) = (old_row, new_row) else return false
      envelope = stored.read(private_rows.read_as(member_id)) else return false
      was = before.debates.get(code) else return false
      if envelope is :speech(speech) and not procedure.may_be_said(was, speech) { return false }
      not has_handed_in(before, code, member_id) and has_handed_in(after, code, member_id)
    })

    none_missing = debates.all_changes(before.debates, (code, _, _) => {
      has_handed_in(before, code, tx.user_id)
        or not has_handed_in(after, code, tx.user_id)
        or envelopes.has((code, tx.user_id))
    })

    kept_envelopes = tx.keeps_rule(
      "an envelope is saved as its author hands in, and never changes",
      sealed_once and none_missing,
    )
    proved require kept_envelopes

    read_in_order = debates.all_changes(before.debates, (code, old_row, new_row) => {
      (some(was), some(now)) = (old_row, new_row) else return true
      procedure.reading_is_in_order(
        was,
        now,
        tx.user_id,
        id => copy (try envelopes.get((code, id))).read(private_rows.read_as(id)),
      )
    })

    kept_reading = tx.keeps_rule(
      "envelopes are read in order once nobody is awaited, just as they were handed in",
      read_in_order,
    )
    proved require kept_reading
  }
}

fn has_handed_in(db: State, code: Str, member_id: Str) -> Bool {
  db.debates.get(code) is some(debate) and debate.handed_in_ids.has(member_id)
}

// Tests each debate that a change has edited, as it was and as it is now.
fn every_edit(before: State, after: State, is_in_order: fn(Debate, Debate) -> Bool) -> Bool {
  after.debates.all_changes(before.debates, (_, old_row, new_row) => {
    (some(was), some(now)) = (old_row, new_row) else return true
    is_in_order(was, now)
  })
}
