// These tests break each rule in `State.rules` on purpose. The mutations never do, so nothing else
// would notice if a rule were weakened or removed.
import ../share/game { Turn }

// Every sample's last move is at `noon`, and so is each change unless it says that it's `later`.
const noon = Moment.epoch() + 12h

fn is_allowed(
  before: State,
  user_id: Str,
  role: Int = 0,
  later: Duration = 0s,
  make_edit: fn(edit State),
) -> Bool {
  var after = copy before, tx = saved_state.fake_tx(user_id, noon + later, role)
  make_edit(edit after)
  saved_state.run_rules(before, after, edit tx)
  tx.broken_rule is none
}

const code = "TEA"

fn may_edit(before: State, user_id: Str, later: Duration = 0s, make_edit: fn(edit Debate)) -> Bool {
  is_allowed(before, user_id, later: later, db => edit_debate(edit db, make_edit))
}

fn edit_debate(edit db: State, make_edit: fn(edit Debate)) {
  var debate = db.debates.get(code) else panic("every sample has it")
  make_edit(edit debate)
  db.debates.put(code, debate)
}

fn proposed_by(speaker_id: Str) -> Debate {
  Debate { motion: "More tea", speaker_id, proposed_at: Moment.epoch() }
}

// Sam is the Speaker, and Ann and Bo have sat down.
fn gathering() -> State {
  var db = State {}
  db.debates.insert(code, Debate { ..proposed_by("sam"), member_ids: ["ann", "bo"] })
  db
}

// Ann speaks first.
fn open(edit debate: Debate) {
  debate.status = :opened
  debate.moved_at = noon
}

fn open_and_deal(edit db: State) {
  edit_debate(edit db, debate => open(edit debate))
  db.targets.put((code, "ann"), Private("ann", 10))
  db.targets.put((code, "bo"), Private("bo", 30))
}

fn opened() -> State {
  var db = gathering()
  open_and_deal(edit db)
  db
}

fn sitting(turns: List<Turn>, awaiting_ruling: Text? = none) -> State {
  var db = opened()
  edit_debate(edit db, debate => debate = Debate { ..debate, turns, awaiting_ruling })
  db
}

fn ended() -> State { sitting(List.filled(6, Turn.passed)) }

fn may_end_turn(before: State, user_id: Str, turn: Turn) -> Bool {
  may_edit(before, user_id, debate => {
    debate.awaiting_ruling = none
    debate.turns.push(turn)
  })
}

fn may_speak(before: State, user_id: Str) -> Bool {
  may_edit(before, user_id, debate => debate.awaiting_ruling = "Biscuits")
}

test "only staff can set someone else's name" {
  expect is_allowed(State {}, "ann", db => db.names.put("ann", "Ann"))
  expect not is_allowed(State {}, "bo", db => db.names.put("ann", "Ann"))
  expect is_allowed(State {}, "bo", Role.staff.rank(), db => db.names.put("ann", "Ann"))
}

test "a debate keeps its motion, and its proposer as Speaker" {
  expect is_allowed(State {}, "sam", db => db.debates.put(code, proposed_by("sam")))
  expect not is_allowed(State {}, "ann", db => db.debates.put(code, proposed_by("sam")))
  expect not may_edit(gathering(), each("sam", "cy"), debate => debate.speaker_id = "cy")
  expect not may_edit(gathering(), "sam", debate => debate.motion = "Less tea")
  expect not is_allowed(gathering(), "sam", db => db.debates.remove(code))
}

fn unseat_and_bar_bo(edit debate: Debate) {
  debate.member_ids = ["ann"]
  debate.barred_ids = ["bo"]
}

test "members seat themselves, and only the Speaker unseats another" {
  expect may_edit(gathering(), "cy", debate => debate.member_ids.push("cy"))
  expect not may_edit(gathering(), each("sam", "ann"), debate => debate.member_ids.push("cy"))
  expect may_edit(gathering(), "bo", debate => debate.member_ids = ["ann"])
  expect may_edit(gathering(), "sam", debate => unseat_and_bar_bo(edit debate))
  expect not may_edit(gathering(), each("ann", "cy"), debate => debate.member_ids = ["ann"])

  packed = Debate { ..proposed_by("sam"), member_ids: ["ann"] }
  expect not is_allowed(State {}, "sam", db => db.debates.put(code, packed))
}

test "whoever the Speaker unseats is barred for good, and nobody else is" {
  expect not may_edit(gathering(), "sam", debate => debate.member_ids = ["ann"])
  expect not may_edit(gathering(), "bo", debate => unseat_and_bar_bo(edit debate))
  expect not may_edit(gathering(), each("sam", "ann"), debate => debate.barred_ids = ["cy"])

  var without_bo = gathering()
  edit_debate(edit without_bo, debate => unseat_and_bar_bo(edit debate))
  expect not may_edit(without_bo, each("sam", "bo"), debate => debate.barred_ids = [])

  closed = Debate { ..proposed_by("sam"), barred_ids: ["ann"] }
  expect not is_allowed(State {}, "sam", db => db.debates.put(code, closed))
}

test "once a debate has opened, its seats and their order are fixed" {
  expect not may_edit(opened(), "cy", debate => debate.member_ids.push("cy"))
  expect not may_edit(opened(), "bo", debate => debate.member_ids = ["ann"])
  expect not may_edit(opened(), "sam", debate => debate.member_ids.reverse())
  expect not may_edit(opened(), "sam", debate => debate.first_seat = 1)
}

test "only the Speaker opens a debate, once, and with two members or more" {
  expect is_allowed(gathering(), "sam", db => open_and_deal(edit db))
  expect not is_allowed(gathering(), "ann", db => open_and_deal(edit db))
  expect not may_edit(opened(), "sam", debate => debate.status = :gathering)
  expect not may_edit(gathering(), "sam", debate => {
    debate.member_ids = ["ann"]
    open(edit debate)
  })
}

fn sealed(take before: State) -> State {
  edit_debate(edit before, debate => debate.is_sealed = true)
  before
}

test "sealing is chosen as a debate opens, for good" {
  expect is_allowed(gathering(), "sam", db => db = sealed(opened()))
  expect not may_edit(each(gathering(), opened()), "sam", debate => debate.is_sealed = true)
  expect not may_edit(sealed(opened()), "sam", debate => debate.is_sealed = false)

  chosen_early = Debate { ..proposed_by("sam"), is_sealed: true }
  expect not is_allowed(State {}, "sam", db => db.debates.put(code, chosen_early))
}

test "a target is dealt to its member as the debate opens, and never changes" {
  key: (Text, Text) = (code, "ann")
  expect not is_allowed(
    each(gathering(), opened()),
    "sam",
    db => db.targets.put(key, Private("ann", 5)),
  )
  expect not is_allowed(opened(), "ann", db => db.targets.remove(key))
  expect not is_allowed(gathering(), "sam", db => {
    open_and_deal(edit db)
    db.targets.put(key, Private("sam", 10))
  })
}

test "only the member whose turn it is speaks or passes, and only once" {
  expect may_speak(opened(), "ann") and may_speak(sitting([:passed]), "bo")
  expect may_end_turn(opened(), "ann", :passed)
  expect not may_speak(opened(), each("bo", "sam", "cy"))
  expect not may_end_turn(opened(), each("bo", "sam"), :passed)
  expect not may_speak(sitting([], "Tea"), "ann")
  expect not may_end_turn(sitting([], "Tea"), "ann", :passed)
  expect not may_edit(opened(), "ann", debate => debate.turns = [:passed, :passed])
}

test "nobody speaks before the opening or after three rounds" {
  expect not may_speak(gathering(), "ann")
  expect may_speak(sitting(List.filled(5, Turn.passed)), "bo")
  expect not may_speak(ended(), "ann")
}

test "only the Speaker rules or skips, and a ruling is on the speech as it was given" {
  spoken = sitting([], "Tea")
  expect may_end_turn(spoken, "sam", each(:allowed("Tea"), :ruled_out("Tea")))
  expect not may_end_turn(spoken, each("ann", "bo"), :allowed("Tea"))
  expect not may_end_turn(spoken, "sam", each(:allowed("Coffee"), :skipped))
  expect may_end_turn(opened(), "sam", :skipped) and not may_end_turn(opened(), "bo", :skipped)
}

test "a new speech keeps to the rules for its words, but one that's saved can still be ruled on" {
  speech: Text = each("?!", "aye ".repeat(21), "a".repeat(401), "h\u{430}ts")
  expect not may_edit(opened(), "ann", debate => debate.awaiting_ruling = speech)
  expect may_end_turn(sitting([], speech), "sam", :allowed(speech))
  expect may_edit(sitting([], speech), "sam", debate => debate.status = :abandoned)
}

const ten_words = "One lump or two is a question for this House"

test "a new speech isn't a copy, but one that's saved can still be ruled on" {
  original: Turn = each(:allowed(ten_words), :ruled_out(ten_words))
  expect may_edit(sitting([:passed]), "bo", debate => debate.awaiting_ruling = ten_words)
  expect not may_edit(sitting([copy original]), "bo", debate => debate.awaiting_ruling = ten_words)
  expect may_end_turn(sitting([original], ten_words), "sam", :allowed(ten_words))
}

test "the record is never rewritten" {
  ruled = sitting([:allowed("Tea")])
  expect not may_edit(ruled, "sam", debate => debate.turns = [:ruled_out("Tea")])
  expect not may_edit(ruled, "sam", debate => debate.turns = [])
  expect not may_edit(sitting([], "Tea"), "ann", debate => debate.awaiting_ruling = none)
}

test "every member is dealt a different target" {
  expect not may_edit(gathering(), "sam", debate => open(edit debate))
  expect not is_allowed(gathering(), "sam", db => {
    open_and_deal(edit db)
    db.targets.put((code, "bo"), Private("bo", 10))
  })
}

test "only the Speaker abandons a debate that hasn't stalled, before its end and for good" {
  expect may_edit(each(gathering(), opened()), "sam", debate => debate.status = :abandoned)
  expect not may_edit(each(gathering(), opened()), "ann", debate => debate.status = :abandoned)
  expect not may_edit(ended(), "sam", debate => debate.status = :abandoned)

  var abandoned = opened()
  edit_debate(edit abandoned, debate => debate.status = :abandoned)
  expect not may_speak(abandoned, "ann")
  expect not may_edit(abandoned, "sam", debate => debate.status = :opened)
}

fn may_abandon(before: State, user_id: Str, later: Duration, abandoner_id: Text?) -> Bool {
  may_edit(before, user_id, later: later, debate => debate = Debate {
    ..debate,
    status: :abandoned,
    abandoner_id,
  })
}

test "a member abandons a debate that's sitting, in their own name, 24 hours after its last move" {
  expect may_abandon(opened(), "ann", 24h, "ann") and may_abandon(opened(), "sam", 24h, none)
  expect not may_abandon(opened(), "ann", each(-48h, 0s, 24h - 1ms), "ann")
  expect not may_abandon(each(gathering(), ended()), "ann", 48h, "ann")
  expect not may_abandon(opened(), "cy", 48h, each(none, "cy"))
  expect not may_abandon(opened(), "ann", 48h, each(none, "bo"))
  expect not may_abandon(opened(), "sam", 48h, "ann")
}

test "a member can't pass and abandon the debate in one change" {
  expect not may_edit(opened(), "ann", later: 48h, debate => {
    debate = Debate {
      ..debate,
      turns: [:passed],
      moved_at: noon + 48h,
      status: :abandoned,
      abandoner_id: "ann",
    }
  })
}

test "each move is saved with its own time" {
  (before, user_id, after) = each(
    (opened(), "ann", sitting([], "Tea")),
    (opened(), "ann", sitting([:passed])),
    (opened(), "sam", sitting([:skipped])),
    (sitting([], "Tea"), "sam", sitting([:ruled_out("Tea")])),
    (gathering(), "sam", opened()),
    (in_sealed_round(), "bo", after_handing_in("bo", :pass)),
  )
  moved_at: Moment? = each(none, noon, noon + 1h, noon + 2h)
  is_saved = is_allowed(before, user_id, later: 1h, db => {
    db = copy after
    edit_debate(edit db, debate => debate.moved_at = moved_at)
  })

  expect is_saved == (moved_at == noon + 1h)
}

test "nothing but a move changes how long a debate has waited" {
  user_id = each("sam", "ann")
  expect not may_edit(opened(), user_id, later: 1h, debate => debate.moved_at = noon + 1h)
  expect not may_edit(opened(), user_id, debate => debate.moved_at = none)
  expect not may_edit(opened(), user_id, debate => debate.proposed_at = noon)
}

test "a debate has one sequel, from someone who took part" {
  expect may_edit(ended(), each("sam", "bo"), debate => debate.sequel_code = "CAKE")
  expect not may_edit(ended(), "cy", debate => debate.sequel_code = "CAKE")
  expect not may_edit(opened(), "sam", debate => debate.sequel_code = "CAKE")

  var followed = ended()
  edit_debate(edit followed, debate => debate.sequel_code = "CAKE")
  expect not may_edit(followed, "sam", debate => debate.sequel_code = "JAM")
}

// ## The sealed round

fn in_sealed_round() -> State { sealed(sitting(List.filled(4, Turn.passed))) }

fn hand_in(edit db: State, member_id: Str, envelope: Envelope) {
  edit_debate(edit db, debate => debate.handed_in_ids.push(member_id))
  db.envelopes.put((code, member_id), Private(member_id, envelope))
}

fn after_handing_in(member_id: Str, envelope: Envelope) -> State {
  var db = in_sealed_round()
  hand_in(edit db, member_id, envelope)
  db
}

fn may_skip(before: State, user_id: Str, member_id: Str) -> Bool {
  may_edit(before, user_id, debate => debate.skipped_ids.push(member_id))
}

test "a member who is awaited hands in, or the Speaker skips them" {
  expect is_allowed(in_sealed_round(), "bo", db => hand_in(edit db, "bo", :speech("Tea")))
  expect not is_allowed(in_sealed_round(), each("ann", "sam"), db => hand_in(edit db, "bo", :pass))
  expect not is_allowed(in_sealed_round(), "cy", db => hand_in(edit db, "cy", :pass))
  expect may_skip(in_sealed_round(), "sam", "bo") and not may_skip(in_sealed_round(), "ann", "bo")
  expect not may_skip(after_handing_in("bo", :pass), "sam", "bo")

  var skipped = in_sealed_round()
  edit_debate(edit skipped, debate => debate.skipped_ids = ["bo"])
  expect not is_allowed(skipped, "bo", db => hand_in(edit db, "bo", :pass))
  expect not may_edit(skipped, "sam", debate => debate.skipped_ids = [])
}

test "envelopes are for a sealed round, and ordinary turns aren't" {
  other_round =
    each(sitting(List.filled(4, Turn.passed)), sealed(sitting(List.filled(3, Turn.passed))))
  expect not is_allowed(other_round, "bo", db => hand_in(edit db, "bo", :pass))
  expect not may_skip(other_round, "sam", "bo")
  expect not may_speak(in_sealed_round(), "ann")
  expect not may_end_turn(in_sealed_round(), "ann", :passed)
  expect not may_end_turn(in_sealed_round(), "sam", :skipped)
}

test "an envelope is saved as its author hands in, and never changes" {
  key: (Text, Text) = (code, "bo")
  handed_in = after_handing_in("bo", :speech("Tea"))
  passing = Private("bo", Envelope.pass)
  expect not is_allowed(
    each(in_sealed_round(), copy handed_in),
    "bo",
    db => db.envelopes.put(key, passing),
  )
  expect not is_allowed(handed_in, "bo", db => db.envelopes.remove(key))
  expect not may_edit(handed_in, "bo", debate => debate.handed_in_ids = [])
  expect not may_edit(in_sealed_round(), "bo", debate => debate.handed_in_ids = ["bo"])
  expect not is_allowed(in_sealed_round(), "bo", db => hand_in(edit db, "bo", :speech("?!")))
  expect not is_allowed(in_sealed_round(), "bo", db => {
    hand_in(edit db, "bo", :pass)
    db.envelopes.put(key, Private("sam", Envelope.pass))
  })
}

fn read_out(edit db: State, turns: List<Turn>, awaiting_ruling: Text?) {
  edit_debate(edit db, debate => debate = Debate {
    ..debate,
    turns: debate.turns + turns,
    awaiting_ruling,
  })
}

// Bo hands in "Cake" after Ann has handed in, and this much is read.
fn may_read(from_ann: Envelope, turns: List<Turn>, awaiting_ruling: Text?) -> Bool {
  is_allowed(after_handing_in("ann", from_ann), "bo", db => {
    hand_in(edit db, "bo", :speech("Cake"))
    read_out(edit db, turns, awaiting_ruling)
  })
}

test "no envelope is opened while a member is awaited" {
  expect not is_allowed(
    after_handing_in("ann", :speech("Tea")),
    each("ann", "sam"),
    db => read_out(edit db, [], "Tea"),
  )
  expect not is_allowed(
    after_handing_in("ann", :pass),
    each("ann", "sam"),
    db => read_out(edit db, [:passed], none),
  )
}

test "once nobody is awaited, the places are read as far as the first speech, as it was handed in" {
  tea = Envelope.speech("Tea")
  expect may_read(tea, [], "Tea") and may_read(:pass, [:passed], "Cake")
  expect not may_read(tea, [], each(none, "Cake", "tea"))
  expect not may_read(tea, [each(:allowed("Tea"), :passed, :skipped)], "Cake")
  expect not may_read(:pass, [:skipped], "Cake") and not may_read(:pass, [:passed], none)
  expect not may_read(:pass, [:passed, :passed], none)
}

test "only the Speaker's ruling opens the next envelope, and abandoning opens none" {
  var reading = after_handing_in("ann", :speech("Tea"))
  hand_in(edit reading, "bo", :speech("Cake"))
  read_out(edit reading, [], "Tea")
  ruling: Turn = each(:allowed("Tea"), :ruled_out("Tea"))
  expect is_allowed(reading, "sam", db => read_out(edit db, [copy ruling], "Cake"))
  expect not is_allowed(reading, "bo", db => read_out(edit db, [copy ruling], "Cake"))
  expect not is_allowed(reading, "sam", db => read_out(edit db, [copy ruling], each(none, "Tea")))
  expect not is_allowed(reading, "sam", db => read_out(edit db, [], "Cake"))
  expect not is_allowed(reading, "sam", db => {
    read_out(edit db, [copy ruling], "Cake")
    edit_debate(edit db, debate => debate.status = :abandoned)
  })
}

test "a new envelope isn't a copy, but one that's saved is still read" {
  var db = sealed(sitting([:ruled_out(ten_words), :passed, :passed, :passed]))
  expect is_allowed(db, "ann", it => hand_in(edit it, "ann", :speech("Tea")))
  expect not is_allowed(db, "ann", it => hand_in(edit it, "ann", :speech(ten_words)))

  hand_in(edit db, "ann", :speech(ten_words))
  expect is_allowed(db, "bo", it => {
    hand_in(edit it, "bo", :pass)
    read_out(edit it, [], ten_words)
  })
}
