// A debate as it's saved.
import calls
import server/store
import ../share/game { Motion, Phase, Turn, first_closing_turn, max_members, rounds }

pub type Status = gathering | opened | abandoned

pub data Debate {
  motion: Motion,
  speaker_id: Text,
  proposed_at: Moment,
  member_ids: List<Text> = [],  // in the order that they sat down
  status: Status = :gathering,
  first_seat: Size = 0,    // who speaks first, which is drawn when it opens
  turns: List<Turn> = [],  // A turn's position says whose it was.
  awaiting_ruling: Text? = none,
  sequel_code: Text? = none,       // the debate that these people went on to
  barred_ids: List<Text> = [],     // whom the Speaker has unseated
  moved_at: Moment? = none,        // the last opening, speech, pass, ruling, skip or envelope
  abandoner_id: Text? = none,      // the member who abandoned it, and none if the Speaker did
  is_sealed: Bool = false,         // whether its closing speeches are, which is chosen as it opens
  handed_in_ids: List<Text> = [],  // What their envelopes hold is in a table of its own.
  skipped_ids: List<Text> = [],    // whom the Speaker has skipped in the sealed round
}
  where member_ids.size <= max_members
    and not member_ids.has(speaker_id)
    and has_no_repeats(member_ids)
    and barred_ids.all(id => not member_ids.has(id))

pub type Debates = store.Table<Text, Debate, store.InMemory, DebateIndexes>

// These find a person's debates, by their id and then by when each was proposed.
pub data DebateIndexes { current: store.Index<(Text, Moment)>, past: store.Index<(Text, Moment)> }

pub DebateIndexes is store.Indexes<Text, Debate> {
  fn add_keys(edit self, _code: Text, debate: Debate) {
    edit index = if debate.is_over() { @past } else { @current }
    index.add((debate.speaker_id, debate.proposed_at))
    for id in debate.member_ids { index.add((id, debate.proposed_at)) }
  }
}

pub fn Debate.phase(self) -> Phase {
  // Targets are shown at the end, so this spells out when that is.
  claim (result is :ended) == (@status is :opened and @turns.size >= 3 * @member_ids.size)

  match @status {
    :gathering => :gathering
    :abandoned => :abandoned
    :opened => if @turns.size < rounds * @member_ids.size { :sitting } else { :ended }
  }
}

pub fn Debate.is_over(self) -> Bool { @phase() is :ended | :abandoned }

pub fn Debate.check_not_over(self) {
  if @phase() is :ended { fail calls.invalid("The debate has ended.") }
  if @phase() is :abandoned {
    who = if @abandoner_id is none { "The Speaker" } else { "A member" }
    fail calls.invalid("{who} has abandoned the debate.")
  }
}

pub fn Debate.check_gathering(self) {
  @check_not_over()
  if @status is :opened { fail calls.invalid("The debate has already opened.") }
}

// A call says which turn it's for, counting from 0, so that a late one can't land on another.
pub fn Debate.check_turn_is(self, turn: Int) {
  @check_not_over()
  if @status is :gathering { fail calls.invalid("The debate hasn't opened yet.") }
  if turn != @turns.size {
    fail calls.invalid("The debate has moved on from that turn.")
  }
}

// A debate that was saved before moves were timed counts from its proposal.
pub fn Debate.idle_since(self) -> Moment { @moved_at else @proposed_at }

// This stays true once the debate is over.
pub fn Debate.has_reached_sealed_round(self) -> Bool {
  @is_sealed and @turns.size >= first_closing_turn(@member_ids.size)
}

// Whether this member has yet to hand in, in a sealed round that's under way.
pub fn Debate.awaits_envelope_from(self, user_id: Str) -> Bool {
  @phase() is :sitting
    and @has_reached_sealed_round()
    and @member_ids.has(user_id)
    and not @handed_in_ids.has(user_id)
    and not @skipped_ids.has(user_id)
}

// The member whose turn it is. In a sealed round, that's whoever's speech has been opened.
pub fn Debate.floor_holder(self) -> Text? {
  // Outside a sealed round, a debate that's sitting is never left with nobody to speak. The floor
  // is never the Speaker's.
  claim (result is not none)
    == (@phase() is :sitting and (not @has_reached_sealed_round() or @awaiting_ruling is not none))
  claim if result is some(id) { @member_ids.has(id) and id != @speaker_id }

  if @phase() is not :sitting { return none }
  if @has_reached_sealed_round() and @awaiting_ruling is none { return none }
  @member_for(@turns.size)
}

// Whether this person has to speak, hand in or rule for the debate to go on.
pub fn Debate.is_to_move(self, user_id: Str) -> Bool {
  if @awaits_envelope_from(user_id) { return true }
  member_id = @floor_holder() else return false
  user_id == if @awaiting_ruling is none { member_id } else { @speaker_id }
}

// The member whose place in the sealed round is due to be read.
pub fn Debate.next_to_read(self) -> Text? {
  if @phase() is not :sitting or not @has_reached_sealed_round() { return none }
  if @awaiting_ruling is not none or @member_ids.any(id => @awaits_envelope_from(id)) {
    return none
  }

  @member_for(@turns.size)
}

pub fn Debate.member_for(self, turn: Size) -> Text {
  @member_ids[(@first_seat + turn) % @member_ids.size]
}

pub fn Debate.speaking_order(self) -> List<Text> {
  // The page says whose each turn is by counting round this list.
  claim is_permutation(result, @member_ids)
  claim if @floor_holder() is some(id) { id == result[@turns.size % result.size] }

  if @member_ids.is_empty() { return [] }
  first = @first_seat % @member_ids.size
  @member_ids[first..] + @member_ids[..first]
}

pub fn has_no_repeats<T: Equal>(items: [T]) -> Bool {
  claim result == (every i in 0..items.size {
    every j in 0..i { items[i] != items[j] }
  })

  for at, item in items {
    if items[..at].has(item) { return false }
  }

  true
}
