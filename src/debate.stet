// A debate as it's saved.
import calls
import ../share/game { Motion, Phase, max_members }

pub type Status = gathering | opened

pub data Debate {
  motion: Motion,
  speaker_id: Text,
  proposed_at: Moment,
  member_ids: List<Text> = [],  // in the order that they sat down
  status: Status = :gathering,
  first_seat: Size = 0,  // who speaks first, which is drawn when it opens
}
  where member_ids.size <= max_members
    and not member_ids.has(speaker_id)
    and has_no_repeats(member_ids)

pub fn Debate.phase(self) -> Phase {
  match @status {
    :gathering => :gathering
    :opened => :sitting
  }
}

pub fn Debate.check_gathering(self) {
  if @status is :opened { fail calls.invalid("The debate has already opened.") }
}

pub fn Debate.speaking_order(self) -> List<Text> {
  List.filled_by(@member_ids.size, i => copy @member_ids[(@first_seat + i) % @member_ids.size])
}

pub fn has_no_repeats<T: Equal>(items: [T]) -> Bool {
  claim result == (every i in 0..items.size {
    every j in 0..i { items[i] != items[j] }
  })

  for at, item in items {
    if items[..at].has(item) { return false }
  }

  true
}
