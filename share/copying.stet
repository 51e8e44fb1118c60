// When a speech is a copy of another, which the server refuses and the page warns of.
import ./game { Turn }
import ./words { words_in }

const run_length = 10

// The words of each speech that has been made, by its turn, whatever the ruling on it. A pass or a
// skip has none. Envelopes aren't among these, since a refusal would give away what one holds.
pub fn speeches_made(turns: [Turn], awaiting_ruling: Text?) -> List<List<Text>> {
  var made = turns.map(turn => words_spoken(turn))
  if awaiting_ruling is some(speech) { made.push(words_in(speech)) }
  made
}

fn words_spoken(turn: Turn) -> List<Text> {
  match turn {
    :allowed(speech) | :ruled_out(speech) => words_in(speech)
    :passed | :skipped => []
  }
}

// The earliest turn whose speech this one copies.
pub fn copied_turn(speech: Str, made: [List<Text>]) -> Size? {
  words = words_in(speech)
  made.find_where(earlier => share_a_run(words, earlier))
}

fn share_a_run(words: [Text], earlier: [Text]) -> Bool {
  for end in run_length..=words.size {
    for earlier_end in run_length..=earlier.size {
      if words[end - run_length..end] == earlier[earlier_end - run_length..earlier_end] {
        return true
      }
    }
  }

  false
}

// `name` is that of the member whose `turn` was copied.
pub fn refusal(name: Str, turn: Size, member_count: Size) -> Text {
  "That copies ten words in a row from {name}'s speech in round {turn / member_count + 1}."
}
