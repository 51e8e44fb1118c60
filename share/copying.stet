// When a speech is a copy of another, which the server refuses and the page warns of.
import ./game { Turn, round_of }
import ./names { in_sentence }
import ./words { words_in }

const run_length = 10

// The rule, a word at a time: ten of `words` in a row also come in a row in `earlier`.
pub spec fn copies_by_the_book(words: [Text], earlier: [Text]) -> Bool {
  any start in 0..words.size - 9 {
    any earlier_start in 0..earlier.size - 9 {
      every at in 0..10 { words[start + at] == earlier[earlier_start + at] }
    }
  }
}

// The words of each speech that has been made, by its turn, whatever the ruling on it. A pass or a
// skip has none. Envelopes aren't among these, since a refusal would give away what one holds.
pub fn speeches_made(turns: [Turn], awaiting_ruling: Text?) -> List<List<Text>> {
  var made = turns.map(turn => words_spoken(turn))
  if awaiting_ruling is some(speech) { made.push(words_in(speech)) }
  made
}

fn words_spoken(turn: Turn) -> List<Text> {
  match turn {
    :allowed(speech) | :ruled_out(speech) => words_in(speech)
    :passed | :skipped => []
  }
}

// The earliest turn whose speech this one copies.
pub fn copied_turn(speech: Str, made: [List<Text>]) -> Size? {
  claim (result is none)
    == (every earlier in made { not copies_by_the_book(words_in(speech), earlier) })
  claim if result is some(turn) {
    turn < made.size
      and copies_by_the_book(words_in(speech), made[turn])
      and every earlier in made[..turn] { not copies_by_the_book(words_in(speech), earlier) }
  }

  words = words_in(speech)
  made.find_where(earlier => share_a_run(words, earlier))
}

fn share_a_run(words: [Text], earlier: [Text]) -> Bool {
  claim result == copies_by_the_book(words, earlier)

  for start in 0..=words.size - run_length {
    for earlier_start in 0..=earlier.size - run_length {
      if words[start..start + run_length] == earlier[earlier_start..earlier_start + run_length] {
        return true
      }
    }
  }

  false
}

// `name` is that of the member whose `turn` was copied.
pub fn refusal(name: Str, turn: Size, member_count: Size) -> Text {
  round = round_of(turn, member_count)
  "That copies ten words in a row from {in_sentence(name)}'s speech in round {round}."
}
