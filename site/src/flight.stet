// Works out the story of the flight from a debate's turns.
import ../../share/game { Turn }
import ../../share/scoring { height_by_the_book }
import ../../share/words
import ../../src/debates { Member, ShownDebate }

pub table Effect | lift: Int {
  fresh          | 1
  repeat         | -1
  no_word        | 0
}

pub data Piece { text: Text, effect: Effect, touches_next: Bool }

// The brief's rule for one word, which follows those said `earlier`.
spec fn effect_by_the_book(word: Text?, earlier: [Text]) -> Effect {
  spoken = word else return :no_word
  if earlier.has(spoken) { :repeat } else { :fresh }
}

// Marks what each piece of a speech does, if it follows the words that have been `said`.
pub fn mark(speech: Str, said: [Text]) -> List<Piece> {
  // The marks add up to what the House does if the speech is allowed.
  claim height_by_the_book(said) + lift(result) == height_by_the_book(said + words.words_in(speech))

  // Each piece is shown as it was typed, with the mark that its own word has earned.
  spec typed = words.pieces(speech)
  claim result.size == typed.size
  claim every at, piece in typed {
    result[at].text == piece.text
      and result[at].touches_next == piece.touches_next
      and result[at].effect
        == effect_by_the_book(piece.word(), said + typed[..at].filter_map(it => it.word()))
  }

  pieces = words.pieces(speech)
  var heard = Set.of(said), marked = List<Piece>()
  for at, piece in pieces {
    invariant height_by_the_book(said) + lift(marked)
      == height_by_the_book(said + pieces[..at].filter_map(it => it.word()))
    invariant every other: Text {
      heard.has(other) == (said + pieces[..at].filter_map(it => it.word())).has(other)
    }

    effect: Effect = match piece.word() {
      some(word) => if heard.add(word) { :fresh } else { :repeat }
      none => :no_word
    }

    marked.push(Piece { text: piece.text, effect, touches_next: piece.touches_next })
  }

  marked
}

pub fn lift(pieces: [Piece]) -> Int { pieces.sum(piece => piece.effect.lift) }

// A turn that's over. `position` is its member's in the order of speaking, and `height` is where it
// left the House. Only a speech that was allowed has `pieces`.
pub data Leg {
  key number: Size,
  turn: Turn,
  position: Size,
  name: Text,
  pieces: List<Piece>,
  height: Int,
}

pub fn legs(debate: ShownDebate) -> List<Leg> {
  var flown = List<Leg>(), said = List<Text>()
  for number, turn in debate.turns {
    pieces = if turn is :allowed(speech) { mark(speech, said) } else { [] }
    said.append(scoring.words_that_count(turn))
    position = number % debate.members.size
    name = debate.members[position].name
    flown.push(Leg { number, turn, position, name, pieces, height: scoring.height_of(said) })
  }

  flown
}

// These two write a real minus sign.
pub fn height_text(height: Int) -> Text {
  if height < 0 { "−{-height}" } else { "{height}" }
}

pub fn change_text(change: Int) -> Text {
  if change > 0 { "+{change}" } else { height_text(change) }
}
