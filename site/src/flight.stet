// Works out the story of the flight from a debate's turns.
import ../../share/game { Turn }
import ../../share/scoring { height_by_the_book }
import ../../share/words
import ../../src/debates { ShownDebate }
import ./turns

pub table Effect | lift: Int {
  fresh          | 1
  repeat         | -1
  no_word        | 0
}

// A `words.Piece` of a speech, with what it does to the House.
pub data MarkedPiece { text: Text, effect: Effect, touches_next: Bool }

// The brief's rule for one word, which follows those said `earlier`.
spec fn effect_by_the_book(word: Text?, earlier: [Text]) -> Effect {
  spoken = word else return :no_word
  if earlier.has(spoken) { :repeat } else { :fresh }
}

// Marks what each piece of a speech does, if it follows the words that have been `said`.
pub fn mark(speech: Str, said: [Text]) -> List<MarkedPiece> {
  // The marks add up to what the House does if the speech is allowed.
  claim height_by_the_book(said) + lift(result) == height_by_the_book(said + words.words_in(speech))

  // Each piece is shown as it was typed, with the mark that its own word has earned.
  spec typed = words.pieces(speech)
  claim result.size == typed.size
  claim every at, piece in typed {
    result[at].text == piece.text
      and result[at].touches_next == piece.touches_next
      and result[at].effect
        == effect_by_the_book(piece.word(), said + typed[..at].filter_map(it => it.word()))
  }

  pieces = words.pieces(speech)
  var heard = Set.of(said), marked = List<MarkedPiece>()
  for at, piece in pieces {
    invariant height_by_the_book(said) + lift(marked)
      == height_by_the_book(said + pieces[..at].filter_map(it => it.word()))
    invariant every other: Text {
      heard.has(other) == (said + pieces[..at].filter_map(it => it.word())).has(other)
    }

    effect: Effect = match piece.word() {
      some(word) => if heard.add(word) { :fresh } else { :repeat }
      none => :no_word
    }

    marked.push(MarkedPiece { text: piece.text, effect, touches_next: piece.touches_next })
  }

  marked
}

pub fn lift(pieces: [MarkedPiece]) -> Int { pieces.sum(piece => piece.effect.lift) }

// A forecast is worked out from the words said `earlier`, and is where the speech leaves the House
// once it's allowed.
pub proof fn forecasts_come_true(turns: [Turn]) {
  require turns.size > 0

  spec earlier = scoring.words_said(turns[..turns.size - 1])
  claim if turns[turns.size - 1] is :allowed(speech) {
    scoring.height_of(earlier) + lift(mark(speech, earlier)) == scoring.height_after(turns)
  }
}

// A turn that's over. `position` is its member's in the order of speaking, and `height` is where it
// left the House. Only a speech that was allowed has `pieces`.
pub data Leg {
  key number: Size,
  turn: Turn,
  position: Size,
  name: Text,
  pieces: List<MarkedPiece>,
  height: Int,
}

pub fn legs(debate: ShownDebate) -> List<Leg> {
  // Every turn has a leg, in order and under its member's name.
  claim result.size == debate.turns.size
  claim every at, leg in result {
    leg.number == at
      and leg.turn == debate.turns[at]
      and leg.position == at % debate.members.size
      and leg.name == debate.members[leg.position].name
  }

  // Each ends at the height that would decide the winner, if the debate ended there.
  claim every at, leg in result { leg.height == scoring.height_after(debate.turns[..at + 1]) }
  claim (result.last()?.height else 0) == scoring.height_after(debate.turns)

  // An allowed speech is marked against all that was said before it, and no other turn is marked.
  claim every at, leg in result {
    leg.pieces
      == if leg.turn is :allowed(speech) {
        mark(speech, scoring.words_said(debate.turns[..at]))
      } else {
        []
      }
  }

  // The change that's shown beside a turn is how far the chart moves for it.
  claim every at, leg in result {
    lift(leg.pieces) == leg.height - if at == 0 { 0 } else { result[at - 1].height }
  }

  var flown = List<Leg>(), said = List<Text>()
  for number, turn in debate.turns {
    // `said` has the words of the turns so far, and the claims hold for their legs.
    invariant every earlier in debate.turns[..number] {
      scoring.words_that_count(earlier) returns _
    }

    invariant said == debate.turns[..number].flat_map(it => scoring.words_that_count(it))
    invariant flown.size == number
    invariant (flown.last()?.height else 0) == height_by_the_book(said)
    invariant every at, leg in flown {
      if scoring.height_after(debate.turns[..at + 1]) returns height { leg.height == height }
    }

    invariant every at, leg in flown {
      lift(leg.pieces) == leg.height - if at == 0 { 0 } else { flown[at - 1].height }
    }

    invariant every at, leg in flown {
      if scoring.words_said(debate.turns[..at]) returns earlier {
        leg.pieces == if leg.turn is :allowed(speech) { mark(speech, earlier) } else { [] }
      }
    }

    pieces = if turn is :allowed(speech) { mark(speech, said) } else { [] }
    said.append(scoring.words_that_count(turn))
    position = turns.position_for(debate, number)
    name = debate.members[position].name
    flown.push(Leg { number, turn, position, name, pieces, height: scoring.height_of(said) })
  }

  flown
}

// These two write a real minus sign.
pub fn height_text(height: Int) -> Text {
  if height < 0 { "−{-height}" } else { "{height}" }
}

pub fn change_text(change: Int) -> Text {
  if change > 0 { "+{change}" } else { height_text(change) }
}
