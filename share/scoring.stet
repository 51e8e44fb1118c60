// How words move the House, and who wins.
import ./game { Turn }
import ./words { words_in }

// Every use of a word that counts, in the order that they were said.
pub fn words_said(turns: [Turn]) -> List<Text> { turns.flat_map(turn => words_that_count(turn)) }

pub fn words_that_count(turn: Turn) -> List<Text> {
  if turn is :allowed(speech) { words_in(speech) } else { [] }
}

// The brief's rule, a word at a time: a first use adds one, and each later use subtracts one.
pub spec fn height_by_the_book(said: [Text]) -> Int {
  word = said.last() else return 0
  earlier = said[..said.size - 1]
  height_by_the_book(earlier) + if earlier.has(word) { -1 } else { 1 }
}

pub fn height_of(said: [Text]) -> Int {
  claim result == height_by_the_book(said)

  var heard = Set<Text>(), height = 0
  for at, word in said {
    // The height is right for the words so far, and `heard` has just those.
    invariant height == height_by_the_book(said[..at])
    invariant every other: Text { heard.has(other) == said[..at].has(other) }

    height += if heard.has(word) { -1 } else { 1 }
    heard.add(word)
  }

  height
}

// This is the height that decides the winner.
pub fn height_after(turns: [Turn]) -> Int {
  claim result == height_by_the_book(words_said(turns))

  height_of(words_said(turns))
}

// A speech that's ruled out adds no words. So it neither moves the House nor makes a later word a
// repeat.
pub proof fn only_allowed_speeches_count(turns: [Turn]) {
  require turns.size > 0

  spec earlier = words_said(turns[..turns.size - 1])
  claim words_said(turns)
    == if turns[turns.size - 1] is :allowed(speech) { earlier + words_in(speech) } else { earlier }
}

// However a speech is worded, it can't move the House by more units than it has words.
pub proof fn moves_at_most_one_per_word(said: [Text], earlier: Size) {
  require earlier <= said.size
  claim (height_by_the_book(said) - height_by_the_book(said[..earlier])).abs()
    <= said.size - earlier

  if earlier < said.size { moves_at_most_one_per_word(said[..said.size - 1], earlier) }
}

pub fn distance(target: Int, height: Int) -> Int { (target - height).abs() }

// A target's place in the result, where 1 wins. Targets that are equally near share a place.
pub fn place(target: Int, targets: [Int], height: Int) -> Int {
  claim (result == 1)
    == (every other in targets { (target - height).abs() <= (other - height).abs() })

  1 + targets.count(other => distance(other, height) < distance(target, height))
}
