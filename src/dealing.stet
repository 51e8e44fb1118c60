// Dealing the targets, and choosing who speaks first.
import ../share/game { highest_target, lowest_target, max_members, target_step }
import ./debate { has_no_repeats }

// A transaction can't draw random numbers, and only it knows how many members there are. So enough
// for a full House are drawn beforehand, each so large that any remainder of it is as good as even.
pub data Lots { for_first_seat: Size, for_targets: List<Size> }
  where for_targets.size == max_members

// This is a port so that a test can choose the lots.
pub port Lottery {
  draw() -> Lots
}

default Lottery = RandomLottery {}

type RandomLottery {}

RandomLottery is Lottery {
  fn draw(self) -> Lots { draw_lots() }
}

fn draw_lots() -> Lots {
  Lots { for_first_seat: draw_lot(), for_targets: List.filled_by(max_members, _ => draw_lot()) }
}

fn draw_lot() -> Size { Random.below(1 << 48) }

// The House starts at 0, so that would be a win for saying nothing.
fn possible_targets(member_count: Int) -> List<Int> {
  claim every target: Int { result.has(target) == is_fair_target(target, member_count) }

  var targets = List<Int>()
  for height in lowest_target..=highest_target(member_count) by target_step {
    if height != 0 { targets.push(height) }
  }

  targets
}

// These are NOTES.md's numbers, written out so that a slip in a constant can't change them too.
pub spec fn is_fair_target(target: Int, member_count: Int) -> Bool {
  target % 5 == 0 and target != 0 and -15 <= target <= 20 + 10 * member_count
}

// Returns a target for each seat.
pub fn deal(member_count: Size, lots: Lots) -> List<Int> {
  claim result.size == member_count and has_no_repeats(result)
  claim every target in result { is_fair_target(target, member_count) }

  var dealt = List<Int>()
  for seat in 0..member_count {
    left = possible_targets(member_count).filter(target => not dealt.has(target))
    dealt.push(left[lots.for_targets[seat] % left.size])
  }

  dealt
}
