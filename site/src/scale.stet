// Places turns and heights on the chart, in percent from its top left corner.
import ../../share/game { highest_target, lowest_target, min_members, rounds }

pub data Scale { low: Int, high: Int, turns_per_round: Int }

// The scale fits every target that could have been dealt, so it gives none away to someone who
// glances at another's screen.
pub fn Scale.new(member_count: Int, heights: [Int]) -> Scale {
  turns_per_round = max(member_count, min_members)
  low = min(lowest_target, heights.min() else 0)
  high = max(highest_target(turns_per_round), heights.max() else 0)
  Scale { low: low - 5, high, turns_per_round }
}

// The flight starts a little way in, so that the House doesn't cover the labels.
pub fn Scale.x(self, turns_taken: Int) -> F64 {
  10.0 + F64(90 * turns_taken) / F64(rounds * @turns_per_round)
}

pub fn Scale.y(self, height: Int) -> F64 { F64(100 * (@high - height)) / F64(@high - @low) }

// The heights that have a line and a label.
pub fn Scale.ticks(self) -> List<Int> {
  step = 10 * (@high - @low).ceil_div(90)
  var ticks = List<Int>()
  for multiple in @low.ceil_div(step)..=@high.floor_div(step) { ticks.push(multiple * step) }
  ticks
}

expect Scale(2, [12]).ticks() == [-20, -10, 0, 10, 20, 30, 40]
expect Scale(2, [-36, 70]).ticks() == [-40, -20, 0, 20, 40, 60]
