// Calls out a turn that counted for nothing, which is easy to miss since the House doesn't move.
import widgets/toasts
import ../../share/names { in_sentence }
import ../../src/debates { ShownDebate }
import ./flight { Leg }
import ./sealed_round

// Only the latest turn is called out, except in a sealed round, where one move can put several on
// the record.
pub view Announcer(debate: ShownDebate, legs: [Leg]) {
  var announced = legs.size

  task announce {
    restart on legs.size

    if legs.size <= @announced { return }
    unannounced = legs[@announced..]
    @announced = legs.size
    for leg in unannounced {
      if not sealed_round.has_turn(debate, leg.number) and leg.number < legs.size - 1 { continue }
      name = in_sentence(leg.name)
      match leg.turn {
        :allowed(_) => {}
        :ruled_out(_) => toasts.show("Order! {name}'s speech was off topic.", kind: :warning)
        :passed => toasts.show("{name} passed.")
        :skipped => toasts.show("The Speaker skipped {name}.")
      }
    }
  }
}
