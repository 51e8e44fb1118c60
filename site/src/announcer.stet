// Calls out a turn that counted for nothing, which is easy to miss since the House doesn't move.
import widgets/toasts
import ../../share/game
import ../../share/names { in_sentence }
import ../../src/debates { ShownDebate }
import ./flight { Leg }

// In a sealed round, one move can put several on the record.
pub view Announcer(debate: ShownDebate, legs: [Leg]) {
  var announced = legs.size

  task announce {
    restart on legs.size

    if legs.size <= @announced { return }
    unannounced = legs[@announced..]
    @announced = legs.size
    for leg in unannounced {
      is_sealed = debate.is_sealed and leg.number >= game.first_closing_turn(debate.members.size)
      if not is_sealed and leg.number < legs.size - 1 { continue }
      name = in_sentence(leg.name)
      match leg.turn {
        :allowed(_) => {}
        :ruled_out(_) => toasts.show("Order! {name}'s speech was off topic.", kind: :warning)
        :passed => toasts.show("{name} passed.")
        :skipped => toasts.show("The Speaker skipped {name}.")
      }
    }
  }
}
