// Calls out a turn that counted for nothing, which is easy to miss since the House doesn't move.
import widgets/toasts
import ./flight { Leg }

pub view Announcer(legs: [Leg]) {
  var announced = legs.size

  task announce {
    restart on legs.size

    if legs.size <= @announced { return }
    @announced = legs.size
    leg = legs[legs.size - 1]
    match leg.turn {
      :allowed(_) => {}
      :ruled_out(_) => toasts.show("Order! {leg.name}'s speech was off topic.", kind: :warning)
      :passed => toasts.show("{leg.name} passed.")
      :skipped => toasts.show("The Speaker skipped {leg.name}.")
    }
  }
}
