// Before a debate opens: inviting people, sitting down, and opening it.
import browser
import icons { Icon }
import widgets/toasts
import ../../share/game { max_members, min_members }
import ../../src/chair
import ../../src/debates { ShownDebate }
import ../../src/seats
import ./codes
import ./name { Name }

pub view Lobby(debate: ShownDebate) {
  match debate.my_part {
    :speaker => <OpenDebate debate={debate}/>
    :member => {
      <h2>"You have a seat"</h2>
      <p>
        "You'll be dealt your secret target when "
        <Name name={debate.speaker}/>
        " opens the debate."
      </p>
    }
    :onlooker => <TakeSeat debate={debate}/>
  }
  <Invitation code={debate.code}/>
}

view OpenDebate(debate: ShownDebate) {
  var is_sealed = true
  live missing = min_members - debate.members.size

  <h2>"You're the Speaker"</h2>
  <p>
    if @missing > 0 {
      "The House needs {@missing.with_noun("more member", "more members")}. Send your friends the link, or read out the code."
    } else {
      "Is everyone here? Opening the debate deals the targets and locks the doors."
    }
  </p>
  <label>
    <input type="checkbox" role="switch" checked={edit @is_sealed}/>
    "Seal the closing speeches"
  </label>
  <p class="muted">
    if @is_sealed {
      "In the last round, everyone hands in an envelope without seeing the others."
    } else {
      "In the last round, members speak in turn, so the last of them sees the height."
    }
  </p>
  <button
    class="primary"
    disabled={@missing > 0}
    on.click={await Server.chair.open(debate.code, @is_sealed)}
  >
    <Icon name={icons.gavel}/>
    "Open the debate"
  </button>
}

view TakeSeat(debate: ShownDebate) {
  if debate.am_barred {
    <h2>"The Speaker has unseated you"</h2>
    <p>"You can't sit in this debate again, but you can watch from the gallery."</p>
  } else if debate.members.size < max_members {
    <h2>"There's room for you"</h2>
    <p>"Take a seat to play, or stay in the gallery and watch."</p>
    <button class="primary" on.click={await Server.seats.sit_down(debate.code)}>
      <Icon name={icons.armchair}/>
      "Take a seat"
    </button>
  } else {
    <h2>"The House is full"</h2>
    <p>"You can watch from the gallery."</p>
  }
}

view Invitation(code: Text) {
  <div class="invitation">
    <p><small class="eyebrow">"Code to join"</small><strong>{codes.grouped(code)}</strong></p>
    <button
      on.click={
        if await Clipboard.write("{window.origin}/debates/{code}") {
          toasts.show("The link has been copied.", kind: :success)
        } else {
          toasts.show("That didn't work. Copy this page's address instead.", kind: :error)
        }
      }
    >
      <Icon name={icons.link}/>
      "Copy link"
    </button>
  </div>
}
