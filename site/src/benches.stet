// The list of a debate's members.
import avatar { Avatar }
import icons { Icon }
import widgets/dialog
import ../../share/game { max_members, rounds }
import ../../share/invisible { as_shown }
import ../../share/names { in_sentence }
import ../../src/debates { Member, ShownDebate }
import ../../src/seats
import ./flight { Leg }
import ./name { Name }
import ./speech { Change }

pub view Benches(debate: ShownDebate, legs: [Leg]) {
  <section class="card stack" aria-label="Members">
    <h2>
      if debate.phase is :gathering {
        "Members ({debate.members.size} of {max_members})"
      } else {
        "Order of speaking"
      }
    </h2>
    if debate.members.is_empty() { <p class="empty">"The benches are empty."</p> }
    <ol class="benches" tabindex="-1">
      for position, member in debate.members key member.id {
        <li class="seat-{position}" aria-current={if member.has_floor { "step" }}>
          <SeatAvatar name={member.name}/>
          <span class="name">
            <Name name={member.name}/>
            if member.is_me { " (you)" }
          </span>
          if debate.phase is :gathering {
            <SeatButton debate={debate} member={member}/>
          } else {
            <Moves legs={legs.filter(leg => leg.position == position)}/>
          }
        </li>
      }
    </ol>
  </section>
}

// The initials of "Ann (2)" would otherwise be "A(".
pub view SeatAvatar(name: Str) {
  <Avatar name={as_shown(name).replace(" (", " ")} class="seat-avatar"/>
}

// How a member has moved the House in each round, which is the best clue to their target.
view Moves(legs: [Leg]) {
  <span class="moves">
    for leg in legs { <Change change={flight.lift(leg.pieces)}/> }
    for _round in legs.size..rounds { <span class="to-come"></span> }
  </span>
}

view SeatButton(debate: ShownDebate, member: Member) {
  if member.is_me {
    <button class="ghost small" on.click={await Server.seats.unseat(debate.code, member.id)}>
      "Give up my seat"
    </button>
  } else if debate.my_part is :speaker {
    <button
      class="ghost icon small"
      aria-label="Unseat {as_shown(member.name)}"
      on.click={
        if await dialog.confirm(
          "Unseat {in_sentence(member.name)}?",
          detail: "They won't be able to sit in this debate again, though they can watch.",
          accept: "Unseat them",
          is_destructive: true,
        ) {
          await Server.seats.unseat(debate.code, member.id)
        }
      }
    >
      <Icon name={icons.x}/>
    </button>
  }
}
