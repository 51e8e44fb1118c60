// A sealed round's envelopes, which fill as they come in and open as they're read.
import widgets/dialog
import ../../share/invisible { as_shown }
import ../../share/names { in_sentence }
import ../../src/debates { Member, ShownDebate }
import ../../src/envelopes
import ./flight { Leg, change_text }
import ./name { Name }
import ./sealed_round
import ./turns

pub view EnvelopeRow(debate: ShownDebate, legs: [Leg]) {
  <section class="envelopes" aria-label="The envelopes">
    <h2>"Closing speeches"</h2>
    <ol style.max-width="{debate.members.size * 13}rem">
      for position, member in debate.members key member.id {
        stage = sealed_round.stage_of(debate, position)
        lift = flight.lift(legs.get(turns.closing(debate, position))?.pieces else [])
        <li class="seat-{position} {stage.look}" aria-current={if member.has_floor { "step" }}>
          <Drawing mark={if stage is :allowed { change_text(lift) } else { stage.mark }}/>
          <strong class="name">
            <Name name={member.name}/>
            if member.is_me { " (you)" }
          </strong>
          <span class="stage">{stage.label}</span>
          if debate.my_part is :speaker {
            <SkipButton code={debate.code} member={member} is_offered={stage is :awaited}/>
          }
        </li>
      }
    </ol>
  </section>
}

// This is hidden and not removed, since that would take its question away with no word of why. So
// a Speaker who is being asked as the member hands in is told that it's too late.
view SkipButton(code: Text, member: Member, is_offered: Bool) {
  <button
    class="small"
    aria-label="Skip {as_shown(member.name)}"
    hidden={not is_offered}
    on.click={
      if await dialog.confirm(
        "Skip {in_sentence(member.name)}?",
        detail: "They won't be able to hand in a closing speech.",
        accept: "Skip them",
      ) {
        await Server.envelopes.skip(code, member.id)
      }
    }
  >
    "Skip"
  </button>
}

// The flap is drawn twice, since it's in front of the letter when it's shut and behind it when it's
// open.
view Drawing(mark: Str) {
  <svg viewBox="0 0 120 112" aria-hidden="true">
    <path class="raised-flap" d="M4 41 60 3 116 41Z"/>
    <rect class="inside" x="4" y="40" width="112" height="70" rx="4"/>
    <g class="letter">
      <rect x="15" y="44" width="90" height="62" rx="3"/>
      <text x="60" y="78">{mark}</text>
    </g>
    <path class="pocket" d="M4 42 60 80 116 42V106q0 4-4 4H8q-4 0-4-4Z"/>
    <path class="flap" d="M5 40H115L60 84Z"/>
    <g class="wax">
      <circle cx="60" cy="80" r="13"/>
      <path d="M53 80l7-6 7 6M55 80v6h10v-6"/>
    </g>
    <path class="strike" d="M14 102 106 48"/>
  </svg>
}
