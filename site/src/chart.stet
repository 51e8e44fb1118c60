// The chart of the flight. It's laid out in percent, so its text is the same size on any screen.
import icons { Icon }
import storage
import ../../share/game { first_closing_turn, rounds, target_step }
import ../../share/names { in_sentence }
import ../../src/debates { ShownDebate }
import ./flight { Leg, height_text }
import ./floating_house { Cloud, FloatingHouse }
import ./name { Name }
import ./scale { Scale }
import ./sealed_round
import ./turns

pub view Chart(debate: ShownDebate, legs: [Leg]) {
  // The browser keeps this, so that coming back doesn't show the target to a rival. Of the areas
  // that are an account's own, only `:unsent` outlasts a sign-out.
  live is_target_covered = storage.slot("is_target_covered", false, area: :unsent)
  live scale = Scale(debate.members.size, legs.map(leg => leg.height))
  live height = legs.last()?.height else 0
  live my_target = debate.members.first_where(member => member.is_me)?.target

  <figure
    class="sky"
    class.ended={debate.phase is :ended}
    class.closing={debate.phase is :sitting and sealed_round.has_begun(debate)}
    aria-label="The flight so far"
  >
    <Cloud class="cloud high"/>
    <Cloud class="cloud low"/>
    <figcaption>
      <p class="gauge">
        <small class="eyebrow">"Height"</small><strong id="height">{height_text(@height)}</strong>
      </p>
      if debate.phase is :sitting and @my_target is some(target) {
        <TargetGauge
          target={target}
          height={@height}
          is_covered={@is_target_covered.value}
          on.cover={@is_target_covered.set(value)}
        />
      }
    </figcaption>

    // The record has all of this in words.
    <div class="plot" aria-hidden="true">
      <svg class="lines">
        if debate.is_sealed { <SealedRound scale={@scale}/> }
        <Grid scale={@scale}/>
        <FlightPath scale={@scale} legs={legs}/>
      </svg>
      if debate.phase is :ended or not @is_target_covered.value {
        <Targets debate={debate} scale={@scale}/>
      }
      <div class="house" style.left="{@scale.x(legs.size)}%" style.top="{@scale.y(@height)}%">
        <div class="bobbing"><FloatingHouse/></div>
      </div>
    </div>
  </figure>
}

// A member can cover their target when a rival is sitting beside them.
view TargetGauge(target: Int, height: Int, is_covered: Bool, on.cover: Bool) {
  <div class="gauge row">
    <p>
      <small class="eyebrow">"Your secret target"</small>
      if is_covered {
        <strong>"••"</strong>
      } else {
        <strong id="my-target">{height_text(target)}</strong>
        <span id="gap">{gap_text(target - height)}</span>
      }
    </p>
    <button
      class="ghost icon"
      aria-label={if is_covered { "Show my target" } else { "Cover my target" }}
      on.click={on.cover(not is_covered)}
    >
      <Icon name={if is_covered { icons.eye } else { icons.eye_off }}/>
    </button>
  </div>
}

fn gap_text(gap: Int) -> Text {
  if gap == 0 { "spot on" } else if gap > 0 { "climb {gap}" } else { "sink {-gap}" }
}

expect [4, 0, -7].map(gap => gap_text(gap)) == ["climb 4", "spot on", "sink 7"]

view Grid(scale: Scale) {
  for tick in scale.ticks() {
    y = scale.y(tick)
    <line class="grid" class.start={tick == 0} x1="0" x2="100%" y1="{y}%" y2="{y}%"/>
    <text class="tick" x="-10" y="{y}%">{height_text(tick)}</text>
  }
  for round in 0..rounds {
    (left, right) =
      (scale.x(round * scale.turns_per_round), scale.x((round + 1) * scale.turns_per_round))
    <line class="grid" x1="{right}%" x2="{right}%" y1="0" y2="100%"/>
    <text class="round" x="{(left + right) / 2.0}%" y="100%" dy="20">"Round {round + 1}"</text>
  }
}

view SealedRound(scale: Scale) {
  left = scale.x(first_closing_turn(scale.turns_per_round))

  <rect class="sealed-round" x="{left}%" y="0" width="{100.0 - left}%" height="100%"/>
  <text class="sealed-label" x="{(left + 100.0) / 2.0}%" y="100%" dy="-6">"Sealed"</text>
}

view FlightPath(scale: Scale, legs: [Leg]) {
  for i, leg in legs key leg.number {
    start = if i == 0 { 0 } else { legs[i - 1].height }
    <line
      class="leg seat-{leg.position}"
      class.idle={leg.turn is not :allowed(_)}
      x1="{scale.x(i)}%"
      y1="{scale.y(start)}%"
      x2="{scale.x(i + 1)}%"
      y2="{scale.y(leg.height)}%"
    />
  }
  for leg in legs {
    <circle
      class="stop seat-{leg.position}"
      cx="{scale.x(leg.number + 1)}%"
      cy="{scale.y(leg.height)}%"
      r="5"
    >
      <title>"{in_sentence(leg.name)} left the House at {height_text(leg.height)}"</title>
    </circle>
  }
}

// The server sends only the targets that this person may see.
view Targets(debate: ShownDebate, scale: Scale) {
  for position, member in debate.members key member.id {
    target = member.target else continue
    <div
      class="target seat-{position} {label_place(debate, target).name}"
      style.top="{scale.y(target)}%"
    >
      <span>
        "{height_text(target)} · "
        if member.is_me { "You" } else { <Name name={member.name}/> }
      </span>
    </div>
  }
}

type LabelPlace = behind | indented | ahead

// A label keeps clear of the House, and of two neighboring targets' labels, one is moved along.
fn label_place(debate: ShownDebate, target: Int) -> LabelPlace {
  shown = debate.members.filter_map(member => member.target)
  has_neighbor = shown.has(target - target_step) or shown.has(target + target_step)
  if has_neighbor and target % (2 * target_step) != 0 { return :indented }
  if 2 * turns.current(debate) < turns.in_all(debate) { :ahead } else { :behind }
}
