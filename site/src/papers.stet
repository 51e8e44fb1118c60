// What there is to read under the chart.
import icons { Icon }
import widgets/tabs
import ../../share/game { round_of }
import ../../share/invisible { as_shown }
import ../../share/scoring
import ../../src/debates { ShownDebate }
import ./benches { SeatAvatar }
import ./flight { Leg, height_text }
import ./how_to_play { HowToPlay }
import ./name { Name }
import ./sealed_round
import ./speech { Change, MarkedSpeech }

table Paper | title: Str {
  record    | "The record"
  words     | "Words used"
  rules     | "How to play"
}

pub view Papers(debate: ShownDebate, legs: [Leg]) {
  var open_paper = Paper.record

  <tabs.Tabs
    id="papers"
    aria-label="Papers"
    items={Paper.all}
    selected={@open_paper}
    on.select={@open_paper = value}
  >
    view label(paper) { {paper.title} }
  </tabs.Tabs>
  <tabs.Panel id="papers">
    match @open_paper {
      :record => <Record debate={debate} legs={legs}/>
      :words => <WordsUsed said={scoring.words_said(debate.turns)}/>
      :rules => <HowToPlay/>
    }
  </tabs.Panel>
}

view Record(debate: ShownDebate, legs: [Leg]) {
  if legs.is_empty() { <p class="empty">"Nothing is on the record yet."</p> }
  <ol class="record" reversed>
    for leg in legs.reversed() { <Entry debate={debate} leg={leg}/> }
  </ol>
}

view Entry(debate: ShownDebate, leg: Leg) {
  live round = round_of(leg.number, debate.members.size)

  <li class="seat-{leg.position}">
    <SeatAvatar name={leg.name}/>
    <div class="said">
      <p class="byline">
        <strong><Name name={leg.name}/></strong>
        <small class="muted">" · Round {@round}"</small>
        if sealed_round.has_turn(debate, leg.number) {
          " "
          <span class="badge"><Icon name={icons.mail}/>"Sealed"</span>
        }
      </p>
      match leg.turn {
        :allowed(_) => <MarkedSpeech pieces={leg.pieces}/>
        :ruled_out(speech) => <p class="void">
          <del>{as_shown(speech)}</del> " " <span class="badge danger">"Off topic"</span>
        </p>
        :passed => <p class="void">"Passed."</p>
        :skipped => <p class="void">"Skipped by the Speaker."</p>
      }
    </div>
    <p class="outcome">
      <Change change={flight.lift(leg.pieces)}/>
      <small class="muted">" at {height_text(leg.height)}"</small>
    </p>
  </li>
}

view WordsUsed(said: [Text]) {
  if said.is_empty() {
    <p class="empty">"Every word is still fresh."</p>
  } else {
    <p class="muted">"Saying any of these again lowers the House."</p>
    <ul class="words-used">
      for word, uses in count_uses(said) key word {
        <li>
          {word}
          if uses > 1 { <strong>" ×{uses}"</strong> }
        </li>
      }
    </ul>
  }
}

fn count_uses(said: [Text]) -> Map<Text, Int> {
  var uses = Map<Text, Int>()
  for word in said.sorted() { uses.get_or_insert(word, 0) += 1 }
  uses
}
