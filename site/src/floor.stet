// The turn that's being taken, as its member, the Speaker and everyone else see it.
import icons { Icon }
import widgets/dialog
import ../../share/game { Speech, max_words }
import ../../share/scoring
import ../../src/chair
import ../../src/debates { ShownDebate }
import ../../src/floor
import ./flight
import ./speech { Forecast, MarkedSpeech }

pub view Floor(debate: ShownDebate) {
  live turn = debate.turns.size
  live member = debate.members[@turn % debate.members.size]
  live said = scoring.words_said(debate.turns)

  if debate.awaiting_ruling is some(speech) {
    pieces = flight.mark(speech, @said)
    <h2>
      if @member.is_me { "You have spoken" } else { "{@member.name} has spoken" }
    </h2>
    <MarkedSpeech pieces={pieces}/>
    <Forecast pieces={pieces} height={scoring.height_of(@said)}/>
    if debate.my_part is :speaker {
      <RulingButtons code={debate.code} turn={@turn}/>
    } else {
      <p class="muted">"The Speaker is deciding whether that was on topic."</p>
    }
  } else if @member.is_me {
    <h2>"You have the floor"</h2>
    <SpeechForm key={@turn} code={debate.code} turn={@turn} said={@said}/>
  } else {
    <h2>"{@member.name} has the floor"</h2>
    match debate.my_part {
      :speaker => {
        <p class="muted">"You'll rule on their speech when it comes."</p>
        <SkipButton code={debate.code} turn={@turn} name={@member.name}/>
      }
      :member => <p class="muted">"Listen closely. Which way do they want to go?"</p>
      :onlooker => <p class="muted">"You're watching from the gallery."</p>
    }
  }
}

view SpeechForm(code: Text, turn: Int, said: [Text]) {
  var draft = ""
  live pieces = flight.mark(@draft, said)
  live word_count = @pieces.count(piece => piece.effect is not :no_word)

  // allow(unchecked-edit): A speech starts blank, and replaces nothing.
  <form key={turn} on.submit={await Server.floor.speak(code, turn, form)}>
    <div>
      <textarea
        name="speech"
        aria-label="Your speech"
        placeholder="Honorable members…"
        rows="3"
        value={edit @draft}
      ></textarea>
      <small class="word-count" class.danger={@word_count > max_words}>
        "{@word_count} of {max_words} words"
      </small>
    </div>
    if @word_count > 0 {
      <MarkedSpeech pieces={@pieces}/>
      <Forecast pieces={@pieces} height={scoring.height_of(said)}/>
    }
    <div class="choices">
      <button class="primary"><Icon name={icons.megaphone}/>"Give the speech"</button>
      <PassButton code={code} turn={turn}/>
    </div>
  </form>
}

view PassButton(code: Text, turn: Int) {
  <button
    type="button"
    on.click={
      asked_about = turn
      if await dialog.confirm(
        "Say nothing?",
        detail: "That uses up one of your three turns.",
        accept: "Pass my turn",
      ) {
        await Server.floor.pass(code, asked_about)
      }
    }
  >
    "Pass"
  </button>
}

view RulingButtons(code: Text, turn: Int) {
  <div class="choices">
    <button class="primary" on.click={await Server.chair.rule(code, turn, :allow)}>
      <Icon name={icons.check}/>
      "Allow it"
    </button>
    <button on.click={await Server.chair.rule(code, turn, :rule_out)}>
      <Icon name={icons.gavel}/>
      "Rule it off topic"
    </button>
  </div>
}

view SkipButton(code: Text, turn: Int, name: Str) {
  <button
    on.click={
      asked_about = turn  // The debate may move on while the question is open.
      if await dialog.confirm(
        "Skip {name}?",
        detail: "They'll lose one of their three turns.",
        accept: "Skip them",
      ) {
        await Server.chair.skip(code, asked_about)
      }
    }
  >
    <Icon name={icons.skip_forward}/>
    "Skip this turn"
  </button>
}
