// The turn that's being taken, as its member, the Speaker and everyone else see it.
import icons { Icon }
import widgets/dialog
import ../../share/names { in_sentence }
import ../../share/scoring
import ../../src/chair
import ../../src/debates { ShownDebate }
import ./flight
import ./name { Name }
import ./sealed_round
import ./speech { Forecast, MarkedSpeech }
import ./speech_form { SpeechForm }
import ./turns

pub view Floor(debate: ShownDebate) {
  live turn = turns.current(debate)
  live member = turns.member_for(debate, @turn)
  live said = scoring.words_said(debate.turns)
  live is_sealed_round = sealed_round.has_begun(debate)

  <h2 aria-live="polite">
    if not @is_sealed_round {
      if @member.is_me { "You have " } else { <Name name={@member.name}/> " has " }
      if debate.awaiting_ruling is none { "the floor" } else { "spoken" }
    } else if debate.awaiting_ruling is not none {
      if @member.is_me { "Your" } else { <Name name={@member.name}/> "'s" }
      " envelope is open"
    } else if debate.is_my_move {
      "Hand in your envelope"
    } else {
      "The envelopes are coming in"
    }
  </h2>
  if debate.awaiting_ruling is some(speech) {
    pieces = flight.mark(speech, @said)
    <MarkedSpeech pieces={pieces}/>
    <Forecast pieces={pieces} height={scoring.height_of(@said)}/>
    if debate.my_part is :speaker {
      <RulingButtons code={debate.code} turn={@turn}/>
    } else {
      <p class="muted">"The Speaker is deciding whether that was on topic."</p>
    }
  } else if @is_sealed_round {
    <Awaited debate={debate}/>
  } else if debate.my_part is :speaker {
    <p class="muted">"You'll rule on their speech when it comes."</p>
    <SkipButton code={debate.code} turn={@turn} name={@member.name}/>
  } else if debate.my_part is :onlooker {
    <p class="muted">"You're watching from the gallery."</p>
  }

  if turns.my_next(debate) is some(my_turn) {
    <SpeechForm key={my_turn} debate={debate} turn={my_turn} said={@said}/>
  }
}

view Awaited(debate: ShownDebate) {
  live awaited = debate.members.filter(member => member.seal is some(:awaited))

  <p id="awaited" class="muted" aria-live="polite">
    "Still awaited: "
    for i, member in @awaited key member.id {
      if i > 0 { ", " }
      <Name name={member.name}/>
    }
  </p>
  if debate.members.any(member => member.is_me and member.seal is some(:skipped)) {
    <p class="alert warning" role="alert">"The Speaker has skipped you, so you can't hand in."</p>
  }
}

view RulingButtons(code: Text, turn: Int) {
  <div class="choices">
    <button class="primary" on.click={await Server.chair.rule(code, turn, :allow)}>
      <Icon name={icons.check}/>
      "Allow it"
    </button>
    <button on.click={await Server.chair.rule(code, turn, :rule_out)}>
      <Icon name={icons.gavel}/>
      "Rule it off topic"
    </button>
  </div>
}

view SkipButton(code: Text, turn: Int, name: Str) {
  <button
    on.click={
      asked_about = turn  // The debate may move on while the question is open.
      if await dialog.confirm(
        "Skip {in_sentence(name)}?",
        detail: "They'll lose one of their three turns.",
        accept: "Skip them",
      ) {
        await Server.chair.skip(code, asked_about)
      }
    }
  >
    <Icon name={icons.skip_forward}/>
    "Skip this turn"
  </button>
}
