// Where a member writes their next speech, which they can begin before their turn comes.
import icons { Icon }
import widgets/dialog
import ../../share/copying
import ../../share/game { Speech, max_words }
import ../../share/invisible { as_shown }
import ../../share/scoring
import ../../share/words
import ../../src/debates { ShownDebate }
import ../../src/envelopes
import ../../src/floor
import ./flight
import ./sealed_round
import ./speech { Forecast, MarkedSpeech, SealedCaveat }
import ./turns

// A draft is kept when a sealed round begins, since the same form then hands it in.
pub view SpeechForm(debate: ShownDebate, turn: Int, said: [Text]) {
  var draft = ""
  live is_sealed_round = sealed_round.has_begun(debate)
  live pieces = flight.mark(@draft, said)
  live word_count = @pieces.count(piece => piece.effect is not :no_word)
  live mixed_words = words.mixed_words(as_shown(@draft))
  live made = copying.speeches_made(debate.turns, debate.awaiting_ruling)

  fn hand_in(speech: Speech) { await Server.envelopes.hand_in(debate.code, :speech(speech)) }

  // allow(unchecked-edit): A speech starts blank, and replaces nothing.
  <form
    key={turn}
    on.submit={
      if @is_sealed_round {
        await hand_in(form)
      } else {
        await Server.floor.speak(debate.code, turn, form)
      }
    }
  >
    <div>
      <label>
        if debate.is_my_move { "Your speech" } else { "Draft your next speech" }
        <textarea
          name="speech"
          placeholder="Honorable members…"
          rows="3"
          value={edit @draft}
        ></textarea>
      </label>
      <small class="word-count" class.danger={@word_count > max_words}>
        "{@word_count} of {max_words} words"
      </small>
    </div>
    if not @mixed_words.is_empty() {
      <MixedWords mixed={@mixed_words}/>
    } else if copy_refusal(@draft, @made, debate) is some(refusal) {
      <p id="copied" class="alert danger" role="alert">{refusal}</p>
    } else if @word_count > 0 {
      <MarkedSpeech pieces={@pieces}/>
      <Forecast pieces={@pieces} height={scoring.height_of(said)}/>
      if @is_sealed_round { <SealedCaveat/> }
    }
    if @is_sealed_round {
      <p>"Once it's handed in, your envelope can't be changed or taken back."</p>
      <div class="choices">
        <button class="primary"><Icon name={icons.mail}/>"Hand it in"</button>
        <PassButton
          detail="Nobody can tell that it's a pass until it's opened. It can't be changed or taken back."
          accept="Hand in a pass"
          on.pass={await Server.envelopes.hand_in(debate.code, :pass)}
        />
      </div>
    } else if debate.is_my_move {
      <div class="choices">
        <button class="primary"><Icon name={icons.megaphone}/>"Give the speech"</button>
        <PassButton
          detail="That uses up one of your three turns."
          accept="Pass my turn"
          on.pass={await Server.floor.pass(debate.code, turn)}
        />
      </div>
    }
  </form>
}

// What the server would say of a copy. It gives any other reason to refuse a speech first.
fn copy_refusal(draft: Str, made: [List<Text>], debate: ShownDebate) -> Text? {
  turn = try copying.copied_turn(try Speech.of(draft), made)
  copying.refusal(turns.member_for(debate, turn).name, turn, debate.members.size)
}

// This takes the forecast's place, since the speech can't be given as it is.
view MixedWords(mixed: [Text]) {
  live named = mixed.map(word => "“{word}”").join(", ")

  <p id="mixed-words" class="alert danger" role="alert">
    "{@named} {if mixed.size == 1 { "mixes" } else { "mix" }} alphabets. "
    "Latin, Greek and Cyrillic letters can look alike, so each word has to keep to one of the three."
  </p>
}

// Each turn has a form of its own, so the question goes when its turn does.
view PassButton(detail: Text, accept: Text, on.pass) {
  <button
    type="button"
    on.click={
      if await dialog.confirm("Say nothing?", detail: detail, accept: accept) { await on.pass() }
    }
  >
    "Pass"
  </button>
}
