// What a member has handed in, which only they see until it's opened.
import ../../share/game { first_closing_turn }
import ../../share/scoring
import ../../src/debates { ShownDebate }
import ./flight
import ./sealed_round
import ./speech { Forecast, MarkedSpeech, SealedCaveat }

pub view OwnEnvelope(debate: ShownDebate) {
  envelope = debate.my_envelope else return
  position = debate.members.find_where(member => member.is_me) else return

  if sealed_round.is_shown_to_all(debate, position) { return }

  <section class="card stack" id="own-envelope" aria-label="Your envelope">
    <h2>"Your envelope"</h2>
    match envelope {
      :pass => <p>"It holds a pass."</p>
      :speech(speech) => {
        said = scoring.words_said(debate.turns[..first_closing_turn(debate.members.size)])
        pieces = flight.mark(speech, said)
        <MarkedSpeech pieces={pieces}/>
        if debate.phase is :sitting {
          <Forecast pieces={pieces} height={scoring.height_of(said)}/>
          <SealedCaveat/>
        }
      }
    }
  </section>
}
