// A speech, with what each word does to the House.
import ../../share/invisible { as_shown }
import ./flight { MarkedPiece, change_text, height_text }

pub view MarkedSpeech(pieces: [MarkedPiece]) {
  <p class="speech">
    for i, piece in pieces key i {
      shown = as_shown(piece.text)
      if shown.is_empty() { continue }
      <span class="word {piece.effect.name}">{shown}</span>
      if piece.touches_next { <wbr/> } else { " " }
    }
  </p>
}

// Where a speech would take the House from `height`, if it were allowed.
pub view Forecast(pieces: [MarkedPiece], height: Int) {
  live fresh = pieces.count(piece => piece.effect is :fresh)
  live repeats = pieces.count(piece => piece.effect is :repeat)
  live change = flight.lift(pieces)

  <p class="forecast">
    <Change change={@change}/>
    <span class="sums">"{@fresh} fresh, {@repeats} repeated"</span>
    <strong class="destination">
      "{if @change == 0 { "Stays at" } else { "To" }} {height_text(height + @change)}"
    </strong>
  </p>
}

// Goes with the marks and the forecast of a speech that's still sealed.
pub view SealedCaveat() {
  <p class="caveat muted">
    "Marks and forecast go by the first two rounds and your own speech. The other envelopes may change them."
  </p>
}

pub view Change(change: Int) {
  <span class="change" class.fresh={change > 0} class.repeat={change < 0}>
    {change_text(change)}
  </span>
}
