// A speech, with what each word does to the House.
import ./flight { Piece, change_text, height_text }

pub view MarkedSpeech(pieces: [Piece]) {
  <p class="speech">
    for i, piece in pieces key i {
      <span class="word {piece.effect.name}">{piece.text}</span>
      if piece.touches_next { <wbr/> } else { " " }
    }
  </p>
}

// Where a speech would take the House from `height`, if it were allowed.
pub view Forecast(pieces: [Piece], height: Int) {
  live fresh = pieces.count(piece => piece.effect is :fresh)
  live repeats = pieces.count(piece => piece.effect is :repeat)
  live change = flight.lift(pieces)

  <p class="forecast">
    <Change change={@change}/>
    <span class="sums">"{@fresh} fresh, {@repeats} repeated"</span>
    <strong class="destination">
      "{if @change == 0 { "Stays at" } else { "To" }} {height_text(height + @change)}"
    </strong>
  </p>
}

pub view Change(change: Int) {
  <span class="change" class.fresh={change > 0} class.repeat={change < 0}>
    {change_text(change)}
  </span>
}
