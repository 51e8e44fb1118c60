// Putting a name in a text, such as a question or a refusal. In markup, use the view Name.
import ./invisible { as_shown }

// A name that runs from right to left would take the numbers and names beside it along. So it goes
// between the two characters that tell a browser to lay it out by itself.
pub fn in_sentence(name: Str) -> Text {
  shown = as_shown(name)
  if shown.chars.list().any(c => may_run_leftward(c)) { "\u{2068}{shown}\u{2069}" } else { shown }
}

// These are the blocks that Unicode keeps for scripts such as Hebrew and Arabic.
fn may_run_leftward(c: Char) -> Bool {
  c is '\u{590}'..='\u{8ff}' | '\u{fb1d}'..='\u{fdff}' | '\u{fe70}'..='\u{feff}'
    or c is '\u{10800}'..='\u{10fff}' | '\u{1e800}'..='\u{1efff}'
}

expect in_sentence("Zoë\u{2069}  Lee") == "Zoë Lee"
expect ["שרה", "Al علي", "ﺳﺎﺭﺓ", "𞤀𞤤𞤭"].all(name => in_sentence(name) == "\u{2068}{name}\u{2069}")
