// The terms of the game, which the server and the page both use. A form shows the message that
// follows each `where`.

pub type Motion = Text
  where not it.is_blank() and it.char_count() <= 140, "Enter a motion of up to 140 characters."
