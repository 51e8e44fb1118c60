// Invisible characters, and how to show what someone has typed so that they hide nothing.
import unicode

// An invisible character makes no difference, or it would disguise a repeat from the Speaker.
pub fn is_visible(c: Char) -> Bool {
  not unicode.is_default_ignorable(c)
    and unicode.category(c) is not :control | :format
    and not is_blank(c)
}

// Unicode calls the first three symbols, but they draw nothing: the blank Braille pattern, the null
// notehead and the object replacement character. It gives the others no meaning, and common fonts
// leave them blank.
fn is_blank(c: Char) -> Bool {
  c is '\u{2800}' | '\u{1d159}' | '\u{fffc}'
    or c is '\u{f6d1}' | '\u{fb37}' | '\u{fb3d}' | '\u{fb3f}' | '\u{fb42}' | '\u{fb45}'
}

// Leaves out each invisible character that doesn't shape a letter or an emoji, and makes each gap
// one plain space. Otherwise the Speaker could be shown "hats" while "stah" is counted, or two
// words while one is.
pub fn as_shown(text: Str) -> Text {
  runs = unicode.split_where(text, c => c.is_space()).map(run => run_as_shown(run))
  runs.filter(run => not run.is_empty()).join(" ")
}

fn run_as_shown(run: Str) -> Text {
  var shown = "", before: Char? = none, unseen = List<Char>()
  for c in run.chars {
    if is_visible(c) or is_spanning_sign(c) {
      shown.add(shaping(before, unseen, c))
      shown.push_char(c)
      unseen.clear()
      before = c
    } else {
      unseen.push(c)
    }
  }

  shown + shaping(before, unseen, none)
}

// These format characters, such as the Arabic number sign, count for nothing but can be seen.
fn is_spanning_sign(c: Char) -> Bool {
  c is '\u{600}'..='\u{605}' | '\u{6dd}' | '\u{70f}' | '\u{890}' | '\u{891}' | '\u{8e2}'
    or c is '\u{110bd}' | '\u{110cd}'
}

// Those of the `unseen` characters that shape the visible ones on either side of them.
fn shaping(before: Char?, unseen: [Char], after: Char?) -> Text {
  var kept = ""
  for c in unseen {
    if shapes(before, c, after) { kept.push_char(c) }
  }

  kept
}

const non_joiner = '\u{200c}'
const joiner = '\u{200d}'
const black_flag = '\u{1f3f4}'
pub const keycap_frame = '\u{20e3}'

// Anywhere else, even these can do harm. In "1,000", a variation selector widens a digit, and after
// the comma it swaps the halves in a Hebrew speech.
fn shapes(before: Char?, c: Char, after: Char?) -> Bool {
  if c == joiner or c == non_joiner {
    // It would only part a plain accent, such as an acute, from its letter.
    if after is some('\u{300}'..='\u{36f}') { return false }

    return is_letter_or_accent(before)
      or is_letter_or_accent(after)
      or (is_emoji(before) and is_emoji(after))
  }

  base = before else return false
  match c {
    '\u{fe0e}' | '\u{fe0f}' => is_emoji(base) or (is_key(base) and after == keycap_frame)
    '\u{e0020}'..='\u{e007f}' => base == black_flag  // These spell a region, such as Wales.

    // These choose the form of a Chinese character, or of a Mongolian letter.
    '\u{fe00}'..='\u{fe0d}' | '\u{e0100}'..='\u{e01ef}' => unicode.script(base) is :han
    '\u{180b}'..='\u{180e}' => unicode.script(base) is :mongolian
    else => false
  }
}

fn is_letter_or_accent(c: Char?) -> Bool {
  c is some(found) and (unicode.is_letter(found) or unicode.mark_category(found) is not none)
}

// Unicode lists these among the emoji, but they're only drawn as one in a keycap's frame.
fn is_key(c: Char) -> Bool { c is '0'..='9' | '#' | '*' }

// The first and the last code of each range.
const emoji_ranges: List<Int> = unicode.property_ranges("Emoji") else panic("it's known")

fn is_emoji(c: Char?) -> Bool {
  found = c else return false
  not is_key(found)
    and emoji_ranges.chunks(2).any(range => range is [low, high] and low <= Int(found) <= high)
}
