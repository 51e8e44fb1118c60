// The terms of the game, which the server and the page both use. A form shows the message that
// follows each `where`.
import ./words { mixed_words, word_count }

pub type Motion = Text
  where not it.is_blank() and it.char_count() <= 140, "Enter a motion of up to 140 characters."

pub const min_members = 2
pub const max_members = 8
pub const rounds = 3
pub const max_words = 20
pub const max_speech_length = 400

pub type ShortText = Text
  where it.char_count() <= max_speech_length and 1 <= word_count(it) <= max_words,
    "A speech has 1 to 20 words, in up to 400 characters."

pub type Speech = ShortText
  where mixed_words(it).is_empty(), "A word can't mix Latin, Greek and Cyrillic letters."

// How a member's turn ended. A member passes by choice, and is skipped by the Speaker. What they
// said was a Speech when it was given, but is saved as any text. Otherwise a stricter rule for
// speeches would make an old one unreadable, and the server wouldn't start.
pub type Turn = allowed(Text) | ruled_out(Text) | passed | skipped

// Turns count from 0, and rounds from 1.
pub fn round_of(turn: Size, member_count: Size) -> Int { turn / member_count + 1 }

// The turn with which the last round begins.
pub fn first_closing_turn(member_count: Int) -> Int { (rounds - 1) * member_count }

// What a member hands in for a sealed round. As in a Turn, its speech is saved as any text.
pub type Envelope = speech(Text) | pass

// What someone is to one debate.
pub type Part = speaker | member | onlooker

// Everyone knows which targets can be dealt, though not which were.
pub const target_step = 5
pub const lowest_target = -15

// More members say more words, so their House can go higher.
pub fn highest_target(member_count: Int) -> Int { 20 + 10 * member_count }

// How long a debate has to go without a move before its members may abandon it.
pub const idle_hours = 24

pub type Phase = gathering | sitting | ended | abandoned
