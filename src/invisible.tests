// Speeches with invisible characters in them. The numbered cases are those of the ticket "Five
// faults: hidden characters, an uncovered target and muddled names".
import json
import test_tabs { css }
import server/scenarios { Reply }
import ../share/game { Speech }
import ../share/scoring
import ./dealing { stack_next_deal }
import ./main { play }
import ./scenes { House, bo, cy, opened }

with scenarios

// Ann, Bo and Cy speak in that order, and aim for 10, -5 and 20.
fn about_to_begin() -> House {
  stack_next_deal([10, -5, 20])
  opened(["Ann", "Bo", "Cy"])
}

fn height(house: House) -> Int { scoring.height_after(house.shown().turns) }

// The member sends this in the current turn, whether or not it's a Speech.
fn post_speech(house: House, position: Int, speech: Str) -> Reply {
  turn = house.shown().turns.size
  body = json.fill(`{"code": ?, "turn": ?, "speech": ?}`, house.code, turn, speech)
  house.member(position).post("/_calls/floor/speak", body)
}

const cats: Speech = "Every cat in this land deserves a warm hat before the winter comes"
const split_repeats: Speech = "e\u{fffc}very c\u{fffc}at deser\u{fffc}ves wi\u{fffc}nter"

test "case 1: U+FFFC disguises neither a copy nor a repeat, and is no word" with test_tabs {
  play(() => {
    house = about_to_begin()
    house.take_turn(cats)
    expect height(house) == 13

    (tab, disguised) = (house.tab(house.member(bo)), cats.replace("warm", "wa\u{fffc}rm"))
    refusal = "That copies ten words in a row from Ann's speech in round 1."
    tab.type("Your speech", disguised)
    expect tab.texts(css("#copied")) == [refusal]
    expect post_speech(house, bo, disguised).contains(refusal)

    tab.type("Your speech", split_repeats)
    expect tab.is_visible("4 of 20 words") and tab.count(css("#floor .word.repeat")) == 4
    tab.click("Give the speech")
    house.rule(:allow)
    expect height(house) == 9
    expect post_speech(house, cy, "\u{fffc}").contains("A speech has 1 to 20 words")
  })
}

test "a speech that's already saved is counted without its U+FFFC" {
  expect scoring.height_after([:allowed(cats), :allowed(split_repeats)]) == 9
}
