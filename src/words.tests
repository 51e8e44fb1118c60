// The page and the server agree on what a word is. share/words.tests has the rule's fine points.
import test_tabs { css }
import server/scenarios { becomes_true }
import ./chair
import ./dealing { stack_next_deal }
import ./main { play }
import ./scenes { opened }

with scenarios

test "repeats are marked and counted with no space after their punctuation" with test_tabs {
  play(() => {
    house = opened(["Ann", "Bo"])
    house.expect_speech("Well, cats and hats", "Well, cats and hats", "", "4")
    marks = "Well... cats hate hats, and I agree"
    house.expect_speech("Well...cats hate hats,and I agree", marks, "Well... cats hats, and", "3")
  })
}

test "the count, the marks, the forecast and the record agree on where words end" with test_tabs {
  play(() => {
    exceptions = "Don't don’t dont ice-cream icecream 1,000 1000"
    (speech, marks, repeats, height) = each(
      (
        "cats/dogs cats--dogs cats🎩dogs cats…dogs",
        "cats/ dogs cats-- dogs cats🎩 dogs cats… dogs",
        "cats-- dogs cats🎩 dogs cats… dogs",
        "−4",
      ),
      (exceptions, exceptions, "don’t dont icecream 1000", "−1"),
      ("U.S.A. USA a", "U. S. A. USA a", "a", "3"),
      ("tea,2,tea", "tea, 2, tea", "tea", "1"),
    )
    opened(["Ann", "Bo"]).expect_speech(speech, marks, repeats, height)
  })
}

// The proofs are about the source, which the page runs as JavaScript and the server as native code.
test "the page and the server see through the same disguises" with test_tabs {
  play(() => {
    stack_next_deal([-5, 5])
    house = opened(["Ann", "Bo"])
    repeats = "STRASSE ｔｅａ 𝐓𝐞𝐚 tea cafe\u{301} οδος 𐐨"
    speech = "Straße tea café cafe ΟΔΟΣ 𐐀 {repeats}"
    typed = speech.replace("𝐓𝐞𝐚 tea", "𝐓𝐞𝐚 te\u{ad}a")
    house.expect_speech(speech, speech, repeats, "−1", typed: typed)
    house.skip_turns(5)
    expect house.shown().standings.map(it => "{it.name} {it.distance}") == ["Ann 4", "Bo 6"]
  })
}

test "an accent with nothing under it is shown, but isn't a word and changes none" with test_tabs {
  play(() => {
    house = opened(["Ann", "Bo"])
    tab = house.tab(house.member(0))
    tab.type("Your speech", "tea \u{301}")
    expect tab.is_visible("1 of 20 words") and tab.texts(css(".destination")) == ["To 1"]
    tab.click("Give the speech")
    house.speaker.send(Server.chair.rule(house.code, 0, :allow))
    expect house.tab(house.speaker).texts(css("#height, .record .speech")) == ["1", "tea \u{301}"]

    expect house.post_speech(1, "\u{301}").contains("A speech has 1 to 20 words")
    house.expect_speech("\u{301}tea", "\u{301}tea", "\u{301}tea", "0")
    house.expect_speech("te\u{301}a", "te\u{301}a", "", "1")
    tab.click("Words used")
    expect becomes_true(5s, () => tab.texts(css(".words-used li")) == ["tea ×2", "téa"])
  })
}

test "the words used and the result count both words of Hear,hear" with test_tabs {
  play(() => {
    house = opened(["Ann", "Bo"])
    house.expect_speech("Hear,hear!", "Hear, hear!", "hear!", "0")
    house.skip_turns(5)
    tab = house.tab(house.speaker)
    tab.click("Words used")
    expect tab.texts(css(".words-used li")) == ["hear ×2"]
    expect tab.is_visible("The House came to rest at 0.")
  })
}

test "words joined by commas stay fresh if they're ruled out" with test_tabs {
  play(() => {
    house = opened(["Ann", "Bo"])
    house.take_turn("hats,and,cats", :rule_out)
    expect house.tab(house.speaker).texts(css("#height, .void del")) == ["0", "hats,and,cats"]
    house.expect_speech("Hats.And.Cats", "Hats. And. Cats", "", "3")
  })
}

test "how to play says what ends a word, and what doesn't" with test_tabs {
  play(() => {
    house = opened(["Ann", "Bo"])
    tab = house.tab(house.member(0))
    tab.click("How to play")
    for part in [
      "emoji ends one", "apostrophe", "single hyphen", "two digits", "U.S.A.", "hats-hats",
    ] {
      expect tab.has_text(css(".word-rule"), part)
    }
  })
}
