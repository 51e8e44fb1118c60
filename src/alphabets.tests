// A speech is refused if one of its words mixes Latin, Greek and Cyrillic letters.
import test_tabs { css }
import server/scenarios
import ./main { play }
import ./scenes { opened }

with scenarios

const mixes_alphabets = "A word can't mix Latin, Greek and Cyrillic letters."

test "a repeat with a look-alike letter is refused, and the member keeps the floor" with test_tabs {
  play(() => {
    house = opened(["Ann", "Bo"])
    house.expect_speech("Cats deserve hats", "Cats deserve hats", "", "3")
    (tab, disguised) = (house.tab(house.member(1)), "Cats deserve h\u{430}ts")
    expect house.post_speech(1, disguised).contains(mixes_alphabets)

    tab.type("Your speech", disguised)
    expect tab.has_text(css("#mixed-words"), "“h\u{430}ts” mixes alphabets")
    expect tab.count(css(".forecast")) == 0
    tab.click("Give the speech")
    expect tab.is_visible(mixes_alphabets) and tab.is_visible("You have the floor")
    expect house.shown().awaiting_ruling is none

    house.expect_speech("Cats deserve hats", "Cats deserve hats", "Cats deserve hats", "0")
  })
}

test "a speech may have several alphabets, so long as no word does" with test_tabs {
  play(() => {
    house = opened(["Ann", "Bo"])
    speech = "hats шляпы καπέλα Tシャツ café"
    house.expect_speech(speech, speech, "", "5")
    expect house.post_speech(1, "hats-шляпы").contains(mixes_alphabets)
    house.expect_speech("hats/шляпы", "hats/ шляпы", "hats/ шляпы", "3")
  })
}

test "the page names just the mixed words, and the server refuses just what it does"
    with test_tabs {
  play(() => {
    house = opened(["Ann", "Bo"])
    tab = house.tab(house.member(0))
    (speech, named) = each(
      ("Buy (hats-шляпы), now!", "“hats-шляпы” mixes"),
      (
        "\u{421}ats d\u{435}serve fine h\u{3b1}ts",
        "“\u{421}ats”, “d\u{435}serve”, “h\u{3b1}ts” mix",
      ),
      ("𝐓𝛂 tea", "“𝐓𝛂” mixes"),
      ("st\u{202e}\u{430}h", "“st\u{430}h” mixes"),
      ("hats/шляпы Tシャツ 𝛂β", ""),
    )
    tab.type("Your speech", speech)
    expect tab.texts(css("#mixed-words")).map(it => Text(it.cut_text(" alphabets.").0)).join("")
      == named
    if each(true, false) { tab.click("Give the speech") } else { _ = house.post_speech(0, speech) }
    expect (house.shown().awaiting_ruling == speech) == named.is_empty()
  })
}
