// Reads back what the debate screen shows.
import test_tabs { css }
import server/scenarios { becomes_true }
import ./main { play }
import ./scenes { House, opened }

with scenarios

// Takes five of two members' six turns, which leave the House at 10, 10, 16, 16 and -2.
fn play_five_turns(house: House) {
  house.take_turn("Every cat deserves a hat, for dignity and warm ears.")
  house.take_turn("My dog prefers sausages.", :rule_out)
  house.take_turn("My dog agrees: one CAT, some tiny fedora!")
  house.skip_turns(1)
  house.take_turn("hat ".repeat(18))
}

// With two members, the chart runs from 40 at the top to -20 at the bottom.
test "the chart follows the flight as it happens" with test_tabs {
  play(() => {
    house = opened(["Ann", "Bo"])
    tab = house.tab(house.speaker)
    expect tab.texts(css("#height")) == ["0"] and tab.count(css(".stop")) == 0

    play_five_turns(house)
    expect becomes_true(5s, () => tab.texts(css("#height")) == ["−2"])
    stops = [1, 2, 3, 4, 5].map(number => css(".stop:nth-of-type({number})"))
    expect stops.filter_map(stop => tab.attribute(stop, "cy"))
      == ["50%", "50%", "40%", "40%", "70%"]
    expect tab.attribute(stops[2], "cx") == "50%"
    third_leg = css(".leg[x2='50%']")
    expect tab.attribute(third_leg, "y1") == "50%" and tab.attribute(third_leg, "y2") == "40%"
    expect tab.count(css(".leg.idle")) == 2
    expect tab.attribute(css(".house"), "style") is some(style) and style.contains("top: 70%")
  })
}

test "a member's chart has their target, which they can cover, and the Speaker's has none"
    with test_tabs {
  play(() => {
    house = opened(["Ann", "Bo"])
    expect house.tab(house.speaker).count(css(".target, #my-target")) == 0

    (tab, target) = (house.tab(house.member(1)), house.target(1))
    written = "{target}".replace("-", "−")
    expect tab.texts(css("#my-target, .target")) == [copy written, "{written} · You"]
    expect tab.attribute(css(".target"), "style") is some(style)
      and style.contains("top: {(40 - target) * 100 / 60}")
    tab.click("Cover my target")
    expect tab.count(css(".target, #my-target, #gap")) == 0
  })
}
