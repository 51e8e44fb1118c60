// The chart, the record and the words used, which tell the story of the flight.
import test_tabs { css }
import server/scenarios { becomes_true }
import ./main { play }
import ./scenes { in_last_round, opened }

with scenarios

// With two members, the chart runs from 40 at the top to -20 at the bottom, and each turn
// is 15% wide, starting from 10%.
test "the chart follows the flight as it happens" with test_tabs {
  play(() => {
    house = opened(["Ann", "Bo"])
    tab = house.tab(house.speaker)
    expect tab.texts(css("#height")) == ["0"] and tab.count(css(".stop")) == 0

    house.play_five_turns()
    expect becomes_true(5s, () => tab.texts(css("#height")) == ["−2"])
    stops = [1, 2, 3, 4, 5].map(number => css(".stop:nth-of-type({number})"))
    expect stops.filter_map(stop => tab.attribute(stop, "cy"))
      == ["50%", "50%", "40%", "40%", "70%"]
    expect tab.attribute(stops[2], "cx") == "55%"
    third_leg = css(".leg[x2='55%']")
    expect tab.attribute(third_leg, "y1") == "50%" and tab.attribute(third_leg, "y2") == "40%"
    expect tab.count(css(".leg.idle")) == 2
    expect tab.attribute(css(".house"), "style") is some(style)
      and style.contains("top: 70%")
      and style.contains("left: 85%")
    expect tab.texts(css(".tick[y='50%']")) == ["10"] and tab.texts(css(".tick[y='0%']")) == ["40"]
    expect tab.texts(css(".round[x='55%']")) == ["Round 2"]
  })
}

test "the record has every turn, newest first, with what it did to the House" with test_tabs {
  play(() => {
    house = opened(["Ann", "Bo"])
    house.play_five_turns()
    (tab, first, second) = (house.tab(house.speaker), house.members[0].name, house.members[1].name)
    expect tab.texts(css(".byline")) == [
      "{first} · Round 3",
      "{second} · Round 2",
      "{first} · Round 2",
      "{second} · Round 1",
      "{first} · Round 1",
    ]
    expect tab.texts(css(".outcome"))
      == ["−18 at −2", "0 at 16", "+6 at 16", "0 at 10", "+10 at 10"]
    expect tab.texts(css(".void"))
      == ["Skipped by the Speaker.", "My dog prefers sausages. Off topic"]
    expect tab.texts(css(".record li:nth-child(3) .word.repeat")) == ["CAT,"]

    expect tab.texts(css(".benches .change")) == ["+10", "+6", "−18", "0", "0"]
    expect tab.texts(css(".benches [aria-current] .name")) == [second]
  })
}

test "the words used leave out a speech that's ruled out or still waiting" with test_tabs {
  play(() => {
    house = opened(["Ann", "Bo"])
    house.take_turn("Hats, HATS for cats!")
    house.take_turn("Dogs for hats", :rule_out)
    house.speak("Caps for cats")
    tab = house.tab(house.member(1))
    tab.click("Words used")
    expect tab.texts(css(".words-used li")) == ["cats", "for", "hats ×2"]
  })
}

test "the chart and the record mark the last round as sealed, just if it is" with test_tabs {
  play(() => {
    is_sealed = each(true, false)
    house = in_last_round(is_sealed: is_sealed)
    if is_sealed { house.hand_in_all() } else { house.speak("Dogs love warm hats") }
    tab = house.tab(house.speaker)
    expect tab.count(css(".stop")) == 6
    tab.click("Allow it")
    expect tab.count(css(".stop")) == 7
    expect tab.texts(css(".byline"))[..2]
      == [if is_sealed { "Ann · Round 3 Sealed" } else { "Ann · Round 3" }, "Cy · Round 2"]
    expect tab.count(css(".sealed-round[x='70%'][width='30%'], .sealed-label"))
      == if is_sealed { 2 } else { 0 }
    tab.click("How to play")
    expect tab.has_text(css(".sealed-rule"), "opened and ruled on in the order of speaking")
  })
}
