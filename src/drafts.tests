// A member may draft their next speech before their turn, and nobody else sees it.
import test_tabs { css }
import server/scenarios { becomes_true, wait }
import ./main { play }
import ./scenes { ann, bo, in_second_round, opened }

with scenarios

test "a member drafts ahead, and sees their words go stale as others say them" with test_tabs {
  play(() => {
    house = opened(["Ann", "Bo"])
    tab = house.tab(house.member(1))
    tab.type("Draft your next speech", "Hats keep ears warm")
    expect tab.texts(css(".sums")) == ["4 fresh, 0 repeated"]
      and not tab.is_visible("Give the speech")

    house.take_turn("Cats deserve hats")
    expect becomes_true(5s, () => tab.title().starts_with("Your move"))
    expect tab.texts(css(".forecast > *")) == ["+2", "3 fresh, 1 repeated", "To 5"]
    tab.click("Give the speech")
    expect house.shown().awaiting_ruling == "Hats keep ears warm"
    expect tab.value("Draft your next speech") == ""
  })
}

test "nobody else sees a draft" with test_tabs {
  play(() => {
    house = opened(["Ann", "Bo"])
    (first, second) = (house.tab(house.member(0)), house.tab(house.member(1)))
    first.type("Your speech", "Bonnets")
    second.type("Draft your next speech", "Fedoras")
    wait(1m)
    expect first.screen().contains("Bonnets") and not first.screen().contains("Fedoras")
    expect second.screen().contains("Fedoras") and not second.screen().contains("Bonnets")
    expect not house.tab(house.speaker).screen().contains(each("Bonnets", "Fedoras"))
  })
}

test "there's nothing to draft after a member's third speech" with test_tabs {
  play(() => {
    house = opened(["Ann", "Bo"])
    house.skip_turns(4)
    house.speak("Hats")
    expect [0, 1].map(at => house.tab(house.member(at)).count(css("textarea"))) == [0, 1]
  })
}

test "a draft of a closing speech is kept when the sealed round begins" with test_tabs {
  play(() => {
    house = in_second_round()
    tab = house.tab(house.member(bo))
    tab.type("Draft your next speech", "Boots for cats")
    house.speak("Boots too")
    wait(5s)
    expect not tab.is_visible("Hand it in")
    house.rule(:allow)
    house.hand_in(ann, :pass)
    expect becomes_true(5s, () => tab.is_visible("Still awaited: Bo, Cy"))
    if each(false, true) { tab.reload() }
    expect tab.value("Your speech") == "Boots for cats"
    expect tab.texts(css(".forecast > *")) == ["−1", "1 fresh, 2 repeated", "To 4"]
    tab.click("Hand it in")
    expect house.shown_to(house.member(bo)).my_envelope == :speech("Boots for cats")
  })
}
