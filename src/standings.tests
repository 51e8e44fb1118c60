// The nearest target wins, and equally near ones share the win.
import test_tabs { css }
import server/scenarios { becomes_true }
import ./dealing { stack_next_deal }
import ./main { play }
import ./scenes { opened }

with scenarios

fn aiming_at(name: Str, target: Int) -> Member {
  Member { id: name, name, is_me: false, has_floor: false, target, seal: none }
}

test "the standings put the nearest first, and equally near targets share a place" {
  members = [aiming_at("Ann", 40), aiming_at("Bo", -5), aiming_at("Cy", 25)]
  expect rank(members, 10).map(it => "{it.place} {it.name} {it.distance}")
    == ["1 Bo 15", "1 Cy 15", "3 Ann 30"]
  expect rank(members, 11).map(it => "{it.place} {it.name} {it.distance}")
    == ["1 Cy 14", "2 Bo 16", "3 Ann 29"]
}

test "at the end, everyone sees every target and who won" with test_tabs {
  play(() => {
    house = opened(["Ann", "Bo"])
    targets = [house.target(0), house.target(1)]
    tab = house.tab(each(copy house.speaker, house.member(0)))
    house.play_five_turns()
    house.take_turn("Sausages would suit every dog better than millinery, frankly, surely.")
    expect becomes_true(5s, () => tab.is_visible("The House came to rest at 4."))

    // No two multiples of 5 are equally near to 4.
    misses = targets.map(target => (target - 4).abs())
    order = if misses[0] < misses[1] { [0, 1] } else { [1, 0] }
    expect tab.texts(css(".verdict h2")) == ["{house.members[order[0]].name} wins"]
    for row, at in order {
      expect tab.texts(css("tbody tr:nth-child({row + 1}) > *")) == [
        "{row + 1}",
        copy house.members[at].name,
        "{targets[at]}".replace("-", "−"),
        "{misses[at]}",
      ]
    }

    expect tab.count(css(".target")) == 2
  })
}

test "targets that are equally far above and below share the win, on both screens" with test_tabs {
  play(() => {
    stack_next_deal([5, 20, -15], first_seat: 2)
    house = opened(["Ann", "Bo", "Cy"])
    house.take_turn("No, no, no, no, no, no, no!")
    house.take_turn("These words would have lifted us to Ann", :rule_out)
    house.skip_turns(7)

    tab = house.tab(house.member(2))
    expect tab.is_visible("The House came to rest at −5.")
    expect tab.texts(css(".verdict h2")) == ["Cy and Ann share the win"]
    expect tab.texts(css("tbody tr > *")).join(" ") == "1 Cy −15 10 1 Ann 5 10 3 Bo 20 25"
    tab.visit("/")
    expect tab.texts(css("#past .badge")) == ["Cy and Ann share the win"]
  })
}
