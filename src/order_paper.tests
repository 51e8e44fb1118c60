import test_tabs { css }
import server/scenarios { TestClient, becomes_true, wait }
import ./account { joined }
import ./main { play }
import ./motions
import ./scenes { gathered, opened }
import ./chair
import ./seats

with scenarios

fn badges(person: TestClient) -> List<Text> { person.open_tab("/").texts(css("#current .badge")) }

test "the first screen says whose move it is, and lists nobody else's debates" with test_tabs {
  play(() => {
    house = opened(["Ann", "Bo"])
    people = [copy house.speaker, house.member(0), house.member(1)]
    expect people.flat_map(it => badges(it)) == ["In flight", "Your move", "In flight"]
    house.speak("Hats")
    expect people.flat_map(it => badges(it)) == ["Your move", "In flight", "In flight"]
    expect joined("Cy").open_tab("/").is_visible("You aren't in a debate at the moment.")
  })
}

test "debates are listed newest first, and move to the past with their winner" with test_tabs {
  play(() => {
    house = opened(["Ann", "Bo"])
    wait(1m)
    _ = house.speaker.send(Server.motions.propose("More tea"))
    tab = house.speaker.open_tab("/")
    expect tab.texts(css("#current a")) == ["More tea", "This House would give every cat a hat"]

    house.take_turn("Hats")
    house.skip_turns(5)
    winner = if (house.target(0) - 1).abs() < (house.target(1) - 1).abs() { 0 } else { 1 }
    expect becomes_true(5s, () => tab.texts(css("#current a")) == ["More tea"])
    expect tab.texts(css("#past .badge")) == ["{house.members[winner].name} wins"]
  })
}

test "past debates come ten at a time" with test_tabs {
  play(() => {
    sam = joined("Sam")
    for number in 1..=12 {
      sam.send(Server.chair.abandon(sam.send(Server.motions.propose("Motion {number}"))))
      wait(1s)
    }

    tab = sam.open_tab("/")
    expect tab.count(css("#past li")) == 10 and tab.texts(css("#past li a"))[0] == "Motion 12"
    tab.click("Older")
    expect tab.texts(css("#past li a")) == ["Motion 2", "Motion 1"]
  })
}

test "debates that are under way come fifty at a time" with test_tabs {
  play(() => {
    sam = joined("Sam")
    for number in 1..=52 {
      _ = sam.send(Server.motions.propose("Motion {number}"))
      wait(1s)
    }

    tab = sam.open_tab("/")
    expect tab.count(css("#current li")) == 50 and tab.texts(css("#current li a"))[0] == "Motion 52"
    tab.click("Older")
    expect tab.texts(css("#current li a")) == ["Motion 2", "Motion 1"]
    tab.click("Newest")
    expect tab.count(css("#current li")) == 50
  })
}

// A listing has its debate's code, which is all that it takes to watch.
test "a debate isn't listed for someone who only watched, or who gave up their seat" {
  play(() => {
    house = gathered(["Ann", "Bo"])
    (ann, cy) = (house.member(0), joined("Cy"))
    ann.send(Server.seats.unseat(house.code, house.shown_to(cy).members[0].id))
    if each(false, true) { house.speaker.send(Server.chair.abandon(house.code)) }

    listed = Server.order_paper.mine(none)
    expect [ann, house.member(1), cy].map(it => it.post_call(listed).contains(house.code))
      == [false, true, false]
  })
}

test "one person's link to older debates shows another only their own" {
  play(() => {
    (sam, ann) = (joined("Sam"), joined("Ann"))
    for speaker in [copy sam, copy ann] {
      for _ in 0..11 {
        speaker.send(Server.chair.abandon(speaker.send(Server.motions.propose("More tea"))))
      }
    }

    older = sam.send(Server.order_paper.mine(none)).older
    expect sam.send(Server.order_paper.mine(older)).past.size == 1
    expect ann.send(Server.order_paper.mine(older)).past.map(it => it.speaker)
      == List.filled(10, Text("Ann"))
  })
}
