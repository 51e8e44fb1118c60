import test_tabs { css, open_tab }
import server/scenarios { becomes_true, kill, start, wait }
import ./account { join_by_form, joined }
import ./debates
import ./main { play }
import ./scenes { gathered, opened }

with scenarios

test "whoever proposes a motion is its Speaker, and it can't be blank" with test_tabs {
  play(() => {
    tab = open_tab("/")
    join_by_form(tab, "sam")
    tab.type("Your motion", " ")
    tab.click("Propose the motion")
    expect tab.is_visible("Enter a motion of up to 140 characters.")

    tab.type("Your motion", "This House would ban Tuesdays")
    tab.click("Propose the motion")
    expect tab.texts(css("h1")) == ["This House would ban Tuesdays"]
    expect tab.has_text(css("hgroup"), "Speaker: sam")
  })
}

test "a Speaker with no ideas can ask for one after another" with test_tabs {
  play(() => {
    tab = joined("sam").open_tab("/")
    tab.click("Suggest")
    first = tab.value("Your motion")
    tab.click("Suggest")
    second = tab.value("Your motion")
    tab.click("Propose the motion")
    expect second != first and tab.texts(css("h1")) == [second]
    tab.click("The Rising House")
    expect tab.value("Your motion") == ""
  })
}

test "of two people who propose the next motion, the slower is invited to the other's"
    with test_tabs {
  play(() => {
    house = opened(["Ann", "Bo"])
    house.skip_turns(6)
    (slow, quick) = (house.tab(house.speaker), house.tab(house.member(0)))
    slow.type("Your motion", "More tea")
    quick.type("Your motion", "More cake")
    slow.set_network(:late_request(3s))
    slow.click("Propose the motion")
    quick.click("Propose the motion")
    expect quick.texts(css("h1")) == ["More cake"] and quick.is_visible("You're the Speaker")

    expect becomes_true(10s, () => slow.has_text(css("body"), "Someone has just proposed"))
    slow.set_network(:ok)
    slow.click("Go to the next debate")
    expect slow.address() == quick.address() and slow.is_visible("Take a seat")
  })
}

test "the next motion waits for the end, and can't come from the gallery" {
  play(() => {
    house = opened(["Ann", "Bo"])
    proposing = Server.motions.propose("More tea", house.code)
    expect house.speaker.send(proposing) fails e and e.message == "This debate isn't over yet."
    house.skip_turns(6)
    expect joined("Cy").send(proposing) fails e and e.kind is :forbidden
  })
}

test "the gallery is shown the way to the next debate too, where every seat is free" {
  play(() => {
    house = opened(["Ann", "Bo"])
    house.skip_turns(6)
    code = house.member(0).send(Server.motions.propose("More tea", house.code))
    cy = joined("Cy")
    expect house.shown_to(cy).sequel?.code == code
    next = cy.send(Server.debates.show(code))
    expect next.speaker == house.members[0].name and next.members.is_empty()
  })
}

const too_many = "You can propose up to 100 motions a day. Please try again tomorrow."

// Debates are kept for good, and a full server refuses everyone's.
test "one account can propose 100 motions a day and no more, which holds up nobody else" {
  play(() => {
    (sam, ann) = (joined("Sam"), joined("Ann"))
    for _ in 0..100 { _ = sam.send(Server.motions.propose("More tea")) }
    expect sam.send(Server.motions.propose("More tea")) fails e and e.message == too_many
    _ = ann.send(Server.motions.propose("More cake"))
    wait(23h)
    expect sam.send(Server.motions.propose("More tea")) fails e and e.message == too_many
    wait(2h)
    _ = sam.send(Server.motions.propose("More tea"))
  })
}

test "a next motion that's refused counts toward the day's limit, until the server restarts" {
  play(() => {
    house = gathered([])
    for _ in 0..99 {
      expect house.speaker.send(Server.motions.propose("More tea", house.code)) fails e
        and e.message == "This debate isn't over yet."
    }

    proposing = Server.motions.propose("More cake")
    expect house.speaker.send(proposing) fails e and e.message == too_many
    kill()
    start([])
    expect house.speaker.send(Server.debates.show(house.speaker.send(proposing))).motion
      == "More cake"
  })
}
