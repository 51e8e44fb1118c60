import test_tabs
import server/scenarios
import ./account { joined, signed_in }
import ./scenes { gathered, opened }
import ./main { play }
import ./seats
import ./floor

with scenarios

test "only the Speaker opens a debate, and only once" {
  play(() => {
    house = gathered(["Ann", "Bo"])
    opening = Server.chair.open(house.code)
    expect house.member(0).send(opening) fails e and e.message == "Only the Speaker can do that."
    house.speaker.send(opening)
    expect house.speaker.send(opening) fails e and e.message == "The debate has already opened."
  })
}

test "one member isn't enough for a debate" {
  play(() => {
    house = gathered(["Ann"])
    expect house.speaker.send(Server.chair.open(house.code)) fails e
      and e.message == "A debate needs at least two members."
  })
}

test "nobody comes or goes once the debate has opened" {
  play(() => {
    house = opened(["Ann", "Bo"])
    expect joined("Cy").send(Server.seats.sit_down(house.code)) fails e
      and e.message == "The debate has already opened."
    expect house.speaker.send(Server.seats.unseat(house.code, house.shown().members[0].id)) fails e
      and e.message == "The debate has already opened."
  })
}

test "a member sees their own target, and the Speaker, an onlooker and an admin see none" {
  play(() => {
    house = opened(["Ann", "Bo", "Cy"])
    for player in house.members {
      visible = house.shown_to(player.client).members.filter(member => member.target is not none)
      expect visible.map(member => member.name) == [player.name]
    }

    for outsider in [copy house.speaker, joined("Di"), signed_in("admin")] {
      expect house.shown_to(outsider).members.all(member => member.target is none)
    }
  })
}

test "only the Speaker can abandon a debate, which stops it and shows no targets" with test_tabs {
  play(() => {
    house = opened(["Ann", "Bo"])
    expect not house.tab(house.member(0)).is_visible("Abandon the debate")
    expect house.member(0).send(Server.chair.abandon(house.code)) fails e and e.kind is :forbidden

    tab = house.tab(house.speaker)
    tab.click("Abandon the debate")
    tab.click("Abandon it")
    expect tab.is_visible("The Speaker abandoned this debate")
    expect house.shown().members.all(member => member.target is none)
    expect house.member(0).send(Server.floor.speak(house.code, 0, "Wait!")) fails e
      and e.message == "The Speaker has abandoned the debate."
  })
}

test "the Speaker can't take a win away by abandoning a debate that has ended" {
  play(() => {
    house = opened(["Ann", "Bo"])
    house.skip_turns(6)
    expect house.speaker.send(Server.chair.abandon(house.code)) fails e
      and e.message == "The debate has ended."
  })
}
