import tasks
import test_tabs
import server/scenarios
import ./account { joined, signed_in }
import ./scenes { gathered, opened }
import ./main { play }
import ./seats
import ./floor
import ./motions
import ./debates
import ./dealing { stack_next_deal }

with scenarios

test "only the Speaker opens a debate, and only once" {
  play(() => {
    house = gathered(["Ann", "Bo"])
    opening = Server.chair.open(house.code)
    expect house.member(0).send(opening) fails e and e.message == "Only the Speaker can do that."
    house.speaker.send(opening)
    expect house.speaker.send(opening) fails e and e.message == "The debate has already opened."
  })
}

test "one member isn't enough for a debate" {
  play(() => {
    house = gathered(["Ann"])
    expect house.speaker.send(Server.chair.open(house.code)) fails e
      and e.message == "A debate needs at least two members."
  })
}

test "nobody comes or goes once the debate has opened" {
  play(() => {
    house = opened(["Ann", "Bo"])
    expect joined("Cy").send(Server.seats.sit_down(house.code)) fails e
      and e.message == "The debate has already opened."
    expect house.speaker.send(Server.seats.unseat(house.code, house.shown().members[0].id)) fails e
      and e.message == "The debate has already opened."
  })
}

test "a member sees their own target, and the Speaker, an onlooker and an admin see none" {
  play(() => {
    house = opened(["Ann", "Bo", "Cy"])
    for player in house.members {
      visible = house.shown_to(player.client).members.filter(member => member.target is not none)
      expect visible.map(member => member.name) == [player.name]
    }

    for outsider in [copy house.speaker, joined("Di"), signed_in("admin")] {
      expect house.shown_to(outsider).members.all(member => member.target is none)
    }
  })
}

test "only the Speaker can abandon a debate, which stops it and shows no targets" with test_tabs {
  play(() => {
    house = opened(["Ann", "Bo"])
    expect not house.tab(house.member(0)).is_visible("Abandon the debate")
    expect house.member(0).send(Server.chair.abandon(house.code)) fails e and e.kind is :forbidden

    tab = house.tab(house.speaker)
    tab.click("Abandon the debate")
    tab.click("Abandon it")
    expect tab.is_visible("The Speaker abandoned this debate")
    expect house.shown().members.all(member => member.target is none)
    expect house.member(0).send(Server.floor.speak(house.code, 0, "Wait!")) fails e
      and e.message == "The Speaker has abandoned the debate."
  })
}

test "the Speaker can't take a win away by abandoning a debate that has ended" {
  play(() => {
    house = opened(["Ann", "Bo"])
    house.skip_turns(6)
    expect house.speaker.send(Server.chair.abandon(house.code)) fails e
      and e.message == "The debate has ended."
  })
}

test "either member may be drawn to speak first" {
  play(() => {
    (sam, members) = (joined("Sam"), [joined("Ann"), joined("Bo")])
    var openers = Set<Text>()
    for _ in 0..40 {
      code = sam.send(Server.motions.propose("More tea"))
      for member in members { member.send(Server.seats.sit_down(code)) }
      sam.send(Server.chair.open(code))
      order = sam.send(Server.debates.show(code)).members
      expect order.map(member => member.has_floor) == [true, false]
      openers.add(order[0].name)
      if openers.size == 2 { break }
    }

    expect openers.size == 2
  })
}

test "someone who sits down as the debate opens has either a seat and a target, or neither" {
  play(() => {
    house = gathered(["Ann", "Bo"])
    clients = [joined("Cy"), copy house.speaker]
    racing = [Server.seats.sit_down(house.code), Server.chair.open(house.code)]
    simulate(only: [], () => {
      worked = tasks.map_index(2, i => clients[i].post_call(racing[i]).status() == 200)
      seat = house.shown_to(clients[0]).members.first_where(member => member.is_me)
      expect worked[1]
        and (seat is not none) == worked[0]
        and (seat?.target is not none) == worked[0]
    })
  })
}

test "every member is dealt a target, even if the server crashes as the debate opens" {
  play(() => {
    house = gathered(["Ann", "Bo"])
    same_call = house.speaker.with_header("idempotency-key", "opening")
    _ = simulate(() => same_call.post_call(Server.chair.open(house.code)))
    same_call.send(Server.chair.open(house.code))
    expect house.target(0) != house.target(1)
  })
}

test "the lots decide who speaks first, and each seat's target" {
  play(() => {
    stack_next_deal([5, 50, -15], first_seat: 1)
    house = opened(["Ann", "Bo", "Cy"])
    expect house.members.map(member => member.name) == ["Bo", "Cy", "Ann"]
    expect [0, 1, 2].map(position => house.target(position)) == [50, -15, 5]
  })
}
