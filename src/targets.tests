// Each member is dealt a target as the debate opens, which only they see until the end.
import tasks
import server/scenarios
import ./account { joined, signed_in }
import ./chair
import ./dealing { stack_next_deal }
import ./floor
import ./main { play }
import ./scenes { gathered, opened }
import ./seats

with scenarios

test "the lots decide who speaks first, and each seat's target" {
  play(() => {
    stack_next_deal([5, 50, -15], first_seat: 1)
    house = opened(["Ann", "Bo", "Cy"])
    expect house.members.map(member => member.name) == ["Bo", "Cy", "Ann"]
    expect [0, 1, 2].map(position => house.target(position)) == [50, -15, 5]
  })
}

test "every member is dealt a target, even if the server crashes as the debate opens" {
  play(() => {
    house = gathered(["Ann", "Bo"])
    same_call = house.speaker.with_header("idempotency-key", "opening")
    _ = simulate(() => same_call.post_call(Server.chair.open(house.code)))
    same_call.send(Server.chair.open(house.code))
    expect house.target(0) != house.target(1)
  })
}

test "someone who sits down as the debate opens has either a seat and a target, or neither" {
  play(() => {
    house = gathered(["Ann", "Bo"])
    clients = [joined("Cy"), copy house.speaker]
    racing = [Server.seats.sit_down(house.code), Server.chair.open(house.code)]
    simulate(only: [], () => {
      worked = tasks.map_index(2, i => clients[i].post_call(racing[i]).status() == 200)
      seat = house.shown_to(clients[0]).members.first_where(member => member.is_me)
      expect worked[1]
        and (seat is not none) == worked[0]
        and (seat?.target is not none) == worked[0]
    })
  })
}

test "a member sees their own target, and the Speaker, an onlooker and an admin see none" {
  play(() => {
    house = opened(["Ann", "Bo", "Cy"])
    for player in house.members {
      visible = house.shown_to(player.client).members.filter(member => member.target is not none)
      expect visible.map(member => member.name) == [player.name]
    }

    for outsider in [copy house.speaker, joined("Di"), signed_in("admin")] {
      expect house.shown_to(outsider).members.all(member => member.target is none)
    }
  })
}

test "the ruling on the last speech ends the debate, and only then are the targets shown" {
  play(() => {
    house = opened(["Ann", "Bo", "Cy"])
    dealt = [0, 1, 2].map(position => house.target(position))
    house.skip_turns(8)
    house.speak("The last word")
    expect house.shown().phase is :sitting
    expect house.shown().members.all(member => member.target is none)

    house.speaker.send(Server.chair.rule(house.code, 8, :allow))
    expect house.shown().phase is :ended
    expect house.shown().members.filter_map(member => member.target) == dealt
    expect house.member(0).send(Server.floor.speak(house.code, 9, "More")) fails e
      and e.message == "The debate has ended."
  })
}
