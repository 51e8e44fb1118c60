import server/scenarios
import ./account { joined, signed_in }
import ./scenes { gathered, opened }
import ./main { play }
import ./seats

with scenarios

test "only the Speaker opens a debate, and only once" {
  play(() => {
    house = gathered(["Ann", "Bo"])
    opening = Server.chair.open(house.code)
    expect house.member(0).send(opening) fails e and e.message == "Only the Speaker can do that."
    house.speaker.send(opening)
    expect house.speaker.send(opening) fails e and e.message == "The debate has already opened."
  })
}

test "one member isn't enough for a debate" {
  play(() => {
    house = gathered(["Ann"])
    expect house.speaker.send(Server.chair.open(house.code)) fails e
      and e.message == "A debate needs at least two members."
  })
}

test "nobody comes or goes once the debate has opened" {
  play(() => {
    house = opened(["Ann", "Bo"])
    expect joined("Cy").send(Server.seats.sit_down(house.code)) fails e
      and e.message == "The debate has already opened."
    expect house.speaker.send(Server.seats.unseat(house.code, house.shown().members[0].id)) fails e
      and e.message == "The debate has already opened."
  })
}

test "a member sees their own target, and the Speaker, an onlooker and an admin see none" {
  play(() => {
    house = opened(["Ann", "Bo", "Cy"])
    for player in house.members {
      visible = house.shown_to(player.client).members.filter(member => member.target is not none)
      expect visible.map(member => member.name) == [player.name]
    }

    for outsider in [copy house.speaker, joined("Di"), signed_in("admin")] {
      expect house.shown_to(outsider).members.all(member => member.target is none)
    }
  })
}
