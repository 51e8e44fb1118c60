// The Speaker opens a debate, and who speaks first is drawn by lot.
import server/scenarios
import ./account { joined }
import ./chair
import ./debates
import ./main { play }
import ./scenes { gather, gathered }

with scenarios

test "only the Speaker opens a debate, and only once" {
  play(() => {
    house = gathered(["Ann", "Bo"])
    opening = Server.chair.open(house.code)
    expect house.member(0).send(opening) fails e and e.message == "Only the Speaker can do that."
    house.speaker.send(opening)
    expect house.speaker.send(opening) fails e and e.message == "The debate has already opened."
  })
}

test "one member isn't enough for a debate" {
  play(() => {
    house = gathered(["Ann"])
    expect house.speaker.send(Server.chair.open(house.code)) fails e
      and e.message == "A debate needs at least two members."
  })
}

test "either member may be drawn to speak first" {
  play(() => {
    (sam, members) = (joined("Sam"), [joined("Ann"), joined("Bo")])
    var openers = Set<Text>()
    for _ in 0..40 {
      code = gather(sam, members, "More tea")
      sam.send(Server.chair.open(code))
      order = sam.send(Server.debates.show(code)).members
      expect order.map(member => member.has_floor) == [true, false]
      openers.add(order[0].name)
      if openers.size == 2 { break }
    }

    expect openers.size == 2
  })
}
