// How names are drawn among other text. The numbered cases are those of the ticket "Five faults:
// hidden characters, an uncovered target and muddled names".
import test_tabs { BrowserTab, css }
import server/scenarios { becomes_true, move_clock }
import ./account { joined_as }
import ./chair
import ./dealing { stack_next_deal }
import ./main { play }
import ./motions
import ./scenes { House, Player }
import ./seats

with scenarios

// The members sit down in this order.
fn gathered_by(speaker_name: Str, names: [Str]) -> House {
  speaker = joined_as(speaker_name, "speaker")
  var house = House { code: speaker.send(Server.motions.propose("Hats")), speaker, members: [] }
  for seat, name in names {
    client = joined_as(name, "member{seat}")
    client.send(Server.seats.sit_down(house.code))
    house.members.push(Player { name, client })
  }

  house
}

fn open_sealed(house: House, first_seat: Int = 0) {
  stack_next_deal([10, -5], first_seat: first_seat)
  house.speaker.send(Server.chair.open(house.code, true))
}

test "case 7: a Hebrew Speaker's name leaves its line on the order paper in order" with test_tabs {
  set_time_limit(2m)
  play(() => {
    house = gathered_by("שרה", ["Ann"])
    _ = house.member(0).send(Server.motions.propose("Boots"))
    move_clock(70s)
    tab = house.member(0).open_tab("/")
    expect tab.texts(css("#current small"))
      == ["Speaker: Ann · 1 minute ago", "Speaker: שרה · 1 minute ago"]

    // If the name came between the "1" and the rest, the time would be wider than it is for Ann.
    times = tab.bounding_boxes(css("#current time"))
    expect (times[1].width - times[0].width).abs() < 0.5
  })
}

test "case 8: a name can't be turned around, or turn the text after it" with test_tabs {
  play(() => {
    house = gathered_by("Sam", ["\u{202e}maS", "Bo"])
    open_sealed(house)
    house.pass()
    tab = house.tab(house.speaker)
    expect tab.texts(css(".byline")) == ["maS · Round 1"]
    expect tab.texts(css(".benches .name")) == ["maS", "Bo"]
    expect tab.texts(css(".benches .seat-avatar")) == ["M", "B"]
  })
}
