// How a sealed round is laid out on a phone, with the House full.
import test_tabs { BrowserTab, css }
import server/scenarios { TestClient, becomes_true }
import ./dealing { stack_next_deal }
import ./main { play }
import ./scenes { House, ann, opened }

with scenarios

fn in_full_sealed_round() -> House {
  stack_next_deal([5, 10, 15, 20, 25, 30, 35, 40])
  names = ["Ann", "Bo", "Bartholomew", "Di", "Mary-Wollstonecraft", "Flo", "Gwen", "Hal"]
  house = opened(names, is_sealed: true)
  house.skip_turns(16)
  house
}

fn on_phone(house: House, viewer: TestClient) -> BrowserTab {
  tab = house.tab(viewer)
  tab.resize(390, 844)
  tab
}

fn top_down(tab: BrowserTab) -> List<Str> {
  parts: List<Str> = [".sky", ".envelopes", "#floor", ".benches", ".papers"]
  parts.sorted_by(part => Int(tab.bounding_box(css(part)).y.to_int_clamped(-9_999, 9_999)))
}

const floor_first: List<Str> = [".sky", "#floor", ".envelopes", ".benches", ".papers"]
const envelopes_first: List<Str> = [".sky", ".envelopes", "#floor", ".benches", ".papers"]

test "the speech form and the ruling buttons are above the envelopes just on that person's move"
    with test_tabs {
  set_time_limit(2m)
  play(() => {
    house = in_full_sealed_round()
    (member, sam) = (on_phone(house, house.member(ann)), on_phone(house, house.speaker))
    expect top_down(member) == floor_first and top_down(sam) == envelopes_first
    member.type("Your speech", "Hats off")
    member.click("Hand it in")
    expect top_down(member) == envelopes_first

    for position in 1..8 { house.hand_in(position, :pass) }
    expect becomes_true(5s, () => sam.is_visible("Allow it"))
    expect sam.texts(css("#floor .speech")) == ["Hats off"]
    expect top_down(sam) == floor_first and top_down(member) == envelopes_first

    sam.resize(1280, 720)
    expect top_down(sam)[0] == ".envelopes"
  })
}

test "each name under an envelope takes one line, and keeps to its own place" with test_tabs {
  set_time_limit(2m)
  play(() => {
    house = in_full_sealed_round()
    tab = on_phone(house, each(house.member(2), copy house.speaker))
    (names, places) =
      (tab.bounding_boxes(css(".envelopes .name")), tab.bounding_boxes(css(".envelopes li")))
    expect names.size == 8 and not tab.overflows_horizontally(css(".envelopes"))
    for at, name in names {
      expect (name.height - names[ann].height).abs() < 1.0
      expect name.x >= places[at].x and name.x + name.width <= places[at].x + places[at].width
    }
  })
}
