// Sets up a debate for a scene, and plays its turns.
import test_tabs { BrowserTab, css }
import server/scenarios { TestClient }
import ./account { joined }
import ../share/game { Speech }
import ./chair { Ruling }
import ./dealing { stack_next_deal }
import ./envelopes { Contents }
import ./floor
import ./debates { ShownDebate }
import ./motions
import ./seats

pub data Player { name: Text, client: TestClient }
pub data House { code: Text, speaker: TestClient, members: List<Player> }

// Sam proposes a motion, and these people sit down.
pub fn gathered(names: [Str]) -> House {
  speaker = joined("Sam")
  code = speaker.send(Server.motions.propose("This House would give every cat a hat"))
  members = names.map(name => Player { name, client: joined(name) })
  for member in members { member.client.send(Server.seats.sit_down(code)) }
  House { code, speaker, members }
}

// Sam opens the debate too. Its members are then in the order that was drawn.
pub fn opened(names: [Str], is_sealed: Bool = false) -> House {
  var house = gathered(names)
  house.speaker.send(Server.chair.open(house.code, is_sealed))
  order = house.shown().members.map(member => member.name)
  house.members.sort_by(member => order.find(member.name) else panic("they sat down"))
  house
}

pub const ann = 0
pub const bo = 1
pub const cy = 2

// Ann, Bo and Cy speak in that order, and aim for 10, -5 and 20. Ann has taken the House to 3, the
// other turns have been passed, and Cy has yet to take her second.
pub fn in_second_round(is_sealed: Bool = true) -> House {
  stack_next_deal([10, -5, 20])
  house = opened(["Ann", "Bo", "Cy"], is_sealed: is_sealed)
  house.take_turn("Cats deserve hats")
  for _ in 0..4 { house.pass() }
  house
}

// Cy has passed again too.
pub fn in_last_round(is_sealed: Bool = true) -> House {
  house = in_second_round(is_sealed: is_sealed)
  house.pass()
  house
}

pub fn House.shown_to(self, viewer: TestClient) -> ShownDebate {
  viewer.send(Server.debates.show(@code))
}

pub fn House.shown(self) -> ShownDebate { @shown_to(@speaker) }

pub fn House.tab(self, viewer: TestClient) -> BrowserTab { viewer.open_tab("/debates/{@code}") }

pub fn House.member(self, position: Int) -> TestClient { @members[position].client }

// A member's target, as they see it themselves.
pub fn House.target(self, position: Int) -> Int {
  me = @shown_to(@member(position)).members.first_where(member => member.is_me)
  me?.target else panic("it hasn't been dealt")
}

// Whoever has the floor gives this speech.
pub fn House.speak(self, speech: Speech) {
  turn = @shown().turns.size
  @member(turn % @members.size).send(Server.floor.speak(@code, turn, speech))
}

pub fn House.pass(self) {
  turn = @shown().turns.size
  @member(turn % @members.size).send(Server.floor.pass(@code, turn))
}

pub fn House.take_turn(self, speech: Speech, ruling: Ruling = :allow) {
  @speak(speech)
  @rule(ruling)
}

pub fn House.rule(self, ruling: Ruling) {
  @speaker.send(Server.chair.rule(@code, @shown().turns.size, ruling))
}

pub fn House.skip_turns(self, count: Int) {
  first = @shown().turns.size
  for turn in first..first + count { @speaker.send(Server.chair.skip(@code, turn)) }
}

pub fn House.hand_in(self, position: Int, contents: Contents) {
  @member(position).send(Server.envelopes.hand_in(@code, contents))
}

pub fn House.skip_awaited(self, position: Int) {
  @speaker.send(Server.envelopes.skip(@code, @shown().members[position].id))
}

// In the last round, Cy, Ann and then Bo hand in.
pub fn House.hand_in_all(self, from_cy: Contents = :speech("Dogs deserve boots")) {
  @hand_in(cy, from_cy)
  @hand_in(ann, :speech("Dogs love warm hats"))
  @hand_in(bo, :speech("Boots, boots, boots!"))
}

// What the row of envelopes says of each, as in "Ann Sealed".
pub fn envelopes_on(tab: BrowserTab) -> List<Text> {
  tab.texts(css(".envelopes :is(.name, .stage)")).chunks(2).map(pair => pair.join(" "))
}
