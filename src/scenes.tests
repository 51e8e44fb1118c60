// Sets up a debate for a scene, and plays its turns.
import test_tabs { BrowserTab }
import server/scenarios { TestClient }
import ./account { joined }
import ../share/game { Speech }
import ./chair { Ruling }
import ./floor
import ./debates { ShownDebate }
import ./motions
import ./seats

pub data Player { name: Text, client: TestClient }
pub data House { code: Text, speaker: TestClient, members: List<Player> }

// Sam proposes a motion, and these people sit down.
pub fn gathered(names: [Str]) -> House {
  speaker = joined("Sam")
  code = speaker.send(Server.motions.propose("This House would give every cat a hat"))
  members = names.map(name => Player { name, client: joined(name) })
  for member in members { member.client.send(Server.seats.sit_down(code)) }
  House { code, speaker, members }
}

// Sam opens the debate too. Its members are then in the order that was drawn.
pub fn opened(names: [Str], is_sealed: Bool = false) -> House {
  var house = gathered(names)
  house.speaker.send(Server.chair.open(house.code, is_sealed))
  order = house.shown().members.map(member => member.name)
  house.members.sort_by(member => order.find(member.name) else panic("they sat down"))
  house
}

pub fn House.shown_to(self, viewer: TestClient) -> ShownDebate {
  viewer.send(Server.debates.show(@code))
}

pub fn House.shown(self) -> ShownDebate { @shown_to(@speaker) }

pub fn House.tab(self, viewer: TestClient) -> BrowserTab { viewer.open_tab("/debates/{@code}") }

pub fn House.member(self, position: Int) -> TestClient { @members[position].client }

// A member's target, as they see it themselves.
pub fn House.target(self, position: Int) -> Int {
  me = @shown_to(@member(position)).members.first_where(member => member.is_me)
  me?.target else panic("it hasn't been dealt")
}

// Whoever has the floor gives this speech.
pub fn House.speak(self, speech: Speech) {
  turn = @shown().turns.size
  @member(turn % @members.size).send(Server.floor.speak(@code, turn, speech))
}

pub fn House.take_turn(self, speech: Speech, ruling: Ruling = :allow) {
  @speak(speech)
  @speaker.send(Server.chair.rule(@code, @shown().turns.size, ruling))
}

pub fn House.skip_turns(self, count: Int) {
  first = @shown().turns.size
  for turn in first..first + count { @speaker.send(Server.chair.skip(@code, turn)) }
}
