// The helpers that scenes share, which set up a debate, look at it and make its moves.
import json
import test_tabs { BrowserTab, css }
import server/scenarios { Reply, TestClient }
import ../share/game { Speech, Turn }
import ../share/scoring
import ./account { joined_as }
import ./chair { Ruling }
import ./dealing { stack_next_deal }
import ./envelopes { Contents }
import ./floor
import ./debates { ShownDebate }
import ./motions
import ./order_paper
import ./seats

// `mailbox` is what they sign in with.
pub data Player { name: Text, mailbox: Text, client: TestClient }
pub data House { code: Text, speaker: TestClient, members: List<Player> }

// ## Setting up

// The Speaker proposes a motion, and the members sit down in this order. Returns the debate's code.
pub fn gather(speaker: TestClient, members: [TestClient], motion: Text) -> Text {
  code = speaker.send(Server.motions.propose(motion))
  for member in members { member.send(Server.seats.sit_down(code)) }
  code
}

// The same, with a new account for each person. They may have any names, even the same one.
pub fn gathered(names: [Str], speaker_name: Str = "Sam") -> House {
  speaker = joined_as(speaker_name, "speaker")
  var members = List<Player>()
  for seat, name in names {
    mailbox: Text = "member{seat}"
    members.push(Player { name, client: joined_as(name, mailbox), mailbox })
  }

  code = gather(speaker, members.map(it => it.client), "This House would give every cat a hat")
  House { code, speaker, members }
}

// Sam opens the debate too. Its members are then in the order that was drawn.
pub fn opened(names: [Str], is_sealed: Bool = false) -> House {
  var house = gathered(names)
  house.open(is_sealed: is_sealed)
  order = house.shown().members.map(member => member.name)
  house.members.sort_by(member => order.find(member.name) else panic("they sat down"))
  house
}

// The same people gather for another debate, in the order that they speak in this one.
pub fn House.gathered_again(self, motion: Text) -> House {
  House { ..self, code: gather(@speaker, @members.map(it => it.client), motion) }
}

pub const ann = 0
pub const bo = 1
pub const cy = 2

// Ann, Bo and Cy speak in that order, and aim for 10, -5 and 20.
pub fn about_to_begin(is_sealed: Bool = false) -> House {
  stack_next_deal([10, -5, 20])
  opened(["Ann", "Bo", "Cy"], is_sealed: is_sealed)
}

// Ann opens with one of these, which take the House to 3 and to 13. Only the second can be copied.
const short_speech: Speech = "Cats deserve hats"
pub const cats: Speech = "Every cat in this land deserves a warm hat before the winter comes"

// Ann's speech has been allowed, the other turns have been passed, and Cy has yet to take her
// second.
pub fn in_second_round(is_sealed: Bool = true, from_ann: Speech = short_speech) -> House {
  house = about_to_begin(is_sealed: is_sealed)
  house.take_turn(from_ann)
  for _ in 0..4 { house.pass() }
  house
}

// Cy has passed again too.
pub fn in_last_round(is_sealed: Bool = true, from_ann: Speech = short_speech) -> House {
  house = in_second_round(is_sealed: is_sealed, from_ann: from_ann)
  house.pass()
  house
}

// ## Looking

pub fn House.shown_to(self, viewer: TestClient) -> ShownDebate {
  viewer.send(Server.debates.show(@code))
}

pub fn House.shown(self) -> ShownDebate { @shown_to(@speaker) }

pub fn House.tab(self, viewer: TestClient) -> BrowserTab { viewer.open_tab("/debates/{@code}") }

pub fn House.member(self, position: Int) -> TestClient { @members[position].client }

// A member's target, as they see it themselves.
pub fn House.target(self, position: Int) -> Int {
  me = @shown_to(@member(position)).members.first_where(member => member.is_me)
  me?.target else panic("it hasn't been dealt")
}

pub fn House.height(self) -> Int { scoring.height_after(@shown().turns) }

pub fn House.closing_turns(self) -> List<Turn> { @shown().turns[2 * @members.size..] }

// Each is given as in "Bo, 6 away".
pub fn House.winners(self) -> List<Text> {
  @shown().standings.filter(it => it.place == 1).map(it => "{it.name}, {it.distance} away")
}

// Who is shown "Your move", which has to be the same in the debate and on the order paper.
pub fn House.movers(self) -> List<Text> {
  var names = List<Text>()
  if @is_told_to_move(@speaker) { names.push("Sam") }
  for member in @members {
    if @is_told_to_move(member.client) { names.push(member.name) }
  }

  names
}

fn House.is_told_to_move(self, person: TestClient) -> Bool {
  is_my_move = @shown_to(person).is_my_move
  expect person.send(Server.order_paper.mine(none)).current.any(it => it.is_my_move) == is_my_move
  is_my_move
}

// What the row of envelopes says of each, as in "Ann Sealed".
pub fn envelopes_on(tab: BrowserTab) -> List<Text> {
  tab.texts(css(".envelopes :is(.name, .stage)")).chunks(2).map(pair => pair.join(" "))
}

// ## Moving

pub fn House.open(self, is_sealed: Bool = false) {
  @speaker.send(Server.chair.open(@code, is_sealed))
}

// Whoever has the floor gives this speech.
pub fn House.speak(self, speech: Speech) {
  turn = @shown().turns.size
  @member(turn % @members.size).send(Server.floor.speak(@code, turn, speech))
}

pub fn House.pass(self) {
  turn = @shown().turns.size
  @member(turn % @members.size).send(Server.floor.pass(@code, turn))
}

pub fn House.take_turn(self, speech: Speech, ruling: Ruling = :allow) {
  @speak(speech)
  @rule(ruling)
}

pub fn House.rule(self, ruling: Ruling) {
  @speaker.send(Server.chair.rule(@code, @shown().turns.size, ruling))
}

pub fn House.skip_turns(self, count: Int) {
  first = @shown().turns.size
  for turn in first..first + count { @speaker.send(Server.chair.skip(@code, turn)) }
}

// Takes five of two members' six turns, which leave the House at 10, 10, 16, 16 and -2.
pub fn House.play_five_turns(self) {
  @take_turn("Every cat deserves a hat, for dignity and warm ears.")
  @take_turn("My dog prefers sausages.", :rule_out)
  @take_turn("My dog agrees: one CAT, some tiny fedora!")
  @skip_turns(1)
  @take_turn("hat ".repeat(18))
}

pub fn House.hand_in(self, position: Int, contents: Contents) {
  @member(position).send(Server.envelopes.hand_in(@code, contents))
}

pub fn House.skip_awaited(self, position: Int) {
  @speaker.send(Server.envelopes.skip(@code, @shown().members[position].id))
}

// In the last round, Cy, Ann and then Bo hand in.
pub fn House.hand_in_all(self, from_cy: Contents = :speech("Dogs deserve boots")) {
  @hand_in(cy, from_cy)
  @hand_in(ann, :speech("Dogs love warm hats"))
  @hand_in(bo, :speech("Boots, boots, boots!"))
}

// These two go straight to the server, whether or not the text is a Speech.
pub fn House.post_speech(self, position: Int, speech: Str) -> Reply {
  body = json.fill(`{"code": ?, "turn": ?, "speech": ?}`, @code, @shown().turns.size, speech)
  @member(position).post("/_calls/floor/speak", body)
}

pub fn House.post_envelope(self, position: Int, speech: Str) -> Reply {
  body = json.fill(`{"code": ?, "contents": {"speech": ?}}`, @code, speech)
  @member(position).post("/_calls/envelopes/hand_in", body)
}

// ## Through the page

// Follows a speech from its typing to the record. `marks` is the text of each word's mark, with
// spaces between them, and `repeats` is the same for the repeats alone. Give what's `typed` if it
// isn't shown just as it is.
pub fn House.expect_speech(
  self,
  speech: Str,
  marks: Str,
  repeats: Str,
  height: Str,
  typed: Str? = none,
) {
  member = @tab(@member(@shown().turns.size % @members.size))
  member.type("Your speech", typed else speech)
  expect member.is_visible("{marks.words().list().size} of 20 words")
  expect_marks(member, "#floor", speech, marks, repeats)
  forecast = member.texts(css(".destination"))
  expect forecast is [only] and only.ends_with(" {height}")
  member.click("Give the speech")

  sam = @tab(@speaker)
  expect_marks(sam, "#floor", speech, marks, repeats)
  expect sam.texts(css(".destination")) == forecast
  sam.click("Allow it")
  expect sam.texts(css("#height")) == [height]
  expect_marks(sam, ".record li:first-child", speech, marks, repeats)
}

fn expect_marks(tab: BrowserTab, within: Str, speech: Str, marks: Str, repeats: Str) {
  expect tab.texts(css("{within} .speech")) == [speech]
  expect tab.texts(css("{within} .word")).join(" ") == marks
  expect tab.texts(css("{within} .word.repeat")).join(" ") == repeats
}
