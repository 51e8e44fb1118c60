// No speech is accepted if it has ten words in a row from one that was already made.
import tasks
import test_tabs { BrowserTab, css }
import server/backend
import server/private_rows { Private }
import server/scenarios { becomes_true }
import ../share/game { Speech }
import ../share/scoring
import ./dealing { stack_next_deal }
import ./debates
import ./envelopes
import ./floor
import ./main { play }
import ./scenes { House, about_to_begin, ann, bo, cats, cy, in_last_round }

with scenarios

const dogs: Speech = "Dogs need stout boots far more than any cat needs hats"
const copies_ann = "That copies ten words in a row from Ann's speech in round 1."
const too_long = "A speech has 1 to 20 words, in up to 400 characters."

// Ann has taken the House to 13.
fn begun() -> House {
  house = about_to_begin()
  house.take_turn(cats)
  house
}

test "a copy is refused and uses nothing up, and nine words in a row are accepted" {
  play(() => {
    house = begun()
    before = house.shown_to(house.member(bo))
    expect house.speak(cats) fails e and e.kind is :invalid and e.message == copies_ann
    expect house.shown_to(house.member(bo)) == before and house.height() == 13
    house.take_turn("Every cat in this land deserves a warm hat today")
    expect house.height() == 5
  })
}

test "case and punctuation don't hide a copy, but the order of its words matters" {
  play(() => {
    house = begun()
    expect house.speak(
      "Nonsense! CAT, in this land... deserves a warm hat—before the? Never."
    ) fails e and e.message == copies_ann
    house.take_turn("Before the winter comes, every cat in this land deserves a warm hat")
    expect house.height() == 0
  })
}

test "a speech that was ruled out can't be copied, even by its own member" {
  play(() => {
    house = about_to_begin()
    house.take_turn(cats, :rule_out)
    expect house.speak(cats) fails e and e.message == copies_ann
    house.pass()
    house.pass()
    expect house.speak(cats) fails e and e.message == copies_ann
    expect house.height() == 0
  })
}

test "repeats within a speech don't count, and a speech's length is refused first" {
  play(() => {
    house = begun()
    expect house.post_speech(bo, "hats ".repeat(20)).status() == 200
    house.rule(:allow)
    expect house.height() == -5
    expect house.post_speech(cy, "hats ".repeat(10)).contains("from Bo's speech in round 1.")
    expect house.post_speech(cy, "hats ".repeat(21)).contains(too_long)
    expect house.post_speech(cy, "hats ".repeat(9)).status() == 200
    house.rule(:allow)
    expect house.height() == -14
  })
}

test "every other reason to refuse a speech comes first" {
  play(() => {
    house = about_to_begin()
    house.speak(cats)
    expect house.post_speech(ann, cats).contains("You've given your speech")
    house.rule(:allow)
    expect house.post_speech(cy, cats).contains("It isn't your turn.")
    expect house.post_speech(bo, "{cats} h\u{430}ts").contains("A word can't mix")
    expect house.member(bo).post_call(Server.floor.speak(house.code, 0, cats)).contains("moved on")
  })
}

test "the earliest speech is named, and words from two speeches don't add up" {
  play(() => {
    house = begun()
    house.take_turn(dogs)
    expect house.height() == 22
    both: Speech = "Dogs need stout boots far more than any cat needs. Every cat in this land deserves a warm hat before"
    expect house.speak(both) fails e and e.message == copies_ann
    house.take_turn("Warm hat before the winter comes? Dogs need stout boots far more")
    expect house.height() == 10
  })
}

test "an envelope with a copy in it is refused, and its member is still awaited" {
  play(() => {
    house = in_last_round(from_ann: cats)
    before = house.shown_to(house.member(cy))
    expect house.hand_in(cy, :speech(cats)) fails e and e.message == copies_ann
    expect house.shown_to(house.member(cy)) == before and before.members[cy].seal == :awaited

    house.hand_in(cy, :speech("Hats off"))
    expect house.hand_in(cy, :speech(cats)) fails e and e.message.starts_with("You've handed in")
    house.hand_in(ann, :pass)
    house.hand_in(bo, :pass)
    house.rule(:allow)
    winners = house.shown().standings.filter(it => it.place == 1).map(it => it.name)
    expect house.height() == 15 and winners == ["Ann", "Cy"]
  })
}

test "with sealing off, a closing speech can't be copied" {
  play(() => {
    house = in_last_round(is_sealed: false, from_ann: cats)
    house.take_turn(dogs)
    expect house.speak(dogs) fails e
      and e.message == "That copies ten words in a row from Ann's speech in round 3."
  })
}

// A refusal would tell its member what another envelope holds.
test "two envelopes with the same speech are both accepted, and read for the Speaker to judge" {
  play(() => {
    house = in_last_round(from_ann: cats)
    house.hand_in(cy, :pass)
    handing_in = Server.envelopes.hand_in(house.code, :speech(dogs))
    simulate(only: [], () => {
      expect tasks.map_index(2, i => house.member(i).post_call(handing_in).status()) == [200, 200]
      house.rule(:allow)
      house.rule(:rule_out)
      expect house.shown().turns[6..] == [:allowed(dogs), :ruled_out(dogs), :passed]
    })
  })
}

test "neither the motion nor another debate counts" {
  play(() => {
    first = begun()
    second = first.gathered_again(cats)
    stack_next_deal([10, -5, 20])
    second.open()
    second.take_turn(cats)
    expect second.height() == 13
  })
}

test "a debate that was saved with a copy on its record has the same heights and winner" {
  saved = Debate {
    motion: "More hats",
    speaker_id: "Sam",
    proposed_at: Moment.epoch(),
    member_ids: ["Ann", "Bo"],
    status: :opened,
    turns: [:allowed(cats), :allowed(cats), :passed, :passed, :passed, :passed],
  }

  var db = State {}
  db.debates.insert("HATS", saved)
  db.targets.insert(("HATS", "Ann"), Private("Ann", 10))
  db.targets.insert(("HATS", "Bo"), Private("Bo", -5))
  shown = debates.show(backend.fake_user("Sam"), db, Moment.epoch(), "HATS")
  expect [1, 2, 6].map(count => scoring.height_after(shown.turns[..count])) == [13, 0, 0]
  expect shown.standings.map(it => "{it.member_id} {it.distance}") == ["Bo 5", "Ann 10"]
}

// ## Through the page

// What the form says of a draft: that it's a copy, or where it would take the House.
fn outlook(tab: BrowserTab) -> List<Text> {
  tab.texts(css("#floor form :is(#copied, .destination)"))
}

test "a member sees that it's a copy, and keeps their draft to try again" with test_tabs {
  play(() => {
    is_sealed = each(false, true)
    house = if is_sealed { in_last_round(from_ann: cats) } else { begun() }
    (tab, button) =
      (house.tab(house.member(bo)), if is_sealed { "Hand it in" } else { "Give the speech" })
    tab.type("Your speech", cats)
    expect outlook(tab) == [copies_ann] and tab.count(css(".forecast, .caveat")) == 0
    tab.click(button)
    expect tab.texts(css(".field-error")) == [copies_ann] and outlook(tab).is_empty()
    expect tab.value("Your speech") == cats and house.shown_to(house.member(bo)).is_my_move

    tab.type("Your speech", "{cats} again")
    expect outlook(tab) == [copies_ann]
    tab.type("Your speech", "Every cat in this land deserves a warm hat today")
    expect outlook(tab) == ["To 5"] and not tab.screen().contains("That copies")
    tab.click(button)
    expect not house.shown_to(house.member(bo)).is_my_move
  })
}

test "a draft is a copy as soon as the other speech is given, whatever the ruling" with test_tabs {
  play(() => {
    house = about_to_begin()
    tab = house.tab(house.member(bo))
    tab.type("Draft your next speech", cats)
    expect outlook(tab) == ["To 13"]
    house.speak(cats)
    expect becomes_true(5s, () => outlook(tab) == [copies_ann])

    own = house.tab(house.member(ann))
    own.type("Draft your next speech", cats)
    expect outlook(own) == [copies_ann]

    house.rule(:rule_out)
    expect becomes_true(5s, () => tab.is_visible("You have the floor"))
    expect outlook(tab) == [copies_ann]
  })
}

test "the page calls a draft a copy just when the server does, and in the same words"
    with test_tabs {
  play(() => {
    house = begun()
    for _ in 0..3 { house.pass() }
    house.take_turn(dogs)
    tab = house.tab(house.member(cy))
    (draft, warning) = each(
      ("Nonsense! CAT, in this land... deserves a warm hat—before the? Never.", copies_ann),
      (dogs, "That copies ten words in a row from Bo's speech in round 2."),
      ("Warm hat before the winter comes? Dogs need stout boots far more", ""),
      ("{cats} {dogs}", ""),
      ("{cats}{"!".repeat(400)}", ""),
      ("{cats} h\u{430}ts", ""),
    )
    tab.type("Your speech", draft)
    expect tab.texts(css("#copied")).join("") == warning
    reply = house.post_speech(cy, draft)
    expect reply.contains("That copies") != warning.is_empty() and reply.contains(warning)
  })
}

test "the page can't tell that a draft matches another member's envelope" with test_tabs {
  play(() => {
    house = in_last_round(from_ann: cats)
    house.hand_in(ann, :speech(dogs))
    tab = house.tab(house.member(bo))
    tab.type("Your speech", dogs)
    expect outlook(tab) == ["To 22"]
    tab.click("Hand it in")
    expect house.shown_to(house.member(bo)).my_envelope == :speech(dogs)
  })
}

test "how to play has the rule" with test_tabs {
  play(() => {
    house = begun()
    tab = house.tab(house.member(ann))
    tab.click("How to play")
    expect tab.has_text(css(".copy-rule"), "refused if it has ten words in a row")
  })
}
