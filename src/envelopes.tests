// The sealed round, from its start until nobody is awaited. reading.tests has the rest.
import test_tabs { BrowserTab, css }
import server/scenarios { becomes_true, wait }
import ./account { joined }
import ./chair
import ./debates { Seal }
import ./floor
import ./main { play }
import ./scenes { House, gathered, ann, bo, cy, envelopes_on, in_last_round, in_second_round }

with scenarios

fn seals(house: House) -> List<Seal?> { house.shown().members.map(member => member.seal) }

test "members hand in in any order, and each sees only their own envelope" {
  play(() => {
    house = in_last_round()
    expect house.movers() == ["Ann", "Bo", "Cy"]
    house.hand_in(cy, :speech("Dogs deserve boots"))
    house.hand_in(ann, :pass)
    expect house.movers() == ["Bo"] and seals(house) == [:handed_in, :awaited, :handed_in]
    expect house.shown().members.all(member => not member.has_floor)

    viewers = [house.member(ann), house.member(bo), house.member(cy), house.speaker, joined("Di")]
    expect viewers.map(viewer => house.shown_to(viewer).my_envelope)
      == [:pass, none, :speech("Dogs deserve boots"), none, none]
    expect house.shown().turns.size == 6 and house.shown().awaiting_ruling is none
  })
}

test "nobody hands in or is skipped for it until the second round is on the record" {
  play(() => {
    house = in_second_round()
    house.speak("Caps too")
    for member in house.members {
      expect member.client.send(Server.envelopes.hand_in(house.code, :pass)) fails e
        and e.message == "The debate isn't in a sealed round."
    }

    expect house.skip_awaited(bo) fails e and e.message == "The debate isn't in a sealed round."
    expect seals(house) == [none, none, none] and house.movers() == ["Sam"]
    house.rule(:allow)
    expect seals(house) == [:awaited, :awaited, :awaited]
    house.hand_in(cy, :pass)
  })
}

test "a refused speech uses nothing up, whatever the page does" {
  play(() => {
    house = in_last_round()
    (speech, refusal) = each(
      ("aye ".repeat(21), "A speech has 1 to 20 words"),
      ("", "A speech has 1 to 20 words"),
      ("a".repeat(401), "in up to 400 characters"),
      ("h\u{430}ts", "A word can't mix"),
    )
    expect house.post_envelope(bo, speech).contains(refusal)
    expect house.movers() == ["Ann", "Bo", "Cy"]
    expect house.post_envelope(bo, "Aye").status() == 200
  })
}

test "an envelope can't be changed, skipped or ruled on" {
  play(() => {
    house = in_last_round()
    house.hand_in(cy, :speech("Dogs deserve boots"))
    expect house.hand_in(cy, each(:speech("Cats deserve boots"), :pass)) fails e
      and e.message == "You've handed in your envelope, and it can't be changed."
    expect house.skip_awaited(cy) fails e and e.message.contains("too late to skip them")
    expect house.rule(:allow) fails e and e.message == "There's no speech to rule on yet."
    expect house.shown_to(house.member(cy)).my_envelope == :speech("Dogs deserve boots")
  })
}

test "only a member hands in, and only the Speaker skips" {
  play(() => {
    (house, di) = (in_last_round(), joined("Di"))
    for outsider in [copy house.speaker, copy di] {
      expect outsider.send(Server.envelopes.hand_in(house.code, :pass)) fails e
        and e.kind is :forbidden
    }

    skipping = Server.envelopes.skip(house.code, house.shown().members[bo].id)
    for other in [house.member(ann), house.member(bo), di] {
      expect other.send(skipping) fails e and e.kind is :forbidden
    }

    expect house.speaker.send(Server.envelopes.skip(house.code, "nobody")) fails e
      and e.message == "They aren't awaited."
    expect seals(house) == [:awaited, :awaited, :awaited]
  })
}

test "nobody takes or loses an ordinary turn in a sealed round" {
  play(() => {
    house = in_last_round()
    expect house.speak("Hats") fails e and e.kind is :forbidden
    expect house.member(ann).send(Server.floor.pass(house.code, 6)) fails e and e.kind is :forbidden
    expect house.skip_turns(1) fails e and e.message == "Nobody has the floor in a sealed round."
  })
}

test "nobody hands in before the debate opens" {
  play(() => {
    house = gathered(["Ann", "Bo"])
    expect house.hand_in(ann, :pass) fails e and e.message == "The debate isn't in a sealed round."
  })
}

test "a member who is skipped can't hand in, or be skipped again" {
  play(() => {
    house = in_last_round()
    house.skip_awaited(bo)
    expect seals(house) == [:awaited, :skipped, :awaited] and house.movers() == ["Ann", "Cy"]
    expect house.hand_in(bo, :speech("Boots")) fails e
      and e.message == "The Speaker has skipped you, so it's too late to hand in."
    expect house.skip_awaited(bo) fails e and e.message == "They aren't awaited."
  })
}

// ## Through the page

fn is_my_move(tab: BrowserTab) -> Bool { tab.title().starts_with("Your move") }

test "each member's forecast goes by the first two rounds and their own speech" with test_tabs {
  play(() => {
    house = in_last_round()
    tabs = house.members.map(it => house.tab(it.client)) + [house.tab(house.speaker)]
    expect tabs.map(tab => is_my_move(tab)) == [true, true, true, false]
    for (position, speech, forecast) in [
      (cy, "Dogs deserve boots", "To 4"),
      (ann, "Dogs love warm hats", "To 5"),
    ] {
      tab = tabs[position]
      tab.type("Your speech", speech)
      expect tab.texts(css(".destination")) == [forecast]
      expect tab.has_text(css("#floor"), "The other envelopes may change them.")
      expect tab.has_text(css("#floor"), "can't be changed or taken back")
      tab.click("Hand it in")
      expect tab.texts(css("#own-envelope :is(.speech, .destination)")) == [speech, forecast]
      expect tab.has_text(css("#own-envelope"), "The other envelopes may change them.")
      expect tab.count(css("textarea")) == 0
    }

    wait(5s)
    expect tabs.map(tab => is_my_move(tab)) == [false, true, false, false]
    for position, tab in tabs + [house.tab(joined("Di"))] {
      expect tab.texts(css("#height, #awaited")) == ["3", "Still awaited: Bo"]
      expect tab.screen().contains("boots") == (position == cy)
      tab.click("Words used")
      expect tab.texts(css(".words-used li")) == ["cats", "deserve", "hats"]
    }

    tabs[bo].type("Your speech", "Boots, boots, boots!")
    expect tabs[bo].texts(css(".destination")) == ["To 2"]
    tabs[bo].click("Hand it in")
    wait(5s)
    expect tabs.map(tab => is_my_move(tab)) == [false, false, false, true]
  })
}

test "a speech that's blank or too long is explained, and isn't handed in" with test_tabs {
  play(() => {
    (house, speech) = (in_last_round(), "aye ".repeat(each(0, 21)))
    tab = house.tab(house.member(bo))
    tab.type("Your speech", speech)
    tab.click("Hand it in")
    expect tab.is_visible("A speech has 1 to 20 words, in up to 400 characters.")
    expect tab.value("Your speech") == speech and house.movers() == ["Ann", "Bo", "Cy"]
  })
}

test "a member is asked before passing, and it's handed in once whatever the network does"
    with test_tabs {
  play(() => {
    house = in_last_round()
    tab = house.tab(house.member(bo))
    tab.click("Pass")
    expect tab.has_text(css("dialog"), "can't be changed or taken back")
    tab.set_network(each(:lost_request(1), :lost_reply(1), :repeat(5s)))
    tab.click("Hand in a pass")
    expect becomes_true(45s, () => tab.is_visible("It holds a pass."))
    wait(10s)
    expect house.movers() == ["Ann", "Cy"] and not tab.screen().contains("You've handed in")
  })
}

test "a member is told if they were skipped while their envelope was on its way" with test_tabs {
  play(() => {
    house = in_last_round()
    slow = house.tab(house.member(bo))
    slow.type("Your speech", "Boots")
    slow.set_network(:late_request(3s))
    slow.click("Hand it in")
    house.skip_awaited(bo)
    expect becomes_true(10s, () => slow.has_text(css("body"), "it's too late to hand in"))
    expect becomes_true(10s, () => slow.has_text(css("#floor"), "The Speaker has skipped you"))
    wait(10s)  // for the late request to arrive too
    expect slow.count(css("textarea, #own-envelope")) == 0
    expect seals(house) == [:awaited, :skipped, :awaited]
  })
}

test "the row of envelopes comes with the sealed round, and fills alike for a speech and a pass"
    with test_tabs {
  play(() => {
    house = in_second_round()
    di = house.tab(joined("Di"))
    expect envelopes_on(di).is_empty()
    house.pass()
    wait(5s)
    expect envelopes_on(di) == ["Ann Awaited", "Bo Awaited", "Cy Awaited"]
    house.hand_in(cy, each(:speech("Boots"), :pass))
    wait(5s)
    expect envelopes_on(di) == ["Ann Awaited", "Bo Awaited", "Cy Sealed"]
    expect di.count(css(".envelopes li.closed:last-child")) == 1
      and di.count(css(".envelopes button")) == 0
    house.speaker.send(Server.chair.abandon(house.code))
    wait(5s)
    expect envelopes_on(di) == ["Ann Not handed in", "Bo Not handed in", "Cy Sealed"]
  })
}

test "the Speaker is asked by name before skipping, and everyone sees it at once" with test_tabs {
  play(() => {
    house = in_last_round()
    house.hand_in(cy, :pass)
    (sam, member) = (house.tab(house.speaker), house.tab(house.member(ann)))
    expect not sam.is_visible("Skip Cy") and not sam.is_visible("Skip this turn")
    expect not member.is_visible("Skip Bo")
    sam.click("Skip Bo")
    expect sam.has_text(css("dialog"), "Skip Bo?") and house.movers() == ["Ann", "Bo"]
    sam.click("Skip them")
    expect becomes_true(
      1s,
      () => envelopes_on(member) == ["Ann (you) Awaited", "Bo Skipped", "Cy Sealed"],
    )
  })
}

test "the Speaker is told if the member handed in while they were being asked" with test_tabs {
  play(() => {
    house = in_last_round()
    sam = house.tab(house.speaker)
    sam.click("Skip Bo")
    house.hand_in(bo, :speech("Boots"))
    wait(5s)
    sam.click("Skip them")
    expect becomes_true(5s, () => sam.has_text(css("body"), "it's too late to skip them"))
    expect seals(house) == [:awaited, :handed_in, :awaited]
  })
}
