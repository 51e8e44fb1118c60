// Taking turns: speaking, passing, ruling and skipping.
import tasks
import test_tabs { css }
import server/scenarios { becomes_true, kill, start, wait }
import ./account { joined }
import ./chair
import ./main { play }
import ./scenes { about_to_begin, gathered, opened }

with scenarios

test "only the member whose turn it is can speak or pass, and only the Speaker can rule or skip" {
  play(() => {
    house = opened(["Ann", "Bo"])
    (code, stranger) = (house.code, joined("Cy"))
    for other in [house.member(1), copy house.speaker, copy stranger] {
      expect other.send(Server.floor.speak(code, 0, "Hats")) fails e and e.kind is :forbidden
      expect other.send(Server.floor.pass(code, 0)) fails e and e.message == "It isn't your turn."
    }

    house.speak("Hats")
    for other in [house.member(0), house.member(1), stranger] {
      expect other.send(Server.chair.rule(code, 0, :allow)) fails e and e.kind is :forbidden
      expect other.send(Server.chair.skip(code, 0)) fails e and e.kind is :forbidden
    }
  })
}

test "a speech waits for its ruling, and can't be replaced, withdrawn or skipped" {
  play(() => {
    house = opened(["Ann", "Bo"])
    (code, first, speaker) = (house.code, house.member(0), house.speaker)
    expect speaker.post_call(Server.chair.rule(code, 0, :allow)).contains("no speech to rule on")
    house.speak("Hats")
    expect first.post_call(Server.floor.speak(code, 0, "Caps")).contains("given your speech")
    expect first.post_call(Server.floor.pass(code, 0)).contains("given your speech")
    expect speaker.post_call(Server.chair.skip(code, 0)).contains("just spoken")
    expect house.shown().awaiting_ruling == "Hats" and house.shown().turns.is_empty()
  })
}

test "a late call doesn't land on a later turn" {
  play(() => {
    house = opened(["Ann", "Bo"])
    house.skip_turns(2)
    expect house.member(0).post_call(Server.floor.speak(house.code, 0, "Hats")).contains("moved on")
    expect house.speaker.post_call(Server.chair.skip(house.code, 1)).contains("moved on")
    house.speak("Caps")
    expect house.speaker.post_call(Server.chair.rule(house.code, 0, :rule_out)).contains("moved on")
  })
}

test "a turn has no time limit" {
  play(() => {
    house = opened(["Ann", "Bo"])
    wait(72h)
    house.member(0).send(Server.floor.speak(house.code, 0, "Hats"))
    wait(72h)
    expect house.shown().awaiting_ruling == "Hats" and house.shown().turns.is_empty()
  })
}

test "nobody speaks before the debate opens" {
  play(() => {
    house = gathered(["Ann", "Bo"])
    expect house.member(0).send(Server.floor.speak(house.code, 0, "Hats")) fails e
      and e.message == "The debate hasn't opened yet."
  })
}

test "if a member speaks just as the Speaker skips them, exactly one of the two happens" {
  play(() => {
    house = opened(["Ann", "Bo"])
    clients = [house.member(0), copy house.speaker]
    racing = [Server.floor.speak(house.code, 0, "Hats"), Server.chair.skip(house.code, 0)]
    simulate(only: [], () => {
      worked = tasks.map_index(2, i => clients[i].post_call(racing[i]).status() == 200)
      expect worked[0] != worked[1]
      shown = house.shown()
      expect (shown.awaiting_ruling == "Hats") == worked[0]
      expect (shown.turns == [:skipped]) == worked[1]
    })
  })
}

test "a restart loses nothing, and a pass that's sent again isn't taken twice" {
  play(() => {
    house = opened(["Ann", "Bo"])
    house.take_turn("Hats")
    same_call = house.member(1).with_header("idempotency-key", "first-pass")
    same_call.send(Server.floor.pass(house.code, 1))
    house.speak("Caps")
    before = house.shown_to(house.member(0))
    kill()
    start([])
    same_call.send(Server.floor.pass(house.code, 1))
    expect house.shown_to(house.member(0)) == before
    expect before.turns == [:allowed("Hats"), :passed]
  })
}

// ## Through the page

test "a member sees what each word will do, and the Speaker rules on it" with test_tabs {
  play(() => {
    house = opened(["Ann", "Bo"])
    house.take_turn("Cats deserve fine hats")
    (member, sam) = (house.tab(house.member(1)), house.tab(house.speaker))
    expect not sam.is_visible("Your speech") and not member.is_visible("Skip this turn")

    member.type("Your speech", "HATS? Never - never, I say, sir!")
    expect member.is_visible("6 of 20 words")
    expect member.texts(css("#floor .word.repeat")) == ["HATS?", "never,"]
    expect member.texts(css(".forecast > *")) == ["+2", "4 fresh, 2 repeated", "To 6"]
    member.click("Give the speech")
    expect member.is_visible("You have spoken") and not member.is_visible("Allow it")

    expect becomes_true(5s, () => sam.is_visible("{house.members[1].name} has spoken"))
    expect sam.texts(css(".forecast > *")) == ["+2", "4 fresh, 2 repeated", "To 6"]
    is_allowed = each(true, false)
    sam.click(if is_allowed { "Allow it" } else { "Rule it off topic" })
    expect (house.shown().turns[1] is :allowed(_)) == is_allowed
    expect becomes_true(5s, () => member.is_visible("{house.members[0].name} has the floor"))
    expect member.has_text(css("body"), "'s speech was off topic.") != is_allowed
  })
}

test "a speech is given once whatever the network does, and the next starts blank" with test_tabs {
  play(() => {
    house = opened(["Ann", "Bo"])
    tab = house.tab(house.member(0))
    tab.type("Your speech", "Hats")
    tab.set_network(each(:lost_request(1), :lost_reply(1), :repeat(5s)))
    tab.click("Give the speech")
    wait(45s)
    house.speaker.send(Server.chair.rule(house.code, 0, :allow))
    house.skip_turns(1)
    expect becomes_true(45s, () => tab.is_visible("You have the floor"))
    expect tab.value("Your speech") == "" and house.shown().turns == [:allowed("Hats"), :skipped]
  })
}

test "a member is told if they were skipped while their speech was on its way" with test_tabs {
  play(() => {
    house = opened(["Ann", "Bo"])
    (slow, sam) = (house.tab(house.member(0)), house.tab(house.speaker))
    slow.type("Your speech", "Hats")
    slow.set_network(:late_request(3s))
    slow.click("Give the speech")
    sam.click("Skip this turn")
    sam.click("Skip them")
    expect becomes_true(10s, () => slow.has_text(css("body"), "The debate has moved on"))

    next = house.tab(house.member(1))
    next.click("Pass")
    next.click("Pass my turn")
    expect house.shown().turns == [:skipped, :passed]
  })
}

test "a skip that's confirmed after its member has passed doesn't land on the next" with test_tabs {
  play(() => {
    house = about_to_begin()
    sam = house.tab(house.speaker)
    sam.click("Skip this turn")
    expect sam.has_text(css("dialog"), "Skip Ann?")
    house.pass()
    expect becomes_true(5s, () => sam.has_text(css("#floor"), "Bo has the floor"))
    sam.click("Skip them")
    expect sam.has_text(css("body"), "The debate has moved on from that turn.")
    expect house.shown().turns == [:passed] and sam.is_visible("Bo has the floor")
  })
}

test "a tab that's in the background says when it's your move" with test_tabs {
  play(() => {
    house = opened(["Ann", "Bo"])
    tabs = [house.tab(house.speaker), house.tab(house.member(1))]
    for tab in tabs { tab.hide() }
    wait(2m)
    house.speak("Hats")
    wait(15s)
    expect tabs.map(tab => tab.title().starts_with("Your move")) == [true, false]
    house.speaker.send(Server.chair.rule(house.code, 0, :allow))
    wait(15s)
    expect tabs.map(tab => tab.title().starts_with("Your move")) == [false, true]
  })
}
