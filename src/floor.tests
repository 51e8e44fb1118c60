import tasks
import test_tabs { BrowserTab, css }
import unicode
import server/scenarios { becomes_true, kill, start, wait }
import ../share/characters { characters_in }
import ./account { joined }
import ./chair
import ./dealing { stack_next_deal }
import ./main { play }
import ./scenes { House, gathered, opened }

with scenarios

test "only the member whose turn it is can speak or pass, and only the Speaker can rule or skip" {
  play(() => {
    house = opened(["Ann", "Bo"])
    (code, stranger) = (house.code, joined("Cy"))
    for other in [house.member(1), copy house.speaker, copy stranger] {
      expect other.send(Server.floor.speak(code, 0, "Hats")) fails e and e.kind is :forbidden
      expect other.send(Server.floor.pass(code, 0)) fails e and e.message == "It isn't your turn."
    }

    house.speak("Hats")
    for other in [house.member(0), house.member(1), stranger] {
      expect other.send(Server.chair.rule(code, 0, :allow)) fails e and e.kind is :forbidden
      expect other.send(Server.chair.skip(code, 0)) fails e and e.kind is :forbidden
    }
  })
}

test "a speech waits for its ruling, and can't be replaced, withdrawn or skipped" {
  play(() => {
    house = opened(["Ann", "Bo"])
    (code, first, speaker) = (house.code, house.member(0), house.speaker)
    expect speaker.post_call(Server.chair.rule(code, 0, :allow)).contains("no speech to rule on")
    house.speak("Hats")
    expect first.post_call(Server.floor.speak(code, 0, "Caps")).contains("given your speech")
    expect first.post_call(Server.floor.pass(code, 0)).contains("given your speech")
    expect speaker.post_call(Server.chair.skip(code, 0)).contains("just spoken")
    expect house.shown().awaiting_ruling == "Hats" and house.shown().turns.is_empty()
  })
}

test "a late call doesn't land on a later turn" {
  play(() => {
    house = opened(["Ann", "Bo"])
    house.skip_turns(2)
    expect house.member(0).post_call(Server.floor.speak(house.code, 0, "Hats")).contains("moved on")
    expect house.speaker.post_call(Server.chair.skip(house.code, 1)).contains("moved on")
    house.speak("Caps")
    expect house.speaker.post_call(Server.chair.rule(house.code, 0, :rule_out)).contains("moved on")
  })
}

test "a turn has no time limit" {
  play(() => {
    house = opened(["Ann", "Bo"])
    wait(72h)
    house.member(0).send(Server.floor.speak(house.code, 0, "Hats"))
    wait(72h)
    expect house.shown().awaiting_ruling == "Hats" and house.shown().turns.is_empty()
  })
}

test "nobody speaks before the debate opens" {
  play(() => {
    house = gathered(["Ann", "Bo"])
    expect house.member(0).send(Server.floor.speak(house.code, 0, "Hats")) fails e
      and e.message == "The debate hasn't opened yet."
  })
}

test "the ruling on the last speech ends the debate, and only then are the targets shown" {
  play(() => {
    house = opened(["Ann", "Bo", "Cy"])
    dealt = [0, 1, 2].map(position => house.target(position))
    house.skip_turns(8)
    house.speak("The last word")
    expect house.shown().phase is :sitting
    expect house.shown().members.all(member => member.target is none)

    house.speaker.send(Server.chair.rule(house.code, 8, :allow))
    expect house.shown().phase is :ended
    expect house.shown().members.filter_map(member => member.target) == dealt
    expect house.member(0).send(Server.floor.speak(house.code, 9, "More")) fails e
      and e.message == "The debate has ended."
  })
}

test "if a member speaks just as the Speaker skips them, exactly one of the two happens" {
  play(() => {
    house = opened(["Ann", "Bo"])
    clients = [house.member(0), copy house.speaker]
    racing = [Server.floor.speak(house.code, 0, "Hats"), Server.chair.skip(house.code, 0)]
    simulate(only: [], () => {
      worked = tasks.map_index(2, i => clients[i].post_call(racing[i]).status() == 200)
      expect worked[0] != worked[1]
      shown = house.shown()
      expect (shown.awaiting_ruling == "Hats") == worked[0]
      expect (shown.turns == [:skipped]) == worked[1]
    })
  })
}

test "a restart loses nothing, and a pass that's sent again isn't taken twice" {
  play(() => {
    house = opened(["Ann", "Bo"])
    house.take_turn("Hats")
    same_call = house.member(1).with_header("idempotency-key", "first-pass")
    same_call.send(Server.floor.pass(house.code, 1))
    house.speak("Caps")
    before = house.shown_to(house.member(0))
    kill()
    start([])
    same_call.send(Server.floor.pass(house.code, 1))
    expect house.shown_to(house.member(0)) == before
    expect before.turns == [:allowed("Hats"), :passed]
  })
}

test "the server refuses a speech of no words or of 21, whatever the page does" {
  play(() => {
    house = opened(["Ann", "Bo"])
    word_count = each(0, 20, 21)
    reply = house.post_speech(0, each("aye ", "aye,").repeat(word_count) + "!")
    expect reply.contains("A speech has 1 to 20 words") == (word_count != 20)
    expect (house.shown().awaiting_ruling is none) == (word_count != 20)
  })
}

// ## Through the page

test "a member sees what each word will do, and the Speaker rules on it" with test_tabs {
  play(() => {
    house = opened(["Ann", "Bo"])
    house.take_turn("Cats deserve fine hats")
    (member, sam) = (house.tab(house.member(1)), house.tab(house.speaker))
    expect not sam.is_visible("Your speech") and not member.is_visible("Skip this turn")

    member.type("Your speech", "HATS? Never - never, I say, sir!")
    expect member.is_visible("6 of 20 words")
    expect member.texts(css("#floor .word.repeat")) == ["HATS?", "never,"]
    expect member.texts(css(".forecast > *")) == ["+2", "4 fresh, 2 repeated", "To 6"]
    member.click("Give the speech")
    expect member.is_visible("You have spoken") and not member.is_visible("Allow it")

    expect becomes_true(5s, () => sam.is_visible("{house.members[1].name} has spoken"))
    expect sam.texts(css(".forecast > *")) == ["+2", "4 fresh, 2 repeated", "To 6"]
    is_allowed = each(true, false)
    sam.click(if is_allowed { "Allow it" } else { "Rule it off topic" })
    expect (house.shown().turns[1] is :allowed(_)) == is_allowed
    expect becomes_true(5s, () => member.is_visible("{house.members[0].name} has the floor"))
    expect member.has_text(css("body"), "'s speech was off topic.") != is_allowed
  })
}

// Follows a speech from its typing to the record. `marks` is the text of each word's mark, with
// spaces between them, and `repeats` is the same for the repeats alone. Give what's `typed` if it
// isn't shown just as it is.
fn expect_speech(
  house: House,
  speech: Str,
  marks: Str,
  repeats: Str,
  height: Str,
  typed: Str? = none,
) {
  member = house.tab(house.member(house.shown().turns.size % 2))
  member.type("Your speech", typed else speech)
  expect member.is_visible("{marks.words().list().size} of 20 words")
  expect_marks(member, "#floor", speech, marks, repeats)
  forecast = member.texts(css(".destination"))
  expect forecast is [only] and only.ends_with(" {height}")
  member.click("Give the speech")

  sam = house.tab(house.speaker)
  expect_marks(sam, "#floor", speech, marks, repeats)
  expect sam.texts(css(".destination")) == forecast
  sam.click("Allow it")
  expect sam.texts(css("#height")) == [height]
  expect_marks(sam, ".record li:first-child", speech, marks, repeats)
}

fn expect_marks(tab: BrowserTab, within: Str, speech: Str, marks: Str, repeats: Str) {
  expect tab.texts(css("{within} .speech")) == [speech]
  expect tab.texts(css("{within} .word")).join(" ") == marks
  expect tab.texts(css("{within} .word.repeat")).join(" ") == repeats
}

test "repeats are marked and counted with no space after their punctuation" with test_tabs {
  play(() => {
    house = opened(["Ann", "Bo"])
    expect_speech(house, "Well, cats and hats", "Well, cats and hats", "", "4")
    marks = "Well... cats hate hats, and I agree"
    expect_speech(house, "Well...cats hate hats,and I agree", marks, "Well... cats hats, and", "3")
  })
}

test "the count, the marks, the forecast and the record agree on where words end" with test_tabs {
  play(() => {
    exceptions = "Don't don’t dont ice-cream icecream 1,000 1000"
    (speech, marks, repeats, height) = each(
      (
        "cats/dogs cats--dogs cats🎩dogs cats…dogs",
        "cats/ dogs cats-- dogs cats🎩 dogs cats… dogs",
        "cats-- dogs cats🎩 dogs cats… dogs",
        "−4",
      ),
      (exceptions, exceptions, "don’t dont icecream 1000", "−1"),
      ("U.S.A. USA a", "U. S. A. USA a", "a", "3"),
      ("tea,2,tea", "tea, 2, tea", "tea", "1"),
    )
    expect_speech(opened(["Ann", "Bo"]), speech, marks, repeats, height)
  })
}

// The proofs are about the source, which the page runs as JavaScript and the server as native code.
test "the page and the server see through the same disguises" with test_tabs {
  play(() => {
    stack_next_deal([-5, 5])
    house = opened(["Ann", "Bo"])
    repeats = "STRASSE ｔｅａ 𝐓𝐞𝐚 tea cafe\u{301} οδος 𐐨"
    speech = "Straße tea café cafe ΟΔΟΣ 𐐀 {repeats}"
    typed = speech.replace("𝐓𝐞𝐚 tea", "𝐓𝐞𝐚 te\u{ad}a")
    expect_speech(house, speech, speech, repeats, "−1", typed: typed)
    house.skip_turns(5)
    expect house.shown().standings.map(it => "{it.name} {it.distance}") == ["Ann 4", "Bo 6"]
  })
}

const mixes_alphabets = "A word can't mix Latin, Greek and Cyrillic letters."

test "a repeat with a look-alike letter is refused, and the member keeps the floor" with test_tabs {
  play(() => {
    house = opened(["Ann", "Bo"])
    expect_speech(house, "Cats deserve hats", "Cats deserve hats", "", "3")
    (tab, disguised) = (house.tab(house.member(1)), "Cats deserve h\u{430}ts")
    expect house.post_speech(1, disguised).contains(mixes_alphabets)

    tab.type("Your speech", disguised)
    expect tab.has_text(css("#mixed-words"), "“h\u{430}ts” mixes alphabets")
    expect tab.count(css(".forecast")) == 0
    tab.click("Give the speech")
    expect tab.is_visible(mixes_alphabets) and tab.is_visible("You have the floor")
    expect house.shown().awaiting_ruling is none

    expect_speech(house, "Cats deserve hats", "Cats deserve hats", "Cats deserve hats", "0")
  })
}

test "a speech may have several alphabets, so long as no word does" with test_tabs {
  play(() => {
    house = opened(["Ann", "Bo"])
    speech = "hats шляпы καπέλα Tシャツ café"
    expect_speech(house, speech, speech, "", "5")
    expect house.post_speech(1, "hats-шляпы").contains(mixes_alphabets)
    expect_speech(house, "hats/шляпы", "hats/ шляпы", "hats/ шляпы", "3")
  })
}

test "the page names just the mixed words, and the server refuses just what it does"
    with test_tabs {
  play(() => {
    house = opened(["Ann", "Bo"])
    tab = house.tab(house.member(0))
    (speech, named) = each(
      ("Buy (hats-шляпы), now!", "“hats-шляпы” mixes"),
      (
        "\u{421}ats d\u{435}serve fine h\u{3b1}ts",
        "“\u{421}ats”, “d\u{435}serve”, “h\u{3b1}ts” mix",
      ),
      ("𝐓𝛂 tea", "“𝐓𝛂” mixes"),
      ("st\u{202e}\u{430}h", "“st\u{430}h” mixes"),
      ("hats/шляпы Tシャツ 𝛂β", ""),
    )
    tab.type("Your speech", speech)
    expect tab.texts(css("#mixed-words")).map(it => Text(it.cut_text(" alphabets.").0)).join("")
      == named
    if each(true, false) { tab.click("Give the speech") } else { _ = house.post_speech(0, speech) }
    expect (house.shown().awaiting_ruling == speech) == named.is_empty()
  })
}

test "an accent with nothing under it is shown, but isn't a word and changes none" with test_tabs {
  play(() => {
    house = opened(["Ann", "Bo"])
    tab = house.tab(house.member(0))
    tab.type("Your speech", "tea \u{301}")
    expect tab.is_visible("1 of 20 words") and tab.texts(css(".destination")) == ["To 1"]
    tab.click("Give the speech")
    house.speaker.send(Server.chair.rule(house.code, 0, :allow))
    expect house.tab(house.speaker).texts(css("#height, .record .speech")) == ["1", "tea \u{301}"]

    expect house.post_speech(1, "\u{301}").contains("A speech has 1 to 20 words")
    expect_speech(house, "\u{301}tea", "\u{301}tea", "\u{301}tea", "0")
    expect_speech(house, "te\u{301}a", "te\u{301}a", "", "1")
    tab.click("Words used")
    expect becomes_true(5s, () => tab.texts(css(".words-used li")) == ["tea ×2", "téa"])
  })
}

test "words that are typed backward can't be drawn as if they weren't" with test_tabs {
  play(() => {
    house = opened(["Ann", "Bo"])
    house.take_turn("Cats deserve hats")
    house.speak("\u{202e}stah evresed staC")  // That character means "draw this right to left".
    sam = house.tab(house.speaker)
    expect sam.texts(css("#floor .speech")) == ["stah evresed staC"]
    sam.click(each("Allow it", "Rule it off topic"))
    expect sam.texts(css(".record .speech, .record del"))[0] == "stah evresed staC"
  })
}

// Digits have no direction of their own, so the weakest of these characters can move them.
test "no invisible character changes the order in which a browser draws a speech" with test_tabs {
  set_time_limit(3m)
  play(() => {
    house = opened(["Ann", "Bo"])
    tab = house.tab(house.member(0))

    // Some format characters, such as the Arabic number sign, can be seen, so they have to be
    // shown.
    formats = characters_in("Format").filter(it => unicode.is_default_ignorable(it))
    for unseen in formats + characters_in("Control").filter(it => not it.is_space()) {
      tab.type("Your speech", "{unseen}1 {unseen}2 {unseen}a {unseen}b")
      lefts = tab.bounding_boxes(css("#floor .word")).map(box => box.x)
      is_in_order = lefts is [first, second, third, fourth] and first < second < third < fourth
      expect (unseen, is_in_order) == (unseen, true)
    }
  })
}

test "the words used and the result count both words of Hear,hear" with test_tabs {
  play(() => {
    house = opened(["Ann", "Bo"])
    expect_speech(house, "Hear,hear!", "Hear, hear!", "hear!", "0")
    house.skip_turns(5)
    tab = house.tab(house.speaker)
    tab.click("Words used")
    expect tab.texts(css(".words-used li")) == ["hear ×2"]
    expect tab.is_visible("The House came to rest at 0.")
  })
}

test "words joined by commas stay fresh if they're ruled out" with test_tabs {
  play(() => {
    house = opened(["Ann", "Bo"])
    house.take_turn("hats,and,cats", :rule_out)
    expect house.tab(house.speaker).texts(css("#height, .void del")) == ["0", "hats,and,cats"]
    expect_speech(house, "Hats.And.Cats", "Hats. And. Cats", "", "3")
  })
}

test "a speech that's too long is explained, and stays to be cut down" with test_tabs {
  play(() => {
    house = opened(["Ann", "Bo"])
    tab = house.tab(house.member(0))
    tab.type("Your speech", "aye ".repeat(21))
    tab.click("Give the speech")
    expect tab.is_visible("21 of 20 words") and tab.value("Your speech") == "aye ".repeat(21)
    expect tab.is_visible("A speech has 1 to 20 words, in up to 400 characters.")
  })
}

test "21 words joined by commas are refused, and the member can then give 20" with test_tabs {
  play(() => {
    house = opened(["Ann", "Bo"])
    (tab, twenty) = (house.tab(house.member(0)), "a,b,c,d,e,f,g,h,i,j,k,l,m,n,o,p,q,r,s,t")
    tab.type("Your speech", "{twenty},u")
    tab.click("Give the speech")
    expect tab.is_visible("21 of 20 words") and tab.is_visible("You have the floor")
    expect tab.is_visible("A speech has 1 to 20 words, in up to 400 characters.")

    tab.type("Your speech", twenty)
    tab.click("Give the speech")
    house.speaker.send(Server.chair.rule(house.code, 0, :allow))
    expect becomes_true(5s, () => tab.texts(css("#height")) == ["20"])
  })
}

test "a speech is given once whatever the network does, and the next starts blank" with test_tabs {
  play(() => {
    house = opened(["Ann", "Bo"])
    tab = house.tab(house.member(0))
    tab.type("Your speech", "Hats")
    tab.set_network(each(:lost_request(1), :lost_reply(1), :repeat(5s)))
    tab.click("Give the speech")
    wait(45s)
    house.speaker.send(Server.chair.rule(house.code, 0, :allow))
    house.skip_turns(1)
    expect becomes_true(45s, () => tab.is_visible("You have the floor"))
    expect tab.value("Your speech") == "" and house.shown().turns == [:allowed("Hats"), :skipped]
  })
}

test "a member is told if they were skipped while their speech was on its way" with test_tabs {
  play(() => {
    house = opened(["Ann", "Bo"])
    (slow, sam) = (house.tab(house.member(0)), house.tab(house.speaker))
    slow.type("Your speech", "Hats")
    slow.set_network(:late_request(3s))
    slow.click("Give the speech")
    sam.click("Skip this turn")
    sam.click("Skip them")
    expect becomes_true(10s, () => slow.has_text(css("body"), "The debate has moved on"))

    next = house.tab(house.member(1))
    next.click("Pass")
    next.click("Pass my turn")
    expect house.shown().turns == [:skipped, :passed]
  })
}

test "a member drafts ahead, and sees their words go stale as others say them" with test_tabs {
  play(() => {
    house = opened(["Ann", "Bo"])
    tab = house.tab(house.member(1))
    tab.type("Draft your next speech", "Hats keep ears warm")
    expect tab.texts(css(".sums")) == ["4 fresh, 0 repeated"]
      and not tab.is_visible("Give the speech")

    house.take_turn("Cats deserve hats")
    expect becomes_true(5s, () => tab.title().starts_with("Your move"))
    expect tab.texts(css(".forecast > *")) == ["+2", "3 fresh, 1 repeated", "To 5"]
    tab.click("Give the speech")
    expect house.shown().awaiting_ruling == "Hats keep ears warm"
    expect tab.value("Draft your next speech") == ""
  })
}

test "a tab that's in the background says when it's your move" with test_tabs {
  play(() => {
    house = opened(["Ann", "Bo"])
    tabs = [house.tab(house.speaker), house.tab(house.member(1))]
    for tab in tabs { tab.hide() }
    wait(2m)
    house.speak("Hats")
    wait(15s)
    expect tabs.map(tab => tab.title().starts_with("Your move")) == [true, false]
    house.speaker.send(Server.chair.rule(house.code, 0, :allow))
    wait(15s)
    expect tabs.map(tab => tab.title().starts_with("Your move")) == [false, true]
  })
}

test "nobody else sees a draft" with test_tabs {
  play(() => {
    house = opened(["Ann", "Bo"])
    (first, second) = (house.tab(house.member(0)), house.tab(house.member(1)))
    first.type("Your speech", "Bonnets")
    second.type("Draft your next speech", "Fedoras")
    wait(1m)
    expect first.screen().contains("Bonnets") and not first.screen().contains("Fedoras")
    expect second.screen().contains("Fedoras") and not second.screen().contains("Bonnets")
    expect not house.tab(house.speaker).screen().contains(each("Bonnets", "Fedoras"))
  })
}

test "there's nothing to draft after a member's third speech" with test_tabs {
  play(() => {
    house = opened(["Ann", "Bo"])
    house.skip_turns(4)
    house.speak("Hats")
    expect [0, 1].map(at => house.tab(house.member(at)).count(css("textarea"))) == [0, 1]
  })
}
