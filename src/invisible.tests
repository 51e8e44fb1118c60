// An invisible character changes neither a speech's words nor how it's drawn.
import test_tabs { BrowserTab, css }
import unicode
import server/scenarios
import ../share/characters { characters_in }
import ../share/game { Speech }
import ../share/scoring
import ../share/words
import ./main { play }
import ./scenes { about_to_begin, ann, bo, cats, cy, in_last_round, opened }

with scenarios

const split_repeats: Speech = "e\u{fffc}very c\u{fffc}at deser\u{fffc}ves wi\u{fffc}nter"

test "U+FFFC disguises neither a copy nor a repeat, and is no word" with test_tabs {
  play(() => {
    house = about_to_begin()
    house.take_turn(cats)
    expect house.height() == 13

    (tab, disguised) = (house.tab(house.member(bo)), cats.replace("warm", "wa\u{fffc}rm"))
    refusal = "That copies ten words in a row from Ann's speech in round 1."
    tab.type("Your speech", disguised)
    expect tab.texts(css("#copied")) == [refusal]
    expect house.post_speech(bo, disguised).contains(refusal)

    tab.type("Your speech", split_repeats)
    expect tab.is_visible("4 of 20 words") and tab.count(css("#floor .word.repeat")) == 4
    tab.click("Give the speech")
    house.rule(:allow)
    expect house.height() == 9
    expect house.post_speech(cy, "\u{fffc}").contains("A speech has 1 to 20 words")
  })
}

test "a speech that's already saved is counted without its U+FFFC" {
  expect scoring.height_after([:allowed(cats), :allowed(split_repeats)]) == 9
}

// Unicode's categories don't say what's drawn, so this asks the browser. Past U+FFFF it leaves out
// the private and unassigned characters, of which there are nearly a million.
test "no character ends a word unless a browser gives it room" with test_tabs {
  set_time_limit(5m)
  play(() => {
    house = about_to_begin()
    tab = house.tab(house.member(ann))
    assigned = ["P", "S", "N"].flat_map(category => characters_in(category))
    others = ["Co", "Cn"].flat_map(it => characters_in(it).filter(c => c <= '\u{ffff}'))
    enders = (assigned + others).filter(c => words.word_count("a{c}b") == 2)

    var unseen = List<Text>()
    for batch in enders.chunks(1000) {
      tab.type("Your speech", "")
      tab.paste("Your speech", "x " + batch.map(c => "x{c}").join(" "))
      widths = tab.bounding_boxes(css("#floor .word")).map(box => box.width)
      expect widths.size == batch.size + 1
      for at, c in batch {
        if widths[at + 1] < widths[0] + 0.5 { unseen.push(u32(c).hex(4)) }
      }
    }

    expect unseen == []
  })
}

// ## How a speech is drawn

// Where each word is, from the top left corner of its speech, and how wide it is.
fn layout(tab: BrowserTab, within: Str) -> List<Text> {
  speech = tab.bounding_box(css("{within} .speech"))
  tab.bounding_boxes(css("{within} .word")).map(box => {
    [box.x - speech.x, box.y - speech.y, box.width].map(it => it.to_fixed(1)).join(" ")
  })
}

fn left_to_right(tab: BrowserTab, within: Str) -> List<Text> {
  (texts, boxes) = (tab.texts(css("{within} .word")), tab.bounding_boxes(css("{within} .word")))
  placed = List.filled_by(texts.size, at => (boxes[at].x.to_int_clamped(0, 9_999), copy texts[at]))
  placed.sorted().map(it => copy it.1)
}

const newest = ".record li:first-child"

test "words that are typed backward can't be drawn as if they weren't" with test_tabs {
  play(() => {
    house = opened(["Ann", "Bo"])
    house.take_turn("Cats deserve hats")
    house.speak("\u{202e}stah evresed staC")  // That character means "draw this right to left".
    sam = house.tab(house.speaker)
    expect sam.texts(css("#floor .speech")) == ["stah evresed staC"]
    sam.click(each("Allow it", "Rule it off topic"))
    expect sam.texts(css(".record .speech, .record del"))[0] == "stah evresed staC"
  })
}

test "U+2800 can't make a backward Hebrew speech read forward" with test_tabs {
  set_time_limit(2m)
  play(() => {
    (house, forward) = (about_to_begin(), "כל חתול בארץ הזאת ראוי לכובע חם לפני בוא החורף")
    house.take_turn(forward)
    expect house.height() == 10

    (tab, backward) = (house.tab(house.member(bo)), forward.words().list().reversed())
    tab.type("Your speech", backward.join(" "))
    plain = layout(tab, "#floor")
    tab.type("Your speech", backward.join("\u{2800} "))
    expect layout(tab, "#floor") == plain
    tab.click("Give the speech")

    sam = house.tab(house.speaker)
    expect layout(sam, "#floor") == plain
    anns = left_to_right(sam, newest)
    sam.click("Allow it")
    expect house.height() == 0 and left_to_right(sam, newest) == anns.reversed()
  })
}

test "a blank character inside a word draws no gap, and moves no letter" with test_tabs {
  set_time_limit(2m)
  play(() => {
    house = about_to_begin()
    house.take_turn("שלום")
    expect house.height() == 1

    tab = house.tab(house.member(bo))
    tab.type("Your speech", "שלום")
    plain = layout(tab, "#floor")
    for blank in "\u{115f}\u{1160}\u{3164}\u{ffa0}\u{1d159}\u{1c}\u{1f}\u{2800}".chars {
      tab.type("Your speech", "של{blank}ום")
      expect tab.texts(css("#floor .word.repeat")) == ["שלום"] and layout(tab, "#floor") == plain
    }

    tab.click("Give the speech")
    house.rule(:allow)
    expect house.height() == 0
    house.take_turn("hats\u{2800}hats\u{2800}hats")
    expect house.tab(house.speaker).texts(css("#height, .record .speech"))
      == ["1", "hatshatshats", "שלום", "שלום"]
  })
}

test "emoji and Persian keep the characters that shape them" with test_tabs {
  play(() => {
    house = about_to_begin()
    (emoji, persian) = ("Hats for 👨\u{200d}👩\u{200d}👧 and ❤\u{fe0f}", "می\u{200c}خواهم")
    house.take_turn(emoji)
    expect house.height() == 3
    house.take_turn(persian)
    expect house.tab(house.speaker).texts(css("#height, .record .speech")) == ["4", persian, emoji]
  })
}

// This leaves out signs that can be seen, such as the Arabic number sign, and the thousands of
// characters past U+FFFF that Unicode has only reserved.
fn invisible_characters() -> List<Char> {
  signs = characters_in("Prepended_Concatenation_Mark")
  unseen = ["Default_Ignorable_Code_Point", "Cc", "Cf"].flat_map(it => characters_in(it))
    + "\u{2800}\u{1d159}\u{fffc}\u{f6d1}\u{fb37}\u{fb3d}\u{fb3f}\u{fb42}\u{fb45}".chars.list()
  Set.of(unseen).keys().filter(c => {
    not c.is_space()
      and not signs.has(c)
      and (c <= '\u{ffff}' or unicode.category(c) is not :unassigned)
  })
}

fn layout_of_draft(tab: BrowserTab, draft: Str) -> List<Text> {
  tab.type("Your speech", "")
  tab.paste("Your speech", draft)
  layout(tab, "#floor")
}

// Each @ is a place for an invisible character. Digits and punctuation have no direction of their
// own, so they're the easiest to move.
const places = "@של@ום@ @ 1,@000 עו@לם@! @2@3 @ha@ts@ e@\u{301}a #@4 @(5)@ @"

test "an invisible character takes no room in a speech and moves nothing, wherever it is"
    with test_tabs {
  set_time_limit(5m)
  play(() => {
    house = about_to_begin()
    tab = house.tab(house.member(ann))
    for batch in invisible_characters().chunks(25) {
      plain = layout_of_draft(tab, batch.map(_ => places.replace("@", "")).join(" "))
      drawn = layout_of_draft(tab, batch.map(c => places.replace("@", "{c}")).join(" "))
      expect (batch, drawn == plain) == (batch, true)
    }
  })
}

// Digits have no direction of their own, so the weakest of these characters can move them.
test "no invisible character changes the order in which a browser draws a speech" with test_tabs {
  set_time_limit(3m)
  play(() => {
    house = opened(["Ann", "Bo"])
    tab = house.tab(house.member(0))

    // Some format characters, such as the Arabic number sign, can be seen, so they have to be
    // shown.
    formats = characters_in("Format").filter(it => unicode.is_default_ignorable(it))
    for unseen in formats + characters_in("Control").filter(it => not it.is_space()) {
      tab.type("Your speech", "{unseen}1 {unseen}2 {unseen}a {unseen}b")
      lefts = tab.bounding_boxes(css("#floor .word")).map(box => box.x)
      is_in_order = lefts is [first, second, third, fourth] and first < second < third < fourth
      expect (unseen, is_in_order) == (unseen, true)
    }
  })
}

test "every place that shows a speech leaves out its invisible characters" with test_tabs {
  play(() => {
    (house, unseen) = (in_last_round(), each("\u{2800}", "\u{ad}", "\u{202e}"))
    (speech, shown) = ("{unseen} warm{unseen}hats\u{2029}{unseen} now", "warmhats now")
    tab = house.tab(house.member(ann))
    tab.type("Your speech", "\u{3164}(h\u{2800}\u{430}ts)")
    expect tab.has_text(css("#mixed-words"), "“h\u{430}ts” mixes")
    tab.type("Your speech", speech)
    expect tab.texts(css("#floor .speech")) == [copy shown]
    tab.click("Hand it in")
    expect tab.texts(css("#own-envelope .speech")) == [copy shown]

    house.hand_in(bo, :pass)
    house.hand_in(cy, :pass)
    sam = house.tab(house.speaker)
    expect sam.texts(css("#floor .speech")) == [copy shown]
    sam.click(each("Allow it", "Rule it off topic"))
    expect sam.texts(css(".record .speech, .record del"))[0] == shown
  })
}
