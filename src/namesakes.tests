// People in a debate who have the same name are told apart by a number.
import random
import test_tabs { css }
import server/scenarios { becomes_true, move_clock }
import ./account
import ./chair
import ./dealing { stack_next_deal }
import ./floor
import ./main { play }
import ./motions
import ./scenes { gathered }

test "the first with a name keeps it, and the others get the lowest numbers that are free" {
  expect tell_apart(["Sam", "Ann", "Ann", "Sam"]) == ["Sam", "Ann", "Ann (2)", "Sam (2)"]
  expect tell_apart(["Ann", "ann", "Ann (2)"]) == ["Ann", "ann (3)", "Ann (2)"]
  expect tell_apart(["Ann (2)", "Ann (2)", "Ann", "Ann"])
    == ["Ann (2)", "Ann (2) (2)", "Ann", "Ann (3)"]
  expect tell_apart(List.filled(9, Text("Ann"))).last() == "Ann (9)"
}

test "case, a space at either end and how an accent is typed don't make a name different" {
  (first, second) =
    each(("Zoë", "ZOE\u{308}"), ("ipek", "İpek"), ("Straße", "STRASSE"), ("Ann ", "Ann"))
  expect tell_apart([first, second]) == [first, "{second} (2)"]
  expect tell_apart(["Ann", "Ann ", "Zoe", "Zoë"]) == ["Ann", "Ann (2)", "Zoe", "Zoë"]
}

const pool: [Str] = ["Ann", "ann", "Ann (2)", "ANN (3)", "ann (2) (2)", "Bo", "B o"]

// NOTES.md's rule for numbering, for names in ASCII.
fn by_the_book(names: [Text]) -> List<Text> {
  var shown = names.map(name => copy name)
  for at, name in names {
    if not names[..at].any(earlier => earlier.equals_no_case_ascii(name)) { continue }
    var number = 2
    while shown.any(other => other.equals_no_case_ascii("{name} ({number})")) { number += 1 }
    shown[at] = "{name} ({number})"
  }

  shown
}

type Picks = List<u8> where it.size <= 9

test "any names are numbered as the rule says" (picks: Picks) {
  names = picks.map(pick => Text(pool[Int(pick) % pool.size]))
  expect tell_apart(names) == by_the_book(names)
}

// These lists are the test's own, so that a slip in the code's doesn't change what's expected.
const gaps: [Str] = [" ", "  ", "\t", "\u{a0}", "\u{200a}", "\u{3000}", " \u{200b} "]

const unseen: [Str] = [
  "\u{200b}",
  "\u{200d}",
  "\u{ad}",
  "\u{202e}",
  "\u{fe0f}",
  "\u{3164}",
  "\u{2800}",
  "\u{fffc}",
]

// Types the name with other gaps, and with invisible characters anywhere in it.
fn disguised(name: Str, edit rng: random.Rng) -> Text {
  var typed = ""
  for c in "{name}{" ".repeat(rng.below(2))}".chars {
    if rng.below(4) == 0 { typed += unseen[rng.below(unseen.size)] }
    typed += if c == ' ' { Text(gaps[rng.below(gaps.size)]) } else { "{c}" }
  }

  typed
}

fn undisguised(name: Str) -> Text {
  var plain = Text(name)
  for it in unseen { plain = plain.replace(it, "") }
  for gap in gaps { plain = plain.replace(gap, " ") }
  plain.words().list().join(" ")
}

test "no gap or invisible character changes who is numbered, or how" (picks: Picks, seed: u32) {
  names = picks.map(pick => Text(pool[Int(pick) % pool.size]))
  var rng = random.new(seed), typed = List<Text>()
  for name in names { typed.push(disguised(name, edit rng)) }
  expect tell_apart(typed).map(name => undisguised(name)) == by_the_book(names)
}

// ## Through the page

test "everyone sees namesakes numbered alike, whoever speaks first" with scenarios, test_tabs {
  play(() => {
    (house, first_seat) = (gathered(["Ann", "Ann", "Sam"]), each(0..3))
    names: List<Text> = ["Ann", "Ann (2)", "Sam (2)"]
    sam = house.tab(house.speaker)
    expect sam.texts(css(".benches .name")) == names and sam.is_visible("Unseat Ann (2)")
    expect sam.texts(css(".benches .seat-avatar")) == ["A", "A2", "S2"]

    stack_next_deal([20, 5, -15], first_seat: first_seat)
    sam.click("Seal the closing speeches")  // This switches it off.
    sam.click("Open the debate")
    order = names[first_seat..] + names[..first_seat]
    expect sam.is_visible("{order[0]} has the floor")
    house.skip_turns(9)
    for viewer in [copy house.speaker, house.member(0), house.member(1), house.member(2)] {
      expect house.shown_to(viewer).members.map(member => member.name) == order
      tab = house.tab(viewer)
      expect tab.has_text(css("hgroup"), "Speaker: Sam") and tab.is_visible("Ann (2) wins")
      expect tab.texts(css("tbody .name")) == ["Ann (2)", "Sam (2)", "Ann"]
      expect tab.texts(css(".byline strong")) == (order + order + order).reversed()
      tab.visit("/")
      expect tab.texts(css("#past .badge")) == ["Ann (2) wins"]
    }

    expect house.member(1).send(Server.account.my_name()) == "Ann"
  })
}

test "names that differ only in a gap or an invisible character are numbered"
    with scenarios, test_tabs {
  play(() => {
    house = gathered(["Ann Lee", "Ann  Lee", "Ann\u{a0}Lee", "AnnLee", "Sam\u{200b}"])
    for viewer in [copy house.speaker, house.member(1), house.member(4)] {
      tab = house.tab(viewer)
      expect tab.texts(css(".benches .name")).map(name => name.replace(" (you)", ""))
        == ["Ann Lee", "Ann Lee (2)", "Ann Lee (3)", "AnnLee", "Sam (2)"]
      expect tab.texts(css("hgroup p")) == ["Speaker: Sam"]
    }

    expect house.member(1).send(Server.account.my_name()) == "Ann  Lee"
  })
}

test "when a namesake gives up her seat, the others are numbered afresh" with scenarios, test_tabs {
  play(() => {
    house = gathered(["Ann", "ann", "Ann (2)"])
    sam = house.tab(house.speaker)
    expect sam.texts(css(".benches .name")) == ["Ann", "ann (3)", "Ann (2)"]
    house.tab(house.member(0)).click("Give up my seat")
    expect becomes_true(5s, () => sam.texts(css(".benches .name")) == ["ann", "Ann (2)"])
  })
}

test "a debate says which namesake abandoned it, and which proposed the next"
    with scenarios, test_tabs {
  play(() => {
    house = gathered(["Ann", "Ann"])
    house.open()
    move_clock(24h)
    house.member(1).send(Server.chair.abandon(house.code))
    _ = house.member(1).send(Server.motions.propose("More tea", house.code))

    tab = house.tab(house.member(0))
    expect tab.is_visible("Ann (2) abandoned this debate")
      and tab.is_visible("Ann (2) has a new motion")
    tab.click("Go to the next debate")
    tab.click("Take a seat")
    expect tab.texts(css("hgroup p, .benches .name")) == ["Speaker: Ann", "Ann (2) (you)"]
  })
}

test "a copy's refusal says which namesake was copied, whoever speaks first" with scenarios {
  play(() => {
    (house, first_seat) = (gathered(["Ann", "Ann", "Sam"]), each(0..3))
    stack_next_deal([20, 5, -15], first_seat: first_seat)
    house.open()
    house.skip_turns(4)
    (author, copier) = (house.member((first_seat + 4) % 3), house.member((first_seat + 5) % 3))
    author.send(Server.floor.speak(house.code, 4, "a b c d e f g h i j"))
    house.rule(:allow)
    name = ["Ann (2)", "Sam (2)", "Ann"][first_seat]
    expect copier.send(Server.floor.speak(house.code, 5, "a b c d e f g h i j")) fails e
      and e.message == "That copies ten words in a row from {name}'s speech in round 2."
  })
}
