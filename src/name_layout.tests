// Wherever a name is drawn, it keeps to its own place, and leaves the text around it in order.
import test_tabs { BrowserTab, css }
import server/scenarios { becomes_true, move_clock }
import ./account { signed_in }
import ./chair
import ./dealing { stack_next_deal }
import ./main { play }
import ./motions
import ./scenes { House, gathered }

with scenarios

fn open_sealed(house: House, first_seat: Int = 0) {
  stack_next_deal([10, -5], first_seat: first_seat)
  house.open(is_sealed: true)
}

test "a Hebrew Speaker's name leaves its line on the order paper in order" with test_tabs {
  set_time_limit(2m)
  play(() => {
    house = gathered(["Ann"], speaker_name: "שרה")
    _ = house.member(0).send(Server.motions.propose("Boots"))
    move_clock(70s)
    tab = house.member(0).open_tab("/")
    expect tab.texts(css("#current small"))
      == ["Speaker: Ann · 1 minute ago", "Speaker: שרה · 1 minute ago"]

    // If the name came between the "1" and the rest, the time would be wider than it is for Ann.
    times = tab.bounding_boxes(css("#current time"))
    expect (times[1].width - times[0].width).abs() < 0.5
  })
}

test "a name can't be turned around, or turn the text after it" with test_tabs {
  play(() => {
    house = gathered(["\u{202e}maS", "Bo"])
    open_sealed(house)
    house.pass()
    tab = house.tab(house.speaker)
    expect tab.texts(css(".byline")) == ["maS · Round 1"]
    expect tab.texts(css(".benches .name")) == ["maS", "Bo"]
    expect tab.texts(css(".benches .seat-avatar")) == ["m", "B"]
  })
}

// ## Every screen
// Everyone here has a Hebrew name with invisible characters in it, so a name that's drawn as it
// was typed, or that isn't set apart from its neighbors, is noticed wherever it is.

const sarah = "שרה"
const david = "דוד"
const ruth = "רות"

fn in_disguise(name: Str) -> Text {
  "\u{202e}{name.chars.list().map(c => "{c}").join("\u{2800}")}"
}

fn gathered_in_disguise() -> House {
  gathered([in_disguise(david), in_disguise(ruth)], speaker_name: in_disguise(sarah))
}

// The `place` comes to show this name, and all the names on the screen keep to their own places. A
// browser keeps a name apart if it's in a <bdi>, or between U+2068 and U+2069.
fn expect_named(tab: BrowserTab, place: Str, name: Str) {
  expect becomes_true(5s, () => tab.has_text(css(place), name))
  (screen, apart) = (tab.texts(css("body")).join(""), tab.texts(css("bdi")))
  expect not screen.contains("\u{202e}") and not screen.contains("\u{2800}")
  for it in [sarah, david, ruth] {
    expect occurrences(it, screen)
      == apart.count(text => text == it) + occurrences("\u{2068}{it}\u{2069}", screen)
  }
}

fn occurrences(part: Str, text: Str) -> Int { text.split_text(part).list().size - 1 }

test "each name keeps to its own place, from the taking of seats to the result" with test_tabs {
  set_time_limit(2m)
  play(() => {
    house = gathered_in_disguise()
    (speaker, member) = (house.tab(house.speaker), house.tab(house.member(1)))
    expect_named(member, "#floor", sarah)
    expect_named(member, ".account-link", ruth)
    speaker.click("Unseat {david}")
    expect_named(speaker, "dialog", david)
    speaker.press("escape")

    open_sealed(house)
    expect_named(member, "#floor h2", david)
    expect_named(speaker, "#floor h2", david)
    speaker.click("Skip this turn")
    expect_named(speaker, "dialog", david)
    speaker.press("escape")
    house.take_turn("a b c d e f g h i j", :rule_out)
    expect_named(member, ".toasts", david)

    member.type("Your speech", "a b c d e f g h i j")
    expect_named(member, "#copied", david)
    member.click("Give the speech")
    expect_named(member, ".field-error", david)
    house.pass()
    expect_named(speaker, ".toasts", ruth)
    house.skip_turns(2)
    expect_named(speaker, "#awaited", ruth)
    speaker.click("Skip {ruth}")
    expect_named(speaker, "dialog", ruth)
    speaker.click("Skip them")
    house.hand_in(0, :speech("Hats for all"))
    expect_named(member, "#floor h2", david)

    house.rule(:allow)
    expect_named(member, ".verdict", david)
    expect_named(member, ".target", david)
    _ = house.member(0).send(Server.motions.propose("Boots", house.code))
    expect_named(member, "#floor + section", david)
    member.visit("/")
    expect_named(member, "#past .badge", david)
  })
}

test "a name keeps to its own place in an abandoned debate, and on the list of people"
    with test_tabs {
  play(() => {
    house = gathered_in_disguise()
    open_sealed(house)
    move_clock(24h)
    house.member(1).send(Server.chair.abandon(house.code))
    expect_named(house.tab(house.speaker), "#floor h2", ruth)
    expect_named(signed_in("admin").open_tab("/people"), ".list", sarah)
  })
}

test "of two who are awaited, the first to speak is further left" with test_tabs {
  set_time_limit(2m)
  play(() => {
    (house, first_seat) = (gathered([david, ruth], speaker_name: sarah), each(0, 1))
    open_sealed(house, first_seat: first_seat)
    house.skip_turns(4)
    tab = house.tab(house.speaker)
    lefts = [david, ruth].map(name => tab.bounding_box(css("#awaited *", text: name)).x)
    expect lefts[first_seat] < lefts[1 - first_seat]
  })
}
