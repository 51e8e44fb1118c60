// Reads back what the debate screen shows.
import random
import test_tabs { BrowserTab, css, open_tab }
import server/scenarios { becomes_true, move_clock }
import ./account { sign_in_by_form }
import ./dealing { stack_next_deal }
import ./main { play }
import ./scenes { House, about_to_begin, ann, bo, in_last_round, opened }

with scenarios

// Takes five of two members' six turns, which leave the House at 10, 10, 16, 16 and -2.
fn play_five_turns(house: House) {
  house.take_turn("Every cat deserves a hat, for dignity and warm ears.")
  house.take_turn("My dog prefers sausages.", :rule_out)
  house.take_turn("My dog agrees: one CAT, some tiny fedora!")
  house.skip_turns(1)
  house.take_turn("hat ".repeat(18))
}

// With two members, the chart runs from 40 at the top to -20 at the bottom, and each turn
// is 15% wide, starting from 10%.
test "the chart follows the flight as it happens" with test_tabs {
  play(() => {
    house = opened(["Ann", "Bo"])
    tab = house.tab(house.speaker)
    expect tab.texts(css("#height")) == ["0"] and tab.count(css(".stop")) == 0

    play_five_turns(house)
    expect becomes_true(5s, () => tab.texts(css("#height")) == ["−2"])
    stops = [1, 2, 3, 4, 5].map(number => css(".stop:nth-of-type({number})"))
    expect stops.filter_map(stop => tab.attribute(stop, "cy"))
      == ["50%", "50%", "40%", "40%", "70%"]
    expect tab.attribute(stops[2], "cx") == "55%"
    third_leg = css(".leg[x2='55%']")
    expect tab.attribute(third_leg, "y1") == "50%" and tab.attribute(third_leg, "y2") == "40%"
    expect tab.count(css(".leg.idle")) == 2
    expect tab.attribute(css(".house"), "style") is some(style)
      and style.contains("top: 70%")
      and style.contains("left: 85%")
    expect tab.texts(css(".tick[y='50%']")) == ["10"] and tab.texts(css(".tick[y='0%']")) == ["40"]
    expect tab.texts(css(".round[x='55%']")) == ["Round 2"]
  })
}

test "a member's chart has their target, which they can cover, and the Speaker's has none"
    with test_tabs {
  play(() => {
    house = opened(["Ann", "Bo"])
    expect house.tab(house.speaker).count(css(".target, #my-target")) == 0

    (tab, target) = (house.tab(house.member(1)), house.target(1))
    written = "{target}".replace("-", "−")
    expect tab.texts(css("#my-target, .target")) == [copy written, "{written} · You"]
    expect tab.attribute(css(".target"), "style") is some(style)
      and style.contains("top: {(40 - target) * 100 / 60}")
    expect tab.texts(css("#gap")) == [if target > 0 { "climb {target}" } else { "sink {-target}" }]
    tab.click("Cover my target")
    expect tab.count(css(".target, #my-target, #gap")) == 0
  })
}

test "a target stays covered until its member shows it, however they come back" with test_tabs {
  play(() => {
    house = opened(["Ann", "Bo"])
    var tab = house.tab(house.member(0))
    tab.click("Cover my target")
    match each(WayBack.all) {
      :reload => tab.reload()
      :new_tab => tab = house.tab(house.member(0))
      :back_button => {
        tab.click("The Rising House")
        tab.back()
      }
    }

    expect tab.count(css(".target, #my-target, #gap")) == 0
    tab.click("Show my target")
    expect tab.count(css(".target, #my-target, #gap")) == 3
  })
}

type WayBack = reload | new_tab | back_button

fn sign_in_as(tab: BrowserTab, house: House, position: Int) {
  sign_in_by_form(tab, house.members[position].mailbox, "a-password")
}

// Whoever is signed in on this tab signs out, and a member signs in and opens the debate.
fn hand_over(tab: BrowserTab, house: House, position: Int) {
  tab.click("Sign out")
  sign_in_as(tab, house, position)
  tab.visit("/debates/{house.code}")
}

test "a target stays covered when its member signs out and lends their phone" with test_tabs {
  play(() => {
    house = about_to_begin()
    tab = house.tab(house.member(ann))
    tab.click("Cover my target")

    hand_over(tab, house, bo)
    expect tab.texts(css("#my-target")) == ["−5"]
    tab.click("Cover my target")
    tab.click("Show my target")

    hand_over(tab, house, ann)
    expect tab.count(css(".target, #my-target, #gap")) == 0
    tab.click("Show my target")
    hand_over(tab, house, ann)
    expect tab.texts(css("#my-target, .target")) == ["10", "10 · You"]
  })
}

// What can happen to a browser that two members share. Either of them may be next to sign in.
type SharedStep = press_cover | reload | sign_out | session_ends

// Joining is slow, so this takes a few long walks and not many short ones.
test "in a shared browser, each target is covered exactly when its own member last covered it"
    with test_tabs {
  set_time_limit(2m)
  play(() => {
    house = opened(["Ann", "Bo"])
    var tab = open_tab("/debates/{house.code}", browser: "phone")
    var user = 0, covered = Set<Int>()
    sign_in_as(tab, house, user)
    var rng = random.new(each(1, 2, 3, 4))
    for _ in 0..30 {
      next = rng.below(2)
      match SharedStep.all[rng.below(SharedStep.all.size)] {
        :press_cover => if covered.add(user) {
          tab.click("Cover my target")
        } else {
          tab.click("Show my target")
          covered.swap_remove(user)
        }
        :reload => tab.reload()
        :sign_out => {
          user = next
          hand_over(tab, house, user)
        }
        :session_ends => {
          user = next
          tab.close()
          move_clock(24h * 400)
          tab = open_tab("/debates/{house.code}", browser: "phone")
          sign_in_as(tab, house, user)
        }
      }

      expect tab.count(css(".target, #my-target, #gap")) == if covered.has(user) { 0 } else { 3 }
    }
  })
}

test "the record has every turn, newest first, with what it did to the House" with test_tabs {
  play(() => {
    house = opened(["Ann", "Bo"])
    play_five_turns(house)
    (tab, first, second) = (house.tab(house.speaker), house.members[0].name, house.members[1].name)
    expect tab.texts(css(".byline")) == [
      "{first} · Round 3",
      "{second} · Round 2",
      "{first} · Round 2",
      "{second} · Round 1",
      "{first} · Round 1",
    ]
    expect tab.texts(css(".outcome"))
      == ["−18 at −2", "0 at 16", "+6 at 16", "0 at 10", "+10 at 10"]
    expect tab.texts(css(".void"))
      == ["Skipped by the Speaker.", "My dog prefers sausages. Off topic"]
    expect tab.texts(css(".record li:nth-child(3) .word.repeat")) == ["CAT,"]

    expect tab.texts(css(".benches .change")) == ["+10", "+6", "−18", "0", "0"]
    expect tab.texts(css(".benches [aria-current] .name")) == [second]
  })
}

test "the words used leave out a speech that's ruled out or still waiting" with test_tabs {
  play(() => {
    house = opened(["Ann", "Bo"])
    house.take_turn("Hats, HATS for cats!")
    house.take_turn("Dogs for hats", :rule_out)
    house.speak("Caps for cats")
    tab = house.tab(house.member(1))
    tab.click("Words used")
    expect tab.texts(css(".words-used li")) == ["cats", "for", "hats ×2"]
  })
}

fn aiming_at(name: Str, target: Int) -> Member {
  Member { id: name, name, is_me: false, has_floor: false, target }
}

test "the standings put the nearest first, and equally near targets share a place" {
  members = [aiming_at("Ann", 40), aiming_at("Bo", -5), aiming_at("Cy", 25)]
  expect rank(members, 10).map(it => "{it.place} {it.name} {it.distance}")
    == ["1 Bo 15", "1 Cy 15", "3 Ann 30"]
  expect rank(members, 11).map(it => "{it.place} {it.name} {it.distance}")
    == ["1 Cy 14", "2 Bo 16", "3 Ann 29"]
}

test "at the end, everyone sees every target and who won" with test_tabs {
  play(() => {
    house = opened(["Ann", "Bo"])
    targets = [house.target(0), house.target(1)]
    tab = house.tab(each(copy house.speaker, house.member(0)))
    play_five_turns(house)
    house.take_turn("Sausages would suit every dog better than millinery, frankly, surely.")
    expect becomes_true(5s, () => tab.is_visible("The House came to rest at 4."))

    // No two multiples of 5 are equally near to 4.
    misses = targets.map(target => (target - 4).abs())
    order = if misses[0] < misses[1] { [0, 1] } else { [1, 0] }
    expect tab.texts(css(".verdict h2")) == ["{house.members[order[0]].name} wins"]
    for row, at in order {
      expect tab.texts(css("tbody tr:nth-child({row + 1}) > *")) == [
        "{row + 1}",
        copy house.members[at].name,
        "{targets[at]}".replace("-", "−"),
        "{misses[at]}",
      ]
    }

    expect tab.count(css(".target")) == 2
  })
}

test "targets that are equally far above and below share the win, on both screens" with test_tabs {
  play(() => {
    stack_next_deal([5, 20, -15], first_seat: 2)
    house = opened(["Ann", "Bo", "Cy"])
    house.take_turn("No, no, no, no, no, no, no!")
    house.take_turn("These words would have lifted us to Ann", :rule_out)
    house.skip_turns(7)

    tab = house.tab(house.member(2))
    expect tab.is_visible("The House came to rest at −5.")
    expect tab.texts(css(".verdict h2")) == ["Cy and Ann share the win"]
    expect tab.texts(css("tbody tr > *")).join(" ") == "1 Cy −15 10 1 Ann 5 10 3 Bo 20 25"
    tab.visit("/")
    expect tab.texts(css("#past .badge")) == ["Cy and Ann share the win"]
  })
}

test "the chart and the record mark the last round as sealed, just if it is" with test_tabs {
  play(() => {
    is_sealed = each(true, false)
    house = in_last_round(is_sealed: is_sealed)
    if is_sealed { house.hand_in_all() } else { house.speak("Dogs love warm hats") }
    tab = house.tab(house.speaker)
    expect tab.count(css(".stop")) == 6
    tab.click("Allow it")
    expect tab.count(css(".stop")) == 7
    expect tab.texts(css(".byline"))[..2]
      == [if is_sealed { "Ann · Round 3 Sealed" } else { "Ann · Round 3" }, "Cy · Round 2"]
    expect tab.count(css(".sealed-round[x='70%'][width='30%'], .sealed-label"))
      == if is_sealed { 2 } else { 0 }
    tab.click("How to play")
    expect tab.has_text(css(".sealed-rule"), "opened and ruled on in the order of speaking")
  })
}
