// A member may cover their target, which then stays covered in that browser until they show it.
import random
import test_tabs { BrowserTab, css, open_tab }
import server/scenarios { becomes_true, move_clock }
import ./account { sign_in_by_form }
import ./main { play }
import ./scenes { House, about_to_begin, ann, bo, opened }

with scenarios

test "a member's chart has their target, which they can cover, and the Speaker's has none"
    with test_tabs {
  play(() => {
    house = opened(["Ann", "Bo"])
    expect house.tab(house.speaker).count(css(".target, #my-target")) == 0

    (tab, target) = (house.tab(house.member(1)), house.target(1))
    written = "{target}".replace("-", "−")
    expect tab.texts(css("#my-target, .target")) == [copy written, "{written} · You"]
    expect tab.attribute(css(".target"), "style") is some(style)
      and style.contains("top: {(40 - target) * 100 / 60}")
    expect tab.texts(css("#gap")) == [if target > 0 { "climb {target}" } else { "sink {-target}" }]
    tab.click("Cover my target")
    expect tab.count(css(".target, #my-target, #gap")) == 0
  })
}

type WayBack = reload | new_tab | back_button

test "a target stays covered until its member shows it, however they come back" with test_tabs {
  play(() => {
    house = opened(["Ann", "Bo"])
    var tab = house.tab(house.member(0))
    tab.click("Cover my target")
    match each(WayBack.all) {
      :reload => tab.reload()
      :new_tab => tab = house.tab(house.member(0))
      :back_button => {
        tab.click("The Rising House")
        tab.back()
      }
    }

    expect tab.count(css(".target, #my-target, #gap")) == 0
    tab.click("Show my target")
    expect tab.count(css(".target, #my-target, #gap")) == 3
  })
}

test "a cover is lifted at the end, and is back for the member's next debate" with test_tabs {
  play(() => {
    house = about_to_begin()
    tab = house.tab(house.member(ann))
    tab.click("Cover my target")
    house.take_turn("Cats deserve hats")
    house.skip_turns(8)
    expect becomes_true(5s, () => tab.is_visible("Ann wins"))
    expect tab.texts(css(".target")) == ["10 · You", "−5 · Bo", "20 · Cy"]

    next = house.gathered_again("More tea")
    next.open()
    tab.visit("/debates/{next.code}")
    expect tab.count(css(".target, #my-target, #gap")) == 0
    tab.click("Show my target")
    expect tab.count(css(".target, #my-target, #gap")) == 3
  })
}

fn sign_in_as(tab: BrowserTab, house: House, position: Int) {
  sign_in_by_form(tab, house.members[position].mailbox, "a-password")
}

// Whoever is signed in on this tab signs out, and a member signs in and opens the debate.
fn hand_over(tab: BrowserTab, house: House, position: Int) {
  tab.click("Sign out")
  sign_in_as(tab, house, position)
  tab.visit("/debates/{house.code}")
}

test "a target stays covered when its member signs out and lends their phone" with test_tabs {
  play(() => {
    house = about_to_begin()
    tab = house.tab(house.member(ann))
    tab.click("Cover my target")

    hand_over(tab, house, bo)
    expect tab.texts(css("#my-target")) == ["−5"]
    tab.click("Cover my target")
    tab.click("Show my target")

    hand_over(tab, house, ann)
    expect tab.count(css(".target, #my-target, #gap")) == 0
    tab.click("Show my target")
    hand_over(tab, house, ann)
    expect tab.texts(css("#my-target, .target")) == ["10", "10 · You"]
  })
}

// What can happen to a browser that two members share. Either of them may be next to sign in.
type SharedStep = press_cover | reload | sign_out | session_ends

// Joining is slow, so this takes a few long walks and not many short ones.
test "in a shared browser, each target is covered exactly when its own member last covered it"
    with test_tabs {
  set_time_limit(2m)
  play(() => {
    house = opened(["Ann", "Bo"])
    var tab = open_tab("/debates/{house.code}", browser: "phone")
    var user = 0, covered = Set<Int>()
    sign_in_as(tab, house, user)
    var rng = random.new(each(1, 2, 3, 4))
    for _ in 0..30 {
      next = rng.below(2)
      match SharedStep.all[rng.below(SharedStep.all.size)] {
        :press_cover => if covered.add(user) {
          tab.click("Cover my target")
        } else {
          tab.click("Show my target")
          covered.swap_remove(user)
        }
        :reload => tab.reload()
        :sign_out => {
          user = next
          hand_over(tab, house, user)
        }
        :session_ends => {
          user = next
          tab.close()
          move_clock(24h * 400)
          tab = open_tab("/debates/{house.code}", browser: "phone")
          sign_in_as(tab, house, user)
        }
      }

      expect tab.count(css(".target, #my-target, #gap")) == if covered.has(user) { 0 } else { 3 }
    }
  })
}
