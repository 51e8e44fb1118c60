// Plays the debate that README.md gives a newcomer. If this has to change, so does that.
import test_tabs { css, open_tab }
import server/scenarios { wait }
import ./account { join_by_form }
import ./main { play }

test "README.md's first debate goes as it says" with scenarios, test_tabs {
  set_time_limit(2m)
  play(() => {
    tabs = ["Sam", "Ann", "Bo"].map(name => {
      tab = open_tab("/", browser: name)
      join_by_form(tab, name)
      tab
    })

    sam = tabs[0]
    sam.type("Your motion", "This House would give every cat a hat")
    sam.click("Propose the motion")
    for tab in tabs[1..] {
      tab.visit(sam.address())
      tab.click("Take a seat")
    }

    sam.click("Open the debate")
    wait(5s)
    members = tabs[1..].sorted_by(tab => not tab.is_visible("You have the floor"))
    for turn, (speech, ruling, height) in [
      ("Cats deserve hats", "Allow it", "3"),
      ("Dogs deserve boots", "Allow it", "4"),
      ("I had soup for lunch", "Rule it off topic", "4"),
      ("Hats, hats, HATS!", "Allow it", "1"),
    ] {
      members[turn % 2].type("Your speech", speech)
      members[turn % 2].click("Give the speech")
      wait(5s)
      sam.click(ruling)
      wait(5s)
      expect sam.texts(css("#height")) == [height]
    }

    for position, speech in ["Warm ears make happy cats", "Warm paws matter more"] {
      members[position].type("Your speech", speech)
      members[position].click("Hand it in")
    }

    for height in ["4", "6"] {
      wait(5s)
      sam.click("Allow it")
      expect sam.texts(css("#height")) == [height]
    }

    expect sam.is_visible("The House came to rest at 6.") and sam.count(css(".target")) == 2
  })
}
