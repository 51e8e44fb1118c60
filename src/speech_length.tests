// A speech has one to twenty words, in up to 400 characters.
import test_tabs { css }
import server/scenarios { becomes_true }
import ./chair
import ./main { play }
import ./scenes { opened }

with scenarios

test "the server refuses a speech of no words or of 21, whatever the page does" {
  play(() => {
    house = opened(["Ann", "Bo"])
    word_count = each(0, 20, 21)
    reply = house.post_speech(0, each("aye ", "aye,").repeat(word_count) + "!")
    expect reply.contains("A speech has 1 to 20 words") == (word_count != 20)
    expect (house.shown().awaiting_ruling is none) == (word_count != 20)
  })
}

test "a speech that's too long is explained, and stays to be cut down" with test_tabs {
  play(() => {
    house = opened(["Ann", "Bo"])
    tab = house.tab(house.member(0))
    tab.type("Your speech", "aye ".repeat(21))
    tab.click("Give the speech")
    expect tab.is_visible("21 of 20 words") and tab.value("Your speech") == "aye ".repeat(21)
    expect tab.is_visible("A speech has 1 to 20 words, in up to 400 characters.")
  })
}

test "21 words joined by commas are refused, and the member can then give 20" with test_tabs {
  play(() => {
    house = opened(["Ann", "Bo"])
    (tab, twenty) = (house.tab(house.member(0)), "a,b,c,d,e,f,g,h,i,j,k,l,m,n,o,p,q,r,s,t")
    tab.type("Your speech", "{twenty},u")
    tab.click("Give the speech")
    expect tab.is_visible("21 of 20 words") and tab.is_visible("You have the floor")
    expect tab.is_visible("A speech has 1 to 20 words, in up to 400 characters.")

    tab.type("Your speech", twenty)
    tab.click("Give the speech")
    house.speaker.send(Server.chair.rule(house.code, 0, :allow))
    expect becomes_true(5s, () => tab.texts(css("#height")) == ["20"])
  })
}
