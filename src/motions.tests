import test_tabs { css, open_tab }
import server/scenarios { anonymous }
import ./account { join_by_form, joined }
import ./debates
import ./main { play }

with scenarios

test "whoever proposes a motion is its Speaker, and it can't be blank" with test_tabs {
  play(() => {
    tab = open_tab("/")
    join_by_form(tab, "sam")
    tab.type("Your motion", " ")
    tab.click("Propose the motion")
    expect tab.is_visible("Enter a motion of up to 140 characters.")

    tab.type("Your motion", "This House would ban Tuesdays")
    tab.click("Propose the motion")
    expect tab.texts(css("h1")) == ["This House would ban Tuesdays"]
    expect tab.has_text(css("hgroup"), "Speaker: sam")
  })
}

test "watching a debate takes an account and its code" {
  play(() => {
    code = joined("sam").send(Server.motions.propose("This House would ban Tuesdays"))
    ann = joined("ann")
    expect ann.send(Server.debates.show(code)).speaker == "sam"
    expect ann.send(Server.debates.show("BBBBBBBB")) fails e and e.kind is :not_found
    expect anonymous().send(Server.debates.show(code)) fails e and e.kind is :signed_out
  })
}

test "a Speaker with no ideas can ask for one after another" with test_tabs {
  play(() => {
    tab = joined("sam").open_tab("/")
    tab.click("Suggest")
    first = tab.value("Your motion")
    tab.click("Suggest")
    second = tab.value("Your motion")
    tab.click("Propose the motion")
    expect second != first and tab.texts(css("h1")) == [second]
    tab.click("The Rising House")
    expect tab.value("Your motion") == ""
  })
}
