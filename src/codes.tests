// A debate's code is its invitation, however it's typed.
import test_tabs { css }
import server/scenarios { anonymous, wait }
import ./account { joined }
import ./debates
import ./main { play }
import ./motions
import ./scenes { gathered }

with scenarios

test "watching a debate takes an account and its code" {
  play(() => {
    code = joined("sam").send(Server.motions.propose("This House would ban Tuesdays"))
    ann = joined("ann")
    expect ann.send(Server.debates.show(code)).speaker == "sam"
    expect ann.send(Server.debates.show("BBBBBBBB")) fails e and e.kind is :not_found
    expect anonymous().send(Server.debates.show(code)) fails e and e.kind is :signed_out
  })
}

test "a debate is found by its code as the lobby shows it, in any case" with test_tabs {
  play(() => {
    house = gathered([])
    tab = joined("Ann").open_tab("/")
    tab.type("Debate code", "BBBB-BBBB")
    tab.click("Find it")
    expect tab.is_visible("No debate has that code.")
    tab.type(
      "Debate code",
      house.tab(house.speaker).texts(css(".invitation strong"))[0].lower_ascii(),
    )
    tab.click("Find it")
    expect tab.is_visible("Take a seat")
  })
}

test "a debate is found by its link as a chat app passes it on" with test_tabs {
  play(() => {
    house = gathered([])
    tab = joined("Ann").open_tab("/")
    tab.type("Debate code", "https://app.example/debates/{house.code}?fbclid=IwAR3")
    tab.click("Find it")
    expect tab.is_visible("Take a seat")
  })
}

test "a code works in the address as the lobby shows it, in any case" with test_tabs {
  play(() => {
    house = gathered([])
    shown = house.tab(house.speaker).texts(css(".invitation strong"))[0].lower_ascii()
    (ann, sam) =
      (joined("Ann").open_tab("/debates/{shown}"), house.speaker.open_tab("/debates/{shown}"))
    ann.click("Take a seat")
    wait(5s)
    sam.click("Abandon the debate")
    sam.click("Abandon it")
    expect house.shown().members.size == 1 and house.shown().phase is :abandoned
  })
}
