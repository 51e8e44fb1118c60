// As a debate opens, its Speaker chooses whether its closing speeches are sealed.
import test_tabs { css }
import server/scenarios { becomes_true }
import ./account { joined }
import ./chair
import ./floor
import ./main { play }
import ./motions
import ./scenes { ann, cy, gathered, in_last_round, opened }

with scenarios

test "the Speaker chooses once whether the closing speeches are sealed, and everyone is told" {
  play(() => {
    is_sealed = each(true, false)
    house = opened(["Ann", "Bo"], is_sealed: is_sealed)
    expect house.speaker.send(Server.chair.open(house.code, not is_sealed)) fails e
      and e.message == "The debate has already opened."
    for viewer in [copy house.speaker, house.member(0), joined("Di")] {
      expect house.shown_to(viewer).is_sealed == is_sealed
    }
  })
}

test "sealing starts switched on, and everyone sees what the Speaker chose" with test_tabs {
  play(() => {
    (house, is_sealed) = (gathered(["Ann", "Bo"]), each(true, false))
    (sam, di) = (house.tab(house.speaker), house.tab(joined("Di")))
    expect sam.is_checked("Seal the closing speeches") and di.count(css("#sealing")) == 0
    if not is_sealed { sam.click("Seal the closing speeches") }
    sam.click("Open the debate")
    expect house.shown().is_sealed == is_sealed
    badge = if is_sealed { "Closing speeches sealed" } else { "Closing speeches not sealed" }
    for tab in [sam, di, house.tab(house.member(ann))] {
      expect becomes_true(5s, () => tab.is_visible(badge))
    }

    sam.visit("/debates/{house.speaker.send(Server.motions.propose("More tea"))}")
    expect sam.is_checked("Seal the closing speeches")
  })
}

test "with sealing off, the last round is taken in turn" {
  play(() => {
    house = in_last_round(is_sealed: false)
    expect house.members.map(it => house.shown_to(it.client).is_my_move) == [true, false, false]
    expect house.member(cy).send(Server.floor.speak(house.code, 6, "Boots")) fails e
      and e.message == "It isn't your turn."
    expect house.hand_in(cy, :speech("Boots")) fails e
      and e.message == "The debate isn't in a sealed round."

    heights = ["Dogs love warm hats", "Boots, boots, boots!", "Dogs deserve boots"].map(speech => {
      house.take_turn(speech)
      house.height()
    })

    expect heights == [5, 4, 1] and house.winners() == ["Bo, 6 away"]
  })
}
