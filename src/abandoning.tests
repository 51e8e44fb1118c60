// The Speaker may abandon a debate until it ends, and so may its members once it has stalled.
import tasks
import test_tabs { css }
import server/scenarios { becomes_true, kill, move_clock, start, wait }
import ./account { joined }
import ./chair
import ./dealing { stack_next_deal }
import ./debates
import ./floor
import ./main { play }
import ./motions
import ./order_paper
import ./scenes { ann, bo, cy, envelopes_on, gathered, in_last_round, in_second_round, opened }

with scenarios

test "the Speaker alone can abandon a lively debate, which stops it and shows no targets"
    with test_tabs {
  play(() => {
    house = opened(["Ann", "Bo"])
    expect not house.tab(house.member(0)).is_visible("Abandon the debate")
    expect house.member(0).send(Server.chair.abandon(house.code)) fails e and e.kind is :forbidden

    tab = house.tab(house.speaker)
    tab.click("Abandon the debate")
    tab.click("Abandon it")
    expect tab.is_visible("The Speaker abandoned this debate")
    expect house.shown().members.all(member => member.target is none)
    expect house.member(0).send(Server.floor.speak(house.code, 0, "Wait!")) fails e
      and e.message == "The Speaker has abandoned the debate."
  })
}

test "a debate that's abandoned with nobody seated is shown empty" with test_tabs {
  play(() => {
    house = gathered([])
    tab = house.tab(house.speaker)
    tab.click("Abandon the debate")
    tab.click("Abandon it")
    expect tab.is_visible("The Speaker abandoned this debate")
    expect tab.is_visible("The benches are empty.")
    expect tab.is_visible("Nothing is on the record yet.")
    expect tab.texts(css("#height")) == ["0"] and tab.count(css(".envelopes")) == 0
  })
}

test "the Speaker can't take a win away by abandoning a debate that has ended" {
  play(() => {
    house = opened(["Ann", "Bo"])
    house.skip_turns(6)
    expect house.speaker.send(Server.chair.abandon(house.code)) fails e
      and e.message == "The debate has ended."
  })
}

// ## A debate that has stalled

test "a member can abandon a debate 24 hours after its last move, and not before" with test_tabs {
  play(() => {
    stack_next_deal([5, 10])
    house = opened(["Ann", "Bo"])
    (first, second, di) = (house.member(ann), house.member(bo), joined("Di"))
    abandoning = Server.chair.abandon(house.code)
    move_clock(1h)
    house.speak("Hats")

    move_clock(23h + 59m)
    expect second.send(abandoning) fails e and e.kind is :forbidden
    expect not house.tab(second).is_visible("Abandon the debate")
    expect first.send(Server.floor.pass(house.code, 0)) fails e and e.kind is :invalid
    kill()
    start([])
    move_clock(1m)
    expect di.send(abandoning) fails e and e.kind is :forbidden
    expect not house.tab(di).is_visible("Abandon the debate")

    tab = house.tab(second)
    tab.click("Abandon the debate")
    expect tab.has_text(css("dialog"), "It stops for everyone, and nobody wins.")
    tab.click("Abandon it")
    expect tab.is_visible("Bo abandoned this debate")
    for viewer in [copy first, copy second, copy house.speaker, di] {
      shown = house.shown_to(viewer)
      expect shown.abandoner == "Bo" and shown.standings.is_empty() and not shown.may_abandon
      expect shown.members.all(member => (member.target is not none) == member.is_me)
    }

    for person in [copy first, second, copy house.speaker] {
      paper = person.send(Server.order_paper.mine(none))
      expect paper.current.is_empty() and paper.past.map(it => it.code) == [house.code]
      expect paper.past[0].winners.is_empty()
    }

    expect house.speaker.send(Server.chair.rule(house.code, 0, :allow)) fails e
      and e.message == "A member has abandoned the debate."
    _ = first.send(Server.motions.propose("More tea", house.code))
  })
}

type Move = opening | speech | pass | ruling | skip

test "each kind of move begins the wait afresh" {
  play(() => {
    stack_next_deal([5, 10])
    (house, move) = (gathered(["Ann", "Bo"]), each(Move.all))
    if move is not :opening { house.open() }
    if move is :ruling { house.speak("Hats") }
    move_clock(30h)
    match move {
      :opening => house.open()
      :speech => house.speak("Hats")
      :pass => house.member(0).send(Server.floor.pass(house.code, 0))
      :ruling => house.speaker.send(Server.chair.rule(house.code, 0, :allow))
      :skip => house.skip_turns(1)
    }

    for gap in [0s, 23h + 59m] {
      move_clock(gap)
      expect house.member(1).send(Server.chair.abandon(house.code)) fails e and e.kind is :forbidden
    }

    move_clock(1m)
    house.member(1).send(Server.chair.abandon(house.code))
  })
}

test "handing in begins the wait afresh, and so does a skip" {
  play(() => {
    house = in_last_round()
    move_clock(30h)
    if each(true, false) { house.hand_in(cy, :speech("Boots")) } else { house.skip_awaited(cy) }
    move_clock(23h + 59m)
    expect house.hand_in(cy, :pass) fails e and e.kind is :invalid
    expect house.member(ann).send(Server.chair.abandon(house.code)) fails e and e.kind is :forbidden
    move_clock(1m)
    house.member(ann).send(Server.chair.abandon(house.code))
    expect house.movers().is_empty()
    expect house.hand_in(bo, :pass) fails e and e.message == "A member has abandoned the debate."
    expect house.skip_awaited(bo) fails e and e.message == "A member has abandoned the debate."
  })
}

test "however long they wait, a member can't abandon a debate that's gathering or has ended" {
  play(() => {
    has_ended = each(false, true)
    house = if has_ended { opened(["Ann", "Bo"]) } else { gathered(["Ann", "Bo"]) }
    if has_ended { house.skip_turns(6) }
    move_clock(30h)
    expect not house.shown_to(house.member(0)).may_abandon
    expect house.member(0).send(Server.chair.abandon(house.code)) fails e
      and e.kind == if has_ended { :invalid } else { :forbidden }
  })
}

test "an open page offers to abandon when the time comes, until the next move" with test_tabs {
  play(() => {
    house = opened(["Ann", "Bo"])
    move_clock(23h + 59m)
    tab = house.tab(house.member(1))
    tab.click("How to play")
    expect tab.has_text(css(".idle-rule"), "no move for 24 hours, any member may abandon it")
    wait(50s)
    expect not tab.is_visible("Abandon the debate")
    expect becomes_true(15s, () => tab.is_visible("Abandon the debate"))

    wait(1s)
    tab.click("Abandon the debate")
    house.skip_turns(1)
    expect becomes_true(1s, () => not tab.is_visible("Abandon the debate"))
    expect not tab.is_visible("Abandon it") and house.shown().phase is :sitting
  })
}

test "if two members abandon a debate just as the Speaker comes back, exactly one of them acts" {
  play(() => {
    house = opened(["Ann", "Bo"])
    move_clock(30h)
    clients = [house.member(0), house.member(1), copy house.speaker]
    abandoning = Server.chair.abandon(house.code)
    racing = [copy abandoning, copy abandoning, Server.chair.skip(house.code, 0)]
    simulate(only: [], () => {
      worked = tasks.map_index(3, i => clients[i].post_call(racing[i]).status() == 200)
      shown = house.shown()
      expect worked.count(it => it) == 1 and (shown.phase is :sitting) == worked[2]
      expect house.members.map(it => shown.abandoner == it.name) == worked[..2]
    })
  })
}

// ## In a sealed round

test "abandoning opens no envelope, and each author still sees their own" {
  play(() => {
    (house, is_being_read) = (in_last_round(), each(true, false))
    if is_being_read {
      house.hand_in_all()
      house.speaker.send(Server.chair.abandon(house.code))
    } else {
      house.hand_in(cy, :speech("Dogs deserve boots"))
      move_clock(24h)
      house.member(ann).send(Server.chair.abandon(house.code))
    }

    expect house.rule(:allow) fails e and e.message.ends_with("has abandoned the debate.")
    expect house.closing_turns().is_empty()
    viewers = [house.member(ann), house.member(bo), house.member(cy), house.speaker, joined("Di")]
    for position, viewer in viewers {
      sent = viewer.post_call(Server.debates.show(house.code))
      expect sent.contains("Dogs deserve boots") == (position == cy)
      expect sent.contains("Boots, boots") == (position == bo and is_being_read)
    }
  })
}

test "after an abandoning, an author is shown their envelope, with no forecast" with test_tabs {
  play(() => {
    house = in_last_round()
    house.hand_in_all()
    house.speaker.send(Server.chair.abandon(house.code))
    tab = house.tab(house.member(cy))
    expect tab.texts(css("#own-envelope :is(.speech, .forecast)")) == ["Dogs deserve boots"]
    expect tab.is_visible("Unopened envelopes stay sealed for good.")
    expect not tab.screen().contains("Boots,")
  })
}

test "an envelope that's abandoned before its ruling is marked as opened, but only its author sees it"
    with test_tabs {
  play(() => {
    house = in_last_round()
    house.hand_in_all()
    house.speaker.send(Server.chair.abandon(house.code))

    (sam, author) = (house.tab(house.speaker), house.tab(house.member(ann)))
    expect envelopes_on(sam) == ["Ann Opened", "Bo Sealed", "Cy Sealed"]
    expect sam.texts(css("#height")) == ["3"] and not sam.screen().contains("love")
    expect not sam.is_visible("Allow it") and not sam.is_visible("Rule it off topic")
    expect envelopes_on(author) == ["Ann (you) Opened", "Bo Sealed", "Cy Sealed"]
    expect author.texts(css("#own-envelope :is(h2, .speech, .forecast)"))
      == ["Your envelope", "Dogs love warm hats"]
  })
}

test "a debate that's abandoned before its sealed round still marks it, but has no envelopes"
    with test_tabs {
  play(() => {
    house = in_second_round()
    house.speaker.send(Server.chair.abandon(house.code))
    tab = house.tab(each(copy house.speaker, house.member(cy)))
    expect tab.is_visible("The Speaker abandoned this debate")
    expect tab.is_visible("Closing speeches sealed")
    expect tab.count(css(".sealed-round[x='70%'][width='30%'], .sealed-label")) == 2
    expect tab.count(css(".envelopes")) == 0 and not tab.screen().contains("Unopened envelopes")
  })
}
