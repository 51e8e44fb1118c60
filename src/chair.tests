import tasks
import test_tabs { css }
import server/scenarios { becomes_true, kill, move_clock, start, wait }
import ./account { joined, signed_in }
import ./scenes { gather, gathered, opened }
import ./main { play }
import ./seats
import ./floor
import ./motions
import ./debates
import ./order_paper
import ./dealing { stack_next_deal }

with scenarios

test "only the Speaker opens a debate, and only once" {
  play(() => {
    house = gathered(["Ann", "Bo"])
    opening = Server.chair.open(house.code)
    expect house.member(0).send(opening) fails e and e.message == "Only the Speaker can do that."
    house.speaker.send(opening)
    expect house.speaker.send(opening) fails e and e.message == "The debate has already opened."
  })
}

test "the Speaker chooses once whether the closing speeches are sealed, and everyone is told" {
  play(() => {
    is_sealed = each(true, false)
    house = opened(["Ann", "Bo"], is_sealed: is_sealed)
    expect house.speaker.send(Server.chair.open(house.code, not is_sealed)) fails e
      and e.message == "The debate has already opened."
    for viewer in [copy house.speaker, house.member(0), joined("Di")] {
      expect house.shown_to(viewer).is_sealed == is_sealed
    }
  })
}

test "one member isn't enough for a debate" {
  play(() => {
    house = gathered(["Ann"])
    expect house.speaker.send(Server.chair.open(house.code)) fails e
      and e.message == "A debate needs at least two members."
  })
}

test "nobody comes or goes once the debate has opened" {
  play(() => {
    house = opened(["Ann", "Bo"])
    expect joined("Cy").send(Server.seats.sit_down(house.code)) fails e
      and e.message == "The debate has already opened."
    expect house.speaker.send(Server.seats.unseat(house.code, house.shown().members[0].id)) fails e
      and e.message == "The debate has already opened."
  })
}

test "a member sees their own target, and the Speaker, an onlooker and an admin see none" {
  play(() => {
    house = opened(["Ann", "Bo", "Cy"])
    for player in house.members {
      visible = house.shown_to(player.client).members.filter(member => member.target is not none)
      expect visible.map(member => member.name) == [player.name]
    }

    for outsider in [copy house.speaker, joined("Di"), signed_in("admin")] {
      expect house.shown_to(outsider).members.all(member => member.target is none)
    }
  })
}

test "the Speaker alone can abandon a lively debate, which stops it and shows no targets"
    with test_tabs {
  play(() => {
    house = opened(["Ann", "Bo"])
    expect not house.tab(house.member(0)).is_visible("Abandon the debate")
    expect house.member(0).send(Server.chair.abandon(house.code)) fails e and e.kind is :forbidden

    tab = house.tab(house.speaker)
    tab.click("Abandon the debate")
    tab.click("Abandon it")
    expect tab.is_visible("The Speaker abandoned this debate")
    expect house.shown().members.all(member => member.target is none)
    expect house.member(0).send(Server.floor.speak(house.code, 0, "Wait!")) fails e
      and e.message == "The Speaker has abandoned the debate."
  })
}

test "the Speaker can't take a win away by abandoning a debate that has ended" {
  play(() => {
    house = opened(["Ann", "Bo"])
    house.skip_turns(6)
    expect house.speaker.send(Server.chair.abandon(house.code)) fails e
      and e.message == "The debate has ended."
  })
}

test "either member may be drawn to speak first" {
  play(() => {
    (sam, members) = (joined("Sam"), [joined("Ann"), joined("Bo")])
    var openers = Set<Text>()
    for _ in 0..40 {
      code = gather(sam, members, "More tea")
      sam.send(Server.chair.open(code))
      order = sam.send(Server.debates.show(code)).members
      expect order.map(member => member.has_floor) == [true, false]
      openers.add(order[0].name)
      if openers.size == 2 { break }
    }

    expect openers.size == 2
  })
}

test "someone who sits down as the debate opens has either a seat and a target, or neither" {
  play(() => {
    house = gathered(["Ann", "Bo"])
    clients = [joined("Cy"), copy house.speaker]
    racing = [Server.seats.sit_down(house.code), Server.chair.open(house.code)]
    simulate(only: [], () => {
      worked = tasks.map_index(2, i => clients[i].post_call(racing[i]).status() == 200)
      seat = house.shown_to(clients[0]).members.first_where(member => member.is_me)
      expect worked[1]
        and (seat is not none) == worked[0]
        and (seat?.target is not none) == worked[0]
    })
  })
}

test "every member is dealt a target, even if the server crashes as the debate opens" {
  play(() => {
    house = gathered(["Ann", "Bo"])
    same_call = house.speaker.with_header("idempotency-key", "opening")
    _ = simulate(() => same_call.post_call(Server.chair.open(house.code)))
    same_call.send(Server.chair.open(house.code))
    expect house.target(0) != house.target(1)
  })
}

test "the lots decide who speaks first, and each seat's target" {
  play(() => {
    stack_next_deal([5, 50, -15], first_seat: 1)
    house = opened(["Ann", "Bo", "Cy"])
    expect house.members.map(member => member.name) == ["Bo", "Cy", "Ann"]
    expect [0, 1, 2].map(position => house.target(position)) == [50, -15, 5]
  })
}

// ## A debate that has stalled

test "a member can abandon a debate 24 hours after its last move, and not before" with test_tabs {
  play(() => {
    stack_next_deal([5, 10])
    house = opened(["Ann", "Bo"])
    (ann, bo, di) = (house.member(0), house.member(1), joined("Di"))
    abandoning = Server.chair.abandon(house.code)
    move_clock(1h)
    house.speak("Hats")

    move_clock(23h + 59m)
    expect bo.send(abandoning) fails e and e.kind is :forbidden
    expect not house.tab(bo).is_visible("Abandon the debate")
    expect ann.send(Server.floor.pass(house.code, 0)) fails e and e.kind is :invalid
    kill()
    start([])
    move_clock(1m)
    expect di.send(abandoning) fails e and e.kind is :forbidden
    expect not house.tab(di).is_visible("Abandon the debate")

    tab = house.tab(bo)
    tab.click("Abandon the debate")
    expect tab.has_text(css("dialog"), "It stops for everyone, and nobody wins.")
    tab.click("Abandon it")
    expect tab.is_visible("Bo abandoned this debate")
    for viewer in [copy ann, copy bo, copy house.speaker, di] {
      shown = house.shown_to(viewer)
      expect shown.abandoner == "Bo" and shown.standings.is_empty() and not shown.may_abandon
      expect shown.members.all(member => (member.target is not none) == member.is_me)
    }

    for person in [copy ann, bo, copy house.speaker] {
      paper = person.send(Server.order_paper.mine(none))
      expect paper.current.is_empty() and paper.past.map(it => it.code) == [house.code]
      expect paper.past[0].winners.is_empty()
    }

    expect house.speaker.send(Server.chair.rule(house.code, 0, :allow)) fails e
      and e.message == "A member has abandoned the debate."
    _ = ann.send(Server.motions.propose("More tea", house.code))
  })
}

type Move = opening | speech | pass | ruling | skip

test "each kind of move begins the wait afresh" {
  play(() => {
    stack_next_deal([5, 10])
    (house, move) = (gathered(["Ann", "Bo"]), each(Move.all))
    if move is not :opening { house.open() }
    if move is :ruling { house.speak("Hats") }
    move_clock(30h)
    match move {
      :opening => house.open()
      :speech => house.speak("Hats")
      :pass => house.member(0).send(Server.floor.pass(house.code, 0))
      :ruling => house.speaker.send(Server.chair.rule(house.code, 0, :allow))
      :skip => house.skip_turns(1)
    }

    for gap in [0s, 23h + 59m] {
      move_clock(gap)
      expect house.member(1).send(Server.chair.abandon(house.code)) fails e and e.kind is :forbidden
    }

    move_clock(1m)
    house.member(1).send(Server.chair.abandon(house.code))
  })
}

test "however long they wait, a member can't abandon a debate that's gathering or has ended" {
  play(() => {
    has_ended = each(false, true)
    house = if has_ended { opened(["Ann", "Bo"]) } else { gathered(["Ann", "Bo"]) }
    if has_ended { house.skip_turns(6) }
    move_clock(30h)
    expect not house.shown_to(house.member(0)).may_abandon
    expect house.member(0).send(Server.chair.abandon(house.code)) fails e
      and e.kind == if has_ended { :invalid } else { :forbidden }
  })
}

test "an open page offers to abandon when the time comes, until the next move" with test_tabs {
  play(() => {
    house = opened(["Ann", "Bo"])
    move_clock(23h + 59m)
    tab = house.tab(house.member(1))
    tab.click("How to play")
    expect tab.has_text(css(".idle-rule"), "no move for 24 hours, any member may abandon it")
    wait(50s)
    expect not tab.is_visible("Abandon the debate")
    expect becomes_true(15s, () => tab.is_visible("Abandon the debate"))

    wait(1s)
    tab.click("Abandon the debate")
    house.skip_turns(1)
    expect becomes_true(1s, () => not tab.is_visible("Abandon the debate"))
    expect not tab.is_visible("Abandon it") and house.shown().phase is :sitting
  })
}

test "if two members abandon a debate just as the Speaker comes back, exactly one of them acts" {
  play(() => {
    house = opened(["Ann", "Bo"])
    move_clock(30h)
    clients = [house.member(0), house.member(1), copy house.speaker]
    abandoning = Server.chair.abandon(house.code)
    racing = [copy abandoning, copy abandoning, Server.chair.skip(house.code, 0)]
    simulate(only: [], () => {
      worked = tasks.map_index(3, i => clients[i].post_call(racing[i]).status() == 200)
      shown = house.shown()
      expect worked.count(it => it) == 1 and (shown.phase is :sitting) == worked[2]
      expect house.members.map(it => shown.abandoner == it.name) == worked[..2]
    })
  })
}
