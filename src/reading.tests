// The reading of a sealed round's envelopes, and the debate's end.
import tasks
import test_tabs { css }
import server/scenarios { becomes_true, kill, start, wait }
import ../share/game { Speech, Turn }
import ./account { joined }
import ./chair { Ruling }
import ./envelopes
import ./main { play }
import ./scenes { ann, bo, cy, envelopes_on, in_last_round, opened }

with scenarios

test "words count in the order they're read, and targets wait for the last" {
  play(() => {
    (ruling_on_bo, heights, winner) =
      each((Ruling.allow, [5, 4, 1], "Bo, 6 away"), (Ruling.rule_out, [5, 5, 4], "Ann, 6 away"))
    house = in_last_round()
    house.hand_in_all()
    speeches = ["Dogs love warm hats", "Boots, boots, boots!", "Dogs deserve boots"]
    for position, speech in speeches {
      expect house.shown().awaiting_ruling == speech and house.closing_turns().size == position
      for viewer in house.members.map(it => it.client) + [copy house.speaker] {
        shown = house.shown_to(viewer)
        expect shown.is_my_move == (shown.my_part is :speaker)
        expect shown.members.all(member => (member.target is not none) == member.is_me)
      }

      house.rule(if position == bo { ruling_on_bo } else { :allow })
      expect house.height() == heights[position]
    }

    expect house.winners() == [winner]
  })
}

test "a pass in the last place ends the debate with the ruling before it" {
  play(() => {
    house = in_last_round()
    house.hand_in_all(from_cy: :pass)
    house.rule(:allow)
    kill()
    start([])
    expect house.shown().awaiting_ruling == "Boots, boots, boots!"
    house.rule(:allow)
    expect house.shown().phase is :ended and house.height() == 4
    expect house.closing_turns().last() == :passed
  })
}

test "a pass or a skip goes on the record when its place comes" {
  play(() => {
    (house, is_speech) = (in_last_round(), each(true, false))
    house.skip_awaited(bo)
    house.hand_in(ann, :pass)
    expect house.closing_turns().is_empty()
    house.hand_in(cy, if is_speech { :speech("Hats off") } else { :pass })
    if is_speech {
      expect house.closing_turns() == [:passed, :skipped]
      expect house.shown().awaiting_ruling == "Hats off"
      house.rule(:allow)
    }

    expect house.closing_turns()
      == [:passed, :skipped, if is_speech { :allowed("Hats off") } else { :passed }]
    expect house.shown().phase is :ended and house.height() == 3
  })
}

test "a ruling that comes late doesn't land on the next envelope" {
  play(() => {
    house = in_last_round()
    house.hand_in_all()
    house.rule(:allow)
    expect house.speaker.post_call(Server.chair.rule(house.code, 6, :rule_out)).contains("moved on")
    expect house.shown().awaiting_ruling == "Boots, boots, boots!"
  })
}

test "two envelopes that come at the same moment are both kept, and one is opened" {
  play(() => {
    house = in_last_round()
    house.hand_in(ann, :speech("Hats"))
    racing = [
      Server.envelopes.hand_in(house.code, :speech("Boots")),
      Server.envelopes.hand_in(house.code, :speech("Gloves")),
    ]
    simulate(only: [], () => {
      statuses = tasks.map_index(2, i => house.member(bo + i).post_call(racing[i]).status())
      expect statuses == [200, 200]
      expect house.shown().awaiting_ruling == "Hats" and house.closing_turns().is_empty()
      expect [bo, cy].map(position => house.shown_to(house.member(position)).my_envelope)
        == [:speech("Boots"), :speech("Gloves")]
    })
  })
}

test "if Bo hands in just as Sam skips him, one takes effect and the other is told" {
  play(() => {
    house = in_last_round()
    house.hand_in(ann, :pass)
    house.hand_in(cy, :speech("Gloves"))
    clients = [house.member(bo), copy house.speaker]
    racing = [
      Server.envelopes.hand_in(house.code, :speech("Boots")),
      Server.envelopes.skip(house.code, house.shown().members[bo].id),
    ]
    simulate(only: [], () => {
      replies = tasks.map_index(2, i => clients[i].post_call(racing[i]))
      is_in = replies[0].status() == 200
      expect (replies[1].status() == 200) != is_in
      expect replies[if is_in { 1 } else { 0 }].contains("too late")
      expect house.shown().awaiting_ruling == if is_in { "Boots" } else { "Gloves" }
      expect house.closing_turns().size == if is_in { 1 } else { 2 }
    })
  })
}

test "the last envelope is kept and the first is opened, even if the server crashes meanwhile" {
  play(() => {
    house = in_last_round()
    house.hand_in(bo, :speech("Boots"))
    house.skip_awaited(cy)
    same_call = house.member(ann).with_header("idempotency-key", "last-envelope")
    passing = Server.envelopes.hand_in(house.code, :pass)
    _ = simulate(() => same_call.post_call(passing))
    same_call.send(passing)
    expect house.closing_turns() == [:passed] and house.shown().awaiting_ruling == "Boots"
  })
}

type Fate = allowed | ruled_out | passed | skipped

test "whatever order they come in, each place is read once and in the order of speaking" (
  drawn: [(Fate, u8); 4],
  count: u8,
) {
  play(() => {
    names = ["Ann", "Bo", "Cy", "Di"][..2 + Int(count) % 3]
    house = opened(names, is_sealed: true)
    house.skip_turns(2 * names.size)
    speeches = names.map(name => Speech.of("Vote for {name}") else panic("it's a speech"))
    for position in List.filled_by(names.size, at => at).sorted_by(at => drawn[at].1) {
      expect house.closing_turns().is_empty() and house.shown().awaiting_ruling is none
      match drawn[position].0 {
        :allowed | :ruled_out => house.hand_in(position, :speech(speeches[position]))
        :passed => house.hand_in(position, :pass)
        :skipped => house.skip_awaited(position)
      }
    }

    var record = List<Turn>()
    for position, speech in speeches {
      fate = drawn[position].0
      if fate is :allowed | :ruled_out {
        expect house.closing_turns() == record and house.shown().awaiting_ruling == speech
        house.rule(if fate is :allowed { :allow } else { :rule_out })
      }

      record.push(match fate {
        :allowed => :allowed(speech)
        :ruled_out => :ruled_out(speech)
        :passed => :passed
        :skipped => :skipped
      })
    }

    expect house.closing_turns() == record and house.shown().phase is :ended
  })
}

// ## Through the page

test "everyone sees each speech as it's opened, marked by all that's been read" with test_tabs {
  play(() => {
    (house, is_bo_allowed) = (in_last_round(), each(true, false))
    house.hand_in_all()
    (sam, author, di) =
      (house.tab(house.speaker), house.tab(house.member(cy)), house.tab(joined("Di")))
    for (heading, repeats, destination, button) in [
      ("Ann's envelope is open", "hats", "To 5", "Allow it"),
      (
        "Bo's envelope is open",
        "boots, boots!",
        "To 4",
        if is_bo_allowed { "Allow it" } else { "Rule it off topic" },
      ),
    ] {
      for tab in [sam, author, di] {
        expect tab.is_visible(heading) and tab.texts(css("#floor .destination")) == [destination]
        expect tab.texts(css("#floor .word.repeat")).join(" ") == repeats
      }

      expect author.texts(css("#own-envelope :is(.word.repeat, .destination)"))
        == ["deserve", "To 4"]
      sam.click(button)
      wait(5s)
    }

    repeats = if is_bo_allowed { "Dogs deserve boots" } else { "Dogs deserve" }
    expect di.texts(css("#floor .word.repeat")).join(" ") == repeats
    expect author.is_visible("Your envelope is open") and author.count(css("#own-envelope")) == 0
    sam.click("Allow it")
    expect sam.texts(css("#height, .verdict h2"))
      == if is_bo_allowed { ["1", "Bo wins"] } else { ["4", "Ann wins"] }
  })
}

test "the envelopes open one at a time, and each then says what came of it" with test_tabs {
  play(() => {
    house = in_last_round()
    house.hand_in_all(from_cy: :pass)
    sam = house.tab(house.speaker)
    expect envelopes_on(sam) == ["Ann Opened", "Bo Sealed", "Cy Sealed"]
    sam.click("Allow it")
    expect envelopes_on(sam) == ["Ann Allowed", "Bo Opened", "Cy Sealed"]
    expect sam.texts(css(".envelopes [aria-current] .name")) == ["Bo"]
    sam.click("Rule it off topic")
    expect envelopes_on(sam) == ["Ann Allowed", "Bo Off topic", "Cy Passed"]
    expect sam.texts(css(".open .letter text")) == ["+2", "✕", "Pass"]
  })
}

test "a ruling is called out, and so is each pass or skip that's read after it" with test_tabs {
  play(() => {
    house = in_last_round()
    house.hand_in(ann, :speech("Sausages"))
    house.skip_awaited(bo)
    house.hand_in(cy, :pass)
    sam = house.tab(house.speaker)
    sam.click("Rule it off topic")
    for call in ["Ann's speech was off topic.", "The Speaker skipped Bo.", "Cy passed."] {
      expect sam.has_text(css(".toasts"), call)
    }
  })
}

test "skipping every member ends the debate at once, and each skip is called out" with test_tabs {
  play(() => {
    house = in_last_round()
    sam = house.tab(house.speaker)
    for name in ["Cy", "Ann", "Bo"] {
      sam.click("Skip {name}")
      sam.click("Skip them")
    }

    expect sam.texts(css("#height, .verdict h2")) == ["3", "Ann wins"]
    expect envelopes_on(sam) == ["Ann Skipped", "Bo Skipped", "Cy Skipped"]
    for name in ["Ann", "Bo", "Cy"] {
      expect sam.has_text(css(".toasts"), "The Speaker skipped {name}.")
    }

    expect sam.texts(css(".byline"))[..4]
      == ["Cy · Round 3 Sealed", "Bo · Round 3 Sealed", "Ann · Round 3 Sealed", "Cy · Round 2"]
  })
}

test "nobody else's page is sent or shows what would tell a speech from a pass" with test_tabs {
  play(() => {
    house = in_last_round()
    tabs = [house.member(ann), house.member(bo), copy house.speaker, joined("Di")].map(
      it => house.tab(it)
    )
    house.hand_in_all(from_cy: each(:speech("Mittens"), :pass))
    house.rule(:allow)
    kill()
    start([])
    for tab in tabs {
      expect becomes_true(45s, () => envelopes_on(tab)[bo].ends_with("Opened"))
      expect envelopes_on(tab)[cy] == "Cy Sealed"
        and tab.texts(css(".closed .letter text")).all(it => it.is_empty())
      expect tab.received_text().contains("Boots, boots")
        and not tab.received_text().contains("Mittens")
    }
  })
}

test "a double click rules on one speech, and not on the next that it opens" with test_tabs {
  play(() => {
    house = in_last_round()
    house.hand_in_all()
    house.tab(house.speaker).double_click("Allow it")
    wait(5s)
    expect house.closing_turns() == [:allowed("Dogs love warm hats")]
  })
}
