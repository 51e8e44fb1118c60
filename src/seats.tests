import tasks
import test_tabs { css }
import server/scenarios { TestClient, anonymous, becomes_true, kill, start, wait }
import ./account { join_by_form, joined }
import ./chair
import ./debates
import ./main { play }
import ./motions
import ./scenes { gathered, opened }

with scenarios

fn seated(viewer: TestClient, code: Str) -> List<Text> {
  viewer.send(Server.debates.show(code)).members.map(member => member.name)
}

test "nobody has two seats, and the Speaker has none" {
  play(() => {
    (sam, ann) = (joined("sam"), joined("ann"))
    code = sam.send(Server.motions.propose("More tea"))
    for _ in 0..2 { ann.send(Server.seats.sit_down(code)) }
    expect sam.send(Server.seats.sit_down(code)) fails e and e.kind is :forbidden
    expect seated(sam, code) == ["ann"]
  })
}

test "of nine people who sit down at once, eight get a seat" {
  play(() => {
    sam = joined("sam")
    code = sam.send(Server.motions.propose("More tea"))
    crowd = List.filled_by(9, number => joined("member{number}"))
    replies = tasks.map_index(crowd.size, i => crowd[i].post_call(Server.seats.sit_down(code)))
    expect replies.count(reply => reply.contains("Every seat is taken")) == 1
    expect seated(sam, code).size == 8
  })
}

test "a member can't unseat another" {
  play(() => {
    (sam, ann, bo) = (joined("sam"), joined("ann"), joined("bo"))
    code = sam.send(Server.motions.propose("More tea"))
    for member in [ann, bo] { member.send(Server.seats.sit_down(code)) }
    unseat_ann = Server.seats.unseat(code, sam.send(Server.debates.show(code)).members[0].id)
    expect bo.send(unseat_ann) fails e and e.kind is :forbidden
    sam.send(unseat_ann)
    expect seated(sam, code) == ["bo"]
  })
}

test "nobody comes or goes once the debate has opened" {
  play(() => {
    house = opened(["Ann", "Bo"])
    expect joined("Cy").send(Server.seats.sit_down(house.code)) fails e
      and e.message == "The debate has already opened."
    expect house.speaker.send(Server.seats.unseat(house.code, house.shown().members[0].id)) fails e
      and e.message == "The debate has already opened."
  })
}

test "the Speaker watches the benches fill, and can open the debate once two have sat down"
    with test_tabs {
  play(() => {
    house = gathered(["Ann"])
    (sam, bo) = (house.tab(house.speaker), house.tab(joined("Bo")))
    expect sam.is_disabled("Open the debate") and sam.has_text(css("#floor"), "1 more member.")
    sam.click("Copy link")
    expect sam.copied() is some(link)
      and link.starts_with("http")
      and link.ends_with("/debates/{house.code}")

    bo.click("Take a seat")
    expect bo.texts(css(".benches .name")) == ["Ann", "Bo (you)"]
    expect not bo.is_visible("Unseat Ann") and not bo.is_visible("Open the debate")
    expect becomes_true(5s, () => sam.is_enabled("Open the debate"))

    bo.click("Give up my seat")
    sam.click("Unseat Ann")
    sam.click("Unseat them")
    expect becomes_true(5s, () => sam.is_visible("The benches are empty."))
  })
}

test "someone who finds the House full is offered a seat as soon as one is given up"
    with test_tabs {
  play(() => {
    house = gathered(["Ann", "Bo", "Cy", "Di", "Ed", "Flo", "Gwen", "Hal"])
    ivy = house.tab(joined("Ivy"))
    expect ivy.is_visible("The House is full") and not ivy.is_visible("Take a seat")

    house.member(0).send(Server.seats.unseat(house.code, house.shown().members[0].id))
    expect becomes_true(5s, () => ivy.is_visible("There's room for you"))
    ivy.click("Take a seat")
    expect seated(house.speaker, house.code).find("Ivy") == 7
  })
}

test "whoever the Speaker unseats is kept out of that debate, and of no other" with test_tabs {
  play(() => {
    house = gathered(["Ann", "Bo", "Cy"])
    (sam, bo, cy) =
      (house.tab(house.speaker), house.tab(house.member(1)), house.tab(house.member(2)))
    bo.click("Give up my seat")
    bo.click("Take a seat")
    wait(2s)
    sam.click("Unseat Cy")
    expect sam.has_text(css("dialog"), "They won't be able to sit in this debate again")
    sam.click("Cancel")
    expect seated(house.speaker, house.code) == ["Ann", "Cy", "Bo"]

    sam.click("Unseat Cy")
    sam.click("Unseat them")
    expect becomes_true(5s, () => cy.is_visible("The Speaker has unseated you"))
    expect cy.texts(css(".benches .name")) == ["Ann", "Bo"] and not cy.is_visible("Take a seat")
    if each(false, true) {
      kill()
      start([])
    }

    expect house.member(2).send(Server.seats.sit_down(house.code)) fails e
      and e.message == "The Speaker has unseated you, so you can't sit in this debate again."

    house.speaker.send(Server.chair.abandon(house.code))
    next = house.speaker.send(Server.motions.propose("More tea", house.code))
    cy.reload()
    cy.click("Go to the next debate")
    cy.click("Take a seat")
    expect seated(house.speaker, next) == ["Cy"]
  })
}

test "the Speaker unseats whom they were asked about, though the benches have moved"
    with test_tabs {
  play(() => {
    house = gathered(["Ann", "Bo", "Cy"])
    sam = house.tab(house.speaker)
    sam.click("Unseat Bo")
    house.member(0).send(Server.seats.unseat(house.code, house.shown().members[0].id))
    wait(5s)
    sam.click("Unseat them")
    expect seated(house.speaker, house.code) == ["Cy"]
  })
}

test "someone who leaves and comes back just as they're unseated is out exactly if that worked" {
  play(() => {
    house = gathered(["Cy"])
    (cy, sitting) = (house.member(0), Server.seats.sit_down(house.code))
    unseating = Server.seats.unseat(house.code, house.shown().members[0].id)
    clients = [copy house.speaker, copy cy, copy cy]
    racing = [copy unseating, copy unseating, copy sitting]
    simulate(only: [], () => {
      worked = tasks.map_index(3, i => clients[i].post_call(racing[i]).status() == 200)
      expect cy.post_call(sitting).status() == if worked[0] { 403 } else { 200 }
      expect seated(cy, house.code).is_empty() == worked[0]
    })
  })
}

test "a newcomer who follows an invitation joins, and lands in that debate" with test_tabs {
  play(() => {
    house = gathered(["Ann"])
    tab = house.tab(anonymous())
    expect not tab.has_text(css("body"), "every cat")
    join_by_form(tab, "Bo")
    tab.click("Take a seat")
    expect seated(house.speaker, house.code) == ["Ann", "Bo"]
  })
}
