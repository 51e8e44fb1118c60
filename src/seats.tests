import tasks
import server/scenarios { TestClient, becomes_true }
import ./account { joined }
import ./debates
import ./main { play }
import ./motions

with scenarios

fn seated(viewer: TestClient, code: Str) -> List<Text> {
  viewer.send(Server.debates.show(code)).members.map(member => member.name)
}

test "nobody has two seats, and the Speaker has none" {
  play(() => {
    (sam, ann) = (joined("sam"), joined("ann"))
    code = sam.send(Server.motions.propose("More tea"))
    for _ in 0..2 { ann.send(Server.seats.sit_down(code)) }
    expect sam.send(Server.seats.sit_down(code)) fails e and e.kind is :forbidden
    expect seated(sam, code) == ["ann"]
  })
}

test "of nine people who sit down at once, eight get a seat" {
  play(() => {
    sam = joined("sam")
    code = sam.send(Server.motions.propose("More tea"))
    crowd = List.filled_by(9, number => joined("member{number}"))
    replies = tasks.map_index(crowd.size, i => crowd[i].post_call(Server.seats.sit_down(code)))
    expect replies.count(reply => reply.contains("Every seat is taken")) == 1
    expect seated(sam, code).size == 8
  })
}

test "a member can't unseat another" {
  play(() => {
    (sam, ann, bo) = (joined("sam"), joined("ann"), joined("bo"))
    code = sam.send(Server.motions.propose("More tea"))
    for member in [ann, bo] { member.send(Server.seats.sit_down(code)) }
    unseat_ann = Server.seats.unseat(code, sam.send(Server.debates.show(code)).members[0].id)
    expect bo.send(unseat_ann) fails e and e.kind is :forbidden
    sam.send(unseat_ann)
    expect seated(sam, code) == ["bo"]
  })
}
