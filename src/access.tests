import server/access_test { Customer }
import server/request_search
import server/scenarios { TestClient, anonymous }
import server/two_worlds
import ./account { joined, signed_in }
import ./main { play }
import ./people { invited }
import ./motions
import ./chair
import ./dealing { Lots, Lottery }
import ./debates
import ./envelopes
import ./floor
import ./scenes { gather }

// The next test repeats a speech on many servers, so the same member has to be first on each.
type SameLots {}

SameLots is Lottery {
  fn draw(self) -> Lots {
    Lots { for_first_seat: 0, for_targets: List.filled(8, Size(0)) }
  }
}

// This fails if a user can see or change what's another's, or use what's only for staff. It finds
// each export by itself. A debate's code is meant to work for whoever has it.
test "each route keeps users apart" with scenarios, Lottery = SameLots {} {
  set_time_limit(5m)
  access_test.run(play, set_up_users, [
    :shared("/_calls/account/join"),
    :shared("/_calls/reset/*"),
    :shared_input("/_calls/debates/show", "code"),
    :shared_input("/_calls/seats/sit_down", "code"),
  ])
}

// The test above lets a `:shared` route send anything. This one plays a scene twice, changing only
// a secret, and fails if any route then sends an outsider something different.
test "only staff can tell what a member's email address is" with scenarios {
  set_time_limit(5m)
  two_worlds.run(play, worlds => {
    (admin, (bo, _)) = (signed_in("admin"), invited("bo"))
    members = [joined("cy"), joined("di")]
    _ = worlds.secretly_either(
      owner: admin,
      outsiders: [copy bo, anonymous()] + members,
      () => admin.post_call(Server.people.invite("Ann", "ann@example.com", :member)),
      () => admin.post_call(Server.people.invite("Ann", "amy@example.com", :member)),
    )
    play_some_turns(bo, members, gather(bo, members, "More tea"))
    play_sealed_round(bo, members, gather(bo, members, "More buns"))
  })
}

// A call that the rules have to stop gets a 500, where it should have had a refusal in words.
test "no request breaks a rule" (seed: request_search.Seed) with scenarios {
  set_time_limit(5m)
  request_search.run(play, seed, set_up_users)
}

// List what a lower role may use after `except`, so that a route that's added later is refused too.
const only_for_admins = """
  /_calls/people/* except /_calls/people/list /_calls/people/invite /_calls/people/withdraw
  /_calls/people/set_disabled
  """

// This is called for each of two users, on one server. If the test can't make an export work, it
// prints a line to add here, and a release waits for that.
fn set_up_users(name: Str) -> Customer {
  (user, signed_out, admin) = (joined(name), joined("old-{name}"), signed_in("admin"))
  expect signed_out.post("/_calls/sign_out", "").status() == 204
  ((clerk, _), (leaver, leaver_id)) =
    (invited("clerk-{name}", :staff), invited("left-{name}", :staff))
  members = [joined("friend-{name}"), joined("rival-{name}")]
  _ = gather(user, members, "Tea for {name}")
  play_some_turns(user, members, gather(user, members, "Cake for {name}"))
  user.send(Server.chair.open(gather(user, members, "Scones for {name}")))
  play_sealed_round(user, members, gather(user, members, "Buns for {name}"))
  abandoned = user.send(Server.motions.propose("Jam for {name}"))
  user.send(Server.chair.abandon(abandoned))
  _ = user.send(Server.motions.propose("Toast for {name}", abandoned))
  Customer {
    people: [user] + members,
    staff: [copy admin, copy clerk],  // They may see every user's data.
    staff_only: ["/_calls/people/*"],
    refused: [(signed_out, "/_calls/account/my_name"), (clerk, only_for_admins)],
    leavers: [(leaver, admin.new_call(Server.people.set_disabled(leaver_id, true)))],
  }
}

fn play_some_turns(speaker: TestClient, members: [TestClient], code: Str) {
  speaker.send(Server.chair.open(code))
  first = if members[0].send(Server.debates.show(code)).members[0].is_me { 0 } else { 1 }
  members[first].send(Server.floor.speak(code, 0, "Let them eat cake"))
  speaker.send(Server.chair.rule(code, 0, :allow))
  speaker.send(Server.chair.skip(code, 1))
  members[first].send(Server.floor.pass(code, 2))
  members[1 - first].send(Server.floor.speak(code, 3, "Sausages"))
  speaker.send(Server.chair.rule(code, 3, :rule_out))
  members[first].send(Server.floor.speak(code, 4, "More cake"))
}

// One member is skipped, and the other's speech then awaits its ruling.
fn play_sealed_round(speaker: TestClient, members: [TestClient], code: Str) {
  speaker.send(Server.chair.open(code, true))
  for turn in 0..4 { speaker.send(Server.chair.skip(code, turn)) }
  rival = members[0].send(Server.debates.show(code)).members.first_where(member => not member.is_me)
  speaker.send(Server.envelopes.skip(code, rival?.id else panic("there are two")))
  members[0].send(Server.envelopes.hand_in(code, :speech("Buns for all")))
}
