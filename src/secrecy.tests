// secrecy.stet's proofs cover the exports that it lists. This tries every route of the real server,
// including those for accounts and any that's added later.
import server/scenarios { Reply, TestClient, anonymous, checkpoint, move_clock }
import server/two_worlds
import ./account { joined, mailed_code, signed_in }
import ./chair
import ./dealing { stack_next_deal }
import ./floor
import ./main { play }
import ./people
import ./reset
import ./scenes { House, gathered }

type Stage =
  | awaiting_speech
  | awaiting_ruling
  | awaiting_last_ruling
  | abandoned
  | abandoned_by_member

test "until the end, only Ann can tell what her target is" with scenarios {
  set_time_limit(5m)
  stage = each(Stage.all)

  // The last ruling ends the debate, so it's meant to tell.
  except: List<Str> = if stage is :awaiting_last_ruling { ["POST /_calls/chair/rule"] } else { [] }
  two_worlds.run(play, worlds => {
    house = gathered(["Ann", "Bo"])
    outsiders = [house.member(1), copy house.speaker, joined("Cy"), signed_in("admin"), anonymous()]

    // Once the House is at 3, Ann is nearer than Bo in one world, and further off in the other.
    _ = worlds.secretly_either(
      owner: house.member(0),
      outsiders: outsiders,
      () => open_with(house, [5, 15]),
      () => open_with(house, [40, 15]),
    )
    play_until(house, stage)
    for number, outsider in outsiders { accept_invitation(outsider, "guest{number}") }
  }, except: except)
}

fn open_with(house: House, targets: [Int]) -> Reply {
  stack_next_deal(targets)
  house.speaker.post_call(Server.chair.open(house.code))
}

fn play_until(house: House, stage: Stage) {
  house.take_turn("Cats deserve hats")
  house.member(1).send(Server.floor.pass(house.code, 1))
  house.skip_turns(if stage is :awaiting_last_ruling { 3 } else { 1 })
  if stage is not :awaiting_speech { house.speak("Dogs too") }
  if stage is :abandoned { house.speaker.send(Server.chair.abandon(house.code)) }
  if stage is :abandoned_by_member {
    move_clock(24h)
    house.member(1).send(Server.chair.abandon(house.code))
  }
}

// two_worlds can't make up the code in a mailed link.
fn accept_invitation(browser: TestClient, name: Str) {
  since = checkpoint()
  signed_in("admin").send(Server.people.invite(name, "{name}@example.com", :member))
  browser.send(Server.reset.set_password(mailed_code(name, since), "a-password"))
}
