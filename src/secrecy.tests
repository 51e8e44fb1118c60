// secrecy.stet's proofs cover the exports that it lists. This looks for leaks in the real server,
// by each route that two_worlds can find arguments for, including those for accounts. It finds none
// for envelopes/skip, nor for envelopes/hand_in in the first test, so those rest on their proofs.
// `stet test` lists any other route that it misses under "Not tested".
import server/scenarios { Reply, TestClient, anonymous, checkpoint, kill, move_clock, start }
import server/two_worlds
import ./account { joined, mailed_code, signed_in }
import ./chair
import ./dealing { stack_next_deal }
import ./envelopes { Contents }
import ./floor
import ./main { play }
import ./people
import ./reset
import ./scenes { House, ann, bo, cy, gathered, in_second_round }

type Stage =
  | awaiting_speech
  | awaiting_ruling
  | awaiting_last_ruling
  | reading_last_envelope
  | abandoned
  | abandoned_by_member

test "until the end, only Ann can tell what her target is" with scenarios {
  set_time_limit(5m)
  stage = each(Stage.all)

  // The last ruling ends the debate, so it's meant to tell.
  except: List<Str> = if stage is :awaiting_last_ruling | :reading_last_envelope {
    ["POST /_calls/chair/rule"]
  } else {
    []
  }

  two_worlds.run(play, worlds => {
    house = gathered(["Ann", "Bo"])
    outsiders = [house.member(1), copy house.speaker, joined("Cy"), signed_in("admin"), anonymous()]

    // Once the House is at 3, Ann is nearer than Bo in one world, and further off in the other.
    _ = worlds.secretly_either(
      owner: house.member(0),
      outsiders: outsiders,
      () => open_with(house, [5, 15], stage),
      () => open_with(house, [40, 15], stage),
    )
    play_until(house, stage)
    for number, outsider in outsiders { accept_invitation(outsider, "guest{number}") }
  }, except: except)
}

fn open_with(house: House, targets: [Int], stage: Stage) -> Reply {
  stack_next_deal(targets)
  house.speaker.post_call(Server.chair.open(house.code, stage is :reading_last_envelope))
}

fn play_until(house: House, stage: Stage) {
  house.take_turn("Cats deserve hats")
  house.member(1).send(Server.floor.pass(house.code, 1))
  if stage is :reading_last_envelope {
    house.skip_turns(2)
    house.hand_in(bo, :speech("Dogs too"))
    house.skip_awaited(ann)
    return
  }

  house.skip_turns(if stage is :awaiting_last_ruling { 3 } else { 1 })
  if stage is not :awaiting_speech { house.speak("Dogs too") }
  if stage is :abandoned { house.speaker.send(Server.chair.abandon(house.code)) }
  if stage is :abandoned_by_member {
    move_clock(24h)
    house.member(1).send(Server.chair.abandon(house.code))
  }
}

type SealedStage =
  | awaiting_bo
  | bo_skipped
  | reading_ann
  | reading_bo
  | abandoned_early
  | abandoned_in_reading

test "until it's opened, only Cy can tell what her envelope holds" with scenarios {
  set_time_limit(5m)
  stage = each(SealedStage.all)
  longer = Contents.speech("Dogs and cats alike deserve the finest of boots")
  other = if stage is :reading_bo { each(Contents.pass, longer) } else { Contents.pass }

  // The ruling on the speech before it opens it, so that's meant to tell.
  except: List<Str> = if stage is :bo_skipped | :reading_bo {
    ["POST /_calls/chair/rule"]
  } else {
    []
  }

  two_worlds.run(play, worlds => {
    house = in_second_round()
    house.skip_turns(1)
    others = [house.member(ann), house.member(bo), copy house.speaker, joined("Di")]
    _ = worlds.secretly_either(
      owner: house.member(cy),
      outsiders: others + [signed_in("admin"), anonymous()],
      () => house.member(cy).post_call(Server.envelopes.hand_in(house.code, :speech("Boots"))),
      () => house.member(cy).post_call(Server.envelopes.hand_in(house.code, other)),
    )
    play_sealed_round_until(house, stage)
    for number, outsider in others { accept_invitation(outsider, "guest{number}") }
    kill()
    start([])
  }, except: except)
}

fn play_sealed_round_until(house: House, stage: SealedStage) {
  house.hand_in(ann, :speech("Dogs love warm hats"))
  if stage is :bo_skipped { house.skip_awaited(bo) }
  if stage is :reading_ann | :reading_bo | :abandoned_in_reading {
    house.hand_in(bo, :speech("Boots, boots!"))
  }

  if stage is :reading_bo | :abandoned_in_reading { house.rule(:allow) }
  if stage is :abandoned_in_reading { house.speaker.send(Server.chair.abandon(house.code)) }
  if stage is :abandoned_early {
    move_clock(24h)
    house.member(ann).send(Server.chair.abandon(house.code))
  }
}

// two_worlds can't make up the code in a mailed link.
fn accept_invitation(browser: TestClient, name: Str) {
  since = checkpoint()
  signed_in("admin").send(Server.people.invite(name, "{name}@example.com", :member))
  browser.send(Server.reset.set_password(mailed_code(name, since), "a-password"))
}
