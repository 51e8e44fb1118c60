// Keeps a group together for another game, with whoever proposes it as Speaker.
import router
import ../../share/game { Motion }
import ../../src/debates { ShownDebate }
import ../../src/motions
import ./motion_form { MotionForm }
import ./name { Name }

pub view NextDebate(debate: ShownDebate) {
  // This isn't in the form, which goes as soon as there's a sequel.
  fn propose(motion: Motion) {
    code = await Server.motions.propose(motion, debate.code)
    router.push("/debates/{code}")
  }

  if debate.sequel is some(sequel) {
    <section class="card stack">
      <h2><Name name={sequel.speaker}/> " has a new motion"</h2>
      <p>"“{sequel.motion}”"</p>
      <a class="button primary" href="/debates/{sequel.code}">"Go to the next debate"</a>
    </section>
  } else if debate.my_part is not :onlooker {
    <section class="card stack">
      <h2>"Play again, as Speaker"</h2>
      <MotionForm on.propose={await propose(value)}/>
    </section>
  }
}
