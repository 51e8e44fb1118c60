// The first screen, where people begin a debate, join one, or go back to one of theirs.
import router
import ../../src/debates
import ../../src/motions
import ../../src/order_paper
import ./codes
import ./debate_list { DebateList }
import ./hero { Hero }
import ./how_to_play { HowToPlay }
import ./layout { Shell }
import ./motion_form { MotionForm }

view HomeScreen(before: Text? = none, current_before: Text? = none) at "/" in Shell {
  live paper = await Server.order_paper.mine(before, current_before)

  <main class="flow">
    <Hero>
      <div class="card stack">
        <h2>"Host a debate as Speaker"</h2>
        <MotionForm
          on.propose={
            code = await Server.motions.propose(value)
            router.push("/debates/{code}")
          }
        />
        <h2>"Or join one"</h2>
        <JoinByCode/>
      </div>
    </Hero>
    <div class="columns">
      <section id="current">
        <h2>"On the order paper"</h2>
        <DebateList listings={@paper.current} empty="You aren't in a debate at the moment."/>
        <nav class="row" aria-label="Current debates">
          if current_before is not none { <a href="/">"Newest"</a> }
          if @paper.older_current is some(older) {
            <a href="/?current_before={older}" class="end">"Older"</a>
          }
        </nav>
      </section>
      <section id="past">
        <h2>"Past debates"</h2>
        <DebateList listings={@paper.past} empty="Debates that you finish are kept here."/>
        <nav class="row" aria-label="Past debates">
          if before is not none { <a href="/">"Newest"</a> }
          if @paper.older is some(older) { <a href="/?before={older}" class="end">"Older"</a> }
        </nav>
      </section>
    </div>
    <section>
      <h2>"How to play"</h2>
      <HowToPlay/>
    </section>
  </main>
}

view JoinByCode() {
  action find(typed: Text) {
    skip if running

    code = codes.from_typed(typed)
    _ = await Server.debates.show(code)  // so that a wrong code is explained here
    router.push("/debates/{code}")
  }

  <form class="row" on.submit={find(form)}>
    <div>
      <input
        name="typed"
        aria-label="Debate code"
        placeholder="Debate code"
        required
        autocomplete="off"
        autocapitalize="characters"
      />
    </div>
    <button>"Find it"</button>
  </form>
}
