// The first screen, where people begin a debate.
import router
import ../../src/motions
import ./layout { Field, Shell }

view HomeScreen() at "/" in Shell {
  <main class="flow">
    <form
      class="card"
      on.submit={
        code = await Server.motions.propose(form)
        router.push("/debates/{code}")
      }
    >
      <Field label="Your motion" name="motion" placeholder="This House would…" required/>
      <button class="primary">"Propose the motion"</button>
    </form>
  </main>
}
