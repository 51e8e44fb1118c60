// One debate, from the taking of seats to the result.
import ../../src/debates
import ./layout { Shell }

view DebateScreen(code: Text) at "/debates/{code}" in Shell {
  live debate = await Server.debates.show(code)

  <title>{@debate.motion}</title>
  <main class="flow">
    <hgroup>
      <h1>{@debate.motion}</h1>
      <p>"Speaker: {@debate.speaker}"</p>
    </hgroup>
  </main>
}
