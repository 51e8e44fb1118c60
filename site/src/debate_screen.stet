// One debate, from the taking of seats to the result.
import ../../src/debates
import ./benches { Benches }
import ./chart { Chart }
import ./flight
import ./floor { Floor }
import ./how_to_play { HowToPlay }
import ./layout { Shell }
import ./lobby { Lobby }
import ./papers { Papers }
import ./result { Result }

view DebateScreen(code: Text) at "/debates/{code}" in Shell {
  live debate = await Server.debates.show(code)
  live legs = flight.legs(@debate)

  <title>"{if @debate.is_my_move { "Your move · " } else { "" }}{@debate.motion}"</title>
  <main class="flow">
    <header>
      <hgroup>
        <h1>{@debate.motion}</h1>
        <p>"Speaker: {@debate.speaker}"</p>
      </hgroup>
    </header>
    <div class="chamber">
      <Chart debate={@debate} legs={@legs}/>
      <div class="business stack">
        <section class="card stack" id="floor" aria-label="The floor" tabindex="-1">
          match @debate.phase {
            :gathering => <Lobby debate={@debate}/>
            :sitting => <Floor debate={@debate}/>
            :ended => <Result debate={@debate}/>
          }
        </section>
        <Benches debate={@debate} legs={@legs}/>
      </div>
      <div>
        if @debate.phase is :gathering {
          <HowToPlay/>
        } else {
          <Papers debate={@debate} legs={@legs}/>
        }
      </div>
    </div>
  </main>
}
