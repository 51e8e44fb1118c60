// One debate, from the taking of seats to the result.
import icons { Icon }
import tab
import widgets/dialog
import ../../src/chair
import ../../src/debates
import ./announcer { Announcer }
import ./benches { Benches }
import ./chart { Chart }
import ./codes
import ./envelope_row { EnvelopeRow }
import ./flight
import ./floor { Floor }
import ./how_to_play { HowToPlay }
import ./layout { Shell }
import ./lobby { Lobby }
import ./name { Name }
import ./next_debate { NextDebate }
import ./own_envelope { OwnEnvelope }
import ./papers { Papers }
import ./result { Result }
import ./sealed_round

view DebateScreen(typed_code: Text) at "/debates/{typed_code}" in Shell {
  live debate = await Server.debates.show(codes.from_typed(typed_code))
  live legs = flight.legs(@debate)
  live is_over = @debate.phase is :ended | :abandoned
  live is_sealed_round = sealed_round.has_begun(@debate)

  // A hidden tab doesn't follow changes, but its title still has to say whose move it is.
  task refresh_while_hidden {
    run while not tab.visible and not @is_over

    loop {
      await sleep(10s)
      Server.refresh()
    }
  }

  <title>"{if @debate.is_my_move { "Your move · " } else { "" }}{@debate.motion}"</title>
  <Announcer debate={@debate} legs={@legs}/>
  <main class="flow">
    <header>
      <hgroup>
        <h1>{@debate.motion}</h1>
        <p>"Speaker: " <Name name={@debate.speaker}/></p>
      </hgroup>
      if @debate.phase is not :gathering {
        <span class="badge" id="sealing">
          <Icon name={if @debate.is_sealed { icons.mail } else { icons.megaphone }}/>
          "Closing speeches {if @debate.is_sealed { "sealed" } else { "not sealed" }}"
        </span>
      }
    </header>
    <div
      class="chamber"
      class.gathering={@debate.phase is :gathering}
      class.closing={@is_sealed_round}
    >
      <Chart debate={@debate} legs={@legs}/>
      if @is_sealed_round { <EnvelopeRow debate={@debate} legs={@legs}/> }
      <div class="business stack">
        <section
          class="card stack"
          class.my-move={@debate.is_my_move}
          id="floor"
          aria-label="The floor"
          tabindex="-1"
        >
          match @debate.phase {
            :gathering => <Lobby debate={@debate}/>
            :sitting => <Floor debate={@debate}/>
            :ended => <Result debate={@debate}/>
            :abandoned => {
              <h2><Name name={@debate.abandoner else "The Speaker"}/> " abandoned this debate"</h2>
              <p class="muted">"Nobody wins, and the targets stay secret."</p>
              if @is_sealed_round {
                <p class="muted">"Unopened envelopes stay sealed for good."</p>
              }
            }
          }
        </section>
        <OwnEnvelope debate={@debate}/>
        if @is_over { <NextDebate debate={@debate}/> }
        <Benches debate={@debate} legs={@legs}/>
        if @debate.may_abandon { <AbandonButton code={@debate.code}/> }
      </div>
      <div class="papers">
        if @debate.phase is :gathering {
          <HowToPlay/>
        } else {
          <Papers debate={@debate} legs={@legs}/>
        }
      </div>
    </div>
  </main>
}

view AbandonButton(code: Text) {
  <button
    class="link end"
    on.click={
      is_sure = await dialog.confirm(
        "Abandon this debate?",
        detail: "It stops for everyone, and nobody wins.",
        accept: "Abandon it",
        is_destructive: true,
      )
      if is_sure { await Server.chair.abandon(code) }
    }
  >
    "Abandon the debate"
  </button>
}
