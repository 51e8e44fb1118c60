// Says what the game is, on the first screen and beside the sign-in form.
import ./floating_house { Cloud, FloatingHouse }

pub view Hero(children: view()) {
  <div class="sky hero">
    <Cloud class="cloud high wide-only"/>
    <Cloud class="cloud low"/>
    <div class="pitch">
      <div class="bobbing"><FloatingHouse/></div>
      <hgroup>
        <h1>"A parliament held up by hot air"</h1>
        <p>
          "Fresh words lift it, repeats weigh it down, and every member secretly wants a different height."
        </p>
      </hgroup>
    </div>
    children()
  </div>
}
