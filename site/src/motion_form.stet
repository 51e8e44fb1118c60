// Proposing a motion, with ideas for a Speaker who has none.
import icons { Icon }
import ../../share/game { Motion }

const ideas: [Str] = [
  "This House would give every cat a hat",
  "This House believes that soup is a drink",
  "This House would abolish Tuesdays",
  "This House would replace all stairs with slides",
  "This House believes that the Moon is showing off",
  "This House would give geese the vote",
  "This House regrets the invention of trousers",
  "This House would pay its taxes in cheese",
  "This House believes that ghosts should pay rent",
  "This House has no confidence in the weather",
  "This House would make naps compulsory",
  "This House demands an inquiry into missing socks",
  "This House believes that pigeons know too much",
  "This House would move the sea somewhere more convenient",
  "This House would settle all disputes by hopscotch",
  "This House would put the alphabet in a better order",
  "This House believes that dragons would make good librarians",
  "This House would serve dessert first",
]

pub view MotionForm(on.propose: Motion) {
  var motion = ""
  var last_idea: Int? = none

  fn suggest() {
    idea = ((@last_idea else Random.below(ideas.size)) + 1) % ideas.size
    @last_idea = idea
    @motion = ideas[idea]
  }

  <form
    on.submit={
      await on.propose(form)
      @motion = ""
    }
  >
    <div>
      <label>
        "Your motion"
        <textarea
          name="value"
          rows="2"
          placeholder="This House would…"
          required
          value={edit @motion}
        ></textarea>
      </label>
    </div>
    <div class="choices">
      <button class="primary">"Propose the motion"</button>
      <button type="button" on.click={suggest()}><Icon name={icons.dices}/>"Suggest"</button>
    </div>
  </form>
}
