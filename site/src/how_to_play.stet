// The rules, for someone who hasn't played.
import icons { Icon }
import ../../share/game { idle_hours }

pub view HowToPlay() {
  <ol class="rules" aria-label="How to play">
    <li>
      <h3><Icon name={icons.target}/>"Keep a secret"</h3>
      <p>"Each member is dealt a different target height. Not even the Speaker knows yours."</p>
    </li>
    <li>
      <h3><Icon name={icons.arrow_up_down}/>"Talk it up, or down"</h3>
      <p>
        "Say up to twenty words. Each word that's new to the debate lifts the House by one, and each repeat lowers it by one."
      </p>
    </li>
    <li>
      <h3><Icon name={icons.gavel}/>"Mind the Speaker"</h3>
      <p>"Stick to the motion. A speech that's ruled off topic counts for nothing."</p>
    </li>
    <li>
      <h3><Icon name={icons.trophy}/>"Finish nearest"</h3>
      <p>"After three speeches each, the member whose target is nearest to the House wins."</p>
    </li>
  </ol>
  <p class="copy-rule">
    <strong>"No copying. "</strong>
    "A speech is refused if it has ten words in a row from one already made in this debate, even your own or one that was ruled off topic. "
    "You keep your draft, and can try again. "
    "Anything shorter is for the Speaker to judge, and so are envelopes that match each other."
  </p>
  <p class="sealed-rule">
    <strong>"Sealed closing speeches. "</strong>
    "Unless the Speaker switches this off, each member hands in their third speech, or a pass, in an envelope that nobody else can see into. "
    "It can't be changed, so guess what the others will do. "
    "Once everyone has handed in or been skipped, the envelopes are opened and ruled on in the order of speaking, and words count in that order."
  </p>
  <p class="word-rule">
    <strong>"What's a word? "</strong>
    "Any punctuation, symbol or emoji ends one, as a space does, except an apostrophe, a single hyphen, or a comma or full stop between two digits. "
    "So “U.S.A.” is three words, and “hats-hats” is one, for the Speaker to judge. "
    "A word can't mix Latin, Greek and Cyrillic letters."
  </p>
  <p class="idle-rule">
    <strong>"Has the Speaker gone? "</strong>
    "Once a debate that's under way has had no move for {idle_hours} hours, any member may abandon it."
  </p>
}
