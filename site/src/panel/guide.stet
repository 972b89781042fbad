// The guide's buttons, and its advice.
import icons { Icon }
import ../adviser { Answer }
import ../game
import ./words { describe }

pub view Guide() {
  live is_solved = adviser.answer is some(found) and found.advice is none

  <div class="guide" class.on={game.is_guide_on}>
    <div role="status">
      if game.is_guide_on {
        <p class="advice">{say(adviser.answer)}</p>
      } else {
        <p class="muted">"Stuck? Advice is free."</p>
      }
    </div>
    <div class="buttons">
      if game.is_guide_on and not @is_solved {
        // A plain `disabled` would lose the focus each time that it waits for the next advice.
        <button
          class="primary small"
          aria-disabled={not adviser.can_do_it}
          on.click={adviser.do_it()}
        >
          "Do it"
        </button>
      }
      <button class="small" aria-pressed={game.is_guide_on} on.click={game.toggle_guide()}>
        <Icon name={icons.compass}/>"Guide"
      </button>
    </div>
  </div>
}

fn say(answer: Answer?) -> Text {
  found = answer else return "Looking for a way…"
  advice = found.advice else return "The valley is solved."
  describe(advice, found.glacier.cuts.size)
}
