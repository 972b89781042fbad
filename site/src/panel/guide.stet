// The guide's button, and its advice.
import icons { Icon }
import ../adviser { Answer }
import ../game
import ./words { describe }

pub view Guide() {
  <div class="guide" class.on={game.is_guide_on}>
    <div role="status">
      if game.is_guide_on { <p class="advice">{say(adviser.answer)}</p> }
    </div>
    <div class="buttons">
      <button class="small" aria-pressed={game.is_guide_on} on.click={game.toggle_guide()}>
        <Icon name={icons.compass}/>"Guide"
      </button>
    </div>
  </div>
}

fn say(answer: Answer?) -> Text {
  found = answer else return "Looking for a way…"
  advice = found.advice else return "The valley is solved."
  describe(advice, found.glacier.cuts.size)
}
