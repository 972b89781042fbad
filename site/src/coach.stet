// The line over the map, which says what to try next, or why something didn't work.
import icons { Icon }
import ./drags
import ./game
import ./rules/glacier { Refusal }
import ./rules/progress { Number }

table explain(refusal: Refusal) -> Str {
  :out_of_cuts  => "You have no cuts left. Slide one of yours by its hinge, or heal it."
  :out_of_forks => "You have no forks left."
  :near_end     => "That's too near the end of the slab."
  :crowded      => "That's too close to another cut."
  :overlap      => "The ice would run into itself."
  :shut         => "A crevasse can only open. To bend the other way, press Other side."
  :out_of_range => "That's as far as it goes."
}

live problem = if game.refusal is none { drags.planned_refusal } else { game.refusal }

live suggestion = suggest()

fn suggest() -> Str {
  if drags.planned is not none { return "Let go to cut. The hinge will be at the far side." }
  if drags.on_map is some(:cutting(_)) {
    return "Drag across the ice, from one side toward the other."
  }

  if game.glacier.cuts.is_empty() {
    return "Start outside the ice, and drag across it to cut a crevasse."
  }

  if game.glacier.cuts.all(cut => cut.total_opening() == 0) {
    return "Now drag the ice below the cut, to swing it down the valley."
  }

  if not game.verdict.contact.is_clear() {
    return "Get the red ice off the rock. Drag a hinge to slide its cut, or the diamond to slant it."
  }

  if not game.verdict.hike.is_open {
    return "The ice fits, but the hiker can't step across a yellow gap."
  }

  "The ice fits, and the hiker can get through."
}

pub view Coach() {
  live is_won = game.verdict.is_solved() and drags.on_map is none

  if game.saved.is_damaged {
    <p class="notice" role="alert">"Some saved progress couldn't be read."</p>
  }
  <div class="coach" class.problem={@problem is not none} class.won={@is_won} role="status">
    if @problem is some(refusal) {
      {explain(refusal)}
    } else if @is_won {
      <Victory/>
    } else {
      {@suggestion}
    }
  </div>
}

view Victory() {
  live cuts = game.glacier.cuts.size
  live is_marked = game.settled.is_marked

  <div class="victory">
    <Icon
      name={if @cuts <= game.level.par() and not @is_marked { icons.star } else { icons.check }}
    />
    <strong>{praise(@cuts, game.level.par(), @is_marked)}</strong>
    if Number.of(game.number + 1) is some(next) {
      <button class="primary" on.click={game.open_level(next)}>
        "Next valley" <Icon name={icons.arrow_right}/>
      </button>
    }
  </div>
}

fn praise(cuts: Int, par: Int, is_marked: Bool) -> Text {
  count = cuts.with_noun("cut", "cuts")
  if is_marked { return "Solved with the guide, in {count}" }
  if cuts > par { return "Solved in {count}. Par is {par}" }
  "Solved {if cuts < par { "under" } else { "on" }} par, in {count}"
}

expect praise(3, 4, false) == "Solved under par, in 3 cuts"
