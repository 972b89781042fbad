// The line over the map, which says what to try next, or why something didn't work.
import ./game
import ./rules/glacier { Refusal }

table explain(refusal: Refusal) -> Str {
  :out_of_cuts  => "You have no cuts left. Slide one of yours by its hinge, or heal it."
  :out_of_forks => "You have no forks left."
  :near_end     => "That's too near the end of the slab."
  :crowded      => "That's too close to another cut."
  :overlap      => "The ice would run into itself."
  :shut         => "A crevasse can only open. To bend the other way, cut from the other side."
  :out_of_range => "That's as far as it goes."
}

live problem = if game.refusal is none { game.planned_refusal } else { game.refusal }

live suggestion = suggest()

fn suggest() -> Str {
  if game.planned is not none { return "Let go to cut. The hinge will be at the far side." }
  if game.glacier.cuts.is_empty() {
    return "Start outside the ice, and drag across it to cut a crevasse."
  }

  if game.glacier.cuts.all(cut => cut.total_opening() == 0) {
    return "Now drag the ice below the cut, to swing it down the valley."
  }

  if not game.verdict.contact.is_clear() {
    return "Get the red ice off the rock. Drag a hinge to slide its cut, or the diamond to slant it."
  }

  if not game.verdict.hike.is_open {
    return "The ice fits, but the hiker can't step across a yellow gap."
  }

  "The ice fits, and the hiker can get through."
}

pub view Coach() {
  <p class="coach" class.problem={@problem is not none} role="status">
    if @problem is some(refusal) { {explain(refusal)} } else { {@suggestion} }
  </p>
}
