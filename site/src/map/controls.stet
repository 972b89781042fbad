// What the player takes hold of, and the cut that's being drawn.
import ../drags
import ../game
import ../rules/drag { handles }
import ./paths
import ./screen { Upright }

pub view Handles() {
  for i, handle in handles(game.glacier, game.selected) key i {
    <Upright at={handle.position} class="handle" class.selected={game.selected == handle.cut}>
      if handle.knob == :slant {
        <path class="diamond" d="M0-11 11 0 0 11-11 0Z"/>
      } else {
        <circle class="hinge" r="8"/>
        <circle class="pin" r="2.6"/>
      }
    </Upright>
  }
}

pub view Saw() {
  if drags.on_map is some(:cutting(stroke)) {
    <path class="stroke" d={paths.lines([stroke])}/>
  }
  if drags.planned is some(plan) {
    line = plan.line
    <g class="planned" class.refused={drags.planned_refusal is not none}>
      <path d={paths.lines([line])}/>
      <circle cx={line.to.x} cy={line.to.y} r="7"/>
    </g>
  }
}
