// The map that the game is played on.
import ../drags
import ../game
import ../rules/geometry { Point, point }
import ./controls { Handles, Saw }
import ./gaps { GapLabels, Gaps, Lips }
import ./hiker { Hiker }
import ./hints { Advised, Hints, Lesson }
import ./ice { Grounding, Ice }
import ./relief { Light }
import ./screen
import ./terrain { Pillars, Terrain }

pub view ValleyMap() {
  <Terrain valley={game.valley} light={Light.all[(game.number - 1) % Light.all.size]}/>
  <svg
    class="board"
    viewBox={screen.camera.view_box()}
    role="img"
    aria-label="Map of the valley"
    on.pointerdown={
      if event.button == 0 {
        drags.press_map(event.id, position_of(event), reach_of(event))
      }
    }
    on.pointermove={if drags.is_on_map(event.id) { drags.move_on_map(position_of(event)) }}
    on.pointerup={if drags.is_on_map(event.id) { drags.release_map() }}
    on.pointercancel={if drags.is_on_map(event.id) { drags.call_off() }}
  >
    <g transform={screen.camera.transform()}>
      <Gaps/>
      <Ice glacier={game.glacier} pools={game.level.pools}/>
      <Grounding
        glacier={game.glacier}
        valley={game.valley}
        scrapes={game.verdict.contact.scrapes}
      />
      <Lips/>
      <Pillars valley={game.valley}/>
      <Hints/>
      <Advised/>
      <Handles/>
      <Hiker/>
      <GapLabels/>
      <Lesson/>
      <Saw/>
    </g>
  </svg>
}

fn position_of(event: PointerEvent) -> Point {
  screen.camera.position_at(point(event.x, event.y), point(event.width, event.height))
}

// How near a handle a press has to be. A finger is less exact than a mouse.
fn reach_of(event: PointerEvent) -> F64 {
  pixels = if event.touch { 18.0 } else { 12.0 }
  max(pixels / screen.camera.scale(point(event.width, event.height)), 11.0)
}
