// The hiker, her camp, her trail and the flag. She sets off whenever the ice is at rest in the
// valley.
import ../drags
import ../game
import ../rules/footing { camp_spot, flag_spot }
import ../rules/geometry { Point, length_along, point, point_along }
import ./paths
import ./screen { Upright }

// This is in decimeters a second.
const pace = 260.0

live trail = game.verdict.hike.trail()
live can_set_off = game.verdict.contact.is_clear() and drags.on_map is none

var walked = 0.0

live is_at_end = @can_set_off and @walked >= length_along(@trail)

task walk {
  restart on @trail, @can_set_off

  @walked = 0.0
  if not @can_set_off { return }
  if Window.matches_media("(prefers-reduced-motion: reduce)") { @walked = length_along(@trail) }

  var last_frame = await Window.next_frame()
  while not @is_at_end {
    now = await Window.next_frame()

    // A hidden tab gets no frames, so a long gap counts as a short one.
    @walked += pace * min(now - last_frame, 100.0) / 1000.0
    last_frame = now
  }
}

pub view Hiker() {
  live has_arrived = @is_at_end and game.verdict.hike.is_open
  live last_pose = game.glacier.sections[game.glacier.sections.size - 1].pose

  <g class="hike">
    <polyline class="trail" points={paths.points(@trail)}/>
    <Upright at={game.glacier.slab.head.place(camp_spot() - point(16.0, 0.0))}><Tent/></Upright>
    <Upright at={@last_pose.place(flag_spot(game.glacier) + point(14.0, 0.0))}>
      <Flag is_reached={@has_arrived}/>
    </Upright>
    <Upright at={point_along(@trail, @walked)} class="hiker" class.arrived={@has_arrived}>
      <Figure stride={if @is_at_end { 0.0 } else { (@walked / 9.0).sin() }}/>
    </Upright>
  </g>
}

view Tent() {
  <path class="tent" d="M-14 7 0-15 14 7Z"/>
  <path class="door" d="M-5 7 0-5 5 7Z"/>
}

view Flag(is_reached: Bool) {
  if is_reached {
    for spark in 0..12 {
      <g transform="translate(0 -14) rotate({spark * 30})"><path class="spark" d="M0-22v-9"/></g>
    }
  }
  <path class="pole" d="M0 3V-30"/>
  <path class="pennant" class.reached={is_reached} d="M0-30 21-23 0-15Z"/>
}

// Her feet are at the origin. `stride` runs from -1 to 1 as her legs swing.
view Figure(stride: F64) {
  <g class="figure">
    <path class="legs" d="M{-2.5 - 4.0 * stride} 1 0-10 {2.5 + 4.0 * stride} 1"/>
    <rect class="pack" x="-10" y="-23" width="8" height="12" rx="3"/>
    <rect class="jacket" x="-4.5" y="-23" width="9" height="15" rx="4"/>
    <path class="pole" d="M3-17 9-15 10 1"/>
    <circle class="face" cy="-27" r="4.6"/>
    <path class="hat" d="M-5-28a5 5.5 0 0 1 10 0Z"/>
  </g>
}
