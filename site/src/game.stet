// The level that's being played, and the player's moves.
import ./rules/cut { Cut }
import ./rules/drag { Drag, Plan, cut_along }
import ./rules/geometry { Point }
import ./rules/glacier { Glacier, Refusal }
import ./rules/level { judge }
import ./rules/levels { levels }

pub var level = levels[0]
pub var glacier = Glacier.uncut(levels[0].slab)

// The glacier as the last finished move left it. A drag that's called off goes back to this.
var settled = Glacier.uncut(levels[0].slab)

pub var drag: Drag? = none
pub var selected: Size? = none

// Why the latest move was refused, or stopped short.
pub var refusal: Refusal? = none

pub live valley = @level.valley()
pub live verdict = judge(@glacier, @valley, @level.pools)

// The cut that letting go would make.
pub live planned: Plan? = if @drag is some(:cutting(stroke)) {
  cut_along(@glacier, stroke)
} else {
  none
}

pub live planned_refusal: Refusal? = if @planned is some(plan) {
  @glacier.refusal_of(plan.cut)
} else {
  none
}

tested claim if @selected is some(index) { index < @glacier.cuts.size }

// Finishes whatever move is under way. Every other move begins with this.
pub fn settle() {
  @drag = none
  @refusal = none
  @settled = @glacier
}

pub fn press(at: Point, reach: F64) {
  settle()
  begun = Drag.begin(@glacier, @selected, at, reach)
  @selected = begun.cut()
  @drag = begun
}

pub fn move(to: Point) {
  if edit @drag is some(drag) { @refusal = drag.follow(edit @glacier, to) }
}

pub fn release() {
  if @planned is some(plan) { add_cut(plan.cut) } else { settle() }
}

pub fn cancel_drag() {
  @glacier = @settled
  settle()
}

fn add_cut(cut: Cut) {
  settle()
  @selected = @glacier.add(cut) catch refusal {
    @refusal = refusal
    return
  }

  settle()
}
