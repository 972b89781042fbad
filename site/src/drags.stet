// How a drag begins and ends, on the map or on a slider. While it's under way it shapes
// `game.glacier`, and leaves `game.settled` as it was. It ends in one of three ways:
//
// - It's let go, and its ice is kept as one move (`release_map` and `release_slider`).
// - Another move comes, and first keeps what's been dragged so far (`finish_all`).
// - It's called off, and its ice is thrown away (`call_off`, or `drop_all` if the ice is replaced).
//
// The pointer may still be down after the last two, and the rest of its drag does nothing.
import ./game
import ./rules/cut { Knob }
import ./rules/drag { Drag, Plan, cut_along }
import ./rules/geometry { Point }
import ./rules/glacier { Refusal }

// The map follows one pointer, and ignores a second finger.
pub var on_map: Drag? = none
var map_pointer: Int? = none

// The sliders that a pointer is down on. The browser goes on moving one whatever the game does, so
// a drag that's over stays here until it's let go.
var on_sliders = Map<Knob, Stage>()

type Stage = under_way | over

pub live is_any_under_way =
  @on_map is not none or @on_sliders.any((_, stage) => stage == :under_way)

// The cut that a drag on the map is changing.
pub live dragged_cut: Size? = @on_map?.cut()

// The cut that letting go would make.
pub live planned: Plan? = if @on_map is some(:cutting(stroke)) {
  cut_along(game.glacier, stroke)
} else {
  none
}

pub live planned_refusal: Refusal? = if @planned is some(plan) {
  game.glacier.refusal_of(plan.cut)
} else {
  none
}

// The map.

pub fn is_on_map(pointer: Int) -> Bool { @on_map is not none and @map_pointer == pointer }

pub fn press_map(pointer: Int, at: Point, reach: F64) {
  if @on_map is not none and @map_pointer != pointer { return }
  game.begin_move()
  @map_pointer = pointer
  @on_map = Drag.begin(game.glacier, game.selected, at, reach)
}

pub fn move_on_map(to: Point) {
  if edit @on_map is some(drag) { game.shape(glacier => drag.follow(edit glacier, to)) }
}

pub fn release_map() {
  if @planned is some(plan) { game.add_cut(plan.cut) } else { keep_ice() }
}

// The sliders. Taking hold of one is no move, so it ends no other drag.

pub fn press_slider(knob: Knob) { @on_sliders[knob] = :under_way }

// A slider may also move with no pointer on it, as when a screen reader sets it.
pub fn move_slider(knob: Knob, value: Int) {
  if @on_sliders.get(knob) != :over { adjust(knob, value) }
}

// A change that no pointer has made is finished when the browser says that it is.
pub fn confirm_slider(knob: Knob) {
  if not @on_sliders.has(knob) { keep_ice() }
}

// A key's change is a finished move, even on a slider that a pointer is down on.
pub fn nudge_slider(knob: Knob, value: Int) {
  adjust(knob, value)
  finish_all()
}

pub fn release_slider(knob: Knob) {
  forget_slider(knob)
  keep_ice()
}

pub fn interrupt_slider(knob: Knob) {
  if @on_sliders.get(knob) != :over { call_off() }
}

pub fn forget_slider(knob: Knob) { _ = @on_sliders.swap_remove(knob) }

// A drag on the map is finished first, but another slider may be dragged at the same time.
fn adjust(knob: Knob, value: Int) {
  if @on_map is not none { keep_ice() }
  index = game.selected else return
  game.shape(glacier => glacier.adjust(index, knob, value))
}

// Ending them.

// This ends any drag on the map, whose cut stays selected.
fn keep_ice() {
  if @dragged_cut is some(index) { game.choose(index) }
  @on_map = none
  game.settle()
}

pub fn finish_all() {
  keep_ice()
  drop_all()
}

pub fn call_off() {
  drop_all()
  game.put_back()
}

// Ends every drag, and leaves the caller to see to the ice.
pub fn drop_all() {
  @on_map = none
  for _, edit stage in @on_sliders { stage = :over }
}
