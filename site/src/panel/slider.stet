// One of the selected cut's sliders. It passes the browser's events on to drags.stet.
import ../drags
import ../rules/cut { Cut, Knob }
import ./words { name_of, reading }

// The browser reports no change if a drag ends where it began, so letting go is heard from the
// pointer. When the browser takes a touch over to scroll, it cancels the pointer, but may go on
// moving the slider until the finger lifts, which only the touch's own events tell.
pub view Slider(cut: Cut, knob: Knob, least: Int, most: Int) {
  // An input doesn't say where it came from, so this goes by the last thing that the slider heard.
  var is_by_key = false

  // A slider that goes from under the pointer, as when its cut is healed, never hears it lift.
  task forget_when_gone {
    _forget = on_exit(() => drags.forget_slider(knob))
    await until false
  }

  fn press() {
    @is_by_key = false
    drags.press_slider(knob)
  }

  // With this handler too, the input would capture the pointer, which is the browser's job here.
  <label on.pointermove={@is_by_key = false}>
    <span>{name_of(knob)}</span>
    <input
      type="range"
      aria-label={name_of(knob)}
      aria-valuetext={reading(cut, knob)}
      min={least}
      max={most}
      value={cut.get(knob)}
      on.pointerdown={if event.button == 0 { press() }}
      on.keydown={@is_by_key = true}
      on.input={
        if @is_by_key { drags.nudge_slider(knob, value) } else { drags.move_slider(knob, value) }
      }
      on.change={drags.confirm_slider(knob)}
      on.pointercancel={drags.interrupt_slider(knob)}
      on.pointerup={drags.release_slider(knob)}
      on.touchend={drags.release_slider(knob)}
      on.touchcancel={drags.release_slider(knob)}
    />
    <span class="reading">{reading(cut, knob)}</span>
  </label>
}
