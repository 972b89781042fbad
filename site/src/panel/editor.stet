// The selected cut's numbers, for fine work and for playing without a pointer.
import icons { Icon }
import widgets/tabs
import ../game
import ../rules/cut { Cut, Knob, least_spread, most_opening, most_slant, most_spread }
import ../rules/glacier { head_room, snout_room }
import ./words { name_of, reading }

pub view CutEditor() {
  <section class="editor" aria-label="Cuts" tabindex="-1">
    <header>
      if game.selected is some(selected) {
        <tabs.Tabs
          id="cuts"
          aria-label="Cuts"
          items={List.filled_by(game.glacier.cuts.size, index => index)}
          selected={selected}
          on.select={game.select(value)}
        >
          view label(index) { <span class="sr-only">"Cut "</span>"{index + 1}" }
        </tabs.Tabs>
      } else {
        <p class="muted">"The slab is whole."</p>
      }
      <button
        class="small"
        aria-label="Add a cut"
        disabled={game.glacier.cuts_left() == 0}
        on.click={game.add_spare_cut()}
      >
        <Icon name={icons.plus}/>"Add"
      </button>
    </header>
    if game.selected is some(selected) and game.glacier.cuts.get(selected) is some(cut) {
      <tabs.Panel id="cuts">
        <Sliders cut={cut}/>
        <Changes cut={cut}/>
      </tabs.Panel>
    }
  </section>
}

view Sliders(cut: Cut) {
  live last_position = game.glacier.slab.length - snout_room

  <div class="sliders">
    <Slider cut={cut} knob={:opening} least={0} most={most_opening}/>
    if cut.is_forked() {
      <Slider cut={cut} knob={:second_opening} least={0} most={most_opening}/>
      <Slider cut={cut} knob={:spread} least={least_spread} most={most_spread}/>
    }
    <Slider cut={cut} knob={:position} least={head_room} most={@last_position}/>
    <Slider cut={cut} knob={:slant} least={-most_slant} most={most_slant}/>
  </div>
}

// The browser reports no change if a drag ends where it began. When it takes a touch over to
// scroll, it cancels the pointer, but may go on moving the slider until the finger lifts.
view Slider(cut: Cut, knob: Knob, least: Int, most: Int) {
  // While a pointer holds the slider, this is the count of interruptions from when it took hold.
  var held_since: Int? = none
  live is_over = @held_since is some(count) and count != game.interruptions

  // An input doesn't say where it came from, so this goes by the last thing that the slider heard.
  var is_by_key = false

  // This also ends if the slider goes from under the pointer, as when its cut is healed.
  task report_drag {
    run while @held_since is not none and not @is_over

    game.hold_slider()
    _release = on_exit(() => game.release_slider())
    await until @held_since is none
  }

  fn take_hold() {
    @held_since = game.interruptions
    @is_by_key = false
  }

  fn move_to(value: Int) {
    if @is_by_key { game.nudge(knob, value) } else if not @is_over { game.adjust(knob, value) }
  }

  fn let_go() {
    @held_since = none
    game.settle()
  }

  // With this handler too, the input would capture the pointer, which is the browser's job here.
  <label on.pointermove={@is_by_key = false}>
    <span>{name_of(knob)}</span>
    <input
      type="range"
      aria-label={name_of(knob)}
      aria-valuetext={reading(cut, knob)}
      min={least}
      max={most}
      value={cut.get(knob)}
      on.pointerdown={if event.button == 0 { take_hold() }}
      on.keydown={@is_by_key = true}
      on.input={move_to(value)}
      on.change={if @held_since is none { game.settle() }}
      on.pointerup={let_go()}
      on.pointercancel={if not @is_over { game.cancel_drag() }}
      on.touchend={let_go()}
      on.touchcancel={let_go()}
    />
    <span class="reading">{reading(cut, knob)}</span>
  </label>
}

view Changes(cut: Cut) {
  <div class="changes">
    if game.glacier.slab.allowance.forks > 0 {
      <button
        class="small"
        aria-pressed={cut.is_forked()}
        disabled={not cut.is_forked() and game.glacier.forks_left() == 0}
        on.click={game.change_selected(:toggle_fork)}
      >
        <Icon name={icons.split}/>"Fork"
      </button>
    }
    <button class="small" on.click={game.change_selected(:switch_sides)}>
      <Icon name={icons.arrow_up_down}/>"Other side"
    </button>
    <button class="small" on.click={game.change_selected(:heal)}>
      <Icon name={icons.snowflake}/>"Heal"
    </button>
  </div>
}
