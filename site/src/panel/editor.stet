// The selected cut's numbers, for fine work and for playing without a pointer.
import icons { Icon }
import widgets/tabs
import ../game
import ../rules/cut { Cut, least_spread, most_opening, most_slant, most_spread }
import ../rules/glacier { head_room, snout_room }
import ./slider { Slider }

pub view CutEditor() {
  <section class="editor" aria-label="Cuts" tabindex="-1">
    <header>
      if game.selected is some(selected) {
        <tabs.Tabs
          id="cuts"
          aria-label="Cuts"
          items={List.filled_by(game.glacier.cuts.size, index => index)}
          selected={selected}
          on.select={game.select(value)}
        >
          view label(index) { <span class="sr-only">"Cut "</span>"{index + 1}" }
        </tabs.Tabs>
      } else {
        <p class="muted">"The slab is whole."</p>
      }
      <button
        class="small"
        aria-label="Add a cut"
        disabled={game.glacier.cuts_left() == 0}
        on.click={game.add_spare_cut()}
      >
        <Icon name={icons.plus}/>"Add"
      </button>
    </header>
    if game.selected is some(selected) and game.glacier.cuts.get(selected) is some(cut) {
      <tabs.Panel id="cuts">
        <Sliders cut={cut}/>
        <Changes cut={cut}/>
      </tabs.Panel>
    }
  </section>
}

view Sliders(cut: Cut) {
  live last_position = game.glacier.slab.length - snout_room

  <div class="sliders">
    <Slider cut={cut} knob={:opening} least={0} most={most_opening}/>
    if cut.is_forked() {
      <Slider cut={cut} knob={:second_opening} least={0} most={most_opening}/>
      <Slider cut={cut} knob={:spread} least={least_spread} most={most_spread}/>
    }
    <Slider cut={cut} knob={:position} least={head_room} most={@last_position}/>
    <Slider cut={cut} knob={:slant} least={-most_slant} most={most_slant}/>
  </div>
}

view Changes(cut: Cut) {
  <div class="changes">
    if game.glacier.slab.allowance.forks > 0 {
      <button
        class="small"
        aria-pressed={cut.is_forked()}
        disabled={not cut.is_forked() and game.glacier.forks_left() == 0}
        on.click={game.change_selected(:toggle_fork)}
      >
        <Icon name={icons.split}/>"Fork"
      </button>
    }
    <button class="small" on.click={game.change_selected(:switch_sides)}>
      <Icon name={icons.arrow_up_down}/>"Other side"
    </button>
    <button class="small" on.click={game.change_selected(:heal)}>
      <Icon name={icons.snowflake}/>"Heal"
    </button>
  </div>
}
