// The buttons that take moves back, and the one that gives hints.
import icons { Icon }
import ../game
import ./shield { Shield }

pub view Toolbar() {
  if game.remembered_ice is not none {
    <button
      class="small back"
      disabled={not game.can_go_back}
      on.click={
        game.back_to_solved()
        shield.raise(event)
      }
    >
      <Icon name={icons.history}/>"Back to solved"
    </button>
  }
  <div class="toolbar">
    <button
      class="ghost icon"
      aria-label="Undo"
      data-tip="Undo"
      disabled={not game.history.can_undo()}
      on.click={game.undo()}
    >
      <Icon name={icons.undo_2}/>
    </button>
    <button
      class="ghost icon"
      aria-label="Redo"
      data-tip="Redo"
      disabled={not game.history.can_redo()}
      on.click={game.redo()}
    >
      <Icon name={icons.redo_2}/>
    </button>
    <button class="ghost" disabled={game.glacier.cuts.is_empty()} on.click={game.start_over()}>
      <Icon name={icons.rotate_ccw}/>"Start over"
    </button>
    <button class="ghost hint" on.click={game.next_hint()}>
      <Icon name={icons.lightbulb}/>
      if game.hints == 0 { "Hint" } else if game.hints < game.level.par() { "More" } else { "Hide" }
    </button>
  </div>
  <Shield/>
}
