// The progress that's kept in the browser. Other tabs share its text, and that may be damaged.
import storage
import ./rules/progress { Progress }
import ./rules/save { read_whole, salvage }

const save_key = "progress"

// `on.outside_change` runs when another tab may have changed the progress.
pub helper saved_progress(on.outside_change) {
  // The slot can't read a damaged text, and puts it aside before it saves over it.
  live slot = storage.slot(
    save_key,
    Progress {},
    from_text: read_whole,
    on.outside_change: follow_other_tab(),
  )

  // What can be read of a damaged text stands in for the slot's value, until the next save.
  var salvaged = salvage_text()

  // The slot says nothing of a change that it can't read.
  live other_tabs = storage.watch(save_key, on.outside_change: follow_other_tab())

  pub live progress = @salvaged else @slot.value
  pub live is_damaged = @salvaged is not none

  // The text may have been damaged since this tab last heard of it.
  pub fn change(make_change: pure fn(edit Progress)) {
    if salvage_text() is some(found) {
      var mended = found
      make_change(edit mended)
      @slot.set(mended)
    } else {
      @slot.change(make_change)
    }

    @salvaged = none
  }

  // After a save has failed, the slot holds moves that the text doesn't have.
  fn salvage_text() -> Progress? {
    text = try Storage.get(:local, save_key)
    if @slot.has_failed or read_whole(text) is not none { none } else { salvage(text) }
  }

  fn follow_other_tab() {
    @salvaged = salvage_text()
    on.outside_change()
  }
}
