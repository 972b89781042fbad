// The level that's being played, and the player's moves. Those made by dragging are in drags.stet.
import extra/undo { History }
import ./drags
import ./rules/advice { Advice }
import ./rules/cut { Cut }
import ./rules/glacier { Glacier, Refusal }
import ./rules/level { judge }
import ./rules/levels { level_at }
import ./rules/progress { Ice, Number }
import ./saves { saved_progress }

pub live saved = saved_progress(on.outside_change: follow_save())

// Another tab may open another level, and this one stays where it is.
pub var number: Number = @saved.progress.current
pub live level = level_at(@number)

// The ice as the last finished move left it. A drag that's called off goes back to this.
pub var settled = @saved.progress.resume(@number, @level)

// The ice as it lies, which a drag may be in the middle of changing.
pub var glacier = @settled.glacier

// A glacier keeps to its own slab's allowance, so that slab has to be the level's.
tested claim @glacier.slab == @level.slab and @settled.glacier.slab == @level.slab

// Each move builds on what's saved, so it can't wipe what another tab has made.
tested claim @settled == @saved.progress.resume(@number, @level)

pub var history = History<Ice>.new()

// Whenever there are cuts, one is selected, even if the one that was chosen has since gone.
var chosen: Size = 0

// A cut that's being dragged is selected meanwhile, and is chosen unless the drag is called off.
pub live selected: Size? = if @glacier.cuts.is_empty() {
  none
} else {
  min(drags.dragged_cut else @chosen, @glacier.cuts.size - 1)
}

// Why the latest move was refused, or stopped short.
pub var refusal: Refusal? = none

// How many of the hinted cuts are outlined on the map.
pub var hints: Size = 0

pub var is_guide_on = false

pub live valley = @level.valley()
pub live verdict = judge(@glacier, @valley, @level.pools)

pub live remembered_ice: Ice? = @saved.progress.remembered_ice(@number, @level)
pub live can_go_back = @remembered_ice is some(ice) and ice.glacier.cuts != @glacier.cuts

task forget_refusal {
  restart on @refusal, drags.on_map

  if @refusal is none or drags.on_map is not none { return }
  await sleep(3500ms)
  @refusal = none
}

// Every move but a slider's begins with this, so a drag never outlives the cut that it's changing.
pub fn begin_move() {
  drags.finish_all()
  @refusal = none
}

// A drag changes the ice with this, as far as the rules let it.
pub fn shape(change: fn(edit Glacier) -> Refusal?) { @refusal = change(edit @glacier) }

// Ends a move. If the ice has changed, that's one step for Undo.
pub fn settle() {
  if @glacier.cuts != @settled.glacier.cuts { step_to(Ice(@glacier, @settled.is_marked)) }
}

// Takes back whatever has been done to the ice since the last finished move.
pub fn put_back() {
  @glacier = @settled.glacier
  @refusal = none
}

fn step_to(take ice: Ice) {
  @history.record(@settled)
  @settled = ice
  @glacier = @settled.glacier
  save()
}

fn save() {
  (level_number, played, ice) = (@number, copy @level, copy @settled)
  @saved.change(it => it.record(level_number, played, ice.glacier.cuts, ice.is_marked))
  follow_save()
}

// Takes up the open valley as it's saved. Undo starts afresh, since its steps led to other ice.
fn resume() {
  @settled = @saved.progress.resume(@number, @level)
  @glacier = @settled.glacier
  drags.drop_all()
  @history.clear()
}

// Another tab may have moved this ice, whether this one hears of it or only finds out as it saves.
fn follow_save() {
  if @saved.progress.resume(@number, @level) != @settled { resume() }
}

pub fn open_level(next: Number) {
  begin_move()
  if next != @number {
    @number = next
    @hints = 0
    @is_guide_on = false
    resume()
  }

  @saved.change(it => it.current = next)
  follow_save()
}

// Picking a cut is a move, so it finishes any drag.
pub fn select(index: Size) {
  begin_move()
  choose(index)
}

pub fn choose(index: Size) { @chosen = index }

pub fn add_cut(cut: Cut) {
  begin_move()
  @chosen = @glacier.add(cut) catch refusal {
    @refusal = refusal
    return
  }

  settle()
}

pub fn add_spare_cut() { add_cut(@glacier.spare_cut()) }

pub type Change = toggle_fork | switch_sides | heal

pub fn change_selected(change: Change) {
  begin_move()
  index = @selected else return
  cut = @glacier.cuts[index]
  match change {
    :toggle_fork => @glacier.toggle_fork(index)
    :switch_sides => @glacier.replace(index, Cut { ..cut, side: cut.side.opposite() })
    :heal => @glacier.remove(index)
  } catch refusal {
    @refusal = refusal
  }

  settle()
}

pub fn start_over() {
  begin_move()
  @glacier = Glacier.uncut(@level.slab)
  settle()
}

pub fn back_to_solved() {
  if not @can_go_back { return }
  begin_move()
  @chosen = 0

  // That may have finished a drag, and remembered the ice that it left.
  if @can_go_back and @remembered_ice is some(ice) { step_to(ice) }
}

pub fn undo() {
  begin_move()
  @history.undo(edit @settled)
  @glacier = @settled.glacier
  save()
}

pub fn redo() {
  begin_move()
  @history.redo(edit @settled)
  @glacier = @settled.glacier
  save()
}

// After the last hint, this hides them all.
pub fn next_hint() { @hints = (@hints + 1) % (@level.par() + 1) }

// This is no move, so a drag goes on through it.
pub fn toggle_guide() { @is_guide_on = not @is_guide_on }

// The advice has to be for the ice as it lies.
pub fn follow_advice(advice: Advice) {
  begin_move()
  @chosen = advice.move.first_cut_set() else @chosen
  step_to(Ice(advice.after, true))
}
