// What the guide advises, starting from the player's own ice.
import ./glacier { Glacier }
import ./level { Level, judge }
import ./sliders { Slide, find_fix }

// The last two may heal some cuts, which are the ones that the ice has before and not after.
pub type Move = slide(List<Slide>) | set_cut(Size) | heal_extras

pub fn Move.first_cut_set(self) -> Size? {
  match self {
    :slide(slides) => slides.first()?.cut
    :set_cut(index) => index
    :heal_extras => none
  }
}

pub data Advice { move: Move, after: Glacier }

// Returns none if the valley is solved.
pub fn advise(level: Level, glacier: Glacier) -> Advice? {
  valley = level.valley()
  if judge(glacier, valley, level.pools).is_solved() { return none }
  fix = find_fix(glacier, valley, level.pools) else return toward_hints(level, glacier)
  Advice { move: :slide(fix.slides), after: fix.after }
}

// Gives the ice one more of the hinted cuts, counting from the head.
fn toward_hints(level: Level, glacier: Glacier) -> Advice {
  for index, hinted in level.solution {
    if glacier.cuts.get(index) == hinted { continue }
    after = with_hinted_cut(level, glacier, index) else first_hinted_cuts(level, index + 1)
    return Advice { move: :set_cut(index), after }
  }

  Advice { move: :heal_extras, after: first_hinted_cuts(level, level.par()) }
}

// Returns none if the cuts below can't stay.
fn with_hinted_cut(level: Level, glacier: Glacier, index: Size) -> Glacier? {
  if index + 1 == level.par() or index + 1 >= glacier.cuts.size { return none }
  Glacier(level.slab, level.solution[..index + 1] + glacier.cuts[index + 1..]) catch _ { none }
}

fn first_hinted_cuts(level: Level, count: Size) -> Glacier {
  Glacier(level.slab, level.solution[..count]) catch _ {
    panic("a solution keeps the rules at each cut on the way")
  }
}
