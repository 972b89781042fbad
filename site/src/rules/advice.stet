// What the guide advises, starting from the player's own ice.
import ./cut { Cut }
import ./glacier { Glacier, is_allowed }
import ./level { Level, judge }
import ./sliders { Slide, find_fix }

// The last two may heal some cuts, which are the ones that the ice has before and not after.
pub type Move = slide(List<Slide>) | set_cut(Size) | heal_extras

pub fn Move.first_cut_set(self) -> Size? {
  match self {
    :slide(slides) => slides.first()?.cut
    :set_cut(index) => index
    :heal_extras => none
  }
}

pub data Advice { move: Move, after: Glacier }

spec fn solves(level: Level, glacier: Glacier) -> Bool {
  judge(glacier, level.valley(), level.pools).is_solved()
}

// The first so many cuts are the hinted ones.
spec fn follows_hints(level: Level, cuts: [Cut], count: Int) -> Bool {
  0 <= count <= min(cuts.size, level.hinted_cuts.size)
    and every i in 0..count { cuts[i] == level.hinted_cuts[i] }
}

// Returns none if the valley is solved.
pub fn advise(level: Level, glacier: Glacier) -> Advice? {
  claim (result is none) == solves(level, glacier)
  claim if result is some(advice) and identical(glacier.slab, level.slab) {
    identical(advice.after.slab, level.slab)
  }

  claim if result is some(advice) and advice.move is :slide(_) { solves(level, advice.after) }

  // A move that doesn't end the puzzle gains a hinted cut, and the last of those always ends it. So
  // no ice takes more moves than par.
  claim if result is some(advice) and not solves(level, advice.after) {
    advice.after.cuts == level.hinted_cuts or every count in 0..=level.hinted_cuts.size {
      if follows_hints(level, glacier.cuts, count) {
        count + 1 < level.hinted_cuts.size and follows_hints(level, advice.after.cuts, count + 1)
      }
    }
  }

  valley = level.valley()
  if judge(glacier, valley, level.pools).is_solved() { return none }
  fix = find_fix(glacier, valley, level.pools) else return toward_hints(level, glacier)
  Advice { move: :slide(fix.slides), after: fix.after }
}

// Gives the ice one more of the hinted cuts, counting from the head.
fn toward_hints(level: Level, glacier: Glacier) -> Advice {
  claim identical(result.after.slab, level.slab)
  claim match result.move {
    :set_cut(index) => {
      (hinted, below) =
        (level.hinted_cuts[..index + 1], glacier.cuts[min(index + 1, glacier.cuts.size)..])
      can_stay = index + 1 < level.hinted_cuts.size and is_allowed(level.slab, hinted + below)
      follows_hints(level, glacier.cuts, index)
        and not follows_hints(level, glacier.cuts, index + 1)
        and result.after.cuts == if can_stay { hinted + below } else { hinted }
    }
    :heal_extras => follows_hints(level, glacier.cuts, level.hinted_cuts.size)
      and result.after.cuts == level.hinted_cuts
    :slide(_) => false
  }

  for index, hinted in level.hinted_cuts {
    if glacier.cuts.get(index) == hinted { continue }
    after = with_hinted_cut(level, glacier, index) else first_hinted_cuts(level, index + 1)
    return Advice { move: :set_cut(index), after }
  }

  Advice { move: :heal_extras, after: first_hinted_cuts(level, level.par()) }
}

// Returns none if the cuts below can't stay.
fn with_hinted_cut(level: Level, glacier: Glacier, index: Size) -> Glacier? {
  if index + 1 == level.par() or index + 1 >= glacier.cuts.size { return none }
  Glacier(level.slab, level.hinted_cuts[..index + 1] + glacier.cuts[index + 1..]) catch _ { none }
}

fn first_hinted_cuts(level: Level, count: Size) -> Glacier {
  Glacier(level.slab, level.hinted_cuts[..count]) catch _ {
    panic("the hinted cuts keep the rules one by one")
  }
}
