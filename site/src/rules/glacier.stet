// The slab with its cuts. Every change goes through `Glacier.new`, which refuses any that would
// break a rule.
import ./cut { Cut, Knob, Position, Side, count_forks, least_spread, usual_spread }
import ./geometry { Point, are_apart, contains }
import ./pose { Pose }
import ./section { Section, is_joined, is_parted_by, lay_out }

// The hiker's camp and the flag stand on these lengths of ice, which can't be cut.
pub const head_room = 70
pub const snout_room = 70

// A forked cut counts as one of the cuts, and as one of the forks too.
pub data Allowance { cuts: Size, forks: Size = 0 }

pub type Length = Int where 200 <= it <= 2000

// The head of the slab is frozen to the mountain, in this pose.
pub data Slab { head: Pose, length: Length, allowance: Allowance }

pub type Refusal = out_of_cuts | out_of_forks | near_end | crowded | overlap | shut | out_of_range

// The cuts and the sections are in order from the head to the snout.
pub type Glacier {
  pub readonly slab: Slab,
  pub readonly cuts: List<Cut>,
  pub readonly sections: List<Section>,
}
  // The cuts never exceed the allowance, and the ice is in no more pieces than they make.
  claim @cuts.size <= @slab.allowance.cuts
  claim count_forks(@cuts) <= @slab.allowance.forks
  claim @sections.size == 1 + @cuts.size + count_forks(@cuts)

  // No two cuts cross or crowd each other, which is what keeps the sections convex.
  claim are_spaced_out(@cuts) and are_clear_of_ends(@cuts, @slab.length)

  // The head stays where it is, and every hinge stays joined.
  claim identical(@sections[0].pose, @slab.head)
  claim every i in 1..@sections.size { is_joined(@sections[i - 1], @sections[i]) }

  // Each hinge is where its cut ends, and is turned by that cut's opening.
  claim every i, cut in @cuts { is_parted_by(cut, @sections, i + count_forks(@cuts[..i])) }

  // No two sections overlap.
  claim are_all_apart(@sections)

// The rules of spacing have their own arithmetic and figures here, so that a slip in the code's
// can't hide behind them.
spec fn are_spaced_out(cuts: [Cut]) -> Bool {
  every later in 0..cuts.size {
    every earlier in 0..later {
      last_on(:left, cuts[earlier]) + 20 <= first_on(:left, cuts[later])
        and last_on(:right, cuts[earlier]) + 20 <= first_on(:right, cuts[later])
    }
  }
}

spec fn are_clear_of_ends(cuts: [Cut], length: Int) -> Bool {
  every cut in cuts {
    every side: Side {
      70 <= first_on(side, cut) and last_on(side, cut) <= length - 70
    }
  }
}

// The first and the last place where a cut meets one side of the slab.
spec fn first_on(side: Side, cut: Cut) -> Int {
  if side == cut.side { cut.position + cut.slant } else { cut.position - (cut.fork?.spread else 0) }
}

spec fn last_on(side: Side, cut: Cut) -> Int {
  if side == cut.side { cut.position + cut.slant } else { cut.position + (cut.fork?.spread else 0) }
}

pub spec fn is_allowed(slab: Slab, cuts: [Cut]) -> Bool {
  cuts.size <= slab.allowance.cuts
    and count_forks(cuts) <= slab.allowance.forks
    and are_spaced_out(cuts)
    and are_clear_of_ends(cuts, slab.length)
    and are_all_apart(lay_out(slab.head, slab.length, cuts))
}

fn are_all_apart(sections: [Section]) -> Bool {
  claim result == every later in 0..sections.size {
    every earlier in 0..later {
      are_apart(sections[earlier].corners, sections[later].corners)
    }
  }

  for later, section in sections {
    if not sections[..later].all(other => are_apart(other.corners, section.corners)) {
      return false
    }
  }

  true
}

pub fn Glacier.new(slab: Slab, cuts: [Cut]) -> Glacier {
  claim if succeeds { identical(result.slab, slab) and result.cuts == cuts }

  // Nothing is refused unless it breaks a rule.
  claim succeeds == is_allowed(slab, cuts)

  if cuts.size > slab.allowance.cuts { fail Refusal.out_of_cuts }
  if count_forks(cuts) > slab.allowance.forks { fail Refusal.out_of_forks }
  for index, cut in cuts {
    if not cut.is_between(head_room, slab.length - snout_room) { fail Refusal.near_end }
    if index > 0 and not cuts[index - 1].is_clear_before(cut) { fail Refusal.crowded }
  }

  sections = lay_out(slab.head, slab.length, cuts)
  if not are_all_apart(sections) { fail Refusal.overlap }
  Glacier { slab, cuts, sections }
}

pub fn Glacier.uncut(slab: Slab) -> Glacier {
  claim identical(result.slab, slab) and result.cuts.is_empty()

  Glacier(slab, []) catch _ { panic("a slab with no cuts breaks no rule") }
}

pub fn Glacier.cuts_left(self) -> Size { @slab.allowance.cuts - @cuts.size }

pub fn Glacier.forks_left(self) -> Size { @slab.allowance.forks - count_forks(@cuts) }

// Returns the index of the section that lies over a position in the valley.
pub fn Glacier.section_at(self, position: Point) -> Size? {
  @sections.find_where(section => contains(section.corners, position))
}

// Returns the index of the section just above a cut, which changing the cut doesn't move. One past
// the last cut, that's the section with the snout.
pub fn Glacier.section_above(self, cut: Size) -> Size { cut + count_forks(@cuts[..cut]) }

pub fn Glacier.pose_above(self, cut: Size) -> Pose { @sections[@section_above(cut)].pose }

// The point in the valley that's halfway between the two corners of a cut's mouth.
pub fn Glacier.middle_of_mouth(self, cut: Size) -> Point {
  mouth = @cuts[cut].mouth()
  @pose_above(cut).place(mouth).mix(@pose_above(cut + 1).place(mouth), 0.5)
}

// The rules allow the cut at some place among the others.
spec fn has_room_for(glacier: Glacier, cut: Cut) -> Bool {
  any at in 0..=glacier.cuts.size {
    is_allowed(glacier.slab, glacier.cuts[..at] + [cut] + glacier.cuts[at..])
  }
}

// Returns the new cut's index.
pub fn Glacier.add(edit self, cut: Cut) -> Size {
  claim succeeds == has_room_for(old self, cut)
  claim identical(@slab, old @slab)
  claim if fails { identical(self, old self) }
  claim if succeeds {
    @cuts == (old @cuts)[..result] + [cut] + (old @cuts)[result..]
  }

  index = @cuts.count(other => is_above(other, cut))
  prove every at in 0..=@cuts.size {
    if are_spaced_out(@cuts[..at] + [cut] + @cuts[at..]) { at == index }
  } by {
    has_one_place(@cuts, cut, at)
  }

  self = Glacier(@slab, @cuts[..index] + [cut] + @cuts[index..])
  index
}

fn is_above(cut: Cut, other: Cut) -> Bool {
  2 * cut.position + cut.slant < 2 * other.position + other.slant
}

// Cuts that don't cross are in the same order as their midpoints.
proof fn has_one_place(cuts: [Cut], cut: Cut, at: Int) {
  require 0 <= at <= cuts.size

  spec longer = cuts[..at] + [cut] + cuts[at..]
  claim if are_spaced_out(longer) { cuts.count(other => is_above(other, cut)) == at }

  if are_spaced_out(longer) {
    prove every i in 0..at { longer[i] == cuts[i] and is_above(cuts[i], cut) }
  }
}

// Proposes a square cut for a player with no pointer. It's halfway between the last cut and the
// snout, or as near to there as there's room.
pub fn Glacier.spare_cut(self) -> Cut {
  claim if any position: Position { has_room_for(self, Cut { side: :left, position }) } {
    has_room_for(self, result)
  }

  last = @cuts.last().map(cut => max(cut.span_on(:left).1, cut.span_on(:right).1)) else head_room
  halfway = (last + @slab.length - snout_room) / 2
  squares = List.filled_by(@slab.length, position => Cut { side: :left, position })
  nearest_first = squares.sorted_by(cut => (cut.position - halfway).abs())
  prove every position: Position {
    square = Cut { side: :left, position }
    if position < @slab.length { squares[position] == square and nearest_first.has(square) }
  }

  prove every cut: Cut {
    if has_room_for(self, cut) { cut.position < @slab.length }
  } by {
    is_on_slab(self, cut)
  }

  nearest_first.first_where(cut => @refusal_of(cut) is none) else squares[halfway]
}

proof fn is_on_slab(glacier: Glacier, cut: Cut) {
  claim if has_room_for(glacier, cut) { cut.position < glacier.slab.length }
}

// Says why a cut couldn't be added, without adding it.
pub fn Glacier.refusal_of(self, cut: Cut) -> Refusal? {
  claim (result is none) == has_room_for(self, cut)

  var trial = copy self
  _ = trial.add(cut) catch refusal { return refusal }
  none
}

// This can be refused too, since the ice below the cut swings shut, and may land on other ice.
pub fn Glacier.remove(edit self, index: Size) {
  require index < @cuts.size
  claim identical(@slab, old @slab)
  claim if fails { identical(self, old self) }
  claim if succeeds { @cuts == (old @cuts)[..index] + (old @cuts)[index + 1..] }
  claim succeeds == is_allowed(@slab, (old @cuts)[..index] + (old @cuts)[index + 1..])

  self = Glacier(@slab, @cuts[..index] + @cuts[index + 1..])
}

spec fn can_replace(glacier: Glacier, index: Size, cut: Cut) -> Bool {
  index < glacier.cuts.size
    and is_allowed(glacier.slab, glacier.cuts[..index] + [cut] + glacier.cuts[index + 1..])
}

pub fn Glacier.replace(edit self, index: Size, cut: Cut) {
  require index < @cuts.size
  claim identical(@slab, old @slab)
  claim if fails { identical(self, old self) }
  claim if succeeds {
    @cuts == (old @cuts)[..index] + [cut] + (old @cuts)[index + 1..]
  }

  claim succeeds == can_replace(old self, index, cut)

  self = Glacier(@slab, @cuts[..index] + [cut] + @cuts[index + 1..])
}

// Forks a straight cut, or straightens a forked one. A wedge is as near to the usual width as fits.
pub fn Glacier.toggle_fork(edit self, index: Size) {
  require index < @cuts.size
  claim identical(@slab, old @slab)
  claim if fails { identical(self, old self) }
  claim succeeds == any spread in 15..=30 {
    can_replace(old self, index, (old @cuts)[index].toggled_fork(spread: spread))
  }

  claim if succeeds {
    @cuts == (old @cuts)[..index] + [@cuts[index]] + (old @cuts)[index + 1..]
      and @cuts[index].is_forked() != (old @cuts)[index].is_forked()
  }

  cut = @cuts[index]
  for spread in reverse least_spread + 1..=usual_spread {
    @replace(index, cut.toggled_fork(spread: spread)) catch _ { continue }
    return
  }

  @replace(index, cut.toggled_fork(spread: least_spread))
}

spec fn differ_only_in(before: [Cut], after: [Cut], index: Size, knob: Knob) -> Bool {
  before.size == after.size and every i, cut in before {
    after[i].side == cut.side and every other: Knob {
      (i == index and other == knob) or after[i].get(other) == cut.get(other)
    }
  }
}

// Moves a knob toward a value one notch at a time, so that ice can't jump through other ice. If
// something stops it short, it stays there, and this returns the reason.
pub fn Glacier.adjust(edit self, index: Size, knob: Knob, target: Int) -> Refusal? {
  require index < @cuts.size
  claim identical(@slab, old @slab) and @cuts.size == old @cuts.size
  claim (result is none) == (@cuts[index].get(knob) == target)

  // Nothing else moves, and the knob never goes the wrong way or too far.
  spec start = (old @cuts)[index].get(knob)
  claim differ_only_in(old @cuts, @cuts, index, knob)
  claim min(start, target) <= @cuts[index].get(knob) <= max(start, target)

  // It only stops short if one more notch would be out of range, or break a rule.
  claim if result is not none {
    reached = @cuts[index].get(knob)
    notch = if reached < target { 1 } else { -1 }
    every cut: Cut {
      @cuts[index].with_knob(knob, reached + notch) != cut or not can_replace(self, index, cut)
    }
  }

  while @cuts[index].get(knob) != target {
    value = @cuts[index].get(knob)
    next = if value < target { value + 1 } else { value - 1 }
    moved = @cuts[index].with_knob(knob, next) else {
      return if next < 0 and knob is :opening | :second_opening { :shut } else { :out_of_range }
    }

    @replace(index, moved) catch refusal { return refusal }
  }

  none
}

// Swings the ice below a cut, until the cut is open by `target` degrees in all. A fork's two hinges
// take turns, so that they end up as even as they can.
pub fn Glacier.swing(edit self, index: Size, target: Int) -> Refusal? {
  require index < @cuts.size
  claim identical(@slab, old @slab) and @cuts.size == old @cuts.size
  claim (result is none) == (@cuts[index].total_opening() == target)

  while @cuts[index].total_opening() != target {
    cut = @cuts[index]
    change = if cut.total_opening() < target { 1 } else { -1 }
    is_seconds_turn = cut.is_forked() and (cut.get(:second_opening) - cut.opening) * change < 0
    knob = if is_seconds_turn { Knob.second_opening } else { Knob.opening }
    value = cut.get(knob) + change
    if @adjust(index, knob, value) is some(refusal) { return refusal }
  }

  none
}
