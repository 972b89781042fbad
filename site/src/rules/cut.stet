// A cut, described on the slab as it lies straight: x runs from the head to the snout, and y runs
// from the left side to the right.
import json { Json }
import ./geometry { Point, Segment, point }

pub const slab_width = 80.0

// Cuts keep this far from each other along both sides, so that no section is a sliver.
const least_spacing = 20

// A fork's branches part this fraction of the way across the slab.
const fork_depth = 0.35

// Left and right are as seen looking down the valley. Opening a cut turns the ice away from its
// mouth, so a cut from the left turns it clockwise.
pub table Side | y: F64     | turn: Int {
  left         | 0.0        | 1
  right        | slab_width | -1
}

pub fn Side.opposite(self) -> Side {
  if self == :left { :right } else { :left }
}

pub const most_slant = 90
pub const most_opening = 90
pub const least_spread = 15
pub const usual_spread = 30
pub const most_spread = 70

pub type Position = Int where 0 <= it <= 2000
pub type Slant = Int where -most_slant <= it <= most_slant
pub type Opening = Int where 0 <= it <= most_opening
pub type Spread = Int where least_spread <= it <= most_spread

// A cut starts at its mouth, on `side`, and ends in a hinge at `position` on the other side. The
// mouth is `slant` further down the slab than that. The opening is in degrees.
pub data Cut {
  side: Side,
  position: Position,
  slant: Slant = 0,
  opening: Opening = 0,
  fork: Fork? = none,
}

// A forked cut has a hinge `spread` before its position and another as far after it, with a wedge
// between them. The cut's own opening is the first hinge's, and this is the second's.
pub data Fork { spread: Spread, opening: Opening = 0 }

pub Side is Json
pub Cut is Json
pub Fork is Json

pub fn Cut.is_forked(self) -> Bool { @fork is not none }

pub fn count_forks(cuts: [Cut]) -> Size { cuts.count(cut => cut.is_forked()) }

pub fn Cut.total_opening(self) -> Int { @opening + @get(:second_opening) }

pub fn Cut.mouth(self) -> Point { point(F64(@position + @slant), @side.y) }

// Where a straight cut ends, or the middle of the base of a fork's wedge.
pub fn Cut.tip(self) -> Point { point(F64(@position), @side.opposite().y) }

pub fn Cut.line(self) -> Segment { Segment { from: @mouth(), to: @tip() } }

pub fn Cut.branching(self) -> Point { @line().at(fork_depth) }

// The first and the last place where the cut meets one side of the slab.
pub fn Cut.span_on(self, side: Side) -> (Int, Int) {
  if side == @side { return (@position + @slant, @position + @slant) }
  spread: Int = @fork?.spread else 0
  (@position - spread, @position + spread)
}

pub fn Cut.is_clear_before(self, next: Cut) -> Bool {
  @span_on(:left).1 + least_spacing <= next.span_on(:left).0
    and @span_on(:right).1 + least_spacing <= next.span_on(:right).0
}

pub fn Cut.is_between(self, first: Int, last: Int) -> Bool {
  (left, right) = (@span_on(:left), @span_on(:right))
  first <= min(left.0, right.0) and max(left.1, right.1) <= last
}

// Forks a straight cut, or straightens a forked one. The ice below turns as far as it did, where a
// single hinge can open that far.
pub fn Cut.toggled_fork(self, spread: Spread = usual_spread) -> Cut {
  if @fork is some(fork) {
    return Cut { ..self, opening: min(@opening + fork.opening, most_opening), fork: none }
  }

  Cut { ..self, opening: @opening - @opening / 2, fork: Fork { spread, opening: @opening / 2 } }
}

// The numbers that a player can change on a cut that's already made.
pub type Knob = position | slant | spread | opening | second_opening

// The knobs that this cut has, in the order of the panel's sliders.
pub fn Cut.knobs(self) -> List<Knob> {
  if not @is_forked() { return [:opening, :position, :slant] }
  [:opening, :second_opening, :spread, :position, :slant]
}

pub fn Cut.get(self, knob: Knob) -> Int {
  match knob {
    :position => @position
    :slant => @slant
    :opening => @opening
    :spread => @fork?.spread else 0
    :second_opening => @fork?.opening else 0
  }
}

// Returns none if the value is out of range, or if it's for a fork and this cut is straight.
pub fn Cut.with_knob(self, knob: Knob, value: Int) -> Cut? {
  claim if result is some(cut) { cut.get(knob) == value and cut.side == @side }
  claim if result is some(cut) {
    every other: Knob { other == knob or cut.get(other) == @get(other) }
  }

  claim (result is not none) == match knob {
    :position => 0 <= value <= 2000
    :slant => -90 <= value <= 90
    :opening => 0 <= value <= 90
    :spread => @is_forked() and 15 <= value <= 70
    :second_opening => @is_forked() and 0 <= value <= 90
  }

  match knob {
    :position => Cut { ..self, position: try Position.of(value) }
    :slant => Cut { ..self, slant: try Slant.of(value) }
    :opening => Cut { ..self, opening: try Opening.of(value) }
    :spread => Cut { ..self, fork: Fork { ..(try @fork), spread: try Spread.of(value) } }
    :second_opening => Cut { ..self, fork: Fork { ..(try @fork), opening: try Opening.of(value) } }
  }
}
