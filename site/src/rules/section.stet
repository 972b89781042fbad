// Divides the slab along its cuts into a chain of sections, and lays the chain out in the valley.
import ./cut { Cut, Knob, Side, slab_width }
import ./geometry { Point, point }
import ./pose { Pose }

// A convex piece of ice. Its outline is on the slab, and its corners are in the valley.
pub type Section {
  pub readonly outline: List<Point>,
  pub readonly pose: Pose,
  pub readonly corners: List<Point>,
}
  // One pose moves the whole outline, and no pose stretches anything.
  claim @corners.size == @outline.size
  claim every i in 0..@outline.size { identical(@corners[i], @pose.place(@outline[i])) }

fn Section.new(take outline: List<Point>, pose: Pose) -> Section {
  Section { corners: outline.map(spot => pose.place(spot)), outline, pose }
}

// Both sections have the hinge as a corner, and both put it at the very same place in the valley.
pub spec fn is_joined(upper: Section, lower: Section) -> Bool {
  hinge = lower.pose.pivot
  upper.outline.has(hinge)
    and lower.outline.has(hinge)
    and upper.pose.place(hinge) == lower.pose.place(hinge)
}

// Where one section ends and the next begins. Each lip lists its corners from left to right.
pub type Joint {
  pub readonly hinge: Point,
  pub readonly cut: Size,
  pub readonly knob: Knob,
  turn: Int,
  upper_lip: List<Point>,
  lower_lip: List<Point>,
}
  claim @upper_lip.has(@hinge) and @lower_lip.has(@hinge)

// Joint number i is between sections i and i + 1.
pub fn joints(cuts: [Cut]) -> List<Joint> {
  claim result.size == cuts.size + cuts.count(cut => cut.is_forked())

  var found = List<Joint>()
  for index, cut in cuts { found.extend(joints_of(cut, index)) }
  found
}

fn joints_of(cut: Cut, index: Size) -> List<Joint> {
  claim result.size == if cut.is_forked() { 2 } else { 1 }

  (mouth, tip, branching) = (cut.mouth(), cut.tip(), cut.branching())
  fork = cut.fork else return [joint(cut, index, :opening, tip, [mouth], [mouth])]

  // The wedge comes to a point where the cut branches, and only one of its lips lists that corner.
  spread = point(F64(fork.spread), 0.0)
  [
    joint(cut, index, :opening, tip - spread, [mouth, branching], [branching]),
    joint(cut, index, :second_opening, tip + spread, [], [mouth, branching]),
  ]
}

// `upper` and `lower` have the corners that lead up to the hinge, starting from the cut's mouth.
fn joint(cut: Cut, index: Size, knob: Knob, hinge: Point, upper: [Point], lower: [Point]) -> Joint {
  require hinge.is_finite()

  Joint {
    hinge,
    cut: index,
    knob,
    turn: cut.get(knob) * cut.side.turn,
    upper_lip: lip(cut.side, upper, hinge),
    lower_lip: lip(cut.side, lower, hinge),
  }
}

fn lip(side: Side, from_mouth: [Point], hinge: Point) -> List<Point> {
  if side == :left { from_mouth + [hinge] } else { [hinge] + from_mouth.reversed() }
}

// The first section takes the pose of the slab's head, and each later one swings on the one before.
pub fn lay_out(head: Pose, length: Int, cuts: [Cut]) -> List<Section> {
  claim result.size == 1 + cuts.size + cuts.count(cut => cut.is_forked())
  claim identical(result[0].pose, head)
  claim every i in 1..result.size { is_joined(result[i - 1], result[i]) }

  var sections = List<Section>(), pose = head
  var back: List<Point> = [point(0.0, 0.0), point(0.0, slab_width)]
  for joint in joints(cuts) {
    invariant every i in 1..sections.size { is_joined(sections[i - 1], sections[i]) }
    invariant if sections.last() is some(upper) {
      upper.outline.has(pose.pivot)
        and back.has(pose.pivot)
        and upper.pose.place(pose.pivot) == pose.place(pose.pivot)
    }

    sections.push(Section(joint.upper_lip + back.reversed(), pose))
    pose = pose.swung(joint.hinge, joint.turn)
    back = joint.lower_lip
  }

  sections.push(Section(snout(F64(length)) + back.reversed(), pose))
  sections
}

fn snout(length: F64) -> List<Point> {
  [
    point(length - 24.0, 0.0),
    point(length - 8.0, 12.0),
    point(length, 30.0),
    point(length, slab_width - 30.0),
    point(length - 8.0, slab_width - 12.0),
    point(length - 24.0, slab_width),
  ]
}
