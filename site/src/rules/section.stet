// Divides the slab along its cuts into a chain of sections, and lays the chain out in the valley.
import ./cut { Cut, Knob, Side, count_forks, slab_width }
import ./geometry { Point, point }
import ./pose { Pose }

// A convex piece of ice. Its outline is on the slab, and its corners are in the valley.
pub type Section {
  pub readonly outline: List<Point>,
  pub readonly pose: Pose,
  pub readonly corners: List<Point>,
}
  // One pose moves the whole outline, and no pose stretches anything.
  claim @corners.size == @outline.size
  claim every i in 0..@outline.size { identical(@corners[i], @pose.place(@outline[i])) }

fn Section.new(take outline: List<Point>, pose: Pose) -> Section {
  Section { corners: outline.map(spot => pose.place(spot)), outline, pose }
}

// Both sections have the hinge as a corner, and both put it at the very same place in the valley.
pub spec fn is_joined(upper: Section, lower: Section) -> Bool {
  hinge = lower.pose.pivot
  upper.outline.has(hinge)
    and lower.outline.has(hinge)
    and upper.pose.place(hinge) == lower.pose.place(hinge)
}

// The cut parts the section at `upper` from the ice below it. Both of its lips reach its mouth, and
// it has one hinge, or one at each end of its wedge's base.
pub spec fn is_parted_by(cut: Cut, sections: [Section], upper: Int) -> Bool {
  lower = upper + if cut.is_forked() { 2 } else { 1 }
  0 <= upper
    and lower < sections.size
    and sections[upper].outline.has(mouth_of(cut))
    and sections[lower].outline.has(mouth_of(cut))
    and is_swung(sections[upper], sections[upper + 1], first_swing(cut))
    and (not cut.is_forked() or is_swung(sections[upper + 1], sections[lower], second_swing(cut)))
}

spec fn mouth_of(cut: Cut) -> Point {
  point(F64(cut.position + cut.slant), if cut.side == :left { 0.0 } else { slab_width })
}

// A hinge on the slab, and how far the ice below it is turned, in degrees clockwise.
spec data Swing { hinge: Point, degrees: Int }

spec fn first_swing(cut: Cut) -> Swing {
  swing_at(cut.side, cut.position - (cut.fork?.spread else 0), cut.opening)
}

spec fn second_swing(cut: Cut) -> Swing {
  swing_at(cut.side, cut.position + (cut.fork?.spread else 0), cut.fork?.opening else 0)
}

// A hinge is on the side that its cut doesn't start from, and the ice turns away from the mouth.
spec fn swing_at(mouth: Side, along: Int, opening: Int) -> Swing {
  match mouth {
    :left => Swing { hinge: point(F64(along), slab_width), degrees: opening }
    :right => Swing { hinge: point(F64(along), 0.0), degrees: -opening }
  }
}

spec fn is_swung(upper: Section, lower: Section, swing: Swing) -> Bool {
  lower.pose.pivot == swing.hinge and lower.pose.heading == upper.pose.heading + swing.degrees
}

// Where one section ends and the next begins. Each lip lists its corners from left to right.
pub type Joint {
  pub readonly hinge: Point,
  pub readonly cut: Size,
  pub readonly knob: Knob,
  turn: Int,
  upper_lip: List<Point>,
  lower_lip: List<Point>,
}
  claim @upper_lip.has(@hinge) and @lower_lip.has(@hinge)

// The cut's joint is the one at `first`, or a fork's two start there.
spec fn has_joints_of(cut: Cut, joints: [Joint], first: Int) -> Bool {
  last = first + if cut.is_forked() { 1 } else { 0 }
  0 <= first
    and last < joints.size
    and joints[first].upper_lip.has(mouth_of(cut))
    and joints[last].lower_lip.has(mouth_of(cut))
    and joints[first].makes(first_swing(cut))
    and (not cut.is_forked() or joints[last].makes(second_swing(cut)))
}

spec fn Joint.makes(self, swing: Swing) -> Bool { @hinge == swing.hinge and @turn == swing.degrees }

// Joint number i is between sections i and i + 1.
pub fn joints(cuts: [Cut]) -> List<Joint> {
  claim result.size == cuts.size + count_forks(cuts)
  claim every i, cut in cuts { has_joints_of(cut, result, i + count_forks(cuts[..i])) }

  var found = List<Joint>()
  for index, cut in cuts { found.extend(joints_of(cut, index)) }
  found
}

fn joints_of(cut: Cut, index: Size) -> List<Joint> {
  claim result.size == if cut.is_forked() { 2 } else { 1 }
  claim has_joints_of(cut, result, 0)

  (mouth, tip, branching) = (cut.mouth(), cut.tip(), cut.branching())
  fork = cut.fork else return [joint(cut, index, :opening, tip, [mouth], [mouth])]

  // The wedge comes to a point where the cut branches, and only one of its lips lists that corner.
  spread = point(F64(fork.spread), 0.0)
  [
    joint(cut, index, :opening, tip - spread, [mouth, branching], [branching]),
    joint(cut, index, :second_opening, tip + spread, [], [mouth, branching]),
  ]
}

// `upper` and `lower` have the corners that lead up to the hinge, starting from the cut's mouth.
fn joint(cut: Cut, index: Size, knob: Knob, hinge: Point, upper: [Point], lower: [Point]) -> Joint {
  require hinge.is_finite()

  Joint {
    hinge,
    cut: index,
    knob,
    turn: cut.get(knob) * cut.side.turn,
    upper_lip: lip(cut.side, upper, hinge),
    lower_lip: lip(cut.side, lower, hinge),
  }
}

fn lip(side: Side, from_mouth: [Point], hinge: Point) -> List<Point> {
  if side == :left { from_mouth + [hinge] } else { [hinge] + from_mouth.reversed() }
}

// The first section takes the pose of the slab's head, and each later one swings on the one before.
pub fn lay_out(head: Pose, length: Int, cuts: [Cut]) -> List<Section> {
  claim result.size == 1 + cuts.size + count_forks(cuts)
  claim identical(result[0].pose, head)
  claim every i in 1..result.size { is_joined(result[i - 1], result[i]) }
  claim every i, cut in cuts { is_parted_by(cut, result, i + count_forks(cuts[..i])) }

  chain(head, length, joints(cuts))
}

spec fn is_made_by(joint: Joint, upper: Section, lower: Section) -> Bool {
  is_swung(upper, lower, Swing { hinge: joint.hinge, degrees: joint.turn })
    and has_all(upper.outline, joint.upper_lip)
    and has_all(lower.outline, joint.lower_lip)
}

spec fn has_all(outline: [Point], lip: [Point]) -> Bool {
  every corner: Point { not lip.has(corner) or outline.has(corner) }
}

fn chain(head: Pose, length: Int, links: [Joint]) -> List<Section> {
  claim result.size == links.size + 1
  claim identical(result[0].pose, head)
  claim every i in 1..result.size { is_joined(result[i - 1], result[i]) }
  claim every i, joint in links { is_made_by(joint, result[i], result[i + 1]) }

  var sections = List<Section>(), pose = head
  var back: List<Point> = [point(0.0, 0.0), point(0.0, slab_width)]
  for at, joint in links {
    invariant every i in 1..sections.size { is_joined(sections[i - 1], sections[i]) }
    invariant if sections.last() is some(upper) {
      upper.outline.has(pose.pivot)
        and back.has(pose.pivot)
        and upper.pose.place(pose.pivot) == pose.place(pose.pivot)
    }

    invariant sections.size == at
    invariant every i in 1..at { is_made_by(links[i - 1], sections[i - 1], sections[i]) }
    invariant if at > 0 {
      (last, upper) = (links[at - 1], sections[at - 1])
      pose.pivot == last.hinge
        and pose.heading == upper.pose.heading + last.turn
        and identical(back, last.lower_lip)
        and has_all(upper.outline, last.upper_lip)
    }

    sections.push(Section(joint.upper_lip + back.reversed(), pose))
    pose = pose.swung(joint.hinge, joint.turn)
    back = joint.lower_lip
  }

  sections.push(Section(snout(F64(length)) + back.reversed(), pose))
  sections
}

fn snout(length: F64) -> List<Point> {
  [
    point(length - 24.0, 0.0),
    point(length - 8.0, 12.0),
    point(length, 30.0),
    point(length, slab_width - 30.0),
    point(length - 8.0, slab_width - 12.0),
    point(length - 24.0, slab_width),
  ]
}
