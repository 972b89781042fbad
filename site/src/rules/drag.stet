// What a drag on the map means. Where it starts decides whether it cuts, swings, slides or slants.
import ./cut { Cut, Knob, Position, Side, most_slant, slab_width }
import ./geometry { Point, Segment, distance, edges }
import ./glacier { Glacier, Refusal }
import ./section { joints }

// The handle that slants a cut stands this far beyond its mouth, in widths of the slab.
const handle_overhang = 0.2

// A shorter stroke is a click, and a stroke that's this close to square was meant to be.
const shortest_stroke = 14.0
const square_enough = 6.0

// A stroke that slants more than this runs along the ice, and not across it.
const flattest_stroke = 200.0

// `start` is the knob's value when the drag began.
pub type Drag =
  | cutting(stroke: Segment)
  | sliding(cut: Size, knob: Knob, start: Int, from: Point)
  | swinging(swing: Swing)

// `start` is the ice when the drag began, and `turned` is in degrees, clockwise. The pointer is
// ignored where it's nearer to the pivot than `shortest_arm`, which is never where it began.
pub data Swing {
  cut: Size,
  is_wedge: Bool,
  start: Glacier,
  pivot: Point,
  arm: Point,
  shortest_arm: F64,
  turned: F64 = 0.0,
}

pub data Handle { cut: Size, knob: Knob, position: Point }

// Every hinge slides its cut, and the selected cut has one more handle, which slants it.
pub fn handles(glacier: Glacier, selected: Size?) -> List<Handle> {
  var found = List<Handle>()
  for index, joint in joints(glacier.cuts) {
    position = glacier.sections[index].pose.place(joint.hinge)
    found.push(Handle { cut: joint.cut, knob: :position, position })
  }

  if selected is some(cut) {
    spot = glacier.cuts[cut].line().at(-handle_overhang)
    found.push(Handle { cut, knob: :slant, position: glacier.pose_above(cut).place(spot) })
  }

  found
}

// A handle is grabbed from as far away as `reach`. The first section can't swing, so a drag that
// starts there cuts, as one that starts off the ice does.
pub fn Drag.begin(glacier: Glacier, selected: Size?, at: Point, reach: F64) -> Drag {
  nearest = handles(glacier, selected).min_by(handle => distance(handle.position, at))
  if nearest is some(handle) and distance(handle.position, at) <= reach {
    return :sliding(handle.cut, handle.knob, glacier.cuts[handle.cut].get(handle.knob), at)
  }

  section = glacier.section_at(at) else 0
  if section == 0 {
    :cutting(Segment { from: at, to: at })
  } else {
    :swinging(grab(glacier, section, at))
  }
}

fn grab(glacier: Glacier, section: Size, at: Point) -> Swing {
  joint = joints(glacier.cuts)[section - 1]
  cut = glacier.cuts[joint.cut]
  is_wedge = cut.is_forked() and joint.knob == :opening
  pivot = glacier.pose_above(joint.cut).place(if is_wedge { joint.hinge } else { cut.tip() })
  arm = at - pivot
  shortest_arm = min(shortest_stroke, arm.length())
  Swing { cut: joint.cut, is_wedge, start: glacier, pivot, arm, shortest_arm }
}

// The index of the cut that's being changed.
pub fn Drag.cut(self) -> Size? {
  match self {
    :cutting(_) => none
    :sliding(cut, _, _, _) => cut
    :swinging(swing) => swing.cut
  }
}

// Has the ice follow the pointer as far as it can, and returns what stopped it.
pub fn Drag.follow(edit self, edit glacier: Glacier, to: Point) -> Refusal? {
  match edit self {
    :cutting(stroke) => {
      stroke.to = to
      none
    }
    :sliding(cut, knob, start, from) => {
      pose = glacier.pose_above(cut)
      along = pose.spot_at(to).x - pose.spot_at(from).x
      leverage = if knob == :slant { 1.0 + handle_overhang } else { 1.0 }
      glacier.adjust(cut, knob, start + rounded(along / leverage))
    }
    :swinging(swing) => swing.follow(edit glacier, to)
  }
}

fn Swing.follow(edit self, edit glacier: Glacier, to: Point) -> Refusal? {
  // Adding up small turns keeps the ice from flipping when the pointer goes behind the hinge.
  arm = to - @pivot
  if arm.length() < @shortest_arm { return none }
  @turned += @arm.cross(arm).atan2(@arm.dot(arm)).to_degrees()
  @arm = arm

  // A pointer that has gone right round is back where it began.
  @turned -= F64(rounded(@turned) / 360 * 360)

  cut = @start.cuts[@cut]
  further = rounded(@turned) * cut.side.turn
  if @is_wedge { return glacier.adjust(@cut, :opening, cut.opening + further) }

  // Swinging a fork evens its hinges, and swinging it back wouldn't undo that.
  if cut.is_forked() { glacier = copy @start }
  glacier.swing(@cut, cut.total_opening() + further)
}

fn rounded(number: F64) -> Int { number.round().to_int_clamped(-100_000, 100_000) }

// A cut that hasn't been made yet, and where it would lie in the valley.
pub data Plan { cut: Cut, line: Segment }

// Returns the cut that a stroke would make in the first section that it meets. The cut carries on
// to the far side, however far the stroke has got.
pub fn cut_along(glacier: Glacier, stroke: Segment) -> Plan? {
  if stroke.length() < shortest_stroke { return none }
  met = glacier.sections.filter_map(section => {
    inside = try stroke.clipped_to(edges(section.corners))
    (inside.from, section.pose)
  })

  (entry, pose) = try met.min_by(it => distance(stroke.from, it.0))
  (from, to) = (pose.spot_at(stroke.from), pose.spot_at(stroke.to))
  if (to.x - from.x).abs() * slab_width > (to.y - from.y).abs() * flattest_stroke { return none }

  side = if to.y > from.y { Side.left } else { Side.right }
  drift = (to.x - from.x) / (to.y - from.y)
  lean = drift * (side.y - side.opposite().y)
  slant = if lean.abs() <= square_enough { 0 } else { rounded(lean).clamp(-most_slant, most_slant) }

  // Whatever its slant has become, the cut goes through the spot where the stroke met the ice.
  spot = pose.spot_at(entry)
  mouth = spot.x + F64(slant) * (spot.y - side.y).abs() / slab_width
  cut = Cut { side, position: try Position.of(rounded(mouth) - slant), slant }
  Plan { cut, line: Segment { from: pose.place(cut.mouth()), to: pose.place(cut.tip()) } }
}
