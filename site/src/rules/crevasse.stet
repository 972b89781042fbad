// The gaps between the sections. A straight cut makes one crevasse, and a forked cut makes three:
// its stem and its two branches.
import ./cut { Knob }
import ./geometry { Point, Segment, point }
import ./glacier { Glacier }

// `line` is on the slab, and runs away from the mouth. `upper` and `lower` are the indexes of the
// sections on either side. A fork's stem has no knob, since both of its hinges open it.
pub data Crevasse { cut: Size, knob: Knob?, line: Segment, upper: Size, lower: Size }

pub fn crevasses(glacier: Glacier) -> List<Crevasse> {
  var found = List<Crevasse>()
  for index, cut in glacier.cuts {
    upper = glacier.section_above(index)
    whole = Crevasse { cut: index, knob: :opening, line: cut.line(), upper, lower: upper + 1 }
    fork = cut.fork else {
      found.push(whole)
      continue
    }

    (from, spread) = (cut.branching(), point(F64(fork.spread), 0.0))
    stem = Segment { from: cut.mouth(), to: from }
    first = Segment { from, to: cut.tip() - spread }
    second = Segment { from, to: cut.tip() + spread }
    found.push(Crevasse { ..whole, knob: none, line: stem, lower: upper + 2 })
    found.push(Crevasse { ..whole, line: first })
    found.push(Crevasse {
      cut: index,
      knob: :second_opening,
      line: second,
      upper: upper + 1,
      lower: upper + 2,
    })
  }

  found
}

// The corners of the open gap, in the valley.
pub fn Crevasse.gap(self, glacier: Glacier) -> List<Point> {
  (upper, lower) = (glacier.sections[@upper].pose, glacier.sections[@lower].pose)

  // A fork's stem ends at the point of the wedge, which is the section between its two lips.
  ends = glacier.sections[@upper..@lower + 1].map(section => section.pose.place(@line.to))
  [upper.place(@line.from)] + ends + [lower.place(@line.from)]
}

pub fn Crevasse.lips(self, glacier: Glacier) -> List<Segment> {
  [@upper, @lower].map(index => {
    pose = glacier.sections[index].pose
    Segment { from: pose.place(@line.from), to: pose.place(@line.to) }
  })
}
