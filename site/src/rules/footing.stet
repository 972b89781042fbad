// Where the hiker can stand. She keeps out of the meltwater, and off the loose rubble along both
// sides of the slab, which is where the hinges are.
import math { tau }
import ./crevasse { Crevasse, crevasses }
import ./cut { slab_width }
import ./geometry { Point, Segment, contains, distance, point }
import ./glacier { Glacier }

pub const rubble_width = 14.0

// The camp and the flag are this far from the ends of the slab.
const end_distance = 36.0

// Footholds keep this far from the water, so that a walk from one to the next stays dry. That makes
// it as near as she can be to the water when she crosses a crevasse.
const shore = 0.5
const foothold_spacing = 12.0

// A round pool on the slab. Several that overlap make a lake.
pub data Pool { center: Point, radius: F64 }

// `spot` is on the slab, and `position` is where that lies in the valley.
pub data Foothold { section: Size, spot: Point, position: Point, brink: Brink? = none }

// One unbroken stretch of firm ice along a crevasse. The two lips of the stretch share it.
pub data Brink { crevasse: Size, stretch: Size }

// The first foothold is the camp, and the second is the flag.
pub type Ground { pub readonly footholds: List<Foothold>, pub readonly pools: List<Pool> }
  claim @footholds.size >= 2

pub const camp = 0
pub const flag = 1

pub fn camp_spot() -> Point { point(end_distance, slab_width / 2.0) }

pub fn flag_spot(glacier: Glacier) -> Point {
  point(F64(glacier.slab.length) - end_distance, slab_width / 2.0)
}

// Each foothold is just where its section puts it, so the gaps between them are the actual ones.
pub spec fn are_placed(glacier: Glacier, footholds: [Foothold]) -> Bool {
  every hold in footholds {
    hold.section < glacier.sections.size
      and identical(hold.position, glacier.sections[hold.section].pose.place(hold.spot))
  }
}

pub spec fn is_camp(hold: Foothold) -> Bool {
  hold.section == 0 and identical(hold.spot, camp_spot())
}

pub spec fn is_flag(glacier: Glacier, hold: Foothold) -> Bool {
  hold.section == glacier.sections.size - 1 and identical(hold.spot, flag_spot(glacier))
}

// A shortest route only turns at a crevasse or beside a pool, so that's where the footholds are.
pub fn Ground.new(glacier: Glacier, pools: [Pool]) -> Ground {
  claim identical(result.pools, pools)
  claim are_placed(glacier, result.footholds)
  claim is_camp(result.footholds[camp]) and is_flag(glacier, result.footholds[flag])

  ends = [
    foothold(glacier, 0, camp_spot()),
    foothold(glacier, glacier.sections.size - 1, flag_spot(glacier)),
  ]

  Ground { footholds: ends + along_crevasses(glacier, pools) + round_pools(glacier, pools), pools }
}

fn foothold(glacier: Glacier, section: Size, spot: Point, brink: Brink? = none) -> Foothold {
  Foothold { section, spot, position: glacier.sections[section].pose.place(spot), brink }
}

fn along_crevasses(glacier: Glacier, pools: [Pool]) -> List<Foothold> {
  claim are_placed(glacier, result)

  var found = List<Foothold>()
  for index, crevasse in crevasses(glacier) {
    invariant are_placed(glacier, found)

    for stretch, firm in firm_stretches(crevasse.line, pools) {
      brink = Brink { crevasse: index, stretch }
      gaps = (firm.length() / foothold_spacing).ceil().to_int_clamped(1, 100)
      for step in 0..=gaps {
        spot = firm.at(F64(step) / F64(gaps))
        found.push(foothold(glacier, crevasse.upper, spot, brink: brink))
        found.push(foothold(glacier, crevasse.lower, spot, brink: brink))
      }

      if crevasse.knob is none { found.extend(across_stem(glacier, crevasse, firm, brink)) }
    }
  }

  found
}

// Other crevasses are narrowest at an end, but the lips of a fork's stem slide past each other. So
// each end of each lip gets a foothold straight across from it.
fn across_stem(glacier: Glacier, stem: Crevasse, firm: Segment, brink: Brink) -> List<Foothold> {
  claim are_placed(glacier, result)

  var found = List<Foothold>()
  for (near, far) in [(stem.upper, stem.lower), (stem.lower, stem.upper)] {
    for end in [firm.from, firm.to] {
      across = glacier.sections[far].pose.spot_at(glacier.sections[near].pose.place(end))
      found.push(foothold(glacier, far, firm.nearest_to(across), brink: brink))
    }
  }

  found
}

// Returns the parts of a line across the slab that are neither rubble nor water.
pub fn firm_stretches(line: Segment, pools: [Pool]) -> List<Segment> {
  rise = line.to.y - line.from.y
  left = (rubble_width - line.from.y) / rise
  right = (slab_width - rubble_width - line.from.y) / rise
  end = min(max(left, right), 1.0)

  var stretches = List<Segment>(), start = max(min(left, right), 0.0)
  wet = pools.filter_map(pool => wet_span(line, pool)).sorted_by(span => span.0)
  for (enters, leaves) in wet + [(end, end)] {
    stop = min(enters, end)
    if start < stop {
      stretches.push(Segment { from: line.at(start), to: line.at(stop) })
    }

    start = max(start, leaves)
  }

  stretches
}

// Returns the fractions of the way along a line at which it enters and leaves a pool.
fn wet_span(line: Segment, pool: Pool) -> (F64, F64)? {
  (radius, offset) = (pool.radius + shore, line.depth_of(pool.center))
  if offset.abs() >= radius { return none }
  span = line.to - line.from
  nearest = (pool.center - line.from).dot(span) / span.length_squared()
  half = (radius * radius - offset * offset).sqrt() / line.length()
  (nearest - half, nearest + half)
}

// Each pool gets the corners of a twelve-sided fence round it.
fn round_pools(glacier: Glacier, pools: [Pool]) -> List<Foothold> {
  claim are_placed(glacier, result)

  var found = List<Foothold>()
  for pool in pools {
    radius = (pool.radius + shore) / (tau / 24.0).cos()
    for corner in 0..12 {
      radians = tau * (F64(corner) + 0.5) / 12.0
      spot = pool.center + point(radians.cos(), radians.sin()) * radius
      if not is_firm(spot, pools) { continue }
      section = glacier.sections.find_where(it => contains(it.outline, spot)) else continue
      found.push(foothold(glacier, section, spot))
    }
  }

  found
}

pub fn is_firm(spot: Point, pools: [Pool]) -> Bool {
  rubble_width <= spot.y <= slab_width - rubble_width
    and pools.all(pool => distance(pool.center, spot) >= pool.radius)
}

// A section is convex, so a straight walk between two of its footholds can't leave the ice.
pub fn can_walk(from: Foothold, to: Foothold, pools: [Pool]) -> Bool {
  path = Segment { from: from.spot, to: to.spot }
  from.section == to.section and pools.all(pool => path.distance_to(pool.center) >= pool.radius)
}

// Whether two footholds are on opposite lips of a crevasse, with only its gap between them.
pub fn are_facing(from: Foothold, to: Foothold) -> Bool {
  from.section != to.section and from.brink is not none and from.brink == to.brink
}
