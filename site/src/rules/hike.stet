// The hiker's way from the camp to the flag, or else the gaps that stop her.
import ./footing { Foothold, Ground, are_facing, camp, can_walk, flag }
import ./geometry { Point, Segment, distance }
import ./route { Leeway, is_route, search, stride, wide_crossings }

// If the way isn't open, `blocking` has the indexes of the crevasses that are to blame, and `stops`
// is the route that she'd take if she could cross those.
pub data Hike { is_open: Bool, stops: List<Foothold>, blocking: List<Size> = [] }

pub spec fn has_route(ground: Ground, leeway: Leeway) -> Bool {
  any route: List<Size> { is_route(ground, leeway, route) }
}

// She'd get through if she could cross just these crevasses, and not if any one were left out.
spec fn are_to_blame(ground: Ground, blocking: [Size]) -> Bool {
  has_route(ground, Leeway { bridged: blocking }) and every spared in blocking {
    not has_route(ground, Leeway { bridged: blocking.filter(it => it != spared) })
  }
}

// No crevasse is to blame if the way is open, or if she couldn't get past the lakes anyway.
pub spec fn blames_rightly(ground: Ground, blocking: [Size]) -> Bool {
  if has_route(ground, Leeway {})
      or not has_route(ground, Leeway { longest_step: F64.infinity() }) {
    blocking.is_empty()
  } else {
    not blocking.is_empty() and are_to_blame(ground, blocking)
  }
}

pub fn plan_hike(ground: Ground) -> Hike {
  claim result.is_open == has_route(ground, Leeway {})
  claim every stop in result.stops {
    any hold in ground.footholds { identical(stop, hold) }
  }

  claim result.stops.size > 0 and identical(result.stops[0], ground.footholds[camp])
  claim if result.is_open {
    identical(result.stops[result.stops.size - 1], ground.footholds[flag])
  }

  // The hiker is never sent across a gap that's wider than her stride.
  claim if result.is_open {
    every i in 1..result.stops.size {
      (here, there) = (result.stops[i - 1], result.stops[i])
      here.section == there.section or distance(here.position, there.position) <= stride
    }
  }

  // Open or not, she only walks on dry ice, and only steps from one lip of a crevasse to the other.
  claim every i in 1..result.stops.size {
    (here, there) = (result.stops[i - 1], result.stops[i])
    can_walk(here, there, ground.pools) or are_facing(here, there)
  }

  claim blames_rightly(ground, result.blocking)

  if search(ground, Leeway {}) is some(found) {
    return Hike { is_open: true, stops: found.map(index => ground.footholds[index]) }
  }

  closest = search(ground, Leeway { longest_step: F64.infinity() })
    else return Hike { is_open: false, stops: [ground.footholds[camp]] }

  (route, blocking) = blame(ground, closest)
  Hike { is_open: false, stops: route.map(index => ground.footholds[index]), blocking }
}

// The route that's closest to being open may cross a wide gap that she could cross elsewhere, if
// the others were bridged. So this spares each gap that it can, and returns the route that's left.
fn blame(ground: Ground, closest: [Size]) -> (List<Size>, List<Size>) {
  proved require is_route(ground, Leeway { longest_step: F64.infinity() }, closest)
  proved require not has_route(ground, Leeway {})
  claim is_route(ground, Leeway { bridged: result.1 }, result.0) and are_to_blame(ground, result.1)

  var route: List<Size> = closest, blocking = wide_crossings(ground, closest)
  while spare_one(ground, blocking) is some((detour, others)) {
    (route, blocking) = (detour, others)
  }

  (route, blocking)
}

// Returns a route that does without one of these bridges, and the bridges that it's left with.
fn spare_one(ground: Ground, bridged: [Size]) -> (List<Size>, List<Size>)? {
  proved require not has_route(ground, Leeway {})
  claim if result is some((route, others)) { is_route(ground, Leeway { bridged: others }, route) }
  claim if result is none {
    every spared in bridged {
      not has_route(ground, Leeway { bridged: bridged.filter(it => it != spared) })
    }
  }

  for spared in bridged {
    others = bridged.filter(it => it != spared)
    if others.is_empty() { continue }
    if search(ground, Leeway { bridged: others }) is some(route) { return (route, others) }
  }

  none
}

// A step across the crevasse that has this index.
pub data Step { crevasse: Size, leap: Segment }

pub fn Step.is_too_wide(self) -> Bool { @leap.length() > stride }

pub fn Hike.steps(self) -> List<Step> {
  var steps = List<Step>()
  for i in 1..@stops.size {
    (here, there) = (@stops[i - 1], @stops[i])
    if here.section != there.section and here.brink is some(brink) {
      leap = Segment { from: here.position, to: there.position }
      steps.push(Step { crevasse: brink.crevasse, leap })
    }
  }

  steps
}

pub fn Hike.blockers(self) -> List<Step> { @steps().filter(step => step.is_too_wide()) }

// The part of the route that the hiker can walk, which ends at the first gap that's too wide.
pub fn Hike.trail(self) -> List<Point> {
  var trail = List<Point>()
  for i, stop in @stops {
    is_step = i > 0 and @stops[i - 1].section != stop.section
    if is_step and distance(@stops[i - 1].position, stop.position) > stride { break }
    trail.push(stop.position)
  }

  trail
}
