// The hiker's way from the camp to the flag, or else the gaps that stop her.
import ./footing { Foothold, Ground, camp, flag }
import ./geometry { Point, Segment, distance }
import ./route { is_route, search, stride }

// If the way isn't open, `stops` is the route that comes closest to being open.
pub data Hike { is_open: Bool, stops: List<Foothold> }

pub fn plan_hike(ground: Ground) -> Hike {
  claim result.is_open == any route: List<Size> { is_route(ground, stride, route) }
  claim every stop in result.stops {
    any hold in ground.footholds { identical(stop, hold) }
  }

  claim result.stops.size > 0 and identical(result.stops[0], ground.footholds[camp])
  claim if result.is_open {
    identical(result.stops[result.stops.size - 1], ground.footholds[flag])
  }

  // The hiker is never sent across a gap that's wider than her stride.
  claim if result.is_open {
    every i in 1..result.stops.size {
      (here, there) = (result.stops[i - 1], result.stops[i])
      here.section == there.section or distance(here.position, there.position) <= stride
    }
  }

  if search(ground, stride) is some(found) {
    return Hike { is_open: true, stops: found.map(index => ground.footholds[index]) }
  }

  best = search(ground, F64.infinity()) else [camp]
  Hike { is_open: false, stops: best.map(index => ground.footholds[index]) }
}

// A step across the crevasse that has this index.
pub data Step { crevasse: Size, leap: Segment }

pub fn Step.is_too_wide(self) -> Bool { @leap.length() > stride }

pub fn Hike.steps(self) -> List<Step> {
  var steps = List<Step>()
  for i in 1..@stops.size {
    (here, there) = (@stops[i - 1], @stops[i])
    if here.section != there.section and here.brink is some(brink) {
      leap = Segment { from: here.position, to: there.position }
      steps.push(Step { crevasse: brink.crevasse, leap })
    }
  }

  steps
}

pub fn Hike.blockers(self) -> List<Step> { @steps().filter(step => step.is_too_wide()) }

// The part of the route that the hiker can walk, which ends at the first gap that's too wide.
pub fn Hike.trail(self) -> List<Point> {
  var trail = List<Point>()
  for i, stop in @stops {
    is_step = i > 0 and @stops[i - 1].section != stop.section
    if is_step and distance(@stops[i - 1].position, stop.position) > stride { break }
    trail.push(stop.position)
  }

  trail
}
