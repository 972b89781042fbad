// Quick ways to see that some ice doesn't solve a valley. The guide tries some 20,000 glaciers, and
// judging each in full would take many seconds.
import ./crevasse { Crevasse, crevasses }
import ./footing { Ground, Pool, camp, firm_stretches, flag }
import ./geometry { Point, Segment, edges, hair }
import ./glacier { Glacier }
import ./route { Leeway, can_move, stride }

// Ice that gets through this may still fail. The cheapest tests come first.
pub fn is_ruled_out(glacier: Glacier, rock_edges: [Segment], pools: [Pool]) -> Bool {
  has_chasm(glacier, pools)
    or is_scraped(glacier, rock_edges)
    or not can_reach_flag(Ground(glacier, pools))
}

// Whether some cut is too wide wherever she could stand. She'd cross a fork by its stem, or else by
// both of its branches.
fn has_chasm(glacier: Glacier, pools: [Pool]) -> Bool {
  var is_stem_narrow = false
  for crevasse in crevasses(glacier) {
    if crevasse.knob is none {
      is_stem_narrow = is_narrow(crevasse, glacier, pools)
    } else if not (glacier.cuts[crevasse.cut].is_forked() and is_stem_narrow) {
      if not is_narrow(crevasse, glacier, pools) { return true }
    }
  }

  false
}

// Two lips never cross, so they come closest at an end of one of them.
fn is_narrow(crevasse: Crevasse, glacier: Glacier, pools: [Pool]) -> Bool {
  firm_stretches(crevasse.line, pools).any(firm => {
    lips = Crevasse { ..crevasse, line: firm }.lips(glacier)
    ends_near(lips[0], lips[1]) or ends_near(lips[1], lips[0])
  })
}

fn ends_near(lip: Segment, other: Segment) -> Bool {
  min(other.distance_to(lip.from), other.distance_to(lip.to)) <= stride + hair
}

// This only tries the edges that come near a box round each section. The snout swings furthest.
fn is_scraped(glacier: Glacier, rock_edges: [Segment]) -> Bool {
  for section in reverse glacier.sections {
    var low = section.pose.anchor, high = section.pose.anchor
    for corner in section.corners { (low, high) = (low.min(corner), high.max(corner)) }
    sides = edges(section.corners)
    for edge in rock_edges {
      if is_near_box(edge, low, high) and edge.clipped_to(sides) is not none { return true }
    }
  }

  false
}

fn is_near_box(edge: Segment, low: Point, high: Point) -> Bool {
  (from, to) = (edge.from, edge.to)
  (from.x >= low.x or to.x >= low.x)
    and (from.x <= high.x or to.x <= high.x)
    and (from.y >= low.y or to.y >= low.y)
    and (from.y <= high.y or to.y <= high.y)
}

// Whether there's any route at all, which is much quicker to learn than the easiest one.
fn can_reach_flag(ground: Ground) -> Bool {
  leeway = Leeway {}
  var reached: List<Size> = [camp], others = List.filled_by(ground.footholds.size - 1, i => i + 1)
  while reached.pop() is some(from) {
    if from == flag { return true }
    others.retain(to => {
      is_next = can_move(ground, leeway, from, to)
      if is_next { reached.push(to) }
      not is_next
    })
  }

  false
}
