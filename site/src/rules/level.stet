// One puzzle, and what it takes to solve it.
import ./cut { Cut, slab_width }
import ./footing { Foothold, Ground, Pool, are_placed, is_camp, is_flag }
import ./geometry { Point, distance, point }
import ./glacier { Allowance, Glacier, Length, Slab }
import ./hike { Hike, blames_rightly, has_route, plan_hike }
import ./pose { Pose }
import ./route { Leeway }
import ./section { Section }
import ./valley { Contact, Pillar, Reach, Valley }

// Every level's slab lies within this map, both when it's straight and when it's solved.
pub const map_width = 1200.0
pub const map_height = 800.0

// The slab and the valley both set off from the middle of the slab's head. `blurb` is the line
// under the level's name. `hinted_cuts` are one way to solve it, which the hints show and which
// sets the par.
pub data Level {
  name: Text,
  blurb: Text,
  slab: Slab,
  course: List<Reach>,
  pillars: List<Pillar> = [],
  pools: List<Pool> = [],
  hinted_cuts: List<Cut>,
}

pub fn slab_at(x: F64, y: F64, heading: Int, length: Length, allowance: Allowance) -> Slab {
  Slab { head: Pose(point(0.0, slab_width / 2.0), point(x, y), heading), length, allowance }
}

pub fn Level.par(self) -> Size { @hinted_cuts.size }

pub fn Level.valley(self) -> Valley {
  Valley.carve(@slab.head.anchor, @slab.head.heading, @course, @pillars)
}

// Each hint shows one more of the hinted cuts, by the sections down to the one below it.
pub fn Level.hinted_sections(self, hints: Size) -> List<Section> {
  if hints == 0 { return [] }
  solved = Glacier(@slab, @hinted_cuts) catch _ { panic("the hinted cuts keep the rules") }
  solved.sections[..solved.section_above(min(hints, @par())) + 1]
}

pub data Verdict { contact: Contact, hike: Hike }

// This measures each step by the sections' own poses, and takes no foothold's word for where it is.
spec fn is_safe_crossing(glacier: Glacier, stops: [Foothold]) -> Bool {
  stops.size > 0
    and is_camp(stops[0])
    and is_flag(glacier, stops[stops.size - 1])
    and every i in 1..stops.size {
      (here, there) = (stops[i - 1], stops[i])
      here.section == there.section
        or distance(lies_at(glacier, here), lies_at(glacier, there)) <= 10.0
    }
}

spec fn lies_at(glacier: Glacier, hold: Foothold) -> Point {
  glacier.sections[hold.section].pose.place(hold.spot)
}

pub fn judge(glacier: Glacier, valley: Valley, pools: [Pool]) -> Verdict {
  spec is_off_rock = every section in glacier.sections { not valley.grounds(section) }
  spec is_way_open = has_route(Ground(glacier, pools), Leeway { longest_step: 10.0 })
  claim result.contact.is_clear() == is_off_rock and result.hike.is_open == is_way_open
  claim result.is_solved() == (is_off_rock and is_way_open)
  claim blames_rightly(Ground(glacier, pools), result.hike.blocking)

  // The route that's shown is on this very ice, and goes all the way without a step over a meter.
  claim are_placed(glacier, result.hike.stops)
  claim if result.hike.is_open { is_safe_crossing(glacier, result.hike.stops) }

  Verdict { contact: valley.contact_with(glacier), hike: plan_hike(Ground(glacier, pools)) }
}

pub fn Verdict.is_solved(self) -> Bool { @contact.is_clear() and @hike.is_open }
