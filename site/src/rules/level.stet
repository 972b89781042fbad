// One puzzle, and what it takes to solve it.
import ./cut { Cut, slab_width }
import ./footing { Ground, Pool }
import ./geometry { point }
import ./glacier { Allowance, Glacier, Length, Slab }
import ./hike { Hike, plan_hike }
import ./pose { Pose }
import ./section { Section }
import ./valley { Contact, Pillar, Reach, Valley }

// Every level's slab lies within this map, both when it's straight and when it's solved.
pub const map_width = 1200.0
pub const map_height = 800.0

// The slab and the valley both set off from the middle of the slab's head. `solution` is one way to
// solve the level, which gives the hints and sets the par.
pub data Level {
  name: Text,
  advice: Text,
  slab: Slab,
  course: List<Reach>,
  pillars: List<Pillar> = [],
  pools: List<Pool> = [],
  solution: List<Cut>,
}

pub fn slab_at(x: F64, y: F64, heading: Int, length: Length, allowance: Allowance) -> Slab {
  Slab { head: Pose(point(0.0, slab_width / 2.0), point(x, y), heading), length, allowance }
}

pub fn Level.par(self) -> Size { @solution.size }

pub fn Level.valley(self) -> Valley {
  Valley.carve(@slab.head.anchor, @slab.head.heading, @course, @pillars)
}

// Each hint shows one more of the solution's cuts, by the sections down to the one below it.
pub fn Level.hinted_sections(self, hints: Size) -> List<Section> {
  if hints == 0 { return [] }
  solved = Glacier(@slab, @solution) catch _ { panic("a solution keeps the rules") }
  solved.sections[..solved.section_above(min(hints, @par())) + 1]
}

pub data Verdict { contact: Contact, hike: Hike }

pub fn judge(glacier: Glacier, valley: Valley, pools: [Pool]) -> Verdict {
  Verdict { contact: valley.contact_with(glacier), hike: plan_hike(Ground(glacier, pools)) }
}

pub fn Verdict.is_solved(self) -> Bool { @contact.is_clear() and @hike.is_open }
