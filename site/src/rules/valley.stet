// The rock that the ice has to fit between: the valley's walls, and any pillars on its floor.
import math { pi, tau }
import ./geometry { Point, Segment, contains, edges, middle, point }
import ./glacier { Glacier }
import ./section { Section }

// A stretch of the valley's course, which turns evenly by `turn` degrees clockwise. Its floor
// widens or narrows along it, to `width` at its end.
pub data Reach { length: F64, turn: F64 = 0.0, width: F64 }

pub data Pillar { x: F64, y: F64, radius: F64 }

// The floor and each pillar is a polygon. They're drawn exactly as they're tested.
pub data Valley { floor: List<Point>, pillars: List<List<Point>>, stream: List<Point> }

// A point on the line down the middle of the valley.
data Station { center: Point, radians: F64, width: F64 }

const station_spacing = 14.0
const cirque_width = 170.0

// The walls are ragged, but only outward, so the floor is never narrower than its course says.
const raggedness = 9.0

// The valley begins in a round cirque at `start`.
pub fn Valley.carve(start: Point, heading: Int, course: [Reach], pillars: [Pillar]) -> Valley {
  stations = survey(
    Station { center: start, radians: F64(heading).to_radians(), width: cirque_width },
    course,
  )
  cirque = List.filled_by(15, i => wall_point(stations[0], pi / 2.0 + pi * F64(i + 1) / 16.0))
  left_wall = stations.map(station => wall_point(station, -pi / 2.0))
  right_wall = stations.map(station => wall_point(station, pi / 2.0))
  Valley {
    floor: cirque + left_wall + right_wall.reversed(),
    pillars: pillars.map(pillar_outline),
    stream: stations.map(station => station.center),
  }
}

fn survey(start: Station, course: [Reach]) -> List<Station> {
  var stations: List<Station> = [start], here = start
  for reach in course {
    steps = (reach.length / station_spacing).ceil().to_int_clamped(1, 1000)
    bend = reach.turn.to_radians() / F64(steps)
    widening = (reach.width - here.width) / F64(steps)
    for _ in 0..steps {
      here = Station {
        center: here.center + toward(here.radians + bend / 2.0) * (reach.length / F64(steps)),
        radians: here.radians + bend,
        width: here.width + widening,
      }

      stations.push(here)
    }
  }

  stations
}

fn wall_point(station: Station, bearing: F64) -> Point {
  outward = toward(station.radians + bearing)
  smooth = station.center + outward * (station.width / 2.0)
  smooth + outward * (raggedness * roughness(smooth))
}

fn pillar_outline(pillar: Pillar) -> List<Point> {
  center = point(pillar.x, pillar.y)
  List.filled_by(9, i => {
    outward = toward(tau * F64(i) / 9.0)
    center + outward * (pillar.radius * (1.0 - 0.25 * roughness(center + outward * 40.0)))
  })
}

fn toward(radians: F64) -> Point { point(radians.cos(), radians.sin()) }

// A number from 0 to 1 that wanders from place to place, and is the same on every visit.
fn roughness(at: Point) -> F64 {
  swell = (at.x * 0.043 + at.y * 0.031).sin()
  crags = (at.x * 0.19 - at.y * 0.13).sin() * (at.y * 0.23 + at.x * 0.11).cos()
  0.5 + 0.25 * swell + 0.25 * crags
}

// `scrapes` are the pieces of the rock's edge that run under the ice. `aground` has the index of
// each section that's partly or wholly on rock.
pub data Contact { scrapes: List<Segment>, aground: List<Size> }

pub fn Contact.is_clear(self) -> Bool { @aground.is_empty() }

// Some edge of the rock runs under the section, or else all of it is on rock, as its middle is.
pub spec fn Valley.grounds(self, section: Section) -> Bool {
  @is_rock(middle(section.corners))
    or any edge in @rock_edges() { edge.clipped_to(edges(section.corners)) is not none }
}

pub fn Valley.rock_edges(self) -> List<Segment> {
  edges(@floor) + @pillars.flat_map(it => edges(it))
}

pub fn Valley.contact_with(self, glacier: Glacier) -> Contact {
  claim every i, section in glacier.sections { result.aground.has(i) == @grounds(section) }
  claim result.is_clear() == every section in glacier.sections { not @grounds(section) }

  rock_edges = @rock_edges()
  var contact = Contact { scrapes: [], aground: [] }
  for index, section in glacier.sections {
    invariant every i: Size {
      contact.aground.has(i) == (i < index and @grounds(glacier.sections[i]))
    }

    sides = edges(section.corners)
    scrapes = rock_edges.filter_map(edge => edge.clipped_to(sides))

    // A section that no edge runs under is either all on the floor or all on rock.
    if not scrapes.is_empty() or @is_rock(middle(section.corners)) { contact.aground.push(index) }
    contact.scrapes.extend(scrapes)
  }

  contact
}

pub fn Valley.is_rock(self, position: Point) -> Bool {
  not contains(@floor, position) or @pillars.any(pillar => contains(pillar, position))
}
