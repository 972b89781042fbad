// A second opinion on the hiker's way, which knows nothing of footholds or of the list of
// crevasses. It finds the gaps from the sections' outlines, and measures each one exactly. Its
// figures are README.md's, and not the code's constants.
import ./footing { Pool }
import ./geometry { Point, Segment, distance, point }
import ./glacier { Glacier }

// She keeps off 1.4 m of rubble, and crosses no nearer than 5 cm to the water.
const top = 14.0
const bottom = 66.0
const margin = 0.5

// The firm ice is scanned in rows along the slab, which are a centimeter apart.
const row_count = 520

// A gap is named by the sections on its two sides.
pub type Gap = (Size, Size)

// A place to cross a gap, and the patches of firm ice that it joins.
data Ford { gap: Gap, width: F64, ends: (Size, Size) }

// A patch is all the ice that she can walk to without crossing a gap.
pub type Survey { fords: List<Ford>, camp: Size, flag: Size }

// The dry ice of one section in one row, from one shore or lip to the next. She may walk on the
// water's very edge, so a run can be a single point.
data Run { id: Size, section: Size, y: F64, from: F64, to: F64 }

pub fn Survey.new(ice: Glacier, pools: [Pool]) -> Survey {
  banks = shared_edges(ice).flat_map(((gap, edge)) => dry_parts(edge, pools).map(it => (gap, it)))

  // A bank can be shorter than the space between rows, so each one gets a row of its own.
  var heights = List.filled_by(row_count + 1, i => top + (bottom - top) * F64(i) / F64(row_count))
  heights.extend(banks.map(((_, bank)) => bank.at(0.5).y))
  heights.sort()

  var patches = Patches {}, rows = List<List<Run>>()
  for y in heights {
    row = runs_at(y, ice, pools, edit patches)
    if rows.last() is some(above) { patches.join(above, row, pools) }
    rows.push(row)
  }

  fords = banks.map(((gap, bank)) => {
    spot = bank.at(0.5)
    row = rows[heights.partition_point(y => y < spot.y)]
    ends = (patches.at(row, gap.0, spot.x), patches.at(row, gap.1, spot.x))
    Ford { gap, width: narrowest(placed(ice, gap.0, bank), placed(ice, gap.1, bank)), ends }
  })

  middle_row = rows[heights.partition_point(y => y < 40.0)]
  flag = patches.at(middle_row, ice.sections.size - 1, F64(ice.slab.length) - 36.0)
  Survey { fords, camp: patches.at(middle_row, 0, 36.0), flag }
}

// Whether she gets to the flag, if she can also cross the bridged gaps however wide they are.
pub fn Survey.is_passable(self, longest_step: F64, bridged: [Gap] = []) -> Bool {
  usable = @fords.filter(ford => ford.width <= longest_step or bridged.has(ford.gap))
  var reached = Set.of([@camp])
  while usable.first_where(it => reached.has(it.ends.0) != reached.has(it.ends.1)) is some(ford) {
    reached.add(ford.ends.0)
    reached.add(ford.ends.1)
  }

  reached.has(@flag)
}

// The shortest stride that would get her to the flag, or none if the lakes bar the way.
pub fn Survey.stride_needed(self) -> F64? {
  ([0.0] + @fords.map(ford => ford.width)).filter(width => @is_passable(width)).min()
}

// Two sections have a gap between them wherever their outlines share an edge.
fn shared_edges(ice: Glacier) -> List<(Gap, Segment)> {
  var found = List<(Gap, Segment)>()
  for lower, section in ice.sections {
    for edge in geometry.edges(section.outline) {
      for upper, other in ice.sections[..lower] {
        if other.outline.has(edge.from) and other.outline.has(edge.to) {
          found.push(((upper, lower), edge))
        }
      }
    }
  }

  found
}

// Splits an edge wherever it meets the rubble or the margin of a pool, and keeps the firm parts.
fn dry_parts(edge: Segment, pools: [Pool]) -> List<Segment> {
  span = edge.to - edge.from
  var splits: List<F64> = [0.0, 1.0, (top - edge.from.y) / span.y, (bottom - edge.from.y) / span.y]
  for pool in pools {
    (away, radius) = (edge.from - pool.center, pool.radius + margin)
    (a, b, c) = (span.dot(span), 2.0 * span.dot(away), away.dot(away) - radius * radius)
    if b * b <= 4.0 * a * c { continue }
    for sign in [-1.0, 1.0] {
      splits.push((sign * (b * b - 4.0 * a * c).sqrt() - b) / (2.0 * a))
    }
  }

  splits = splits.filter(it => 0.0 <= it <= 1.0).sorted()
  List
    .filled_by(splits.size - 1, i => Segment {
      from: edge.at(splits[i]),
      to: edge.at(splits[i + 1]),
    })
    .filter(part => {
      spot = part.at(0.5)
      top < spot.y < bottom and pools.all(it => distance(it.center, spot) > it.radius + margin)
    })
}

fn placed(ice: Glacier, section: Size, bank: Segment) -> Segment {
  pose = ice.sections[section].pose
  Segment { from: pose.place(bank.from), to: pose.place(bank.to) }
}

// Two segments that don't cross are closest at an end of one of them.
fn narrowest(upper: Segment, lower: Segment) -> F64 {
  min(
    min(upper.distance_to(lower.from), upper.distance_to(lower.to)),
    min(lower.distance_to(upper.from), lower.distance_to(upper.to)),
  )
}

fn runs_at(y: F64, ice: Glacier, pools: [Pool], edit patches: Patches) -> List<Run> {
  wet = pools.filter_map(pool => chord(pool, y)).sorted_by(it => it.0)
  var runs = List<Run>()
  for index, section in ice.sections {
    (left, right) = extent(section.outline, y) else continue
    var from = left
    for (enters, leaves) in wet + [(right, right)] {
      to = min(enters, right)
      if from <= to {
        runs.push(Run { id: patches.add(), section: index, y, from, to })
      }

      from = max(from, leaves)
    }
  }

  runs
}

fn chord(pool: Pool, y: F64) -> (F64, F64)? {
  square = pool.radius * pool.radius - (y - pool.center.y) * (y - pool.center.y)
  if square <= 0.0 { return none }
  (pool.center.x - square.sqrt(), pool.center.x + square.sqrt())
}

fn extent(outline: [Point], y: F64) -> (F64, F64)? {
  crossings = geometry.edges(outline)
    .filter(edge => (edge.from.y <= y) != (edge.to.y <= y))
    .map(edge => edge.at((y - edge.from.y) / (edge.to.y - edge.from.y)).x)
  (try crossings.min(), try crossings.max())
}

// Each run points to an earlier one of its patch, or else to itself.
type Patches { parents: List<Size> = [] }

fn Patches.add(edit self) -> Size {
  @parents.push(@parents.size)
  @parents.size - 1
}

fn Patches.root(self, id: Size) -> Size {
  var at = id
  while @parents[at] != at { at = @parents[at] }
  at
}

fn Patches.join(edit self, above: [Run], below: [Run], pools: [Pool]) {
  for run in below {
    for other in above {
      if not are_linked(other, run, pools) { continue }
      (first, second) = (@root(other.id), @root(run.id))
      @parents[max(first, second)] = min(first, second)
    }
  }
}

// A sliver of ice between a slanted lip and a pool can be too thin for its runs to overlap.
fn are_linked(above: Run, below: Run, pools: [Pool]) -> Bool {
  if above.section != below.section { return false }
  if above.from <= below.to and below.from <= above.to { return true }
  [(above.from, below.from), (above.to, below.to)].any(((start, end)) => {
    path = Segment { from: point(start, above.y), to: point(end, below.y) }
    pools.all(pool => path.distance_to(pool.center) >= pool.radius - 1e-9)
  })
}

fn Patches.at(self, row: [Run], section: Size, x: F64) -> Size {
  run = row.first_where(it => it.section == section and it.from - 1e-9 <= x <= it.to + 1e-9)
  @root((run else panic("a bank, the camp and the flag are all on dry ice")).id)
}
