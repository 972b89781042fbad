// The mountains round a valley, as a mesh of shaded triangles. They're only scenery.
import vectors { Vec3, vec3 }
import ../rules/geometry { Point, distance, point }
import ../rules/level { map_height, map_width }
import ./paths

const cell = 44.0

// How many cells the mesh runs past the map's ends, and past its sides.
pub data Overhang { columns: Int, rows: Int }

// The least is enough for most windows, so resizing one seldom makes a new mesh. The most is for a
// frame that's too thin to show a map, whose margin has no end.
const least_overhang = 10
const most_overhang = 120

// The mesh's edge is ragged, so it runs half a cell further than the margin.
pub fn Overhang.covering(margin: Point) -> Overhang {
  cells = (margin / cell + 0.5).map(F64.ceil)
  Overhang {
    columns: cells.x.to_int_clamped(least_overhang, most_overhang),
    rows: cells.y.to_int_clamped(least_overhang, most_overhang),
  }
}

const highest = 210.0
const bands = 12
const shades = 12

// The valleys take turns at these times of day. The colors are red, green and blue, from 0 to 255.
pub table Light | shadow: Vec3<F64> | slopes: Vec3<F64>   | summits: Vec3<F64> {
  dusk          | vec3(44, 44, 78)  | vec3(140, 112, 124) | vec3(255, 186, 150)
  night         | vec3(26, 34, 66)  | vec3(72, 92, 146)   | vec3(176, 190, 245)
  morning       | vec3(52, 52, 68)  | vec3(142, 124, 104) | vec3(255, 216, 150)
}

// All the triangles of one color, which keeps the number of elements small.
pub data Facets { color: Vec3<F64>, path: Text }

pub fn mountains(stream: [Point], light: Light, overhang: Overhang) -> List<Facets> {
  mesh = grid(stream, overhang)
  var by_tone = Map<(Int, Int), Text>()
  for row in 1..mesh.size {
    for column in 1..mesh[row].size {
      (a, b) = (mesh[row - 1][column - 1], mesh[row - 1][column])
      (c, d) = (mesh[row][column], mesh[row][column - 1])
      halves = if (a.z - c.z).abs() < (b.z - d.z).abs() {
        [[a, b, c], [a, c, d]]
      } else {
        [[a, b, d], [b, c, d]]
      }

      for corners in halves {
        by_tone.get_or_insert(tone(corners), "").add(paths.polygon(corners.map(it => it.xy())))
      }
    }
  }

  by_tone.map((tone, path) => Facets { color: color(light, tone.0, tone.1), path })
}

fn grid(stream: [Point], overhang: Overhang) -> List<List<Vec3<F64>>> {
  rows = (map_height / cell).to_int_clamped(0, 100) + 2 + 2 * overhang.rows
  columns = (map_width / cell).to_int_clamped(0, 100) + 2 + 2 * overhang.columns
  List.filled_by(rows, row => List.filled_by(columns, column => {
    regular = point(F64(column - overhang.columns), F64(row - overhang.rows)) * cell
    at = regular + (point(noise(regular), noise(regular + 7.0)) - 0.5) * (0.75 * cell)
    Vec3.of(at, height(at, stream))
  }))
}

// The ground climbs away from the stream, up to a maze of ridges.
fn height(at: Point, stream: [Point]) -> F64 {
  var nearest = F64.infinity()
  for center in stream { nearest = min(nearest, distance(center, at)) }
  climb = 1.0 - (-max(nearest - 55.0, 0.0) / 150.0).exp()
  ridges = ridge(at.x * 0.0071 + 1.3 * (at.y * 0.0083).sin())
    + ridge(at.y * 0.0093 - 1.1 * (at.x * 0.0067).cos())
  highest * climb * (0.38 + 0.27 * ridges + 0.07 * noise(at))
}

fn ridge(phase: F64) -> F64 { 1.0 - phase.sin().abs() }

fn noise(at: Point) -> F64 {
  ((at.x * 12.9898 + at.y * 78.233).sin() * 43758.5453).floor_mod(1.0)
}

// Returns a triangle's band of height, and how squarely it faces the light.
fn tone(corners: [Vec3<F64>; 3]) -> (Int, Int) {
  [a, b, c] = corners
  normal = (b - a).cross(c - a).normalize_or_zero()
  facing = normal.dot(vec3(-0.62, -0.55, 0.56))
  level = (a.z + b.z + c.z) / 3.0 / highest
  ((level * F64(bands)).to_int_clamped(0, bands), (facing * F64(shades)).to_int_clamped(0, shades))
}

fn color(light: Light, band: Int, shade: Int) -> Vec3<F64> {
  (level, facing) = (F64(band) / F64(bands), F64(shade) / F64(shades))
  shadow = light.shadow * (1.0 + 0.42 * level)
  sunlit = light.slopes.mix(light.summits, level)
  shadow.mix(sunlit, facing * facing).map(F64.round)
}
