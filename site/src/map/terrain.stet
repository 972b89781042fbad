// The land under the ice. It has an <svg> of its own, so that it isn't repainted as the ice moves.
import ../rules/geometry { Point, point }
import ../rules/valley { Valley }
import ./paths
import ./relief { Light, Overhang }
import ./screen

pub view Terrain(valley: Valley, light: Light) {
  live overhang = Overhang.covering(screen.margin)
  live facets = relief.mountains(valley.stream, light, @overhang)
  live floor = paths.polygon(valley.floor)

  <svg class="terrain" viewBox={screen.camera.view_box()} aria-hidden="true">
    <defs>
      <clipPath id="floor"><path d={@floor}/></clipPath>
      <radialGradient id="snowfield">
        <stop offset="0.45" stop-color="#cfe2f3"/>
        <stop offset="1" stop-color="#cfe2f3" stop-opacity="0"/>
      </radialGradient>
    </defs>
    <g transform={screen.camera.transform()}>
      for i, group in @facets key i {
        color = group.color
        <path class="facets" d={group.path} style.color="rgb({color.x} {color.y} {color.z})"/>
      }
      <path class="floor" d={@floor}/>
      <g clip-path="url(#floor)">
        <polyline class="meadow" points={paths.points(valley.stream)}/>
        <polyline class="stream" points={paths.points(meandering(valley.stream))}/>
        if valley.stream.first() is some(head) {
          <circle
            cx={head.x}
            cy={head.y}
            r="190"
            fill="url(#snowfield)"
            transform="translate(-40 0)"
          />
        }
        <path class="wall-shadow" d={@floor} transform="translate(4 5)"/>
      </g>
      <path class="wall" d={@floor}/>
    </g>
  </svg>
}

fn meandering(stream: [Point]) -> List<Point> {
  List.filled_by(
    stream.size,
    i => stream[i] + point((F64(i) * 0.43).cos(), (F64(i) * 0.37).sin()) * 13.0,
  )
}

pub view Pillars(valley: Valley) {
  for i, pillar in valley.pillars key i {
    summit = geometry.middle(pillar) - 1.5
    <g class="pillar">
      <polygon class="pillar-base" points={paths.points(pillar)}/>
      for j, edge in geometry.edges(pillar) key j {
        is_sunlit = (edge.at(0.5) - summit).dot(point(1.0, 1.0)) < 0.0
        <polygon
          class.sunlit={is_sunlit}
          class.odd={j % 2 == 1}
          points={paths.points([summit, edge.from, edge.to])}
        />
      }
    </g>
  }
}
