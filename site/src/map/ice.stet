// The sections of ice, and the places where they lie on rock.
import ../rules/cut { slab_width }
import ../rules/footing { Pool, rubble_width }
import ../rules/geometry { Segment }
import ../rules/glacier { Glacier }
import ../rules/section { Section }
import ../rules/valley { Valley }
import ./paths

pub view Ice(glacier: Glacier, pools: [Pool]) {
  <Textures/>
  <path class="ice-shadow" d={paths.silhouette(glacier)}/>
  for index, section in glacier.sections key index {
    <Piece index={index} section={section} length={glacier.slab.length} pools={pools}/>
  }
}

// Each section shows its own part of one picture of the whole slab.
view Piece(index: Size, section: Section, length: Int, pools: [Pool]) {
  live outline = paths.points(section.outline)

  <g class="section" class.frozen={index == 0} transform={paths.placement(section.pose)}>
    <clipPath id="section-{index}"><polygon points={@outline}/></clipPath>
    <g clip-path="url(#section-{index})">
      <rect width={length} height={slab_width} fill="url(#ice)"/>
      <rect width={length} height={slab_width} fill="url(#flow)"/>
      for y in [0.0, slab_width - rubble_width] key y.to_fixed(0) {
        <rect y={y} width={length} height={rubble_width} fill="url(#rubble)"/>
      }
      for i, pool in pools key i {
        <circle class="shore" cx={pool.center.x} cy={pool.center.y} r={pool.radius}/>
      }
      for i, pool in pools key i {
        <circle class="water" cx={pool.center.x} cy={pool.center.y} r={pool.radius - 2.5}/>
      }
    </g>
    <polygon class="rim" points={@outline}/>
  </g>
}

view Textures() {
  <defs>
    <linearGradient id="ice" x1="0" y1="0" x2="0" y2="1">
      <stop offset="0" stop-color="#b9e2f5"/>
      <stop offset="0.42" stop-color="#fbfeff"/>
      <stop offset="1" stop-color="#a9d6f0"/>
    </linearGradient>
    <pattern id="flow" width="86" height={slab_width} patternUnits="userSpaceOnUse">
      <path class="flow" d="M4 14Q30 40 4 66M47 14Q70 42 45 66M24 31h17M62 50h20M28 56h9M68 25h8"/>
    </pattern>
    <pattern id="rubble" width="37" height="22" patternUnits="userSpaceOnUse">
      <rect class="grit" width="37" height="22"/>
      <path
        class="stones"
        d="M2 3l3-2 2 3-3 2zM13 8l4-1 1 3-4 2zM21 2l3 0 1 3-3 1zM29 8l3-2 3 3-3 3zM6 10l2 0 0 2-2 0zM12 2h2v2h-2zM23 10h2v2h-2zM32 1h2v2h-2z"
      />
    </pattern>
  </defs>
}

// Hatches the ice that's over rock, and traces the rock's edge through it.
pub view Grounding(glacier: Glacier, valley: Valley, scrapes: [Segment]) {
  live rock = paths.rock(valley)

  <defs>
    <clipPath id="rock"><path d={@rock} clip-rule="evenodd"/></clipPath>
    <pattern
      id="hatch"
      width="11"
      height="11"
      patternUnits="userSpaceOnUse"
      patternTransform="rotate(45)"
    >
      <rect class="hatch-ground" width="11" height="11"/>
      <rect class="hatch-line" width="3" height="11"/>
    </pattern>
  </defs>
  <path class="aground" d={paths.silhouette(glacier)} clip-path="url(#rock)" fill="url(#hatch)"/>
  <path class="scrapes" d={paths.lines(scrapes)}/>
}
