// Outlines of where the ice could go, and arrows that show a new player the two gestures.
import ../adviser
import ../drags
import ../game
import ../rules/geometry { Segment, point }
import ./paths

pub view Hints() {
  for i, section in game.level.hinted_sections(game.hints) key i {
    <g class="hint">
      <polygon class="halo" points={paths.points(section.corners)}/>
      <polygon points={paths.points(section.corners)}/>
    </g>
  }
}

// Where the guide's advice would put the ice.
pub view Advised() {
  advice = adviser.answer?.advice else return
  outline = paths.silhouette(advice.after)

  <g class="advised">
    <path class="halo" d={outline}/>
    <path d={outline}/>
  </g>
}

// These are drawn for the first valley's shape.
const cutting_arrow = Segment { from: point(545.0, 130.0), to: point(545.0, 280.0) }
const swinging_arrow = Segment { from: point(930.0, 250.0), to: point(880.0, 450.0) }

pub view Lesson() {
  if game.number == 1 and drags.on_map is none {
    match game.glacier.cuts {
      [] => <Arrow line={cutting_arrow}/>
      [cut] if cut.opening == 0 and cut.side == :left and cut.position < 700 => <Arrow
        line={swinging_arrow}
      />
      else => return
    }
  }
}

view Arrow(line: Segment) {
  live degrees = (line.to.y - line.from.y).atan2(line.to.x - line.from.x).to_degrees()
  live shape = "M0 0H{line.length()}m-13-11 13 11-13 11"

  <g class="arrow" transform="translate({line.from.x} {line.from.y}) rotate({@degrees})">
    <path class="halo" d={@shape}/>
    <path d={@shape}/>
    <circle r="13" style.--travel="{line.length()}px"/>
  </g>
}
