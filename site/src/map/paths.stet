// Shapes, written as SVG's attributes want them.
import ../rules/geometry { Point, Segment }
import ../rules/glacier { Glacier }
import ../rules/pose { Pose }
import ../rules/valley { Valley }

fn pair(at: Point) -> Text { "{at.x.to_fixed(2)},{at.y.to_fixed(2)}" }

pub fn points(corners: [Point]) -> Text { corners.map(pair).join(" ") }

pub fn polygon(corners: [Point]) -> Text { "M{points(corners)}Z" }

pub fn lines(segments: [Segment]) -> Text {
  segments.map(segment => "M{pair(segment.from)} {pair(segment.to)}").join("")
}

pub fn silhouette(glacier: Glacier) -> Text {
  glacier.sections.map(section => polygon(section.corners)).join("")
}

// All that isn't the valley's floor, when it's filled by the even-odd rule.
pub fn rock(valley: Valley) -> Text {
  "M-4000,-4000H5000V5000H-4000Z"
    + polygon(valley.floor)
    + valley.pillars.map(pillar => polygon(pillar)).join("")
}

// The transform that does what `Pose.place` does.
pub fn placement(pose: Pose) -> Text {
  "translate({pair(pose.anchor)}) rotate({pose.heading}) translate({pair(-pose.pivot)})"
}
