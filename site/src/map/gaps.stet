// The open crevasses, and the ones among them that stop the hiker.
import ../game
import ../rules/crevasse { crevasses }
import ../rules/geometry { Point }
import ../units
import ./paths
import ./screen { Upright }

live all_crevasses = crevasses(game.glacier)
live too_wide = game.verdict.hike.blockers()

pub view Gaps() {
  for index, crevasse in @all_crevasses key index {
    <polygon
      class="gap"
      class.blocking={game.verdict.hike.blocking.any(it => it == index)}
      points={paths.points(crevasse.gap(game.glacier))}
    />
  }
}

// These go over the ice, so that a crevasse shows even when it's shut.
pub view Lips() {
  <path class="lips" d={paths.lines(@all_crevasses.flat_map(it => it.lips(game.glacier)))}/>
}

// A cut gets one label, even if both of a fork's branches are too wide.
pub view GapLabels() {
  for cut in 0..game.glacier.cuts.size {
    steps = @too_wide.filter(step => @all_crevasses[step.crevasse].cut == cut)
    widest = steps.max_by(step => step.leap.length()) else continue
    <path class="leap" d={paths.lines(steps.map(step => step.leap))}/>
    <Upright at={beyond_mouth(cut)} class="gap-label">
      <rect x="-42" y="-15" width="84" height="30" rx="15"/>
      <text y="7">{units.gap_width(widest.leap.length())}</text>
    </Upright>
  }
}

fn beyond_mouth(index: Size) -> Point {
  mouth = game.glacier.middle_of_mouth(index)
  tip = game.glacier.pose_above(index).place(game.glacier.cuts[index].tip())
  mouth + (mouth - tip).normalize_or_zero() * 52.0
}
