// The search for a slider, or a pair of them, that would solve the valley.
import ./cut { Cut, Knob }
import ./footing { Pool }
import ./glacier { Glacier }
import ./level { judge }
import ./sieve { is_ruled_out }
import ./valley { Valley }

// Two sliders may move by this many notches between them.
const most_notches = 6

// A slider on the cut that has this index, and how far it moves. Up is positive.
pub data Slide { cut: Size, knob: Knob, notches: Int }

pub data Fix { slides: List<Slide>, after: Glacier }

// Returns the best change of one slider that solves the valley, or else the best change of two.
pub fn find_fix(glacier: Glacier, valley: Valley, pools: [Pool]) -> Fix? {
  claim if result is some(fix) {
    judge(fix.after, valley, pools).is_solved()
      and identical(fix.after.slab, glacier.slab)
      and slid(glacier.cuts, fix.slides) == fix.after.cuts
  }

  rock_edges = valley.rock_edges()
  for slides in single_slides(glacier) + double_slides(glacier) {
    cuts = slid(glacier.cuts, slides) else continue
    after = Glacier(glacier.slab, cuts) catch _ { continue }
    if is_ruled_out(after, rock_edges, pools) { continue }
    if judge(after, valley, pools).is_solved() { return Fix { slides, after } }
  }

  none
}

// Each cut's index with each of its knobs, from the head and then down the panel.
fn ranked_sliders(cuts: [Cut]) -> List<(Size, Knob)> {
  var sliders = List<(Size, Knob)>()
  for index, cut in cuts { sliders.extend(cut.knobs().map(knob => (index, knob))) }
  sliders
}

// The best come first. No slider has more notches than the slab is long.
fn single_slides(glacier: Glacier) -> List<List<Slide>> {
  sliders = ranked_sliders(glacier.cuts)
  var found = List<List<Slide>>()
  for total in 1..=glacier.slab.length {
    for (cut, knob) in sliders {
      for notches in [-total, total] { found.push([Slide { cut, knob, notches }]) }
    }
  }

  found
}

// The best come first.
fn double_slides(glacier: Glacier) -> List<List<Slide>> {
  sliders = ranked_sliders(glacier.cuts)
  var found = List<List<Slide>>()
  for total in 2..=most_notches {
    for rank, first in sliders {
      for second in sliders[rank + 1..] { found.extend(shared_out(total, first, second)) }
    }
  }

  found
}

// Each way for two sliders to move by this many notches in all, with the lowest values first.
fn shared_out(total: Int, first: (Size, Knob), second: (Size, Knob)) -> List<List<Slide>> {
  var found = List<List<Slide>>()
  for notches in 1 - total..total {
    if notches == 0 { continue }
    rest = total - notches.abs()
    for others in [-rest, rest] {
      found.push([
        Slide { cut: first.0, knob: first.1, notches },
        Slide { cut: second.0, knob: second.1, notches: others },
      ])
    }
  }

  found
}

// Returns none if a slider would leave its range.
fn slid(cuts: [Cut], slides: [Slide]) -> List<Cut>? {
  var moved: List<Cut> = cuts
  for slide in slides {
    cut = moved[slide.cut]
    moved[slide.cut] = try cut.with_knob(slide.knob, cut.get(slide.knob) + slide.notches)
  }

  moved
}
