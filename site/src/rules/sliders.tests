// The search is compared with a plain version, which judges every change in full and then ranks the
// ones that solve the valley.
import random { Rng }
import ./cut { Fork }
import ./level { Level }
import ./levels { level_at }

// `rank` counts the sliders by cut, and then down the panel.
data Setting { rank: Int, cut: Size, knob: Knob, value: Int, notches: Int }

// Every other value that each slider has on the panel.
fn settings(glacier: Glacier) -> List<Setting> {
  panel = [
    (Knob.opening, 0, 90),
    (Knob.second_opening, 0, 90),
    (Knob.spread, 15, 70),
    (Knob.position, 70, glacier.slab.length - 70),
    (Knob.slant, -90, 90),
  ]

  var found = List<Setting>()
  for index, cut in glacier.cuts {
    for row, (knob, least, most) in panel {
      if cut.fork is none and knob is :second_opening | :spread { continue }
      for value in least..=most {
        notches = (value - cut.get(knob)).abs()
        if notches > 0 {
          found.push(Setting { rank: 5 * index + row, cut: index, knob, value, notches })
        }
      }
    }
  }

  found
}

fn solving_cuts(level: Level, valley: Valley, before: Glacier, change: [Setting]) -> List<Cut>? {
  var cuts = copy before.cuts
  for it in change { cuts[it.cut] = try cuts[it.cut].with_knob(it.knob, it.value) }
  after = Glacier(level.slab, cuts) catch _ { return none }
  if judge(after, valley, level.pools).is_solved() { cuts } else { none }
}

fn plain_fix(level: Level, glacier: Glacier) -> List<Cut>? {
  (valley, all) = (level.valley(), settings(glacier))
  singles = all.filter(it => solving_cuts(level, valley, glacier, [it]) is not none)
  if singles.min_by(it => (it.notches, it.rank, it.value)) is some(best) {
    return solving_cuts(level, valley, glacier, [best])
  }

  near = all.filter(it => it.notches < 6)
  (first, second) = try near
    .flat_map(
      a => near.filter(b => a.rank < b.rank and a.notches + b.notches <= 6).map(b => (a, b))
    )
    .filter(((a, b)) => solving_cuts(level, valley, glacier, [a, b]) is not none)
    .min_by(((a, b)) => (a.notches + b.notches, a.rank, b.rank, a.value, b.value))
  solving_cuts(level, valley, glacier, [first, second])
}

// Nudges the solution until it no longer solves the valley, and then a few times more.
fn near_miss(edit dice: Rng, level: Level) -> Glacier {
  valley = level.valley()
  var glacier = Glacier(level.slab, level.hinted_cuts), misses = 1 + dice.below(12)
  while misses > 0 {
    (index, knob) = (dice.below(glacier.cuts.size), Knob.all[dice.below(Knob.all.size)])
    reach = if knob is :position | :slant { 15 } else { 4 }
    target = glacier.cuts[index].get(knob) + dice.below(2 * reach + 1) - reach
    _ = glacier.adjust(index, knob, target)
    if not judge(glacier, valley, level.pools).is_solved() { misses -= 1 }
  }

  glacier
}

// One slider mends most near misses, so this draws until it has each of the three outcomes.
test "the search finds what the plain version does" {
  set_time_limit(2m)
  (number, sliders) = (each(2..=12), each(0, 1, 2))
  level = level_at(number)
  var dice = random.new(number), glacier = near_miss(edit dice, level)
  for _ in 0..30 {
    if (find_fix(glacier, level.valley(), level.pools)?.slides.size else 0) == sliders { break }
    glacier = near_miss(edit dice, level)
  }

  fix = find_fix(glacier, level.valley(), level.pools)
  expect fix?.after.cuts == plain_fix(level, glacier)
  found = fix else return
  moved = settings(glacier).filter(it => found.after.cuts[it.cut].get(it.knob) == it.value)
  expect found.slides == moved.map(it => {
    Slide { cut: it.cut, knob: it.knob, notches: it.value - glacier.cuts[it.cut].get(it.knob) }
  })
}

// Real ice seldom has such ties, so this looks at the order that changes are tried in.
test "changes are tried by notches, then by slider, and then by value" {
  level = level_at(8)
  glacier = Glacier(level.slab, level.hinted_cuts)
  rows: List<Knob> = [:opening, :second_opening, :spread, :position, :slant]
  for tried in [single_slides(glacier), double_slides(glacier)] {
    keys = tried.map(
      slides => (
        slides.sum(it => it.notches.abs()),
        slides.map(it => (it.cut, rows.find(it.knob) else panic("no such row"))),
        slides.map(it => it.notches),
      )
    )
    for i in 1..keys.size { expect keys[i - 1] < keys[i] }
  }

  // Eleven sliders make 55 pairs, and a pair can move in 60 ways.
  expect double_slides(glacier).size == 55 * 60
}
