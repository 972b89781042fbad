// Which solution a valley remembers.
import ./levels { levels }
import ./samples { nunataks_in_three, nunataks_in_two }

const nunataks = levels[7]

// Ice that could be left in Nunataks, or be put in the save by hand.
table Sketch  | solves: Bool {
  whole       | false
  one         | false
  two         | true
  three       | true
  other_three | true
  crossed     | false
}

fn Sketch.cuts(self) -> List<Cut> {
  match self {
    :whole => []
    :one => nunataks_in_two[..1]
    :two => nunataks_in_two
    :three => nunataks_in_three
    :other_three => nunataks_in_three[..2] + [Cut { ..nunataks_in_three[2], position: 794 }]
    :crossed => nunataks_in_two.reversed()
  }
}

data Drawn { sketch: Sketch, is_marked: Bool }

fn recalled(saved: Progress) -> (List<Cut>, Bool)? {
  saved.remembered_ice(8, nunataks).map(ice => (ice.glacier.cuts, ice.is_marked))
}

test "the solution that's remembered is the last of those with the fewest cuts, from any save" (
  left: Drawn,
  stored: Drawn?,
  moves: List<Drawn>,
) {
  attempt = Attempt {
    mark: if left.is_marked { :guided } else { none },
    cuts: left.sketch.cuts(),
    remembered: stored.map(it => Remembered { is_marked: it.is_marked, cuts: it.sketch.cuts() }),
  }

  var saved = Progress { attempts: Map.of([attempt], it => (8, it)) }
  var seen: List<Drawn> = [if stored is some(it) and it.sketch.solves { it } else { left }]
  for move in moves {
    saved.record(8, nunataks, move.sketch.cuts(), move.is_marked)
    seen.push(move)
    solutions = seen.filter(it => it.sketch.solves)
    fewest = solutions.map(it => it.sketch.cuts().size).min()
    last = solutions.last_where(it => it.sketch.cuts().size == fewest)
    expect recalled(saved) == last.map(it => (it.sketch.cuts(), it.is_marked))
  }
}

test "an older save remembers the ice that was left solving a valley, and not a score alone" {
  sketch = Sketch.all[each(0..Sketch.all.size)]
  var saved = Progress {}
  saved.attempts[8] = Attempt { cuts: sketch.cuts(), best: 2 }
  expected = if sketch.solves { some((sketch.cuts(), false)) } else { none }
  expect recalled(saved) == expected
  saved.record(8, nunataks, [], false)
  expect recalled(saved) == expected
}
