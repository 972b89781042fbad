// What's kept between visits: the level that's open, and how each one was left.
import json { Json }
import ./cut { Cut }
import ./glacier { Glacier, is_allowed }
import ./level { Level }

// Levels are numbered from 1.
pub type Number = Int where 1 <= it <= 9999

pub data Progress { current: Number = 1, attempts: Map<Int, Attempt> = Map() }
pub Progress is Json

// `best` is the fewest cuts that the level has been solved with.
pub data Attempt { cuts: List<Cut> = [], best: Size? = none }
pub Attempt is Json

pub fn Progress.best(self, number: Int) -> Size? { (try @attempts.get(number)).best }

pub fn Progress.first_unsolved(self, from: Number = 1) -> Number {
  var number = from
  while @best(number) is not none and Number.of(number + 1) is some(next) { number = next }
  number
}

pub fn Progress.record(edit self, number: Number, cuts: [Cut], is_solved: Bool) {
  // A best score is never lost, and only a solution can set one.
  claim if (old self).best(number) is some(before) { @best(number) is some(now) and now <= before }
  claim if not is_solved { @best(number) == (old self).best(number) }
  claim every other: Int { other == number or @best(other) == (old self).best(other) }

  // A solution scores its number of cuts, unless the level has been solved in fewer.
  claim if is_solved {
    @best(number) == match (old self).best(number) {
      some(earlier) if earlier < cuts.size => earlier
      else => cuts.size
    }
  }

  // The level's cuts are kept, and nothing else changes.
  claim @attempts.get(number)?.cuts == some(cuts) and @current == old @current
  claim every other: Int {
    other == number or @attempts.get(other) == (old @attempts).get(other)
  }

  before = @best(number)
  best: Size? = if is_solved { min(cuts.size, before else cuts.size) } else { before }
  @attempts[number] = Attempt { cuts, best }
}

// Saved cuts may have been edited by hand, so they're held to the rules as any others are.
pub fn Progress.resume(self, number: Number, level: Level) -> Glacier {
  claim identical(result.slab, level.slab)
  claim result.cuts
    == if @attempts.get(number) is some(left) and is_allowed(level.slab, left.cuts) {
      left.cuts
    } else {
      []
    }

  attempt = @attempts.get(number) else return Glacier.uncut(level.slab)
  Glacier(level.slab, attempt.cuts) catch _ { Glacier.uncut(level.slab) }
}
