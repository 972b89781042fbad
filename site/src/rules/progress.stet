// What's kept between visits: the level that's open, how each one was left, and what it remembers.
import json { Json }
import ./cut { Cut }
import ./glacier { Glacier, is_allowed }
import ./level { Level, judge }
import ./levels { level_at }

// Levels are numbered from 1.
pub type Number = Int where 1 <= it <= 9999

pub data Progress { current: Number = 1, attempts: Map<Int, Attempt> = Map() }
pub Progress is Json

// How one level was left. `best` is the fewest cuts that it has been solved with, unmarked. A save
// may have any number there, so read it with `Progress.best`. `mark` is on these cuts, and
// `solved_with_guide` stays once it's set. Those two are only written when they're set, and come
// first so that a save that's cut short can't keep the cuts without their mark.
pub data Attempt {
  mark: Mark? = none,
  solved_with_guide: Aid? = none,
  cuts: List<Cut> = [],
  best: Int? = none,
  remembered: Remembered? = none,
}

// Neither field has a default, so a solution can't be read without its mark. Their saved names
// aren't an Attempt's, since a damaged save is searched for those.
pub data Remembered { is_marked: Bool, cuts: List<Cut> }

pub type Mark = guided
pub type Aid = with_guide

pub Attempt is Json { solved_with_guide as "solved" }
pub Remembered is Json { cuts as "solution" }
pub Mark is Json
pub Aid is Json

// A glacier, which is marked if the guide has made a move on it since it was last whole.
pub type Ice { pub readonly glacier: Glacier, pub readonly is_marked: Bool }
  claim not (@is_marked and @glacier.cuts.is_empty())

pub fn Ice.new(take glacier: Glacier, is_marked: Bool) -> Ice {
  claim identical(result.glacier, glacier)
  claim result.is_marked == (is_marked and glacier.cuts.size > 0)

  Ice { is_marked: is_marked and not glacier.cuts.is_empty(), glacier }
}

// The cuts keep the rules, and solve the level.
spec fn solves(level: Level, cuts: [Cut]) -> Bool {
  glacier = Glacier(level.slab, cuts) catch _ { return false }
  judge(glacier, level.valley(), level.pools).is_solved()
}

spec fn is_made_of(ice: Ice?, cuts: [Cut], is_marked: Bool) -> Bool {
  ice is some(it) and it.glacier.cuts == cuts and it.is_marked == (is_marked and cuts.size > 0)
}

fn solved_ice(level: Level, cuts: [Cut], is_marked: Bool) -> Ice? {
  claim if solves(level, cuts) { is_made_of(result, cuts, is_marked) } else { result is none }

  glacier = Glacier(level.slab, cuts) catch _ { return none }
  if not judge(glacier, level.valley(), level.pools).is_solved() { return none }
  Ice(glacier, is_marked)
}

// What Back to solved brings back. Older saves remember nothing, so ice that was left solving the
// level stands in.
pub fn Attempt.remembered_ice(self, level: Level) -> Ice? {
  claim match @remembered {
    some(it) if solves(level, it.cuts) => is_made_of(result, it.cuts, it.is_marked)
    _ if solves(level, @cuts) => is_made_of(result, @cuts, @mark is not none)
    else => result is none
  }

  kept = if @remembered is some(it) { solved_ice(level, it.cuts, it.is_marked) } else { none }
  if kept is not none { kept } else { solved_ice(level, @cuts, @mark is not none) }
}

pub fn Progress.remembered_ice(self, number: Int, level: Level) -> Ice? {
  // Whatever the save holds, what's brought back solves this level.
  claim if result is some(ice) {
    identical(ice.glacier.slab, level.slab)
      and judge(ice.glacier, level.valley(), level.pools).is_solved()
  }

  (try @attempts.get(number)).remembered_ice(level)
}

pub fn Progress.best(self, number: Int, level: Level) -> Size? {
  // Whatever the save holds, a score is a number of cuts that the level allows.
  claim if result is some(cuts) { 1 <= cuts <= level.slab.allowance.cuts }

  // Any such score is believed.
  claim every cuts in 1..=level.slab.allowance.cuts {
    (result == cuts) == (@attempts.get(number)?.best == cuts)
  }

  saved = try @attempts.get(number)?.best
  if 1 <= saved <= level.slab.allowance.cuts { saved } else { none }
}

pub fn Progress.is_marked(self, number: Int) -> Bool { @attempts.get(number)?.mark is not none }

pub fn Progress.was_solved_with_guide(self, number: Int) -> Bool {
  @attempts.get(number)?.solved_with_guide is not none
}

// Each level with its number, as far as the first unsolved one that's numbered `from` or more.
pub fn Progress.levels_until_unsolved(self, from: Number) -> List<(Number, Level)> {
  var found = List<(Number, Level)>(), number: Number = 1
  loop {
    level = level_at(number)
    is_solved = @best(number, level) is not none or @was_solved_with_guide(number)
    found.push((number, level))
    if number >= from and not is_solved { return found }
    number = Number.of(number + 1) else return found
  }
}

// Keeps what a finished move has left in a level.
pub fn Progress.record(edit self, number: Number, level: Level, cuts: [Cut], is_marked: Bool) {
  spec is_solved = solves(level, cuts)
  spec old_best = (old self).best(number, level)
  spec old_ice = (old self).remembered_ice(number, level)

  // The cuts are kept with their mark, and nothing outside this level's record changes.
  claim @attempts.get(number)?.cuts == some(cuts) and @is_marked(number) == is_marked
  claim @current == old @current and every other: Int {
    other == number or @attempts.get(other) == (old @attempts).get(other)
  }

  // An unmarked solution scores its number of cuts, unless the level has been solved in fewer.
  // There's no score of 0, and no other move changes the score.
  spec can_score = is_solved and not is_marked and cuts.size > 0
  claim @best(number, level) == match old_best {
    _ if not can_score => old_best
    some(fewest) if fewest < cuts.size => old_best
    else => some(cuts.size)
  }

  // A marked solution is noted for good.
  claim @was_solved_with_guide(number)
    == ((old self).was_solved_with_guide(number) or (is_solved and is_marked))

  // A solution is remembered with its mark, unless the one that's remembered has fewer cuts.
  claim match old_ice {
    some(ice) if not is_solved or ice.glacier.cuts.size < cuts.size =>
      is_made_of(@remembered_ice(number, level), ice.glacier.cuts, ice.is_marked)
    _ if is_solved => is_made_of(@remembered_ice(number, level), cuts, is_marked)
    else => @remembered_ice(number, level) is none
  }

  // Whatever those rules become, no move may lose a score or a solution, or make either worse.
  claim if old_best is some(before) { @best(number, level) is some(now) and now <= before }
  claim if old_ice is some(before) {
    @remembered_ice(number, level) is some(now)
      and now.glacier.cuts.size <= before.glacier.cuts.size
  }

  best = @best(number, level)
  earlier = @remembered_ice(number, level)
  latest = solved_ice(level, cuts, is_marked)
  is_beaten = earlier is some(ice) and ice.glacier.cuts.size < cuts.size
  kept = if latest is none or is_beaten { earlier } else { latest }

  edit attempt = @attempts.get_or_insert(number, Attempt {})
  attempt.remembered =
    kept.map(ice => Remembered { is_marked: ice.is_marked, cuts: ice.glacier.cuts })
  attempt.cuts = cuts
  attempt.mark = if is_marked { :guided } else { none }
  if latest is none { return }
  if is_marked {
    attempt.solved_with_guide = :with_guide
  } else if not cuts.is_empty() {
    attempt.best = min(cuts.size, best else cuts.size)
  }
}

// Saved cuts may have been edited by hand, so they're held to the rules as any others are.
pub fn Progress.resume(self, number: Number, level: Level) -> Ice {
  claim identical(result.glacier.slab, level.slab)
  claim result.glacier.cuts
    == if @attempts.get(number) is some(left) and is_allowed(level.slab, left.cuts) {
      left.cuts
    } else {
      []
    }

  claim result.is_marked == (@is_marked(number) and result.glacier.cuts.size > 0)

  attempt = @attempts.get(number) else return Ice(Glacier.uncut(level.slab), false)
  glacier = Glacier(level.slab, attempt.cuts) catch _ { Glacier.uncut(level.slab) }
  Ice(glacier, attempt.mark is not none)
}
