import random { Rng }
import ./cut { Cut, Fork }
import ./drawn { drawn_cut, drawn_level, near_solution }
import ./glacier { Allowance, Slab }
import ./levels { level_at }
import ./samples { left, right }

const dogleg = 2
const meltwater = 6
const nunataks = 8

fn advice_on(number: Int, cuts: [Cut]) -> (Move, List<Cut>)? {
  level = level_at(number)
  advice = try advise(level, Glacier(level.slab, cuts))
  (advice.move, advice.after.cuts)
}

test "there's no advice on ice that solves the valley, even if it isn't the hinted ice" {
  expect advice_on(1, [left(415, 29)]) is none and advice_on(1, [left(415, 26)]) is none
}

test "one slider is moved as little as will solve the valley" {
  expect advice_on(1, [left(415, 10)])
    == (:slide([Slide { cut: 0, knob: :opening, notches: 16 }]), [left(415, 26)])
  expect advice_on(dogleg, [left(298, 41), right(598, 44)])
    == (:slide([Slide { cut: 1, knob: :opening, notches: -3 }]), [left(298, 41), right(598, 41)])
}

test "two sliders may move by six notches in all" {
  both = [0, 1].map(cut => Slide { cut, knob: :opening, notches: -3 })
  expect advice_on(dogleg, [left(298, 44), right(598, 44)])
    == (:slide(both), [left(298, 41), right(598, 41)])
}

test "a hinted cut is added, or takes the place of the cut that has its number" {
  expect advice_on(dogleg, []) == (:set_cut(0), [left(298, 38)])
  expect advice_on(dogleg, [left(298, 38)]) == (:set_cut(1), [left(298, 38), right(598, 37)])
  expect advice_on(dogleg, [left(298, 44), right(598, 45)])
    == (:set_cut(0), [left(298, 38), right(598, 45)])
}

test "the cuts below are healed if the hinted cut would crowd one, pass one or be a fork too many" {
  position = each(300, 250)
  expect advice_on(dogleg, [right(200, 0), left(position, 0)]) == (:set_cut(0), [left(298, 38)])
  cuts = [right(236, 28), left(500, 0), Cut { ..right(800, 0), fork: Fork { spread: 30 } }]
  expect advice_on(nunataks, cuts)
    == (
      :set_cut(1),
      [right(236, 28), Cut { ..left(510, 32), fork: Fork { spread: 40, opening: 29 } }],
    )
}

test "the last hinted cut heals the cuts below it, even if they could stay" {
  expect advice_on(meltwater, [right(261, 41), right(500, 60), left(850, 60)])
    == (:set_cut(1), [right(261, 41), left(688, 32)])
}

// No real valley allows two cuts over par, and one slider can shut a single extra cut.
test "ice that has every hinted cut has its extra cuts healed" {
  real = level_at(meltwater)
  level = Level { ..real, slab: Slab { ..real.slab, allowance: Allowance { cuts: 4 } } }
  advice = advise(level, Glacier(level.slab, level.hinted_cuts + [left(800, 60), left(900, 60)]))
  expect advice?.move == :heal_extras and advice?.after.cuts == level.hinted_cuts
}

// Starts from whole ice or nearly solved ice, and tries some cuts, a few of them hinted ones.
fn any_ice(edit dice: Rng, level: Level) -> Glacier {
  var glacier = if dice.chance(0.5) {
    near_solution(edit dice, level)
  } else {
    Glacier.uncut(level.slab)
  }

  for _ in 0..dice.below(8) {
    if glacier.cuts.size > 0 and dice.chance(0.2) {
      glacier.remove(dice.below(glacier.cuts.size)) catch _ { continue }
    }

    drawn = drawn_cut(edit dice, 70 + dice.below(level.slab.length - 140), 90)
    hinted = level.hinted_cuts[dice.below(level.par())]
    _ = glacier.add(if dice.chance(0.2) { hinted } else { drawn }) catch _ { continue }
  }

  glacier
}

test "from any ice, taking the advice solves the valley in no more moves than its par" (seed: u32) {
  var dice = random.new(seed)
  level = drawn_level(edit dice)
  var glacier = any_ice(edit dice, level)
  for _ in 0..level.par() { glacier = (advise(level, glacier) else break).after }
  expect glacier.slab == level.slab and judge(glacier, level.valley(), level.pools).is_solved()
}

test "in every valley, the hinted cuts keep the rules one by one" {
  set_time_limit(120s)
  for number in 1..=9999 {
    level = level_at(number)
    for count in 1..=level.par() {
      expect Glacier(level.slab, level.hinted_cuts[..count]) succeeds
    }
  }
}
