// The valleys, in the order that they're played. Each of the first six brings in one idea.
import ./cut { Cut, Fork }
import ./footing { Pool }
import ./geometry { point }
import ./glacier { Allowance }
import ./level { Level, slab_at }
import ./progress { Number }
import ./uncharted { uncharted }
import ./valley { Pillar, Reach }

fn straight(length: F64, width: F64) -> Reach { Reach { length, width } }

fn bend(turn: F64, length: F64, width: F64) -> Reach { Reach { length, turn, width } }

fn pool(x: F64, y: F64, radius: F64) -> Pool { Pool { center: point(x, y), radius } }

pub fn level_at(number: Number) -> Level { levels.get(number - 1) else uncharted(number) }

pub const levels: List<Level> = [
  Level {
    name: "First Crack",
    blurb: "The slab is straight, and the valley isn't. Cut from the outside of the bend, and swing the ice off the rock.",
    slab: slab_at(130, 250, 0, 920, Allowance { cuts: 1 }),
    course: [
      straight(140, 140), straight(250, 136), bend(30, 80, 136), straight(480, 150),
      bend(-25, 900, 190),
    ],
    hinted_cuts: [Cut { side: :left, position: 415, opening: 29 }],
  },
  Level {
    name: "The Dogleg",
    blurb: "A crevasse can only open, so each bend needs a cut from its own outer side.",
    slab: slab_at(120, 290, -6, 1000, Allowance { cuts: 2 }),
    course: [
      straight(140, 134), straight(130, 128), bend(38, 80, 128), straight(250, 128),
      bend(-38, 80, 128), straight(330, 140), bend(30, 800, 190),
    ],
    hinted_cuts: [
      Cut { side: :left, position: 298, opening: 38 },
      Cut { side: :right, position: 598, opening: 37 },
    ],
  },
  Level {
    name: "Mind the Gap",
    blurb: "One crevasse would get the ice round, but the hiker can only step 1 m. Share the bend between two.",
    slab: slab_at(160, 650, 0, 920, Allowance { cuts: 2 }),
    course: [
      straight(140, 134), straight(290, 126), bend(-66, 110, 126), straight(420, 134),
      bend(40, 800, 190),
    ],
    hinted_cuts: [
      Cut { side: :right, position: 441, opening: 28 },
      Cut { side: :right, position: 478, opening: 38 },
    ],
  },
  Level {
    name: "The Teeth",
    blurb: "Ice can't lie on those pillars, but a crevasse can gape round them. Slant the cut to aim its gap.",
    slab: slab_at(130, 290, 0, 940, Allowance { cuts: 1 }),
    course: [
      straight(140, 124), straight(260, 114), bend(8, 60, 122), bend(23, 70, 136),
      straight(110, 114), straight(320, 116), bend(-30, 800, 190),
    ],
    pillars: [Pillar { x: 630, y: 294, radius: 7 }, Pillar { x: 660, y: 272, radius: 14 }],
    hinted_cuts: [Cut { side: :left, position: 439, slant: 76, opening: 29 }],
  },
  Level {
    name: "The Wedge",
    blurb: "One cut, for a sharp bend. Fork it to free a wedge, which the hiker can use as a stepping stone.",
    slab: slab_at(150, 180, -4, 960, Allowance { cuts: 1, forks: 1 }),
    course: [
      straight(140, 132), straight(300, 124), bend(70, 130, 124), straight(420, 130),
      bend(-40, 800, 190),
    ],
    hinted_cuts: [
      Cut { side: :left, position: 476, opening: 33, fork: Fork { spread: 26, opening: 36 } },
    ],
  },
  Level {
    name: "Meltwater",
    blurb: "Gaps are narrowest by the hinge, and that's just where the lakes lie. The hiker won't wade.",
    slab: slab_at(120, 590, 0, 1020, Allowance { cuts: 3 }),
    course: [
      straight(140, 130), straight(110, 128), bend(-50, 130, 128), straight(210, 128),
      bend(36, 100, 128), straight(340, 134), bend(30, 800, 190),
    ],
    pools: [
      pool(290, 20, 14), pool(310, 24, 19), pool(332, 21, 16), pool(352, 19, 12), pool(572, 60, 13),
      pool(592, 57, 18), pool(616, 55, 20), pool(638, 60, 14), pool(850, 36, 15), pool(868, 44, 12),
    ],
    hinted_cuts: [
      Cut { side: :right, position: 261, opening: 41 },
      Cut { side: :left, position: 688, opening: 32 },
    ],
  },
  Level {
    name: "The Horseshoe",
    blurb: "The valley turns right back on itself. You'll need every hinge that you can get.",
    slab: slab_at(130, 220, 0, 1040, Allowance { cuts: 3, forks: 2 }),
    course: [
      straight(140, 128), straight(290, 122), bend(176, 440, 122), straight(200, 126),
      bend(-50, 1200, 190),
    ],
    hinted_cuts: [
      Cut { side: :left, position: 465, slant: 10, opening: 40 },
      Cut { side: :left, position: 564, opening: 35, fork: Fork { spread: 30, opening: 33 } },
      Cut { side: :left, position: 688, opening: 34, fork: Fork { spread: 32, opening: 32 } },
    ],
  },
  Level {
    name: "Nunataks",
    blurb: "Three peaks stand in the way. The wider a wedge is, the more room it leaves in front of its point.",
    slab: slab_at(120, 600, -8, 1000, Allowance { cuts: 3, forks: 1 }),
    course: [
      straight(140, 126), straight(100, 116), bend(-30, 70, 116), straight(190, 114),
      bend(60, 120, 140), bend(6, 40, 118), straight(150, 114), bend(-28, 70, 118),
      straight(220, 118), bend(-10, 800, 190),
    ],
    pillars: [
      Pillar { x: 377, y: 600, radius: 9 },
      Pillar { x: 623, y: 369, radius: 22 },
      Pillar { x: 907, y: 547, radius: 9 },
    ],
    hinted_cuts: [
      Cut { side: :right, position: 236, opening: 28 },
      Cut { side: :left, position: 510, opening: 32, fork: Fork { spread: 40, opening: 29 } },
      Cut { side: :right, position: 793, opening: 31 },
    ],
  },
  Level {
    name: "The Serpent",
    blurb: "Three bends, and only two forks. To make par, cut the corners.",
    slab: slab_at(110, 280, 6, 1070, Allowance { cuts: 5, forks: 2 }),
    course: [
      straight(130, 130), straight(40, 128), bend(62, 170, 128), straight(90, 128),
      bend(-118, 280, 128), straight(90, 128), bend(64, 170, 128), straight(150, 130),
      bend(20, 900, 190),
    ],
    hinted_cuts: [
      Cut { side: :left, position: 209, opening: 17, fork: Fork { spread: 18, opening: 35 } },
      Cut { side: :right, position: 466, opening: 41 },
      Cut {
        side: :right,
        position: 511,
        slant: 2,
        opening: 27,
        fork: Fork { spread: 20, opening: 26 },
      },
      Cut { side: :left, position: 758, opening: 41 },
    ],
  },
  Level {
    name: "The Long Way Down",
    blurb: "Work from the head to the snout, since each hinge carries everything below it.",
    slab: slab_at(120, 680, -26, 1160, Allowance { cuts: 6, forks: 2 }),
    course: [
      straight(130, 124), straight(50, 120), bend(-56, 140, 120), straight(150, 118),
      bend(134, 300, 122), straight(150, 116), bend(-66, 130, 124), straight(170, 118),
      bend(-20, 900, 190),
    ],
    pools: [
      pool(216, 20, 14), pool(236, 22, 16), pool(500, 60, 14), pool(520, 57, 17), pool(700, 40, 14),
      pool(716, 32, 11), pool(1010, 50, 14),
    ],
    hinted_cuts: [
      Cut { side: :right, position: 201, opening: 39 },
      Cut { side: :right, position: 243, slant: 6, opening: 10 },
      Cut { side: :left, position: 485, opening: 41 },
      Cut {
        side: :left,
        position: 566,
        slant: 4,
        opening: 39,
        fork: Fork { spread: 15, opening: 40 },
      },
      Cut { side: :right, position: 842, opening: 26, fork: Fork { spread: 16, opening: 29 } },
    ],
  },
]
